import system { FakeLog, FakeStdout }

test "the demo reads one address back, and finds another" {
  var stdout = FakeStdout.new()
  code = with Console = edit stdout, Log = FakeLog.new() { main() }
  expect code == 0
  expect stdout.out.contains("address 3 is martin.okafor@mail.example.com\n")
  expect stdout.out.contains("priya.martin@example.com (24 bytes, 6 packed) is address 4\n")
  expect stdout.out.contains("zoë@home (9 bytes, 13 packed) isn't on the list\n")
}
