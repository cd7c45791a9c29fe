// Reports how well and how fast the lines of a file pack, and checks that each one reads back.
import io
import shortpack { Table }

const max_samples = 2000

fn main() -> u8 {
  [path] = Env.args() else {
    Log.line("usage: bench FILE")
    return 2
  }

  contents = io.read("{path}")
  lines = contents.lines()
  size = lines.sum(line => line.size)
  if size == 0 {
    Log.line("the file has nothing to pack")
    return 1
  }

  // The samples are spread evenly, since a file is often sorted.
  count = min(lines.size, max_samples)
  samples = List.filled_by(count, at => lines[at * lines.size / count])
  start = Clock.monotonic()
  table = Table.learn(samples)
  learning = Clock.monotonic() - start

  packed = lines.map(line => table.pack(line))
  for at, line in lines {
    if table.unpack(packed[at]) != line { panic("line {at + 1} didn't read back") }
  }

  var out = List<u8>()
  packing = best_time(() => {
    out.clear()
    for line in lines { table.pack_into(line, edit out) }
  })

  ratio = F64(size) / F64(out.size)
  unpacking = best_time(() => {
    out.clear()
    for each in packed {
      table.unpack_into(each, edit out) catch e { panic("{e}") }
    }
  })

  Console.print("{lines.size} strings of {size} bytes in all: {ratio.to_fixed(2)} times smaller")
  Console.print(
    "learn {learning.ms()} ms, pack {rate(size, packing)}, unpack {rate(size, unpacking)}"
  )
  0
}

fn best_time(work: fn()) -> Duration {
  var best = 24h
  for _ in 0..5 {
    start = Clock.monotonic()
    work()
    best = min(best, Clock.monotonic() - start)
  }

  best
}

fn rate(bytes: Int, time: Duration) -> Text {
  if time.micros() == 0 { "too quick to time" } else { "{bytes / time.micros()} MB/s" }
}
