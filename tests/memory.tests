// Packing is meant to save memory, so a packed string mustn't hold much more than its own bytes.
import shortpack { Table }
import tasks

// Keeps this many packed copies of the text. The test fails if that takes over `limit` bytes.
fn keep_packed(table: Table, text: [u8], count: Size, limit: Int) {
  kept = tasks.isolated(limits: tasks.Limits { memory: limit }, () => {
    List.filled_by(count, _ => table.pack(text)).sum(packed => packed.size)
  })

  expect kept == count * table.pack(text).size
}

test "packed URLs fit in half the memory of their originals" {
  url =
    "https://shop.example.com/orders/4711/invoice/download?language=en&format=pdf&paper=a4&page=12"
  table = Table.learn([url.bytes, url.bytes])
  expect table.pack(url).size <= 8
  keep_packed(table, url, 10_000, 10_000 * url.size / 2)
}
