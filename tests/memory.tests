// Packing is meant to save memory, so a packed string mustn't hold much more than its own bytes.
import random
import shortpack { Column, Table }
import tasks

// Keeps this many packed copies of the text. The test fails if that takes over `limit` bytes.
fn keep_packed(table: Table, text: [u8], count: Size, limit: Int) {
  kept = tasks.isolated(limits: tasks.Limits { memory: limit }, () => {
    List.filled_by(count, _ => table.pack(text)).sum(packed => packed.size)
  })

  expect kept == count * table.pack(text).size
}

test "packed URLs fit in half the memory of their originals" {
  url =
    "https://shop.example.com/orders/4711/invoice/download?language=en&format=pdf&paper=a4&page=12"
  table = Table.learn([url.bytes, url.bytes])
  expect table.pack(url).size <= 8
  keep_packed(table, url, 10_000, 10_000 * url.size / 2)
}

// A list's own fields, and its smallest block.
const list_overhead = 48

// These are on both sides of the size up to which the packer plans on the stack.
type TextSize = Int where 0 <= it <= 600
type Percent = Int where 0 <= it <= 100

test "a packed string holds little more than its bytes, whether it shrank or grew" (
  size: TextSize,
  known: Percent,
  seed: u32,
) {
  fragment = "0123456789abcdef"
  table = Table.of([fragment, "a", "b", "c"])
  var rng = random.new(seed), text = List<u8>()
  while text.size < size {
    if rng.below(100) < known { text.extend(fragment) } else { text.append(rng.bytes(16)) }
  }

  // An allocator may round a block up by a quarter.
  allowed = table.pack(text[..size]).size * 5 / 4 + list_overhead
  keep_packed(table, text[..size], 1000, 1000 * allowed)
}

type ColumnSource = made | loaded | relearned

// A limit only sees the peak, so this is allocated once the column is made, to set a higher one.
const ballast_size = 64 << 20

test "a large column of short strings takes at most its packed total and two bytes a string" {
  set_time_limit(120s)

  // The limit also counts the table, and is itself off by tens of KB. So the table is small, and
  // the strings are many.
  runs = List.filled_by(50, size => "z".repeat(size))
  strings = List.filled_by(560_000, at => runs[at % 50].bytes)
  made = Column.of(strings)
  saved = made.save()
  source = each(ColumnSource.all)

  limit = made.packed_total() + 2 * strings.size + ballast_size
  _ = tasks.isolated(limits: tasks.Limits { memory: limit }, () => {
    var column = Column.new(Table.of(["z"]))
    match source {
      :made => column = Column.of(strings)
      :loaded => column = Column.load(saved)
      :relearned => {
        for text in strings { column.add(text) }
        column.relearn()
      }
    }

    ballast = List.filled(ballast_size, u8(0))
    expect ballast.size == ballast_size and column.packed_total() == made.packed_total()
  })
}

test "a search doesn't unpack the column, or even the whole of one string" {
  fragment = "0123456789abcdef"
  var column = Column.new(Table.of([fragment]))
  column.add(fragment.repeat(20_000))
  for _ in 0..20_000 { column.add(fragment) }

  _ = tasks.isolated(limits: tasks.Limits { memory: 50_000 }, () => {
    expect column.find_equal(fragment.repeat(2)).is_empty()
    expect column.find_starting_with(fragment + "0") == [0]
  })
}
