// Takes a column of a million 50-byte strings through every call, and prints how long each took.
import random
import shortpack { Column }
import ./checks { check }

const count = 1_000_000

fn time_of<E>(work: fn() fails E) -> Duration fails E {
  start = Clock.monotonic()
  work()
  Clock.monotonic() - start
}

// The best of some tries, since the machine may be busy.
fn timed<E>(name: Str, tries: Int, work: fn() fails E) -> Duration fails E {
  var best = 24h
  for _ in 0..tries { best = min(best, time_of(work)) }
  Console.print("{name}: {best.ms()} ms")
  best
}

fn main() {
  var rng = random.new(1)
  urls = List.filled_by(count, _ => {
    order = rng.below(1_000_000).zero_pad(7)
    "https://shop{rng.between(10, 99)}.example.com/orders/{order}?page={rng.between(10, 19)}"
  })

  var column = Column.of([]), text = List<u8>(), found = List<Size>()
  making = timed("make", 2, () => { column = Column.of(urls.map(url => url.bytes)) })
  check(making < 10s, "making the column took more than a few seconds")

  reading = timed("read all", 5, () => {
    for at in 0..count {
      text.clear()
      column.read_into(at, edit text)
    }
  })

  positions = List.filled_by(count, at => at)
  searching = timed("find equal", 5, () => { found = column.find_equal(urls[7]) })
  check(found == positions.filter(at => urls[at] == urls[7]), "the wrong URLs were equal")
  check(searching < reading, "searching for equals was no faster than reading every string")

  prefix = urls[7][..38]
  _ = timed("find prefix", 5, () => { found = column.find_starting_with(prefix) })
  check(found == positions.filter(at => urls[at].starts_with(prefix)), "the wrong URLs began so")

  // These wouldn't end if reading or adding took longer as the column grew.
  var all_packed = List<u8>(), copied = Column.new(column.table)
  _ = timed("read all packed", 1, () => {
    for at in 0..count { column.read_packed_into(at, edit all_packed) }
  })

  check(all_packed.size == column.packed_total(), "the packed bytes didn't come to the total")
  _ = timed("copy all packed", 1, () => {
    for at in 0..count { copied.add_packed(column.read_packed(at)) }
  })

  check(copied.save() == column.save(), "the copy differs")

  orders = List.filled_by(count, at => "ORD-2026-{at.zero_pad(7)}")
  _ = timed("add as many orders", 1, () => {
    for order in orders { column.add(order) }
  })

  drifted = column.packed_total()
  _ = timed("relearn", 1, () => { column.relearn() })
  check(column.packed_total() * 2 < drifted, "relearning hardly helped")

  saved = column.save()
  allowed = column.table.save().size + column.packed_total() + column.count() + 32
  check(saved.size <= allowed, "the saved column is too large")
  _ = timed("load", 1, () => { column = Column.load(saved) })
  for at, original in urls + orders {
    check(column.read(at) == original.bytes, "a string didn't read back")
  }

  time_fixed_list(urls)
  time_long_strings()
}

// 63 URLs of four pieces each fit in a table, but not with the 64th, which is a little rarer.
fn time_fixed_list(urls: [Text]) {
  turns = count / 64
  strings = List.filled_by(turns * 64 - 1, at => urls[at % 64].bytes)
  var total = 0
  making = timed("make from a list", 1, () => { total = Column.of(strings).packed_total() })
  check(making < 10s, "making the list's column took more than a few seconds")
  check(total <= 63 * turns * 4 + (turns - 1) * 2 * urls[63].size, "the list wasn't learned")
}

// Here most of a search's time goes to packing the string that's sought.
fn time_long_strings() {
  texts = List.filled_by(20, shop => {
    orders = "https://shop{shop}.example.com/orders"
    List.filled_by(2000, at => "{orders}/{at * 7919}?page={at % 9}").join("\n")
  })

  column = Column.of(texts.map(text => text.bytes))
  var packing = 24h, searching = 24h, reading = 24h, bytes = List<u8>(), found = List<Size>()

  // The three take turns, so that a busy moment can't slow just one of them.
  for _ in 0..200 {
    packing = min(packing, time_of(() => { bytes = column.table.pack(texts[0]) }))
    searching = min(searching, time_of(() => { found = column.find_equal(texts[0]) }))
    reading = min(reading, time_of(() => {
      for at in 0..texts.size { bytes = column.read(at) }
    }))
  }

  check(found == [0] and bytes == texts[19].bytes, "the long strings were mixed up")
  check(searching - packing < reading, "a search took longer than packing once and reading all")
}
