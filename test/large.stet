// Runs the package on far more data than the other tests do.
import cores
import random
import shortpack { Column, Table }
import ./checks { check }

fn main() {
  var rng = random.new(1)
  urls = List.filled_by(200_000, _ => {
    "https://shop{rng.below(50)}.example.com/orders/{rng.below(1_000_000)}?page={rng.below(9)}"
  })

  table = Table.load(Table.learn(urls[..10_000].map(url => url.bytes)).save())
  packed = urls.map(url => table.pack(url))
  for at, url in urls {
    check(table.unpack(packed[at]) == url.bytes, "a URL didn't read back")
  }

  check(Set.of(packed).size == Set.of(urls).size, "packing changed which URLs are equal")
  check(packed.sum(each => each.size) * 4 < urls.sum(url => url.size), "the URLs hardly shrank")

  // One string of about 10 MB that suits the table, and one that doesn't.
  long = urls.join("")
  packed_long = table.pack(long)
  check(table.unpack(packed_long) == long.bytes, "the long string didn't read back")
  check(packed_long.size <= packed.sum(each => each.size), "the whole is longer than its parts")

  noise = rng.bytes(10_000_000)
  check(table.unpack(table.pack(noise)) == noise, "the noise didn't read back")

  // A fixed list, among many strays that are all different and have only the ten digits.
  values = List.filled_by(245, _ => rng.bytes(16))
  strays = List.filled_by(20_000, at => "{at}")
  samples = List.filled_by(100_000, at => values[at % 245][..]) + strays.map(stray => stray.bytes)
  listed = Table.learn(samples)
  total = samples.sum(sample => listed.pack(sample).size)
  check(total <= 100_000 + strays.sum(stray => stray.size), "the list wasn't learned whole")

  // Several cores start, fill, relearn and drop columns that share one table, all at once.
  saved = table.save()
  are_right = cores.map(urls[..20_000].chunks(100).list(), part => fills_columns(table, part))
  check(are_right.all(is_right => is_right), "a column with a shared table didn't read back")
  check(table.save() == saved and table.pack(urls[0]) == packed[0], "the shared table changed")
}

fn fills_columns(table: Table, texts: [Text]) -> Bool {
  var columns = texts.map(_ => Column.new(table))
  for at, text in texts { columns[at].add(text) }
  columns[0].relearn()
  for at, text in texts {
    if columns[at].read(0) != text.bytes { return false }
  }

  true
}
