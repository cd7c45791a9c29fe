import random
import shortpack { Table }
import ./helpers { learned_from }

fn fragments_of(table: Table) -> List<Text> { table.fragments.map(each => each.utf8_lossy()) }

fn addresses(seed: Int, count: Size) -> List<Text> {
  streets = ["Mill", "Church", "Station", "Victoria", "Orchard", "Harbour", "Kingfisher", "Oak"]
  kinds = ["Road", "Street", "Lane", "Avenue"]
  towns = ["Springfield", "Ashford", "Newcastle", "Whitby", "Bath"]
  var rng = random.new(seed)
  List.filled_by(count, _ => {
    "{rng.below(200)} {streets[rng.below(8)]} {kinds[rng.below(4)]}, {towns[rng.below(5)]}"
  })
}

test "addresses that weren't among the samples shrink to under a fifth" {
  table = Table.learn(addresses(1, 200).map(address => address.bytes))
  others = addresses(2, 100)
  expect others.sum(other => table.pack(other).size) * 5 < others.sum(other => other.size)
  expect others.all(other => table.unpack(table.pack(other)) == other.bytes)
}

test "a string unlike the samples round trips" {
  table = Table.learn(["ann@example.com", "bo@example.com"])
  for text in ["", "東京都千代田区".bytes, List.filled_by(256, byte => u8(byte))[..]] {
    expect table.unpack(table.pack(text)) == text
  }
}

test "neighbors are joined, and the steps on the way are dropped" {
  table = Table.learn(["1@example.com", "2@example.com", "3@example.com"])
  expect fragments_of(table).filter(fragment => fragment.size > 1) == ["@example.com"]
  expect table.pack("2@example.com").size == 2
}

test "spare room goes to the samples' single bytes" {
  expect fragments_of(Table.learn(["cab", "cab"])) == ["cab", "a", "b", "c"]
}

test "a pair isn't joined if it was seen once, or only across two samples" {
  expect fragments_of(Table.learn(["abc"])) == ["a", "b", "c"]
  expect fragments_of(Table.learn(["a", "b", "a", "b", "a", "b"])) == ["a", "b"]
}

test "no samples give an empty table" {
  expect Table.learn([]).fragments.is_empty()
  expect Table.learn(["", ""]).fragments.is_empty()
}

test "a long run is learned as a fragment of the largest size" {
  run = "z".repeat(1600)
  expect Table.learn([run]).pack(run).size == 100
}

test "when there isn't room for every byte, the rarest is left out" {
  bytes = List.filled_by(511, at => [u8((at + 8) % 256)])
  table = Table.learn(bytes.map(byte => byte[..]))
  expect table.fragments.size == 255
  expect table.pack([7]) == [255, 7] and table.pack([255]).size == 1
}

type Sample = List<u8> where it.size <= 24
type Samples = List<Sample> where it.size <= 6

test "any samples give distinct fragments from them, whatever their order" (drawn: Samples) {
  samples = drawn.map(sample => sample[..]) + drawn.first_items(2).map(sample => sample[..])
  table = Table.learn(samples)
  expect Set.of(table.fragments).size == table.fragments.size
  expect table.fragments.all(fragment => samples.any(sample => sample.contains(fragment)))
  expect samples.all(sample => table.pack(sample).size <= sample.size)
  expect samples.all(sample => sample.all(byte => table.pack([byte]).size == 1))
  expect Table.learn(samples.reversed()).fragments == table.fragments
}

// These compete for a full table, and many would save as much as each other. With 120 strays, the
// words and the strays' bytes don't all fit, so only joins can make the table.
fn words_among_noise(seed: Int, strays: Size) -> List<List<u8>> {
  var rng = random.new(seed)
  words = List.filled_by(60, _ => rng.bytes(5))
  words + words + List.filled_by(strays, _ => rng.bytes(5))
}

test "the samples' order doesn't decide what gets into a full table" {
  var samples = words_among_noise(1, each(60, 120)), rng = random.new(2)
  table = learned_from(samples)
  expect table.fragments.size == 255

  rng.shuffle(edit samples)
  expect learned_from(samples).fragments == table.fragments
}

test "a full table has no fragment that was joined from one sighting, or across samples" {
  samples = words_among_noise(3, each(60, 120))
  joined = learned_from(samples).fragments.filter(each => each.size > 1)
  expect not joined.is_empty()
  expect joined.all(fragment => samples.count(sample => sample.contains(fragment)) >= 2)
}
