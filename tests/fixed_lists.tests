// Samples from a fixed list of values are learned whole, or in pieces of 16 bytes, if they fit.
import random
import shortpack { Table }
import ./helpers { column_of, draw_uuids, draw_words, given, learned_from }

fn packed_total(table: Table, samples: [List<u8>]) -> Int {
  samples.sum(sample => table.pack(sample).size)
}

test "200 words that are each given ten times pack to a byte each, and so do their letters" {
  words = draw_words(each(0..3), 200, 14)
  table = learned_from(given(words, 10))
  expect words.all(word => table.pack(word).size == 1)
  expect words.flatten().all(letter => table.pack([letter]).size == 1)
}

test "255 words of the largest size fill the table, and other strings still round trip" {
  words = draw_words(each(0..3), 255, 16)
  table = learned_from(given(words, 2))
  expect words.all(word => table.pack(word).size == 1)
  expect table.save().size == 4344
  expect table.pack("hello").size == 10
  expect table.unpack(table.pack("hello")) == "hello".bytes
}

test "256 words don't fit, but they round trip and don't grow" {
  words = draw_words(each(0..3), 256, 16)
  table = learned_from(given(words, 2))
  expect words.all(word => table.unpack(table.pack(word)) == word)
  expect packed_total(table, given(words, 2)) <= 8192
}

test "a word that's given once isn't learned whole" {
  words = draw_words(each(0..3), 200, 14)
  expect not learned_from(words).fragments.any(fragment => words.has(fragment))
}

fn words_and_strays(seed: Int) -> List<List<u8>> {
  strays = given([[]], 50) + [copy "zebra".bytes] + given(draw_words(seed + 100, 1, 20), 2)
  given(draw_words(seed, 200, 14), 10) + strays
}

test "samples that are empty, long or seen once cost no more than their own size" {
  samples = words_and_strays(each(0..3))
  expect packed_total(learned_from(samples), samples) <= 2045
}

test "the order of the words and strays doesn't change the saved table" {
  var samples = words_and_strays(each(0..3)), rng = random.new(1)
  saved = learned_from(samples).save()
  rng.shuffle(edit samples)
  expect learned_from(samples).save() == saved
}

test "the words and the strays' bytes can take all 255 codes" {
  strays = [copy "0123".bytes] + given([copy "45678456784567845".bytes], 2)
  samples = given(draw_words(1, 246, 16), 2) + strays
  expect packed_total(learned_from(samples), samples) <= 246 * 2 + 4 + 17 * 2
}

test "a little spare room goes to the commonest bytes, and a tie to the lowest" {
  table = learned_from(given(draw_words(1, 252, 16), 2) + given([copy "ZZZYYXXW".bytes], 1000))
  expect table.fragments.filter(fragment => fragment.size == 1).flatten().sorted() == "XZ".bytes
}

// The most that README.md's whole-value bound allows, or none where it promises nothing.
fn promised_total(samples: [List<u8>]) -> Int? {
  var repeated = List<List<u8>>(), other_bytes = List<u8>()
  for sample in samples {
    if 1 <= sample.size <= 16 and samples.count(other => other == sample) >= 2 {
      repeated.push(sample)
    } else {
      other_bytes.extend(sample)
    }
  }

  if Set.of(repeated).size + Set.of(other_bytes).size > 255 { return none }
  repeated.size + other_bytes.size
}

// Strings of 0 to 18 bytes, given 1 to 3 times each, until one more would end the promise.
fn samples_at_the_limit(seed: Int, values: Int) -> List<List<u8>> {
  var rng = random.new(seed), samples = List<List<u8>>()
  loop {
    sample = List.filled_by(rng.below(19), _ => u8(255 - rng.below(values)))
    more = samples + given([sample], 1 + rng.below(3))
    if promised_total(more) is none { return samples }
    samples = more
  }
}

test "samples of any bytes and sizes keep to the promised total, right up to the limit" {
  samples = samples_at_the_limit(each(0..2), each(2, 30, 200, 256))
  table = learned_from(samples)
  expect packed_total(table, samples) <= (promised_total(samples) else never)
  expect Set.of(table.fragments).size == table.fragments.size
  expect learned_from(samples.reversed()).fragments == table.fragments
}

// Checks both a learned table and a column, with the samples as they are, sorted and shuffled.
fn expect_total_at_most(samples: List<List<u8>>, most: Int) {
  var shuffled = samples, rng = random.new(1)
  rng.shuffle(edit shuffled)
  table = learned_from(samples)
  expect packed_total(table, samples) <= most
  expect learned_from(shuffled).save() == table.save()
  expect Set.of(samples).all(sample => table.unpack(table.pack(sample)) == sample)
  for strings in [samples, samples.sorted(), shuffled] {
    expect column_of(strings).packed_total() <= most
  }
}

test "one stray doesn't cost a full table of words their codes" {
  set_time_limit(120s)
  expect_total_at_most(given(draw_words(1, 255, 16), 400) + [copy "?".bytes], 102_002)
}

test "rare words that are each given twice don't cost the common words their codes" {
  set_time_limit(120s)
  words = draw_words(1, 300, 14)
  expect_total_at_most(given(words[..200], 500) + given(words[200..], 2), 105_600)
}

test "a list of UUIDs packs to three bytes each, with or without strays" {
  set_time_limit(120s)
  uuids = given(draw_uuids(1, 60), 800)
  strays = given([[]], 1000) + [copy "unknown".bytes] + given([copy "N/A".bytes], 2)
  expect_total_at_most(uuids, 144_000)
  expect_total_at_most(uuids + strays, 144_016)
}

test "words that are a letter too long for a fragment pack to two bytes each" {
  set_time_limit(120s)
  expect_total_at_most(given(draw_words(1, 100, 17), 480), 96_000)
}

test "85 UUIDs fill the table, and 86 still round trip and don't grow" {
  set_time_limit(120s)
  uuids = draw_uuids(1, 86)
  expect_total_at_most(given(uuids[..85], 2), 510)
  expect_total_at_most(given(uuids, 2), 6192)
}

// The last 255 words are each given at least 47 times, and the other 45 are allowed to double.
test "of 300 words that are each given more often than the last, the commonest get the codes" {
  set_time_limit(120s)
  words = draw_words(1, 300, 16)
  samples = List.filled_by(300, at => given([words[at]], at + 2)).flatten()
  expect samples.size == 45_450
  expect_total_at_most(samples, 78_930)
}

test "one string of 255 pieces that's given twice fills the table" {
  set_time_limit(120s)
  var rng = random.new(1)
  samples = given([rng.bytes(4080)], 2)
  table = learned_from(samples)
  expect packed_total(table, samples) == 510 and table.save().size == 4344

  column = column_of(samples)
  expect column.packed_total() == 510 and column.table.save().size == 4344
}

// The least that README.md's piece bound promises, with N from 2 to 7.
fn common_total(samples: [List<u8>]) -> Int {
  var counts = Map<List<u8>, Int>()
  for sample in samples { counts.increment(sample) }
  totals = [2, 3, 4, 5, 6, 7].filter_map(times => {
    common = samples.filter(sample => counts[sample] >= times)
    if Set.of(common).keys().sum(sample => sample.size.ceil_div(16)) > 255 { return none }
    others = samples.filter(sample => counts[sample] < times)
    some(common.sum(sample => sample.size.ceil_div(16)) + 2 * others.sum(sample => sample.size))
  })

  totals.min() else never
}

test "common samples of any bytes and sizes keep to the bound, on both sides of its limit" {
  set_time_limit(120s)
  var rng = random.new(1), samples = List<List<u8>>(), pieces_left = each(254, 255, 256)
  longest = each(16, 70, 4100)
  values = each(3, 256)
  while pieces_left > 0 {
    size = rng.below(min(longest, 16 * pieces_left) + 1)
    sample = List.filled_by(size, _ => u8(255 - rng.below(values)))
    samples.append(given([sample], 4 + rng.below(3)))
    pieces_left -= size.ceil_div(16)
  }

  for times in 1..4 { samples.append(given([rng.bytes(20)], times)) }
  expect_total_at_most(samples, common_total(samples))
}
