// What the tests share, apart from the checks of columns in column_helpers.tests.
import crc
import random
import shortpack { Column, Table }

pub fn learned_from(samples: [List<u8>]) -> Table { Table.learn(samples.map(sample => sample[..])) }

pub fn column_of(strings: [List<u8>]) -> Column { Column.of(strings.map(text => text[..])) }

pub fn order_number(number: Int) -> List<u8> { copy "ORD-2026-{number.zero_pad(7)}".bytes }

pub fn address(number: Int) -> List<u8> { copy "user{number}@example.com".bytes }

pub fn draw_uuids(seed: Int, count: Size) -> List<List<u8>> {
  var rng = random.new(seed)
  List.filled_by(count, _ => {
    [8, 4, 4, 4, 12].map(digits => rng.below(16.pow(digits)).hex(digits)).join("-").into_bytes()
  })
}

// Different words of random lowercase letters.
pub fn draw_words(seed: Int, count: Size, size: Size) -> List<List<u8>> {
  var rng = random.new(seed), words = Set<List<u8>>()
  while words.size < count {
    words.add(List.filled_by(size, _ => u8('a' + rng.below(26))))
  }

  words.keys()
}

pub fn given(words: List<List<u8>>, times: Size) -> List<List<u8>> {
  List.filled(times, words).flatten()
}

// Every string of these bytes up to a size, with the shortest first.
pub fn every_string(bytes: [u8], max_size: Size) -> List<List<u8>> {
  var strings: List<List<u8>> = [[]], longest = strings
  for _ in 0..max_size {
    longest = longest.flat_map(start => bytes.map(byte => start + [byte]))
    strings.append(longest)
  }

  strings
}

test "every_string leaves none out" {
  expect every_string("ab", 2).map(text => text.utf8_lossy())
    == ["", "a", "b", "aa", "ab", "ba", "bb"]
}

// Ends some bytes as a saved table or column is ended, which is all that a forger has to do.
pub fn with_checksum(start: [u8]) -> List<u8> {
  var bytes = copy start
  bytes.put_le32(crc.crc32(0, bytes))
  bytes
}
