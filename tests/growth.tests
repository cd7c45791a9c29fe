// How much strings can grow when there's little to learn from them.
import random
import shortpack { Table }
import ./helpers { learned_from }

fn growth(table: Table, texts: [List<u8>]) -> Int {
  texts.sum(text => table.pack(text).size - text.size)
}

// The single bytes alone fill a table, so each of the few words has to push one out.
fn nearly_every_byte(seed: Int, values: Int) -> List<List<u8>> {
  var rng = random.new(seed), samples = List<List<u8>>()
  for byte in 0..values {
    for _ in 0..rng.between(2, 3) { samples.push([u8(byte)]) }
  }

  for _ in 0..rng.between(1, 8) {
    word = List.filled_by(rng.between(2, 4), _ => u8(rng.below(values)))
    samples.append(List.filled(rng.between(2, 4), word))
  }

  samples
}

fn uses_of_rarest_byte(samples: [List<u8>]) -> Int {
  bytes = samples.flatten()
  List.filled_by(256, byte => bytes.count(each => each == byte)).min() else never
}

// Learning once returned a table that it hadn't measured, and these grew by 2 and by 4 bytes.
test "a word isn't given a byte's place if that costs more than it saves" {
  with_255 = nearly_every_byte(669, 255)
  expect growth(learned_from(with_255), with_255) <= 0

  with_256 = nearly_every_byte(1035, 256)
  expect growth(learned_from(with_256), with_256) <= 2
}

type Values = Int where 250 <= it <= 256

test "the samples grow by no more than the uses of their rarest byte" (seed: u32, values: Values) {
  samples = nearly_every_byte(seed, values)
  expect growth(learned_from(samples), samples) <= uses_of_rarest_byte(samples)
}

// How many percent larger other random 16-byte identifiers get, with this many as samples.
fn identifiers_growth(sample_count: Size) -> F64 {
  var rng = random.new(1)
  table = learned_from(List.filled_by(sample_count, _ => rng.bytes(16)))
  others = List.filled_by(1000, _ => rng.bytes(16))
  F64(growth(table, others)) * 100.0 / F64(1000 * 16)
}

test "random identifiers have nothing to learn, and grow less the more samples there are" {
  expect 0.0 < identifiers_growth(10) < 60.0
  expect 0.0 < identifiers_growth(100) < 4.0
  expect 0.0 < identifiers_growth(2000) < 0.5
}
