// Keeping the wrong round costs under 1% on most strings, so these tests look inside.
import random
import ./learner { learn }
import ./limits { Total }

// The samples' packed size in each round.
fn sizes_by_round(samples: [[u8]]) -> List<Total> {
  var survey = Survey([], samples), sizes = List<Total>()
  for round in 0..rounds {
    survey = Survey(survey.next_table(joins_in(round)), samples)
    sizes.push(survey.packed_size)
  }

  sizes
}

// More words than a table can hold, even whole, each used twice, so the rounds keep trading them.
fn too_many_words(seed: Int) -> List<List<u8>> {
  var rng = random.new(seed)
  words = List.filled_by(256, _ => List.filled_by(8, _ => u8(rng.below(128))))
  words + words
}

test "the best round is kept, and not the last" {
  words = too_many_words(43)
  samples = words.map(word => word[..])
  sizes = sizes_by_round(samples)
  least = sizes.min() else never

  // This is rare. If a change to learning ends it here, find a seed where it still happens.
  expect sizes[rounds - 1] > least
  expect Offer.measured(learn(samples), samples).total <= least
}

test "the best round's table is tidied, if that packs the samples smaller still" {
  words = too_many_words(43)
  samples = words.map(word => word[..])
  least = sizes_by_round(samples).min() else never
  expect Offer.measured(learn(samples), samples).total < least
}
