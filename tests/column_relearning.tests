import shortpack { Column, Table }
import ./column_helpers { add_packed_to_both, expect_holds, expect_searches_match }
import ./helpers { address, column_of, draw_uuids, given, order_number }

test "a column whose strings have drifted becomes the one that they'd make afresh" {
  set_time_limit(120s)
  strings = List.filled_by(1000, at => order_number(at)) + List.filled_by(10_000, at => address(at))
  var column = column_of(strings[..1000])
  for text in strings[1000..] { column.add(text) }
  expect column.packed_total() > 214_890

  expect column.relearn()
  expect column.packed_total() <= 30_000
  expect_holds(column, strings.map(text => text[..]))
  expect column.find_equal("user42@example.com") == [1042]

  saved = column.save()
  expect saved == column_of(strings).save()
  expect not column.relearn()
  expect column.save() == saved
}

test "relearning finds a fixed list of long values that were added later" {
  set_time_limit(120s)
  uuids = draw_uuids(1, 60)
  strings = List.filled_by(1000, at => order_number(at)) + given(uuids, 800)
  var column = column_of(strings[..1000])
  for text in strings[1000..] { column.add(text) }

  expect column.relearn()
  expect column.packed_total() <= 176_000
  expect_holds(column, strings.map(text => text[..]))

  positions = List.filled_by(800, turn => 1000 + 60 * turn)
  expect column.find_equal(uuids[0]) == positions
  expect Column.load(column.save()).find_equal(uuids[0]) == positions
}

test "a table that's better than a learned one, or just as good, is kept" {
  var column = Column.new(Table.of([each("abc", "a"), "b", "c", "unused"]))
  column.add("abc")
  saved = column.save()
  expect not column.relearn()
  expect column.save() == saved
}

// With so few words, random steps often add one twice, or search for one that's there.
type Word = empty | a | ab | abab | other | long

type Step =
  | add(Word)
  | add_bytes(List<u8>)
  | add_escaped(Word)
  | add_packed(List<u8>)
  | relearn
  | reload

type Steps = List<Step> where it.size <= 40

fn bytes_of(word: Word) -> List<u8> {
  match word {
    :empty => []
    :long => "ab".bytes.repeat(20) + List.filled_by(200, at => u8(at))
    else => copy word.name.bytes
  }
}

test "a column agrees with a plain list, whatever is done to it" (steps: Steps) {
  set_time_limit(120s)
  var column = Column.new(Table.of(["ab", "b"])), model = List<List<u8>>()
  for step in steps {
    match step {
      :add(word) => model.push(bytes_of(word))
      :add_bytes(text) => model.push(text)
      :add_escaped(word) => {
        expect column.add_packed(bytes_of(word).flat_map(byte => [u8(255), byte])) == model.size
        model.push(bytes_of(word))
      }
      :add_packed(packed) => add_packed_to_both(edit column, edit model, packed)
      :reload => column = Column.load(column.save())
      :relearn => {
        before = column.packed_total()
        column.relearn()
        expect column.packed_total() == min(before, column_of(model).packed_total())
      }
    }

    if step is :add(_) | :add_bytes(_) {
      expect column.add(model[model.size - 1]) == model.size - 1
    }

    strings = model.map(text => text[..])
    expect_holds(column, strings)
    for word in Word.all { expect_searches_match(column, strings, bytes_of(word)) }
  }
}
