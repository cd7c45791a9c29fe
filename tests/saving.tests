import shortpack { Fragments, Table }
import ./helpers { with_checksum }

// Tables that users have saved must go on loading. The checksum here came from Python's zlib.
const version_1: [u8] = ['S', 'P', 'K', 1, 2, 4, 'w', 'w', 'w', '.', 1, 'a', 0x2b, 0xca, 0x85, 0x35]

test "the saved form, worked by hand" {
  expect Table.of(["www.", "a"]).save() == version_1
  expect Table.load(version_1).unpack([0, 1]) == "www.a".bytes
}

test "a loaded table packs and unpacks as the original does" (
  fragments: Fragments,
  more: List<u8>,
) {
  table = Table.of(fragments.map(fragment => fragment[..]))
  loaded = Table.load(table.save())
  text = fragments.flat_map(fragment => copy fragment[..]) + more
  expect loaded.fragments == fragments
  expect loaded.pack(text) == table.pack(text)
  expect loaded.unpack(table.pack(text)) == text
}

test "a fragment that's there twice keeps both of its codes, and packs to the lower" {
  loaded = Table.load(Table.of(["ab", "c", "ab"]).save())
  expect loaded.fragments.map(fragment => fragment.utf8_lossy()) == ["ab", "c", "ab"]
  expect loaded.unpack([2, 1, 0]) == "abcab".bytes
  expect loaded.pack("abcab") == [0, 1, 0]
}

test "the smallest and the largest table" {
  expect Table.load(Table.of([]).save()).fragments.is_empty()

  words = List.filled_by(255, code => List.filled(16, u8(code)))
  largest = Table.of(words.map(word => word[..]))
  expect largest.save().size == 4344
  expect Table.load(largest.save()).fragments == largest.fragments
}

test "a table with any bit changed is refused" {
  at = each(0..version_1.size)
  var changed = copy version_1
  changed[at] ^= u8(1) << each(0..8)
  match at {
    0..=2 => expect Table.load(changed) fails :not_a_table
    3 => expect Table.load(changed) fails :unknown_version(_)
    else => expect Table.load(changed) fails :damaged
  }
}

test "a table that's cut short or has more after it is refused" {
  for size in 0..3 { expect Table.load(version_1[..size]) fails :not_a_table }
  for size in 3..version_1.size { expect Table.load(version_1[..size]) fails :damaged }
  expect Table.load(concat([version_1, [0]])) fails :damaged
}

test "a version is only reported of bytes that are long enough to be a table" {
  expect Table.load(concat(["SPK", [2, 0, 0, 0, 0]])) fails :damaged
  expect Table.load(concat(["SPK", [2, 0, 0, 0, 0, 0]])) fails :unknown_version(2)
}

// A table with this count and these fragments after its version, and a checksum that matches.
fn forged_table(body: [u8]) -> List<u8> { with_checksum(concat(["SPK", [1], body])) }

// Each wrong size is also tried with a checksum that matches, as one could by chance.
fn expect_only_its_own_size_loads(saved: [u8], more: [u8]) {
  for size in 3..saved.size { expect Table.load(saved[..size]) fails :damaged }
  expect Table.load(concat([saved, more])) fails :damaged
  expect Table.load(concat([saved, saved])) fails :damaged

  body = saved[4..saved.size - 4]
  expect forged_table(body) == saved
  for size in 0..body.size { expect Table.load(forged_table(body[..size])) fails :damaged }

  expect Table.load(forged_table(concat([body, more]))) fails :damaged
  expect Table.load(forged_table(saved[4..])) fails :damaged
}

type Extra = List<u8> where it.size > 0

test "any table that's cut short or has more after it is damaged" (
  fragments: Fragments,
  more: Extra,
) {
  expect_only_its_own_size_loads(Table.of(fragments.map(fragment => fragment[..])).save(), more)
}

test "the smallest and the largest table are damaged at any other size" {
  words = List.filled_by(each(0, 255), code => List.filled(16, u8(code)))
  expect_only_its_own_size_loads(Table.of(words.map(word => word[..])).save(), [1, 'a'])
}

test "nonsense with the right checksum is refused" {
  expect Table.load(forged_table([1, 1, 'a'])).fragments.size == 1
  expect Table.load(forged_table([2, 1, 'a'])) fails :damaged
  expect Table.load(forged_table([0, 1, 'a'])) fails :damaged
  expect Table.load(forged_table([1, 2, 'a'])) fails :damaged
  expect Table.load(forged_table([1, 0])) fails :damaged
  expect Table.load(forged_table(concat([[1, 17], "0123456789abcdefg"]))) fails :damaged
}
