import shortpack { Column, Table }
import ./column_helpers { expect_searches_match, small_column }
import ./helpers { every_string }

test "a search for equals finds each copy, and no string that only begins alike" {
  column = small_column()
  expect column.find_equal("abcd") == [0, 4]
  expect column.find_equal("") == [3]
  expect column.find_equal("a").is_empty()
}

test "a prefix is found wherever the strings' fragments end" {
  column = small_column()
  expect column.find_starting_with("abc") == [0, 1, 4]
  expect column.find_starting_with("a") == [0, 1, 2, 4]
  expect column.find_starting_with("x") == [5]
  expect column.find_starting_with("") == [0, 1, 2, 3, 4, 5]
  expect column.find_starting_with("abcde").is_empty()
}

// The letters are a code, the padding after a fragment and the escape, so none may be mistaken.
test "every short string of three awkward bytes is found as a plain search finds it" {
  strings = every_string([0, 1, 255], 5)
  fragments: List<List<u8>> = [[1, 255], [1, 255, 0], [0, 1], [1], [255, 255, 255], [0, 1]]
  var column = Column.new(Table.of(fragments[..each(0, 3, 6)].map(fragment => fragment[..])))
  for text in strings { column.add(text) }
  for key in strings {
    expect_searches_match(column, strings.map(text => text[..]), key)
  }
}

test "long strings that differ only at their ends are told apart" {
  long = "0123456789abcdef-".repeat(200)
  texts: List<Text> = [long + "a", "0", long, long + "b", long + "a"]
  var column = Column.new(Table.of(["0123456789abcdef"]))
  for text in texts { column.add(text) }
  for key in texts {
    expect_searches_match(column, texts.map(text => text.bytes), key)
  }
}
