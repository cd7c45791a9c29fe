// Many columns that were started with one table.
import random
import shortpack { Column, Table }
import tasks
import ./column_helpers { expect_holds }
import ./helpers { order_number }

fn draw_paths(count: Size) -> List<Text> {
  var rng = random.new(1)
  names = List.filled_by(300, _ => {
    List.filled_by(rng.between(4, 12), _ => u8('a' + rng.below(26))).utf8_lossy()
  })

  List.filled_by(count, _ => {
    "/projects/" + List.filled_by(4, _ => names[rng.below(1 + rng.below(300))]).join("/") + ".txt"
  })
}

test "2,000 columns of one path take little memory, and relearning one changes no other" {
  set_time_limit(120s)
  paths = draw_paths(2000)
  table = Table.learn(paths.map(path => path.bytes))
  saved_table = table.save()

  _ = tasks.isolated(limits: tasks.Limits { memory: 55_000_000 }, () => {
    var columns = List.filled_by(2000, _ => Column.new(table))
    for at, path in paths { columns[at].add(path) }
    saved = columns.map(column => column.save())

    for number in 0..1000 { columns[0].add(order_number(number)) }
    expect columns[0].relearn() and columns[0].table.save() != saved_table
    expect columns[0].read(0) == paths[0].bytes and columns[0].read(1) == order_number(0)
    for at in 1..2000 {
      expect columns[at].save() == saved[at]
      expect_holds(columns[at], [paths[at].bytes])
    }
  })

  expect table.save() == saved_table
}

// Each way to come by a table.
type TableSource = chosen | learned | loaded | made_column | loaded_column | relearned_column

fn table_from(source: TableSource, fragments: [[u8]]) -> Table {
  samples = fragments + fragments
  match source {
    :chosen => Table.of(fragments)
    :learned => Table.learn(samples)
    :loaded => Table.load(Table.of(fragments).save())
    :made_column => Column.of(samples).table
    :loaded_column => Column.load(Column.new(Table.of(fragments)).save()).table
    :relearned_column => {
      var column = Column.new(Table.of([]))
      for text in samples { column.add(text) }
      column.relearn()
      column.table
    }
  }
}

// 255 random fragments of 16 bytes make the largest table that there is.
test "an empty column takes at most 25 KB, whatever its table and wherever that came from" {
  set_time_limit(120s)
  var rng = random.new(1)
  size = each(1, 5, 16)
  fragments = List.filled_by(each(10, 255), _ => rng.bytes(size))
  table = table_from(each(TableSource.all), fragments.map(fragment => fragment[..]))

  _ = tasks.isolated(limits: tasks.Limits { memory: 200 * 25_000 }, () => {
    var columns: List<Column> = [Column.new(table)]
    for at in 1..200 {
      columns.push(Column.new(if at % 2 == 0 { table } else { columns[at - 1].table }))
    }

    expect columns.all(column => column.table.fragments == table.fragments)
  })
}

test "columns outlive their table and each other" {
  paths = draw_paths(100)
  strings = paths.map(path => path.bytes)
  var table = Table.learn(strings), columns = List.filled_by(3, _ => Column.new(table))
  table = Table.of([])
  while columns.pop() is some(last) {
    var column = last
    for text in strings { column.add(text) }
    expect_holds(column, strings)
  }

  expect table.fragments.is_empty()
}
