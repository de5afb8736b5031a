import ./engine { Source }
import ./values { Value, int }

// The rows are those of a join, so their order depends on both of their records.
pub fn row_at(position: Size, key: Int) -> Row {
  sources: List<Source> = [
    Source { table: "a", record: position / 3 },
    Source { table: "b", record: position % 3 },
  ]
  Row { cells: Frozen<List<Value>>.of([int(key)]), sources: Frozen.of(sources), parent: 0 }
}

test "a backlog leaves out the rows that go and come back, or come and go" {
  var backlog = Backlog.new()
  backlog.add(Delta { gone: [row_at(0, 7), row_at(1, 7)], new: [row_at(2, 7)] })
  backlog.add(Delta { gone: [row_at(2, 7)], new: [row_at(0, 7), row_at(1, 8)] })
  expect backlog.total() == Delta { gone: [row_at(1, 7)], new: [row_at(1, 8)] }
}
