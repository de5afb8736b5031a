import ./plans { Tables }
import ./steps { Condition, Pipeline, Step }
import ./tables { Table }
import ./values { int }

// Each filter rejects one number. Returns the view of each row, whose numbers count up from 0.
fn views(filters: Size, rows: Size) -> List<List<Value>> {
  table = Table.new(["a", "unread"], List.filled_by(rows, at => [int(at), int(at)]))
  sources: Tables = Map.of_pairs([("t", table)])
  steps: List<Step> =
    List.filled_by(filters, at => :filter(Condition { column: "a", test: :not_equals(int(at)) }))
  plan = plans.plan(sources, Pipeline { from: "t", steps })
  stretch = Stretch.new(plan, 0, filters, [], :first)
  engine.first_rows(plan).map(row => stretch.view_of(0, row))
}

test "rows that every test treats alike have one view" {
  filters = each(0..=most_tests)
  expect Set.of(views(filters, 40)).size == filters + 1
}

test "a column with many tests is seen by its value" {
  expect views(most_tests + each(1..4), 3) == [[int(0)], [int(1)], [int(2)]]
}
