import whynot { Condition, Pipeline, Problem, int }
import ./shop { customers, filter, shop }

// The output's header and rows, with a semicolon between each.
fn output(pipeline: Pipeline) -> Text {
  table = whynot.run(shop(), pipeline)
  rows = table.rows.map(row => row.map(value => "{value}".replace(`"`, "")).join(" "))
  ([table.columns.join(" ")] + rows).join("; ")
}

test "steps filter, rename and select in order" {
  pipeline = customers([
    :rename("age", "years"),
    filter("years", :above(int(17))),
    :select(["years", "name"]),
  ])
  expect output(pipeline) == "years name; 34 Bo; 52 Ed"
}

test "filter_any keeps a row that meets one condition" {
  young = Condition { column: "age", test: :below(int(17)) }
  in_york = Condition { column: "city", test: :equals(:text("York")) }
  expect output(customers([:filter_any([young, in_york]), :select(["id"])])) == "id; 2; 3"
  expect output(customers([:filter_any([]), :select(["id"])])) == "id"
}

test "a name that's unknown or ambiguous is refused, even if no row gets that far" {
  expect output(Pipeline { from: "custmers", steps: [] }) fails Problem.unknown_table("custmers")
  expect output(customers([
    :filter_any([]),
    :rename("age", "years"),
    filter("age", :equals(:null)),
  ])) fails Problem.unknown_column(2, "age")
  expect output(customers([:rename("age", "id")])) fails Problem.repeated_column(0, "id")
  expect output(customers([:select(["id", "id"])])) fails Problem.repeated_column(0, "id")
}
