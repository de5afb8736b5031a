import whynot { Condition, Join, Pipeline, Problem, Step, int }
import ../helpers/shop { shop }
import ../helpers/writing { customers, deduplicate, filter, join, orders, overwrite }

// The output's header and rows, with a semicolon between each.
fn output(pipeline: Pipeline) -> Text {
  table = whynot.run(shop(), pipeline)
  rows = table.rows.map(row => row.map(value => "{value}".replace(`"`, "")).join(" "))
  ([table.columns.join(" ")] + rows).join("; ")
}

test "steps filter, rename and select in order" {
  pipeline = customers([
    :rename("age", "years"),
    filter("years", :above(int(17))),
    :select(["years", "name"]),
  ])
  expect output(pipeline) == "years name; 34 Bo; 52 Ed"
}

test "filter_any keeps a row that meets one condition" {
  young = Condition { column: "age", test: :below(int(17)) }
  in_york = Condition { column: "city", test: :equals(:text("York")) }
  expect output(customers([:filter_any([young, in_york]), :select(["id"])])) == "id; 2; 3"
  expect output(customers([:filter_any([]), :select(["id"])])) == "id"
}

test "a name that's unknown or ambiguous is refused, even if no row gets that far" {
  expect output(Pipeline { from: "custmers", steps: [] }) fails Problem.unknown_table("custmers")
  expect output(customers([
    :filter_any([]),
    :rename("age", "years"),
    filter("age", :equals(:null)),
  ])) fails Problem.unknown_column(2, "age")
  expect output(customers([:rename("age", "id")])) fails Problem.repeated_column(0, "id")
  expect output(customers([:select(["id", "id"])])) fails Problem.repeated_column(0, "id")
}

test "a refusal says which step has which misspelled name" {
  typo = Condition { column: "Age", test: :equals(:null) }
  steps: List<Step> = [
    :filter(typo),
    :filter_any([Condition { ..typo, column: "age" }, typo]),
    :rename("Age", "years"),
    :select(["id", "Age"]),
    join("orders", "Age", "customer"),
    join("orders", "id", "Age", :anti),
    overwrite("id", :column("Age")),
    overwrite("id", :value(:null), typo),
    deduplicate("Age", :first),
  ]
  pipeline = customers([:rename("name", "who"), steps[each(0..9)]])
  expect output(pipeline) fails Problem.unknown_column(1, "Age")
  expect whynot.explain(shop(), pipeline, whynot.Record()) fails Problem.unknown_column(1, "Age")
}

test "each kind of join treats a row with no partner in its own way" {
  expect output(customers([:select(["id"]), join("orders", "id", "customer")]))
    == "id order total; 1 10 25; 2 11 5; 2 12 80"
  expect output(orders([join("customers", "customer", "id", :left), :select(["order", "name"])]))
    == "order name; 10 Ann; 11 Bo; 12 Bo; 13 null; 14 null"
  expect output(customers([:select(["id"]), join("orders", "id", "customer", :anti)]))
    == "id; 3; 4; 5"
}

test "a join compares its whole key, and a null in it matches nothing" {
  itself = Join { table: "customers", on: [("city", "city"), ("email", "email")], prefix: "other_" }
  expect output(customers([:join(itself), :select(["id", "other_id"])]))
    == "id other_id; 1 1; 2 2; 4 4"
}

test "a join's names are checked" {
  expect output(customers([join("order", "id", "customer")])) fails Problem.unknown_table("order")
  expect output(customers([join("orders", "id", "id")])) fails Problem.unknown_column(0, "id")
  expect output(customers([join("customers", "id", "id")])) fails Problem.repeated_column(0, "name")
}

test "an overwrite changes the rows that meet its condition" {
  small = Condition { column: "total", test: :below(int(20)) }
  expect output(orders([overwrite("total", :value(int(0)), small), :select(["total"])]))
    == "total; 25; 0; 80; 40; 0"
  expect output(orders([overwrite("total", :column("order")), :select(["total"])]))
    == "total; 10; 11; 12; 13; 14"
  expect output(orders([overwrite("fee", :value(int(3)), small), :select(["fee"])]))
    == "fee; null; 3; null; null; 3"
  expect output(orders([overwrite("fee", :column("fee"))])) fails Problem.unknown_column(0, "fee")
}

test "one row is kept for each key, and null is a key too" {
  expect output(customers([deduplicate("email", :first), :select(["id"])])) == "id; 1; 2; 3"
  expect output(customers([deduplicate("email", :last), :select(["id"])])) == "id; 2; 4; 5"
}
