import json
import whynot { Condition, Pipeline, Record, int }
import ./shop { customers, deduplicate, filter, join, orders, overwrite, shop }

fn words(pipeline: Pipeline, expected: Str) -> Text {
  whynot.explain(shop(), pipeline, json.decode<Record>(expected)).describe(pipeline)
}

test "a present row is shown" {
  expect words(customers([:select(["id"])]), `{"id": 2}`) == "Present in the output:\n  \{\"id\":2}"
}

test "losses are grouped by step, and followed by the suggestions" {
  pipeline = orders([filter("total", :above(int(20))), deduplicate("customer", :first)])
  expect words(pipeline, `{"order": 11}`).lines() == [
    "Missing from the output.",
    "Lost at steps[0], filter total > 20:",
    `  orders[1] {"order":11,"customer":2,"total":5}`,
    "    doesn't pass",
    "Change steps[0] to filter total >= 5:",
    "  a rerun produces the row, and admits 1 other row, and pushes out 1 row",
  ]
}

test "a broken join is shown from both sides" {
  pipeline = customers([:select(["id", "city"]), join("cities", "city", "city")])
  expect words(pipeline, `{"id": 4, "region": "North"}`).lines() == [
    "No records add up to that row, but these hold parts of it.",
    "Lost at steps[1], inner join with cities on city = cities.city:",
    `  customers[3] {"id":4,"city":"Hull"}`,
    `    has no partner for {"city":"Hull"}`,
    `  cities[1] {"city":"York","region":"North"}`,
    "    doesn't fit the description once joined to customers[1]",
  ]
}

test "an overwrite is shown with its condition" {
  minor = Condition { column: "age", test: :below(int(18)) }
  lines = words(customers([overwrite("name", :value(:null), minor)]), `{"name": "Ann"}`)
  expect lines.contains("overwrite name with null when age < 18:")
  expect lines.ends_with(`has its name changed from "Ann" to null`)
}

test "with no source, the answer says where each value was looked for" {
  pipeline = customers([:rename("name", "who"), join("orders", "id", "customer")])
  expect words(pipeline, `{"who": "Ann", "id": "1", "total": 7}`).lines() == [
    "No source record could have produced that row.",
    `  customers has 1 record where name = "Ann"`,
    `  customers has 0 records where id = "1"`,
    `  orders has 0 records where customer = "1"`,
    "  orders has 0 records where total = 7",
  ]
}

test "an answer can be sent as JSON" {
  pipeline = customers([:select(["age"]), filter("age", :above(int(17)))])
  answer = whynot.explain(shop(), pipeline, json.decode<Record>(`{"age": 17}`))
  expect json.encode(answer).starts_with(`{"lost":{"losses":[{"step":1,"sources":[{"table":`)
  expect json.decode<whynot.Answer>(json.encode(answer)) == answer
}
