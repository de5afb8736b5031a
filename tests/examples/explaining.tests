import json
import whynot {
  Answer, Clues, Condition, Join, Loss, Pipeline, Problem, Reason, Record, Search, Source, int,
}
import ../helpers/reports { report_of }
import ../helpers/shop { shop }
import ../helpers/writing { customers, deduplicate, filter, join, orders, overwrite }

fn ask(pipeline: Pipeline, expected: Str) -> Answer {
  whynot.explain(shop(), pipeline, json.decode<Record>(expected))
}

fn losses(pipeline: Pipeline, expected: Str) -> List<Loss> {
  report_of(ask(pipeline, expected)).losses
}

// Each loss's step, first source and reason.
fn outline(found: [Loss]) -> List<(Size, Source, Reason)> {
  found.map(loss => (loss.step, loss.sources[0], loss.reason))
}

fn customer(record: Size) -> Source { Source { table: "customers", record } }

fn order(record: Size) -> Source { Source { table: "orders", record } }

test "rows that are there are reported, even if a similar one was lost" {
  pipeline = customers([filter("age", :above(int(16))), :select(["name", "city"])])
  :present(rows) = ask(pipeline, `{"city": "Leeds"}`) else panic("Ann is there")
  expect json.encode(rows) == `[{"name":"Ann","city":"Leeds"}]`
  expect ask(pipeline, "\{}") is :present([_, _, _])
}

test "the filter is blamed, with the row as it received it" {
  pipeline = customers([
    :select(["name", "age"]),
    filter("age", :at_least(int(18))),
    :rename("name", "who"),
    :select(["who"]),
  ])
  row = json.decode<Record>(`{"name": "Ann", "age": 17}`)
  expect losses(pipeline, `{"who": "Ann"}`)
    == [Loss { step: 1, sources: [customer(0)], row, reason: :filtered }]
}

test "each candidate blames only the first step that stops it" {
  pipeline = customers([filter("age", :above(int(16))), filter("age", :above(int(17)))])
  expect outline(losses(pipeline, `{"city": "Leeds"}`))
    == [(0, customer(2), :filtered), (1, customer(0), :filtered)]
}

test "a description of the joined table finds only the rows that lead to it" {
  pipeline = customers([filter("age", :above(int(40))), join("orders", "id", "customer")])
  expect outline(losses(pipeline, `{"name": "Bo", "order": 12}`)) == [(0, customer(1), :filtered)]
}

test "a row that's lost after a join names both of its records" {
  pipeline = customers([join("orders", "id", "customer"), filter("total", :above(int(99)))])
  expect losses(pipeline, `{"name": "Bo"}`).map(loss => loss.sources)
    == [[customer(1), order(1)], [customer(1), order(2)]]
}

test "a join is blamed for a missing, excluding or unwanted partner" {
  key = json.decode<Record>(`{"customer": null}`)
  expect outline(losses(orders([join("customers", "customer", "id")]), `{"order": 14}`))
    == [(0, order(4), :no_partner(key))]
  expect outline(losses(customers([join("opted_out", "email", "email", :anti)]), `{"id": 2}`))
    == [(0, customer(1), :excluded_by(Source { table: "opted_out", record: 0 }))]
  with_orders = customers([join("orders", "id", "customer", :left)])
  expect outline(losses(with_orders, `{"id": 2, "order": null}`))
    == [(0, customer(1), :wrong_partners([order(1), order(2)]))]
}

test "an overwrite is blamed for replacing a value, or for not writing one" {
  minor = Condition { column: "age", test: :below(int(18)) }
  pipeline = customers([overwrite("name", :value(:text("hidden")), minor)])
  expect outline(losses(pipeline, `{"name": "Ann"}`))
    == [(0, customer(0), :overwritten("name", :text("Ann"), :text("hidden")))]
  expect outline(losses(pipeline, `{"id": 2, "name": "hidden"}`))
    == [(0, customer(1), :not_overwritten("name"))]
}

test "an overwritten key is blamed, and not the join that it misleads" {
  pipeline = customers([overwrite("city", :value(:text("York"))), join("cities", "city", "city")])
  expect outline(losses(pipeline, `{"name": "Ann", "region": "West"}`))
    == [(0, customer(0), :overwritten("city", :text("Leeds"), :text("York")))]
}

test "an overwrite isn't blamed if a later step restores the value" {
  pipeline = customers([
    overwrite("saved", :column("name")),
    overwrite("name", :value(:null)),
    overwrite("name", :column("saved")),
    filter("id", :not_equals(int(1))),
  ])
  expect outline(losses(pipeline, `{"name": "Ann"}`)) == [(3, customer(0), :filtered)]
}

test "a duplicate names the row that replaced it" {
  expect outline(losses(customers([deduplicate("email", :last)]), `{"name": "Ann"}`))
    == [(0, customer(0), :replaced_by([customer(3)]))]
}

test "no step is blamed for a record that never existed" {
  expect ask(customers([filter("age", :above(int(99)))]), `{"name": "Zed"}`) is :no_source(_)
}

test "a description can only name the output's columns" {
  expect ask(customers([:select(["id"])]), `{"name": "Ann"}`) fails Problem.not_in_output("name")
}

test "a joined record that no row asks for is lost at the join" {
  pipeline = orders([filter("total", :above(int(30))), join("customers", "customer", "id")])
  expect outline(losses(pipeline, `{"city": "Leeds"}`)) == [
    (0, order(0), :filtered),
    (1, customer(0), :no_partner(json.decode<Record>(`{"id": 1}`))),
    (1, customer(2), :no_partner(json.decode<Record>(`{"id": 3}`))),
  ]
}

test "a lost row's partners aren't reported just for having its key" {
  pipeline = customers([filter("age", :above(int(40))), join("orders", "id", "customer")])
  expect outline(losses(pipeline, `{"id": 2}`)) == [(0, customer(1), :filtered)]
}

fn parts(pipeline: Pipeline, expected: Str) -> List<(Size, Source, Reason)> {
  :partial_matches(found) = ask(pipeline, expected) else panic("the parts shouldn't join")
  outline(found)
}

test "records that each hold a part of the description blame the join between them" {
  pipeline = customers([join("cities", "city", "city")])
  york = Source { table: "cities", record: 1 }
  expect parts(pipeline, `{"name": "Di", "region": "North"}`) == [
    (0, customer(3), :no_partner(json.decode<Record>(`{"city": "Hull"}`))),
    (0, york, :wrong_partners([customer(1)])),
  ]
  expect parts(pipeline, `{"name": "Bo", "region": "Nrth"}`)
    == [(0, customer(1), :wrong_partners([york]))]
}

test "a key that only the joined table has is found there" {
  expect parts(customers([join("orders", "id", "customer")]), `{"id": 9}`)
    == [(0, order(3), :no_partner(json.decode<Record>(`{"customer": 9}`)))]
}

fn only_searches(searches: [Search]) -> Answer { :no_source(Clues { searches, overwrites: [] }) }

test "a left join's table is searched too, and an anti join's isn't" {
  with_orders = customers([join("orders", "id", "customer", :left)])
  expect parts(with_orders, `{"order": 13, "name": "Zed"}`)
    == [(0, order(3), :no_partner(json.decode<Record>(`{"customer": 9}`)))]
  without_orders = customers([join("orders", "id", "customer", :anti)])
  expect ask(without_orders, `{"id": 9}`)
    == only_searches([Search { table: "customers", column: "id", value: int(9), matches: 0 }])
}

test "a search counts every record that has its value" {
  expect ask(customers([]), `{"city": "Leeds", "id": 2}`) == only_searches([
    Search { table: "customers", column: "city", value: :text("Leeds"), matches: 2 },
    Search { table: "customers", column: "id", value: int(2), matches: 1 },
  ])
}

test "rows that hold nothing of the description aren't candidates" {
  expect ask(orders([join("customers", "customer", "id")]), `{"name": "Zed"}`) is :no_source(_)
}

test "a row isn't a candidate if it needs one overwrite both to happen and not to" {
  pipeline = customers([overwrite("age", :value(int(0))), overwrite("years", :column("age"))])
  expect ask(pipeline, `{"name": "Ann", "age": 0, "years": 17}`) is :partial_matches(_)
}

test "a joined record is a candidate if its key and another column lead on to the description" {
  relatives = Join { table: "customers", on: [("customer", "id"), ("city", "city")], prefix: "x_" }
  pipeline = orders([join("customers", "customer", "id"), :join(relatives)])
  expect losses(pipeline, `{"x_name": "Cy"}`).map(loss => (loss.step, loss.sources[0]))
    == [(0, customer(2)), (1, customer(2))]
}

test "a candidate is followed through thousands of overwrites" {
  steps = List.filled_by(3000, at => overwrite("age", :value(int(at % 7))))
  expect losses(customers(steps + [filter("id", :above(int(1)))]), `{"id": 1, "age": 3}`)[0].step
    == 3000
}
