import json
import whynot { Condition, Pipeline, Record, Report, Route, Source, Table, Tables, int }
import ../helpers/export { active, big_spenders, in_full, join_orders, mailable, tables }
import ../helpers/reports { routes_of }
import ../helpers/writing { at_least, deduplicate, filter, join, overwrite }

// Each route's steps, its last sources, and whether it reaches the output.
fn outline(report: Report) -> List<Text> {
  routes_of(report).map(route => {
    steps = route.obstacles.map(loss => "{loss.step}").join(" ")
    sources = route.sources.map(source => "{source.table}[{source.record}]").join(" ")
    "{steps}: {sources}{if route.reaches_output { "" } else { ", ended" }}"
  })
}

fn source(table: Str, record: Size) -> Source { Source { table, record } }

test "a row that two filters stop has both as obstacles" {
  bo = in_full(big_spenders([active()]), `{"name": "Bo"}`)
  expect outline(bo) == ["0 1: customers[1]"]
  expect routes_of(bo)[0].obstacles == [bo.losses[0], whynot.Loss { ..bo.losses[0], step: 1 }]
  cy = in_full(big_spenders([active()]), `{"name": "Cy"}`)
  expect outline(cy) == ["0: customers[2]"]
  expect cy.suggestions.map(it => it.replacement) == [at_least("spend", 90)]
  expect outline(in_full(big_spenders([active()]), `{"email": "b@x"}`))
    == ["0 1: customers[1]", "0 1: customers[3]"]
}

test "an answer that isn't lost is the ordinary one" {
  pipeline = big_spenders([active()])
  ann = json.decode<Record>(`{"name": "Ann"}`)
  zed = json.decode<Record>(`{"name": "Zed"}`)
  expect whynot.explain_in_full(tables(), pipeline, ann) is :present(_)
  expect whynot.explain_in_full(tables(), pipeline, zed) is :no_source(_)
  for expected in [ann, zed] {
    expect whynot.explain_in_full(tables(), pipeline, expected)
      == whynot.explain(tables(), pipeline, expected)
  }
}

test "a misspelled name is refused" {
  expect whynot.explain_in_full(
    tables(),
    big_spenders([]),
    json.decode<Record>(`{"nme": "Bo"}`),
  ) fails :not_in_output("nme")
  expect whynot.explain_in_full(
    tables(),
    big_spenders([at_least("age", 1)]),
    Record(),
  ) fails :unknown_column(1, "age")
}

test "a join splits a route, or ends it" {
  pipeline = big_spenders([join_orders(), at_least("total", 100)])
  bo = in_full(pipeline, `{"name": "Bo"}`)
  expect bo.losses.size == 1
  expect outline(bo) == ["0 2: customers[1] orders[1]", "0 2: customers[1] orders[2]"]
  di = in_full(pipeline, `{"name": "Di"}`)
  expect outline(di) == ["0 1: customers[3], ended"]
  expect routes_of(di)[0].obstacles[1].reason == :no_partner(Map.of_pairs([("id", int(4))]))
}

test "a left join goes on with its nulls, unless the description needs something else" {
  pipeline = big_spenders([join("orders", "id", "customer", :left), at_least("total", 100)])
  expect outline(in_full(pipeline, `{"name": "Di"}`)) == ["0 2: customers[3]"]
  expect outline(in_full(pipeline, `{"name": "Bo", "total": null}`)) == ["0 1: customers[1], ended"]
}

test "later steps see the value that the row keeps when it's let past an overwrite" {
  report = in_full(big_spenders(mailable()), `{"name": "Bo", "email": "b@x"}`)
  expect outline(report) == ["0 1 2 4: customers[1]"]
  expect routes_of(report)[0].obstacles.map(loss => loss.reason) == [
    :filtered,
    :excluded_by(source("optout", 0)),
    :overwritten("email", :text("b@x"), :text("?")),
    :filtered,
  ]
}

test "a row that's let past an overwrite with no condition has null in the column that it adds" {
  records = "name,spend,town\nAnn,250,York\nBo,80,Hull\nCy,120,york\n"
  sources: Tables = Map.of_pairs([("customers", Table.from_csv(records, numbers: ["spend"]))])
  gold = whynot.Value.text("gold")
  pipeline = big_spenders([overwrite("tier", :value(gold)), filter("tier", :equals(gold))])
  report = in_full(pipeline, `{"name": "Bo", "tier": null}`, sources)
  expect outline(report) == ["0 1 2: customers[1]"]
  obstacles = routes_of(report)[0].obstacles
  expect obstacles[1].reason == :overwritten("tier", :null, gold)
  expect obstacles[2].row["tier"] == :null
  expect report.suggestions.is_empty() and report.change_set is none
  expect report.no_change == :other_obstacles
}

test "a row can be replaced by another that the same join makes from it" {
  pipeline = big_spenders([join_orders(), deduplicate("id", :last)])
  first = in_full(pipeline, `{"order": 11}`)
  expect first.losses.map(loss => loss.sources) == [[source("customers", 1)], [source("orders", 1)]]
  expect outline(first) == ["0 2: customers[1] orders[1]"]
  expect routes_of(first)[0].obstacles[1].reason
    == :replaced_by([source("customers", 1), source("orders", 2)])
  last = in_full(pipeline, `{"order": 12}`)
  expect outline(last) == ["0: customers[1] orders[2]"]
  expect last.suggestions.map(it => it.replacement) == [at_least("spend", 80)]
}

test "each route is imagined separately" {
  pipeline = big_spenders([active(), deduplicate("email", :last)])
  expect outline(in_full(pipeline, `{"name": "Bo"}`)) == ["0 1: customers[1]"]
  expect outline(in_full(pipeline, `{"email": "b@x"}`))
    == ["0 1: customers[1]", "0 1: customers[3]"]
}

fn people(csv: Str) -> Tables { Map.of_pairs([("t", Table.from_csv(csv))]) }

test "a rival that the row pushes out isn't there to replace it later" {
  steps = [filter("name", :equals(:text("Cy"))), deduplicate("a", :first), deduplicate("b", :last)]
  pipeline = Pipeline { from: "t", steps }
  expect outline(in_full(pipeline, `{"name": "Bo"}`, people("name,a,b\nBo,x,y\nCy,x,y\n")))
    == ["0: t[0]"]
  expect outline(in_full(pipeline, `{"name": "Bo"}`, people("name,a,b\nBo,x,y\nCy,z,y\n")))
    == ["0 2: t[0]"]
}

test "a rival that the overwritten row pushed out comes back" {
  is_bo = Condition { column: "name", test: :equals(:text("Bo")) }
  steps = [
    overwrite("a", :value(:text("z")), is_bo),
    deduplicate("a", :first),
    deduplicate("b", :last),
  ]
  sources = people("name,a,b\nBo,x,y\nCy,z,y\n")
  report = in_full(Pipeline { from: "t", steps }, `{"a": "x"}`, sources)
  expect outline(report) == ["0 2: t[0]"]
  expect routes_of(report)[0].obstacles[1].reason == :replaced_by([source("t", 1)])
}

test "a route can be sent alone, as it is in an answer" {
  report = in_full(big_spenders([active()]), `{"name": "Bo"}`)
  route = json.encode(routes_of(report)[0])
  expect route.ends_with(`"sources":[{"table":"customers","record":1}],"reaches_output":true}`)
  expect json.encode(whynot.Answer.lost(report)).contains(`"routes":[` + route + "]")
  expect json.decode<Route>(route) == routes_of(report)[0]
}
