import json
import whynot {
  Condition, Deduplicate, Join, Pipeline, Problem, Record, Step, Table, TableProblem, Tables, Test,
  Value, int,
}
import ../helpers/reports { report_of }
import ../helpers/shop { shop }
import ../helpers/writing { at_least, customers, deduplicate, filter, join, orders, overwrite }

fn words(pipeline: Pipeline, expected: Str) -> Text {
  whynot.explain(shop(), pipeline, json.decode<Record>(expected)).describe(pipeline)
}

test "a present row is shown" {
  expect words(customers([:select(["id"])]), `{"id": 2}`) == "Present in the output:\n  \{\"id\":2}"
}

test "losses are grouped by step, and followed by the suggestions" {
  pipeline = orders([filter("total", :above(int(20))), deduplicate("customer", :first)])
  expect words(pipeline, `{"order": 11}`).lines() == [
    "Missing from the output.",
    "Lost at steps[0], filter total > 20:",
    `  orders[1] {"order":11,"customer":2,"total":5}`,
    "    doesn't pass",
    "Change steps[0] to filter total >= 5:",
    "  a rerun produces the row, and admits 1 other row, and pushes out 1 row",
  ]
}

test "a broken join is shown from both sides" {
  pipeline = customers([:select(["id", "city"]), join("cities", "city", "city")])
  expect words(pipeline, `{"id": 4, "region": "North"}`).lines() == [
    "No records add up to that row, but these hold parts of it.",
    "Lost at steps[1], inner join with cities on city = cities.city:",
    `  customers[3] {"id":4,"city":"Hull"}`,
    `    has no partner for {"city":"Hull"}`,
    `  cities[1] {"city":"York","region":"North"}`,
    "    doesn't fit the description once joined to customers[1]",
  ]
}

test "an overwrite is shown with its condition" {
  minor = Condition { column: "age", test: :below(int(18)) }
  lines = words(customers([overwrite("name", :value(:null), minor)]), `{"name": "Ann"}`)
  expect lines.contains("overwrite name with null when age < 18:")
  expect lines.ends_with(`has its name changed from "Ann" to null`)
}

// The line that names the step which loses Bo, and the line that gives the reason.
fn losing_bo(step: Step) -> Text {
  lines = words(customers([step]), `{"name": "Bo"}`).lines()
  "{lines[1].trim_prefix("Lost at steps[0], ")} {lines[3].trim()}"
}

fn on_city(test: Test) -> Text {
  losing_bo(filter("city", test)).trim_suffix(": doesn't pass")
}

test "each test is shown as what it does" {
  expect on_city(:equals(int(7))) == "filter city = 7"
  expect on_city(:not_equals(:text("York"))) == `filter city != "York"`
  expect on_city(:one_of([:null, :bool(true)])) == "filter city in [null,true]"
  expect on_city(:none_of([:text("York")])) == `filter city not in ["York"]`
  expect on_city(:at_least(int(7))) == "filter city >= 7"
  expect on_city(:above(int(7))) == "filter city > 7"
  expect on_city(:at_most(int(7))) == "filter city <= 7"
  expect on_city(:below(int(7))) == "filter city < 7"
  expect on_city(:contains("x")) == `filter city contains "x"`
  expect on_city(:starts_with("o")) == `filter city starts with "o"`
}

test "each step that can be blamed is shown with its reason" {
  expect losing_bo(:filter_any([])) == "filter out everything: doesn't pass"
  expect losing_bo(join("opted_out", "email", "email", :anti))
    == "anti join with opted_out on email = opted_out.email: is excluded by opted_out[0]"
  expect losing_bo(:join(Join { table: "cities", on: [], kind: :anti }))
    == "anti join with cities on any row: is excluded by cities[0]"
  expect losing_bo(overwrite("name", :column("city")))
    == `overwrite name with city: has its name changed from "Bo" to "York"`
  last_of_all = Deduplicate { key: [], keep: :last }
  expect losing_bo(:deduplicate(last_of_all))
    == "keep only the last row: is replaced by customers[4]"
  expect words(customers([deduplicate("email", :first)]), `{"name": "Di"}`)
    .contains("keep the first row for each email:")
  minor = Condition { column: "age", test: :below(int(18)) }
  expect words(customers([overwrite("name", :value(:null), minor)]), `{"id": 2, "name": null}`)
    .ends_with("doesn't meet the condition, so its name isn't written")
}

test "a suggestion is shown as the filter that it would make" {
  expect words(customers([filter("age", :above(int(17)))]), `{"name": "Di"}`).lines()[4..] == [
    "Change steps[0] to filter age > 17 or age = null:",
    "  a rerun produces the row, and admits 0 other rows",
  ]
  expect words(customers([filter("id", :not_equals(int(2)))]), `{"name": "Bo"}`)
    .contains("Change steps[0] to filter id is anything:")
}

test "each of a change's counts has commas" {
  rows: List<List<Value>> = List.filled_by(4700, id => {
    town: Text = if 1200 <= id < 3200 { "Hull" } else { "York" }
    [int(id), int(id % 3200), int(if id < 1200 { 200 } else { 50 }), :text(town)]
  })

  sources: Tables = Map.of_pairs([("customers", Table.new(["id", "home", "spend", "town"], rows))])
  pipeline = customers([at_least("spend", 100), deduplicate("home", :last)])
  answer = whynot.explain(sources, pipeline, json.decode<Record>(`{"town": "Hull"}`))
  expect answer.losses().size == 2000
  expect answer.describe(pipeline).lines().last_items(2) == [
    "Change steps[0] to filter spend >= 50:",
    "  a rerun produces 1,700 rows that fit the description, and admits 1,500 other rows,"
      + " and pushes out 1,200 rows",
  ]
}

test "a refusal names what's wrong" {
  expect "{Problem.unknown_table("a")}" == `there's no table "a"`
  expect "{Problem.unknown_column(2, "a")}" == `steps[2] has no column "a" to read`
  expect "{Problem.repeated_column(2, "a")}" == `steps[2] makes a second column "a"`
  expect "{Problem.not_in_output("a")}" == `the output has no column "a"`
  expect "{Problem.not_filtered("a")}" == `can't round "a": no simple filter reads it`
  expect "{Problem.bad_unit("a")}" == `can't round "a": its unit isn't a power of ten`
  expect "{TableProblem.repeated_column("a")}" == `two columns are named "a"`
  expect "{TableProblem.unknown_column("a")}" == `there's no column "a"`
  expect "{TableProblem.wrong_width(2)}" == "rows[2] doesn't have one value for each column"
  expect "{TableProblem.not_a_number("a", 2)}" == `"a" isn't a number on line 2`
}

test "with no source, the answer says where each value was looked for" {
  pipeline = customers([:rename("name", "who"), join("orders", "id", "customer")])
  expect words(pipeline, `{"who": "Ann", "id": "1", "total": 7}`).lines() == [
    "No source record could have produced that row.",
    `  customers has 1 record where name = "Ann"`,
    `  customers has 0 records where id = "1"`,
    `  orders has 0 records where customer = "1"`,
    "  orders has 0 records where total = 7",
  ]
}

test "an answer can be sent as JSON" {
  pipeline = customers([:select(["age"]), filter("age", :above(int(17)))])
  answer = whynot.explain(shop(), pipeline, json.decode<Record>(`{"age": 17}`))
  expect json.encode(answer).starts_with(`{"lost":{"losses":[{"step":1,"sources":[{"table":`)
  expect json.decode<whynot.Answer>(json.encode(answer)) == answer
}

test "a loss and a suggestion can each be sent alone, as they are in an answer" {
  people = "id,name,spend,town\n1,Ann,250,York\n2,Bo,80,Bath\n3,Cy,120,York\n"
  sources: Tables = Map.of_pairs([("customers", Table.from_csv(people, numbers: ["id", "spend"]))])
  pipeline = customers([filter("spend", :at_least(int(100)))])
  answer = whynot.explain(sources, pipeline, json.decode<Record>(`{"name": "Bo"}`))
  report = report_of(answer)
  loss = json.encode(report.losses[0])
  suggestion = json.encode(report.suggestions[0])
  expect json.encode(answer)
    == `{"lost":{"losses":[` + loss + `],"suggestions":[` + suggestion + `]}}`
  expect suggestion.contains(`"replacement":{"filter":{"column":"spend","test":{"at_least":80}}}`)
  expect json.decode<whynot.Loss>(loss) == report.losses[0]
  expect json.decode<whynot.Suggestion>(suggestion) == report.suggestions[0]
}
