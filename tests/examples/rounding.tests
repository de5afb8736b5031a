import json
import whynot {
  Answer, Condition, Pipeline, Problem, Record, Report, Rounding, Step, Table, Tables, Value, int,
}
import ../helpers/reports { report_of }
import ../helpers/writing { at_least, at_most, customers, deduplicate, filter, overwrite }

fn tables() -> Tables {
  people = """
    name,spend,age,town
    Ann,250,30,York
    Bo,83.17,41,Hull
    Cy,81,35,York
    Di,120,67,Hull
    Ed,-12.5,28,York
    Flo,,50,York
    Gus,95.5,63,York
    Hal,80,69,York
    """
  Map.of_pairs([("customers", Table.from_csv(people, numbers: ["spend", "age"]))])
}

fn number(written: Str) -> Value { whynot.number(written) else panic("it's a number") }

fn spend_from(bound: Str) -> Step { filter("spend", :at_least(number(bound))) }

fn named(name: Str) -> Record { Map.of_pairs([("name", :text(name))]) }

fn ask(steps: [Step], expected: Record, rounding: Str) -> Answer {
  whynot.explain(tables(), customers(steps), expected, json.decode<Rounding>(rounding))
}

// Each suggestion's replacement, and then its expected, other and displaced rows.
fn suggested(steps: [Step], expected: Record, rounding: Str) -> List<(Step, Size, Size, Size)> {
  report_of(ask(steps, expected, rounding)).suggestions
    .map(one => (one.replacement, one.expected_rows, one.other_rows, one.displaced_rows))
}

test "a lower bound rounds down, and the counts are for the rounded change" {
  steps = [spend_from("100")]
  expect suggested(steps, named("Bo"), `{}`) == [(spend_from("83.17"), 1, 1, 0)]
  expect suggested(steps, named("Bo"), `{"spend": 10}`) == [(spend_from("80"), 1, 3, 0)]
  expect suggested(steps, named("Bo"), `{"spend": 0.1}`) == [(spend_from("83.1"), 1, 1, 0)]
  expect suggested(steps, named("Bo"), `{"spend": 100}`) == [(spend_from("0"), 1, 3, 0)]
  expect suggested(steps, named("Hal"), `{"spend": 10}`) == [(spend_from("80"), 1, 3, 0)]
}

test "an upper bound rounds up, and a negative bound rounds the same way as any other" {
  expect suggested([spend_from("100")], named("Ed"), `{"spend": 10}`)
    == [(spend_from("-20"), 1, 4, 0)]
  expect suggested([at_most("spend", -50)], named("Ed"), `{"spend": 10}`)
    == [(at_most("spend", -10), 1, 0, 0)]
  expect suggested([filter("age", :below(int(60)))], named("Gus"), `{"age": 10}`)
    == [(at_most("age", 70), 1, 2, 0)]
}

test "a bound that only stops being strict is rounded too" {
  expect suggested([filter("age", :below(int(63)))], named("Gus"), `{"age": 10}`)
    == [(at_most("age", 70), 1, 2, 0)]
}

test "exceptions, text bounds and lists aren't rounded" {
  bound = Condition { column: "spend", test: :at_least(int(each(100, 105))) }
  or_null = Step.filter_any([bound, Condition { column: "spend", test: :equals(:null) }])
  expect suggested([:filter(bound)], named("Flo"), `{"spend": 10}`) == [(or_null, 1, 0, 0)]
  expect suggested([filter("name", :at_least(:text("C")))], named("Bo"), `{"name": 10}`)
    == [(filter("name", :at_least(:text("Bo"))), 1, 0, 0)]
  expect suggested([filter("age", :equals(int(30)))], named("Bo"), `{"age": 10}`)
    == [(filter("age", :one_of([int(30), int(41)])), 1, 0, 0)]
}

test "suggestions are ordered by their rounded counts" {
  steps = [spend_from("100"), at_most("age", 60)]
  in_hull: Record = Map.of_pairs([("town", :text("Hull"))])
  expect suggested(steps, in_hull, `{}`)
    == [(spend_from("83.17"), 1, 0, 0), (at_most("age", 67), 1, 0, 0)]
  expect suggested(steps, in_hull, `{"spend": 10}`)
    == [(at_most("age", 67), 1, 0, 0), (spend_from("80"), 1, 1, 0)]
}

test "a column goes by the name that its filter reads" {
  steps = [Step.rename("spend", "total"), at_least("total", 100)]
  expect suggested(steps, named("Bo"), `{"total": 10}`) == [(at_least("total", 80), 1, 3, 0)]
  expect ask(steps, named("Bo"), `{"spend": 10}`) fails Problem.not_filtered("spend")
  expect suggested([spend_from("100"), :select(["name"])], named("Bo"), `{"spend": 10}`)
    == [(spend_from("80"), 1, 3, 0)]
}

test "a bad rounding is refused, even if the row is present or has no source" {
  steps = [spend_from("100")]
  expect ask(steps, named("Ann"), `{"spend": 10}`) is :present([_])
  expected = named(each("Ann", "Bo", "Zed"))
  for unit in ["0", "-10", "25", `"10"`, "null"] {
    expect ask(steps, expected, "\{\"spend\": {unit}}") fails Problem.bad_unit("spend")
  }

  expect ask(steps, expected, `{"spnd": 10}`) fails Problem.not_filtered("spnd")
  expect ask(steps, expected, `{"spend": 10, "age": 10}`) fails Problem.not_filtered("age")
}

test "only a simple filter counts as reading a column" {
  adult = Condition { column: "age", test: :at_least(int(18)) }
  step = each(Step.filter_any([adult]), overwrite("town", :value(:null), adult))
  expect ask([step], named("Ann"), `{"age": 10}`) fails Problem.not_filtered("age")
}

test "of several problems, the question's comes first, and then the first column's" {
  expect ask([at_least("spnd", 1)], named("Bo"), `{"spnd": 25}`) fails Problem.unknown_column(
    0,
    "spnd",
  )
  expect ask([:select(["age"])], named("Bo"), `{"age": 25}`) fails Problem.not_in_output("name")
  expect ask(
    [spend_from("100")],
    named("Bo"),
    `{"age": 25, "spend": 25}`,
  ) fails Problem.not_filtered("age")
}

test "a bound isn't rounded if that would admit a duplicate that replaces the row" {
  // Hal spends 80, and is the last in York.
  steps = [spend_from("100"), deduplicate("town", :last)]
  expect suggested(steps, named("Gus"), `{"spend": 100}`) == [(spend_from("95.5"), 1, 0, 1)]
  expect suggested(steps, named("Gus"), `{"spend": 10}`) == [(spend_from("90"), 1, 0, 1)]
}

test "the JSON and the words have the rounded bound" {
  steps = [spend_from("100")]
  answer = ask(steps, named("Bo"), `{"spend": 10}`)
  expect json.encode(answer).ends_with(
    `"suggestions":[{"step":0,"replacement":{"filter":{"column":"spend","test":{"at_least":80}}},`
      + `"expected_rows":1,"other_rows":3,"displaced_rows":0}]}}`
  )
  expect answer.describe(customers(steps)).lines() == [
    "Missing from the output.",
    "Lost at steps[0], filter spend >= 100:",
    `  customers[1] {"name":"Bo","spend":83.17,"age":41,"town":"Hull"}`,
    "    doesn't pass",
    "Change steps[0] to filter spend >= 80:",
    "  a rerun produces the row, and admits 3 other rows",
  ]
}

fn ask_in_full(steps: [Step], expected: Record, rounding: Str) -> Answer {
  whynot.explain_in_full(tables(), customers(steps), expected, json.decode<Rounding>(rounding))
}

// The set's replacements, and then its expected, other and displaced rows.
fn set_for_gus(steps: [Step], rounding: Str) -> (List<Step>, Size, Size, Size) {
  set = report_of(ask_in_full(steps, named("Gus"), rounding)).change_set else panic("one works")
  replacements = set.replacements.map(one => one.replacement)
  (replacements, set.expected_rows, set.other_rows, set.displaced_rows)
}

test "asking in full rounds the suggestions, and refuses a bad rounding" {
  steps = [spend_from("100")]
  expect report_of(ask_in_full(steps, named("Bo"), `{"spend": 10}`)).suggestions
    == report_of(ask(steps, named("Bo"), `{"spend": 10}`)).suggestions
  expect ask_in_full(steps, named("Ann"), `{"spend": 25}`) fails Problem.bad_unit("spend")
  expect ask_in_full(steps, named("Ann"), `{"age": 10}`) fails Problem.not_filtered("age")
}

test "a set's bounds are rounded on just the columns that have a unit" {
  steps = [spend_from("100"), at_most("age", 60)]
  expect set_for_gus(steps, `{}`) == ([spend_from("95.5"), at_most("age", 63)], 1, 0, 0)
  expect set_for_gus(steps, `{"spend": 10, "age": 10}`)
    == ([spend_from("90"), at_most("age", 70)], 1, 1, 0)
  expect set_for_gus(steps, `{"age": 10}`) == ([spend_from("95.5"), at_most("age", 70)], 1, 1, 0)
}

test "a rounded set is applied and described as usual, and the route stays as it was" {
  steps = [spend_from("100"), at_most("age", 60)]
  answer = ask_in_full(steps, named("Gus"), each(`{"spend": 10, "age": 10}`, `{"age": 10}`))
  expect answer.describe(customers(steps))
    .ends_with("  steps[1] to filter age <= 70\n  a rerun produces the row, and admits 1 other row")
  report = report_of(answer)
  expect report.routes == report_of(ask_in_full(steps, named("Gus"), `{}`)).routes
  set = report.change_set else panic("one works")
  expect whynot.run(tables(), set.applied_to(customers(steps))).records().map(row => row["name"])
    == [:text("Ann"), :text("Di"), :text("Gus")]
}

test "a set keeps unrounded just the bounds that would lose the row" {
  // Hal replaces Gus if both of the bounds that stop him are rounded, so only the first one is.
  (spend, age, last) = (spend_from("100"), at_most("age", 60), deduplicate("town", :last))
  both = `{"spend": 100, "age": 10}`
  expect set_for_gus([spend, age, last], both) == ([spend_from("0"), at_most("age", 63)], 1, 1, 1)
  expect set_for_gus([age, spend, last], both)
    == ([at_most("age", 70), spend_from("95.5")], 1, 1, 1)

  // Here only the bound on spend stops Hal in time, and the later one is still rounded.
  expect set_for_gus([spend, last, age], both)
    == ([spend_from("95.5"), at_most("age", 70)], 1, 1, 1)
}
