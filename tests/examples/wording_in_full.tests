import json
import whynot { Condition, Deduplicate, Record, Step, Table, Tables, int }
import ../helpers/export { active, big_spenders, join_orders, mailable, tables }
import ../helpers/writing { at_least, deduplicate, filter, join, overwrite }

fn words(later: [Step], expected: Str) -> Text {
  pipeline = big_spenders(later)
  whynot.explain_in_full(tables(), pipeline, json.decode<Record>(expected)).describe(pipeline)
}

test "each loss is followed by what would stop its row, and then comes the set" {
  bo = `customers[1] {"id":2,"name":"Bo","spend":80,"status":"lapsed","email":"b@x"}`
  di = `customers[3] {"id":4,"name":"Di","spend":95,"status":"lapsed","email":"b@x"}`
  expect words([active()], `{"email": "b@x"}`).lines() == [
    "Missing from the output.",
    "Lost at steps[0], filter spend >= 100:",
    "  {bo}",
    "    doesn't pass",
    "    If let past, customers[1] would be stopped by steps that didn't really receive it:",
    `      steps[1], filter status = "active":`,
    "        {bo}",
    "          wouldn't pass",
    "      If let past those too, it would reach the output.",
    "  {di}",
    "    doesn't pass",
    "    If let past, customers[3] would be stopped by steps that didn't really receive it:",
    `      steps[1], filter status = "active":`,
    "        {di}",
    "          wouldn't pass",
    "      If let past those too, it would reach the output.",
    "Change these steps together:",
    "  steps[0] to filter spend >= 95",
    `  steps[1] to filter status in ["active","lapsed"]`,
    "  a rerun produces the row, and admits 1 other row",
  ]
}

test "a loss has each of its routes under it" {
  lines = words([join_orders(), at_least("total", 60)], `{"name": "Bo"}`).lines()
  expect lines[4].starts_with("    If let past, customers[1], orders[1] would be stopped by")
  expect lines[9..] == [
    "    If let past, customers[1], orders[2] would reach the output.",
    "Change steps[0] to filter spend >= 80:",
    "  a rerun produces the row, and admits 1 other row",
  ]
}

test "a joined record has no route under it" {
  expect words([join_orders(), deduplicate("id", :last)], `{"order": 11}`).lines()[7..] == [
    "          would be replaced by customers[1], orders[2]",
    "      If let past those too, it would reach the output.",
    "Lost at steps[1], inner join with orders on id = orders.customer:",
    `  orders[1] {"order":11,"customer":2,"total":50}`,
    `    has no partner for {"customer":2}`,
    "No change is offered: no route is stopped by simple filters alone.",
  ]
}

test "a route that ends at a join says so" {
  expect words([join_orders()], `{"name": "Di"}`).lines()[7..9] == [
    `          would have no partner for {"id":4}`,
    "      It can't be followed past that join.",
  ]
  expect words([join("optout", "email", "email")], `{"name": "Ann"}`).lines()[3..5]
    == [`    has no partner for {"email":"a@x"}`, "    It can't be followed past this join."]
}

test "each later obstacle is shown as what would happen" {
  mailed = words(mailable(), `{"name": "Bo", "email": "b@x"}`)
  expect mailed.contains(" would be excluded by optout[0]\n")
  expect mailed.contains(` would have its email changed from "b@x" to "?"`)
  expect words([join("orders", "id", "customer", :left)], `{"name": "Bo", "total": null}`)
    .contains(" wouldn't fit the description once joined to orders[1], orders[2]\n")
  rich = Condition { column: "spend", test: :above(int(200)) }
  expect words([overwrite("tier", :value(:text("gold")), rich)], `{"name": "Bo", "tier": "gold"}`)
    .contains(" wouldn't meet the condition, so its tier wouldn't be written\n")
}

test "a duplicate is named as the reason that there's no change" {
  expect words([active(), deduplicate("email", :last)], `{"name": "Bo"}`)
    .ends_with("\nNo change is offered: with its filters changed, the row is lost as a duplicate.")
}

test "a set says how many rows it pushes out" {
  steps = [filter("id", :at_most(int(1))), :deduplicate(Deduplicate { key: [], keep: :last })]
  expect words(steps, `{"name": "Bo"}`).ends_with("admits 0 other rows, and pushes out 1 row")
}

// Bo and Cy are both in Hull, and both spend too little.
fn townsfolk() -> Tables {
  people = "name,spend,town,age\nAnn,250,York,30\nBo,80,Hull,70\nCy,80,Hull,70\nDi,90,York,40\n"
  Map.of_pairs([("customers", Table.from_csv(people, numbers: ["spend", "age"]))])
}

fn about_townsfolk(later: [Step], expected: Str) -> Text {
  pipeline = big_spenders(later)
  whynot.explain_in_full(townsfolk(), pipeline, json.decode<Record>(expected)).describe(pipeline)
}

test "a suggestion says how many described rows it produces, if there are several" {
  pipeline = big_spenders([])
  hull = whynot.explain(townsfolk(), pipeline, json.decode<Record>(`{"town": "Hull"}`))
  expect hull.describe(pipeline).lines().last_items(2) == [
    "Change steps[0] to filter spend >= 80:",
    "  a rerun produces 2 rows that fit the description, and admits 1 other row",
  ]
  expect about_townsfolk([], `{"name": "Di"}`)
    .ends_with("\n  a rerun produces the row, and admits 0 other rows")
}

test "a set says how many described rows it produces, if there are several" {
  lines = about_townsfolk([filter("age", :at_most(int(60)))], `{"town": "Hull"}`).lines()
  expect lines.last_items(4) == [
    "Change these steps together:",
    "  steps[0] to filter spend >= 80",
    "  steps[1] to filter age <= 70",
    "  a rerun produces 2 rows that fit the description, and admits 1 other row",
  ]
}

fn name_starts_with(size: Size) -> Step { filter("name", :starts_with("x".repeat(size))) }

test "a later obstacle of 200 bytes is written out in every route" {
  step = `filter name starts with "` + "x".repeat(174) + `"`
  lines = about_townsfolk([name_starts_with(174)], `{"town": "Hull"}`).lines()
  expect step.size == 200
  expect lines[5] == "      steps[1], {step}:" and lines[12] == lines[5]
  expect lines[18] == `  steps[1] to ` + step + ` or name = "Bo"`
}

test "a longer one is only written out in the first route that it stops, and in a change" {
  step = `filter name starts with "` + "x".repeat(175) + `"`
  lines = about_townsfolk([name_starts_with(175)], `{"town": "Hull"}`).lines()
  expect lines[5] == "      steps[1], {step}:"
  expect lines[12..15] == [
    "      steps[1], as above:",
    `        customers[2] {"name":"Cy","spend":80,"town":"Hull","age":70}`,
    "          wouldn't pass",
  ]
  expect lines[18] == `  steps[1] to ` + step + ` or name = "Bo"`
}
