import json
import ./plans
import ./steps { Pipeline }
import ./tables { Table }

// Returns the ids of the people that fit the description, once it's carried back to their table.
fn candidates(steps: Str, expected: Str) -> Text {
  sources: plans.Tables = Map.of_pairs([
    ("people", Table.from_csv("id,name,land,zip\na,Ann,FR,1\nb,Bo,US,2\nc,Ann,US,1\nd,Di,,\n")),
    (
      "towns",
      Table.from_csv("land,zip,town,size\nFR,1,Paris,big\nUS,2,Paris,small\nUS,1,Rome,big\n"),
    ),
    ("mayors", Table.from_csv("town,name,party\nParis,Ann,red\nRome,Bo,red\n")),
  ])
  plan = plans.plan(sources, Pipeline.from_json(`{"from": "people", "steps": [` + steps + "]}"))
  pattern = whole_trail(plan, described(plan, json.decode<Record>(expected))).rows[0]
  plan.start.rows.filter(row => pattern.fits(row)).map(row => "{row[0]}").join("").replace(`"`, "")
}

const towns =
  `{"join": {"table": "towns", "on": [["land", "land"], ["zip", "zip"]], "kind": "left"}}`

test "a description is carried through renames and selections" {
  steps = `{"rename": ["name", "who"]}, {"rename": ["id", "name"]}, {"select": ["who", "name"]}`
  expect candidates(steps, `{"who": "Ann"}`) == "ac" and candidates(steps, `{"name": "Ann"}`) == ""
  expect candidates(steps, `{"zip": "1"}`) fails Problem.not_in_output("zip")
}

test "a joined table's part becomes the whole keys of the records that have all of it" {
  expect candidates(towns, `{"town": "Paris"}`) == "ab"
  expect candidates(towns, `{"town": "Paris", "size": "big"}`) == "a"
  expect candidates(towns, `{"town": "Rome", "name": "Bo"}`) == ""
}

test "any row could have had a left join's nulls" {
  expect candidates(towns, `{"town": null, "name": "Ann"}`) == "ac"
  expect candidates(towns, `{"town": null, "size": "big"}`) == ""
  expect candidates(towns.replace("left", "inner"), `{"town": null}`) == ""
}

test "a key is carried through an earlier join that supplied half of it" {
  mayors = `{"join": {"table": "mayors", "on": [["town", "town"], ["name", "name"]]}}`
  expect candidates("{towns}, {mayors}", `{"party": "red", "town": "Paris"}`) == "a"
}

test "an overwritten value may come from the old column, another column or a constant" {
  copied = `{"overwrite": {"column": "name", "to": {"column": "land"}}}`
  expect candidates(copied, `{"name": "Bo"}`) == "b"
    and candidates(copied, `{"name": "US"}`) == "bc"
  constant = `{"overwrite": {"column": "land", "to": {"value": "UK"}}}`
  expect candidates(constant, `{"land": "UK", "name": "Ann"}`) == "ac"
  expect candidates(constant, `{"land": "DE"}`) == ""
}
