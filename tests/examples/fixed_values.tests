// Questions about exports that write fixed values.

import json
import whynot { Answer, Condition, Record, Step, Table, Tables, int }
import ../helpers/writing { customers, join, overwrite }

fn sources() -> Tables {
  people = "id,name,spend,town\n1,Ann,250,York\n2,Bo,80,Bath\n3,Cy,120,York\n"
  Map.of_pairs([
    ("customers", Table.from_csv(people, numbers: ["id", "spend"])),
    ("towns", Table.from_csv("town,region\nYork,North\nBath,South\nHull,East\n")),
  ])
}

fn ask(steps: [Step], expected: Str) -> Answer {
  whynot.explain(sources(), customers(steps), json.decode<Record>(expected))
}

// The lines that follow the answer's heading.
fn details(steps: [Step], expected: Str) -> List<Text> {
  ask(steps, expected).describe(customers(steps)).lines()[1..].map(line => line.trim())
}

// Each partial match's step and records.
fn parts(steps: [Step], expected: Str) -> List<Text> {
  :partial_matches(losses) = ask(steps, expected) else panic("there should be partial matches")
  losses.map(loss => "{loss.step}: {loss.sources.map(it => "{it.table}[{it.record}]").join(" ")}")
}

fn set(column: Str, value: Str, when: Condition? = none) -> Step {
  overwrite(column, :value(:text(value)), when)
}

fn towns() -> Step { join("towns", "town", "town") }

fn big_spender() -> Condition { Condition { column: "spend", test: :at_least(int(200)) } }

test "a fixed value doesn't make a row a partial match" {
  uk = set("country", "UK")
  asked: List<(List<Step>, Text)> = [
    ([uk, towns()], "country"),
    ([towns(), uk], "country"),
    ([uk, :rename("country", "nation"), towns()], "nation"),
    ([uk, overwrite("nation", :column("country")), towns()], "nation"),
  ]
  (steps, column) = asked[each(0..asked.size)]
  expected = `{"region": "Mars", "` + column + `": "UK"}`
  expect ask(steps, expected) is :no_source(_)
  expect details(steps, expected) == [`towns has 0 records where region = "Mars"`]
}

test "beside a fixed value, just the records that hold their own part are listed" {
  steps = [set("country", "UK"), towns()]
  expect details(steps, `{"country": "UK", "region": "East"}`) == [
    "Lost at steps[1], inner join with towns on town = towns.town:",
    `towns[2] {"town":"Hull","region":"East"}`,
    `has no partner for {"town":"Hull"}`,
  ]
  expect details(steps, `{"country": "UK", "name": "Ann", "region": "Mars"}`) == [
    "Lost at steps[1], inner join with towns on town = towns.town:",
    `customers[0] {"id":1,"name":"Ann","spend":250,"town":"York","country":"UK"}`,
    "doesn't fit the description once joined to towns[0]",
  ]
}

test "a value that's written under a condition makes a partial match" {
  steps = [set("tier", "gold", big_spender()), towns()]
  expect parts(steps, `{"tier": "gold", "region": "Mars"}`) == ["1: customers[0]"]
}

test "a copy or a repeat of a fixed value counts just where its condition is met" {
  copied = overwrite("nation", :column("country"), big_spender())
  expect parts([set("country", "UK"), copied, towns()], `{"nation": "UK", "region": "Mars"}`)
    == ["2: customers[0]"]
  repeated = [set("country", "UK"), set("country", "UK", big_spender()), towns()]
  expect parts(repeated, `{"country": "UK", "region": "Mars"}`) == ["2: customers[0]"]
}

test "a record's own value still counts once the same one is written over it" {
  expect parts([set("name", "Bo"), towns()], `{"name": "Bo", "region": "Mars"}`)
    == ["1: customers[1]"]
}

test "a left join's nulls count, and so does a joined record's key" {
  misjoined = join("towns", "name", "town", :left)
  expect parts(
    [misjoined, :rename("region", "none"), towns()],
    `{"none": null, "region": "Mars"}`,
  ).size == 3
  steps = [set("home", "Hull"), join("towns", "home", "town"), :rename("region", "coast"), towns()]
  expect parts(steps, `{"home": "Hull", "region": "Mars"}`)
    == ["3: customers[0] towns[2]", "3: customers[1] towns[2]", "3: customers[2] towns[2]"]
}

test "with no source, the overwrite that writes another value follows the searches" {
  steps = [set("country", "UK"), towns()]
  blamed = `steps[0] overwrites country with "UK"`
  expect details(steps, `{"country": "FR", "name": "Ann"}`)
    == [`customers has 1 record where name = "Ann"`, blamed]
  expect details(steps, `{"country": "FR"}`) == [blamed]
}

test "each such overwrite is listed under the column's described name" {
  in_bath = Condition { column: "town", test: :equals(:text("Bath")) }
  steps = [set("country", "UK"), set("country", "IE", in_bath), :rename("country", "nation")]
  expect details(steps, `{"nation": "FR"}`) == [
    `steps[0] overwrites nation with "UK"`,
    `steps[1] overwrites nation with "IE" when town = "Bath"`,
  ]
}

fn conflicts(steps: [Step], expected: Str) -> List<Text> {
  :no_source(clues) = ask(steps, expected) else panic("there should be no source")
  clues.overwrites.map(it => "{it.step} {it.column} {it.value}")
}

test "an overwrite is listed once for each described column that it's copied to, by name" {
  steps = [
    set("c", "UK"),
    overwrite("b", :column("c")),
    overwrite("a", :column("b"), big_spender()),
    overwrite("a", :column("c")),
  ]
  expect conflicts(steps, `{"c": "FR", "b": "UK", "a": "FR"}`) == [`0 a "UK"`, `0 c "UK"`]
}

test "an overwrite isn't listed if its value can't reach the described column" {
  uk = set("name", "UK")
  expect conflicts([overwrite("who", :column("name")), uk], `{"who": "Zed"}`).is_empty()
  expect conflicts([uk, :rename("name", "was"), :rename("town", "name")], `{"name": "Zed"}`)
    .is_empty()
  expect conflicts([uk, :select(["id"]), overwrite("name", :column("id"))], `{"name": "Zed"}`)
    .is_empty()
  expect conflicts([set("town", "York"), towns()], `{"region": "Mars"}`).is_empty()
}

test "an overwrite is listed even if a later one writes the described value" {
  expect conflicts([set("country", "UK"), set("country", "FR")], `{"country": "FR", "name": "Zed"}`)
    == [`0 country "UK"`]
}

test "the searches and overwrites are in the answer's JSON" {
  answer = ask([set("country", "UK"), towns()], `{"country": "FR", "name": "Ann"}`)
  expect json.encode(answer)
    == `{"no_source":{"searches":[{"table":"customers","column":"name","value":"Ann","matches":1}],`
      + `"overwrites":[{"step":0,"column":"country","value":"UK"}]}}`
  expect json.decode<Answer>(json.encode(answer)) == answer
}
