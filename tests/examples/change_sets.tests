import json
import whynot { ChangeSet, Condition, Pipeline, Record, Replacement, Step, Table, Tables, int }
import ../helpers/export { active, big_spenders, in_full, join_orders, mailable, tables }
import ../helpers/writing { at_least, deduplicate, filter }

fn offered(pipeline: Pipeline, expected: Str, sources: Tables = tables()) -> ChangeSet {
  report = in_full(pipeline, expected, sources)
  expect report.suggestions.is_empty() and report.no_change is none
  report.change_set else panic("a set should work")
}

fn why_none(pipeline: Pipeline, expected: Str) -> whynot.NoChange? {
  report = in_full(pipeline, expected)
  expect report.suggestions.is_empty() and report.change_set is none
  report.no_change
}

fn set_of(changes: [(Size, Step)], counts: (Size, Size, Size)) -> ChangeSet {
  ChangeSet {
    replacements: changes.map(((step, replacement)) => Replacement { step, replacement }),
    expected_rows: counts.0,
    other_rows: counts.1,
    displaced_rows: counts.2,
  }
}

fn or_lapsed() -> Step {
  filter("status", :one_of([:text("active"), :text("lapsed")]))
}

test "a set changes every filter in the row's way, and is applied in one go" {
  pipeline = big_spenders([active()])
  set = offered(pipeline, `{"name": "Bo"}`)
  expect set == set_of([(0, at_least("spend", 80)), (1, or_lapsed())], (1, 3, 0))
  expect whynot.run(tables(), set.applied_to(pipeline)).rows == tables()["customers"].rows
}

test "with a suggestion, there's no set and no reason" {
  report = in_full(big_spenders([active()]), `{"name": "Cy"}`)
  expect report.suggestions.size == 1 and report.change_set is none and report.no_change is none
}

test "between sets that tie at their first filter, the second decides" {
  expect offered(big_spenders([join_orders(), at_least("total", 100)]), `{"name": "Bo"}`)
    == set_of([(0, at_least("spend", 80)), (2, at_least("total", 70))], (1, 1, 0))
}

test "fewer filters come before fewer extra rows" {
  expect offered(big_spenders([active()]), `{"email": "b@x"}`)
    == set_of([(0, at_least("spend", 95)), (1, or_lapsed())], (1, 1, 0))
  expect offered(big_spenders([active(), filter("id", :at_most(int(2)))]), `{"email": "b@x"}`)
    == set_of([(0, at_least("spend", 80)), (1, or_lapsed())], (1, 0, 0))
}

test "of sets that tie at every filter, the earliest route's is offered" {
  sources: Tables = Map.of_pairs([("t", Table.from_csv("name,a,b\nAnn,z,z\nAnn,y,y\n"))])
  steps = ["a", "b"].map(column => filter(column, :one_of([])))
  z = whynot.Test.one_of([:text("z")])
  expect offered(Pipeline { from: "t", steps }, `{"name": "Ann"}`, sources)
    == set_of([(0, filter("a", z)), (1, filter("b", z))], (1, 0, 0))
}

test "if that one fails, the next route's is offered" {
  // Each set lets one row past the first filter, and two past the second. Bo replaces the first
  // Ann.
  people = "name,a,b,key\nAnn,p,p,1\nAnn,q,q,2\nAnn,r,p,3\nBo,,p,1\nCy,,q,4\n"
  steps = [filter("a", :one_of([:null])), filter("b", :one_of([])), deduplicate("key", :last)]
  sources: Tables = Map.of_pairs([("t", Table.from_csv(people))])
  q = whynot.Value.text("q")
  expect offered(Pipeline { from: "t", steps }, `{"name": "Ann"}`, sources)
    == set_of([(0, filter("a", :one_of([:null, q]))), (1, filter("b", :one_of([q])))], (1, 1, 0))
}

test "there's no change if no route is stopped by simple filters alone" {
  by_total = big_spenders([join_orders(), at_least("total", 100)])
  expect why_none(by_total, `{"name": "Di"}`) == :other_obstacles
  expect why_none(big_spenders(mailable()), `{"name": "Bo", "email": "b@x"}`) == :other_obstacles
  last_order = big_spenders([join_orders(), deduplicate("id", :last)])
  expect why_none(last_order, `{"order": 11}`) == :other_obstacles
  either = Step.filter_any([Condition { column: "status", test: :equals(:text("active")) }])
  expect why_none(big_spenders([either]), `{"name": "Bo"}`) == :other_obstacles
}

test "there's no change if the changes admit a duplicate that replaces the row" {
  pipeline = big_spenders([active(), deduplicate("email", :last)])
  expect why_none(pipeline, `{"name": "Bo"}`) == :lost_as_duplicate
  expect offered(pipeline, `{"name": "Di"}`)
    == set_of([(0, at_least("spend", 95)), (1, or_lapsed())], (1, 1, 0))
  expect why_none(big_spenders([deduplicate("email", :last)]), `{"name": "Bo"}`)
    == :lost_as_duplicate
}

test "a set can be sent alone, and an answer's JSON has it or the reason" {
  pipeline = big_spenders([active(), deduplicate("email", :last)])
  set = json.encode(offered(pipeline, `{"name": "Di"}`))
  expect set.starts_with(`{"replacements":[{"step":0,"replacement":{"filter":{"column":"spend",`)
  expect set.ends_with(`],"expected_rows":1,"other_rows":1,"displaced_rows":0}`)
  expect json.decode<ChangeSet>(set) == offered(pipeline, `{"name": "Di"}`)
  (name, ending) =
    each(("Di", `"change_set":` + set + "}}"), ("Bo", `"no_change":"lost_as_duplicate"}}`))
  expected: Record = Map.of_pairs([("name", :text(name))])
  answer = whynot.explain_in_full(tables(), pipeline, expected)
  expect json.encode(answer).ends_with(ending)
  expect json.decode<whynot.Answer>(json.encode(answer)) == answer
}
