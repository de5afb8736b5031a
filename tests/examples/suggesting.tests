import json
import whynot { Condition, Pipeline, Record, Step, Suggestion, Table, Tables, int }
import ../helpers/reports { report_of }
import ../helpers/shop { shop }
import ../helpers/writing { customers, deduplicate, filter, join, orders }

fn suggestions(pipeline: Pipeline, expected: Str, sources: Tables = shop()) -> List<Suggestion> {
  report_of(whynot.explain(sources, pipeline, json.decode<Record>(expected))).suggestions
}

// Each suggestion's expected, other and displaced rows.
fn counts(found: [Suggestion]) -> List<(Size, Size, Size)> {
  found.map(each_one => (each_one.expected_rows, each_one.other_rows, each_one.displaced_rows))
}

test "a bound moves just far enough, and the other rows that it admits are counted" {
  pipeline = customers([filter("age", :above(int(18)))])
  found = suggestions(pipeline, `{"name": "Cy"}`)
  expect found.map(it => it.applied_to(pipeline))
    == [customers([filter("age", :at_least(int(16)))])]
  expect counts(found) == [(1, 1, 0)]
}

test "of several candidates, the nearest one that reaches the output sets the bound" {
  adults = filter("age", :at_least(int(18)))
  expect suggestions(customers([adults]), `{"city": "Leeds"}`)[0].replacement
    == filter("age", :at_least(int(17)))
  found = suggestions(customers([adults, filter("id", :not_equals(int(1)))]), `{"city": "Leeds"}`)
  expect found[0].replacement == filter("age", :at_least(int(16))) and counts(found) == [(1, 0, 0)]
}

test "a null is let through as an exception" {
  adult = Condition { column: "age", test: :at_least(int(18)) }
  expect suggestions(customers([:filter(adult)]), `{"name": "Di"}`)[0].replacement
    == :filter_any([adult, Condition { column: "age", test: :equals(:null) }])
}

test "the value that's added to a list is the one that lets the fewest rows past" {
  pipeline = customers([filter("city", :equals(:text("York")))])
  expect suggestions(pipeline, `{"email": "home@example.com"}`)[0].replacement
    == filter("city", :one_of([:text("York"), :text("Hull")]))
}

fn change_for_ann(people: Str, step: Step) -> Step {
  sources: Tables = Map.of_pairs([("t", Table.from_csv(people, numbers: ["age"]))])
  suggestions(Pipeline { from: "t", steps: [step] }, `{"name": "Ann"}`, sources)[0].replacement
}

test "of two exceptions that tie, the earlier candidate's is offered" {
  expect change_for_ann("name,age\nAnn,3\nAnn,1\nAnn,5\n", filter("age", :equals(int(9))))
    == filter("age", :one_of([int(9), int(3)]))
}

test "a bound is offered before an exception that ties with it, but not before a smaller one" {
  adult = Condition { column: "age", test: :at_least(int(18)) }
  expect change_for_ann("name,age\nAnn,\nAnn,16\n", :filter(adult))
    == filter("age", :at_least(int(16)))
  expect change_for_ann("name,age\nAnn,\nAnn,16\nBo,17\n", :filter(adult))
    == :filter_any([adult, Condition { column: "age", test: :equals(:null) }])
}

test "a bound moves to the very fraction that it needs" {
  expect change_for_ann("name,age\nAnn,0.5\nAnn,0.25\n", filter("age", :below(int(0))))
    == filter("age", :at_most(whynot.number("0.25") else panic("it's a number")))
}

test "nothing is suggested if the row would only be lost again" {
  adults = filter("age", :at_least(int(18)))
  expect suggestions(customers([adults, filter("id", :above(int(1)))]), `{"name": "Ann"}`) == []
  expect suggestions(customers([adults, join("orders", "id", "customer")]), `{"name": "Cy"}`) == []

  // The bound that admits Cy admits Ann too, who then wins their city.
  expect suggestions(customers([adults, deduplicate("city", :first)]), `{"name": "Cy"}`) == []
}

test "rows are counted in the output, and those that a change pushes out are counted too" {
  by_age = customers([filter("age", :at_least(int(50))), join("orders", "id", "customer")])
  expect counts(suggestions(by_age, `{"name": "Ann"}`)) == [(1, 2, 0)]
  first_large = orders([filter("total", :above(int(20))), deduplicate("customer", :first)])
  expect counts(suggestions(first_large, `{"order": 11}`)) == [(1, 1, 1)]
}

test "the filter whose change admits the fewest other rows comes first" {
  sources: Tables = Map.of_pairs([
    ("t", Table.from_csv("name,a,b\nAnn,1,9\nBo,2,9\nAnn,9,1\n", numbers: ["a", "b"])),
  ])
  pipeline = Pipeline {
    from: "t",
    steps: [filter("a", :above(int(5))), filter("b", :above(int(5)))],
  }

  expect suggestions(pipeline, `{"name": "Ann"}`, sources).map(it => it.step) == [1, 0]
}

test "filters whose changes admit equally many rows are listed by step" {
  pipeline = customers([filter("id", :not_equals(int(3))), filter("id", :not_equals(int(1)))])
  found = suggestions(pipeline, `{"city": "Leeds"}`)
  expect found.map(it => (it.step, it.other_rows)) == [(0, 0), (1, 0)]
}
