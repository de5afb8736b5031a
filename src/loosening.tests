import ./values { int }

fn on_age(test: Test) -> Condition { Condition { column: "age", test } }

test "a test is loosened just enough" {
  expect loosened(:equals(int(1)), int(2)) == [:one_of([int(1), int(2)])]
  expect loosened(:one_of([int(1)]), :null) == [:one_of([int(1), :null])]
  expect loosened(:not_equals(int(1)), int(1)) == [:none_of([])]
  expect loosened(:none_of([int(1), int(2), int(1)]), int(1)) == [:none_of([int(2)])]
  expect loosened(:above(int(18)), int(18)) == [:at_least(int(18))]
  expect loosened(:below(int(18)), int(20)) == [:at_most(int(20))]
  expect loosened(:contains("a"), :text("b")) == [:contains("a"), :equals(:text("b"))]
}

test "bounds come nearest first, and a value of another kind is an exception" {
  changes = Changes.new(on_age(:at_least(int(18))), [int(9), :null, int(16), int(9)])
  expect List.filled_by(changes.count(), at => changes.replacement(at)) == [
    :filter(on_age(:at_least(int(16)))),
    :filter(on_age(:at_least(int(9)))),
    :filter_any([on_age(:at_least(int(18))), on_age(:equals(:null))]),
  ]
}

test "a value passes under just the changes that are said to pass it" {
  all: List<Value> = [int(3), :null, int(1), :text("ab"), int(2), :text("b"), int(0), :bool(true)]
  a = all[each(0..8)]
  tests: List<Test> = [
    :equals(a),
    :not_equals(a),
    :one_of([a, :null]),
    :none_of([a, :null]),
    :at_least(a),
    :above(a),
    :at_most(a),
    :below(a),
    :contains("a"),
    :starts_with("b"),
  ]
  for test in tests {
    changes = Changes.new(on_age(test), all[..5].filter(value => not test.passes(value)))
    for change in 0..changes.count() {
      conditions: List<Condition> = match changes.replacement(change) {
        :filter(only) => [only]
        :filter_any(several) => several
        else => panic("it's a filter")
      }

      for value in all {
        is_listed = changes.passing(value) is some(span) and span.start <= change < span.end
        expect is_listed == conditions.any(condition => condition.test.passes(value))
      }
    }
  }
}
