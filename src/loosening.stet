// The changes that would each just let one value past a simple filter.

import ./spans { Span }
import ./steps { Condition, Matcher, Step, Test }
import ./values { Value }

// Returns tests of which one passes the value, and one passes anything that this test does.
pub fn loosened(test: Test, value: Value) -> List<Test> {
  require not test.passes(value)
  claim result.any(looser => looser.passes(value))
  claim every other: Value {
    if test.passes(other) { result.any(looser => looser.passes(other)) }
  }

  // An exception is for that value alone.
  claim every other: Value {
    if result.any(looser => looser.passes(other)) {
      test.passes(other) or other == value or moves_bound(test, value)
    }
  }

  match test {
    :equals(other) => [:one_of([other, value])]
    :one_of(listed) => [:one_of(listed + [value])]
    :not_equals(_) => [:none_of([])]
    :none_of(listed) => [:none_of(listed.filter(other => other != value))]
    :at_least(_) | :above(_) if moves_bound(test, value) => [:at_least(value)]
    :at_most(_) | :below(_) if moves_bound(test, value) => [:at_most(value)]
    else => [test, :equals(value)]
  }
}

// No bound passes a value of another kind, such as a null, so that has to be made an exception.
fn moves_bound(test: Test, value: Value) -> Bool {
  match test {
    :at_least(bound) | :above(bound) | :at_most(bound) | :below(bound) =>
      value.compare(bound) is not none
    :equals(_) | :not_equals(_) | :one_of(_) | :none_of(_) | :contains(_) | :starts_with(_) => false
  }
}

// The changes to one filter, numbered with the new bounds first and then the exceptions.
pub type Changes {
  pub readonly column: Text,
  pub readonly matcher: Matcher,
  bounds: List<Value>,  // The nearest is first, so each passes all that the ones before it do.
  exceptions: Map<Value, Size>,  // With each one's position among the exceptions.
}

// Makes one change for each different value, all of which the filter has to reject.
pub fn Changes.new(condition: Condition, rejected: [Value]) -> Changes {
  claim result.column == condition.column and result.matcher.test == condition.test

  var bounds = List<Value>(), exceptions = Map<Value, Size>()
  for value in Set.of(rejected) {
    if moves_bound(condition.test, value) {
      bounds.push(value)
    } else {
      exceptions[value] = exceptions.size
    }
  }

  bounds.sort_with((a, b) => a.compare(b) == -1)
  if condition.test is :at_least(_) | :above(_) { bounds.reverse() }
  Changes { column: condition.column, matcher: Matcher.new(condition.test), bounds, exceptions }
}

pub fn Changes.count(self) -> Size { @bounds.size + @exceptions.size }

// Returns the changes under which the filter passes this value.
pub fn Changes.passing(self, value: Value) -> Span? {
  test = @matcher.test
  if @matcher.passes(value) { return Span { start: 0, end: @count() } }
  if not moves_bound(test, value) {
    start = @bounds.size + try @exceptions.get(value)
    return Span { start, end: start + 1 }
  }

  start = @bounds.partition_point(bound => not loosened(test, bound)[0].passes(value))
  if start < @bounds.size { Span { start, end: @bounds.size } } else { none }
}

// Returns the changes that pass nothing which this one doesn't, including itself.
pub fn Changes.within(self, change: Size) -> Span {
  Span { start: if change < @bounds.size { 0 } else { change }, end: change + 1 }
}

// Returns the step that takes the filter's place.
pub fn Changes.replacement(self, change: Size) -> Step {
  claim is_looser(result, @column, @matcher.test)

  value = @bounds.get(change) else @exceptions.keys()[change - @bounds.size]
  conditions = loosened(@matcher.test, value).map(test => Condition { column: @column, test })
  if conditions is [only] { :filter(only) } else { :filter_any(conditions) }
}

// The step is a filter that reads only this column, and passes every value that the test does.
pub spec fn is_looser(step: Step, column: Text, test: Test) -> Bool {
  conditions: [Condition] = match step {
    :filter(only) => [only]
    :filter_any(several) => several
    else => return false
  }

  (every condition in conditions { condition.column == column }) and every value: Value {
    if test.passes(value) { conditions.any(condition => condition.test.passes(value)) }
  }
}
