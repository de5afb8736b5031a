// Rounds the bound that a change has moved.

import ./loosening
import ./plans { Problem }
import ./powers { Power }
import ./steps { Condition, Pipeline, Step, Test }
import ./values { Value }

// A unit for each of some columns, by the names that their filters read.
pub type Rounding = Map<Text, Value>

// A rounding that's been checked against its pipeline.
pub type Units { by_column: Map<Text, Power> }

pub fn Units.new(pipeline: Pipeline, rounding: Rounding) -> Units fails Problem {
  claim succeeds == is_valid(pipeline, rounding)

  var by_column = Map<Text, Power>()
  for column, unit in rounding {
    if not is_filtered(pipeline, column) { fail Problem.not_filtered(column) }
    by_column[column] = Power.of(unit) else fail Problem.bad_unit(column)
  }

  Units { by_column }
}

// A simple filter reads each column, and each unit is a power of ten.
pub spec fn is_valid(pipeline: Pipeline, rounding: Rounding) -> Bool {
  every column, unit in rounding {
    Power.of(unit) is not none
      and any step in pipeline.steps { step is :filter(condition) and condition.column == column }
  }
}

fn is_filtered(pipeline: Pipeline, column: Text) -> Bool {
  pipeline.steps.any(step => step is :filter(condition) and condition.column == column)
}

// Takes the step that replaces a filter, and returns none if rounding leaves it as it is. A
// `filter_any` is always left, since it adds an exception to a bound that hasn't moved.
pub fn Units.round(self, replacement: Step) -> Step? {
  claim if result is some(rounded) { passes_as_much(rounded, replacement) }

  :filter(condition) = replacement else return none
  unit = try @by_column.get(condition.column)
  test: Test = match condition.test {
    :at_least(:number(bound)) => :at_least(:number(unit.round(bound, :down)))
    :at_most(:number(bound)) => :at_most(:number(unit.round(bound, :up)))
    else => return none
  }

  if test == condition.test { return none }
  :filter(Condition { column: condition.column, test })
}

// The offered step is the unrounded one, or a filter that passes every value which that one does.
pub spec fn passes_as_much(offered: Step, unrounded: Step) -> Bool {
  offered == unrounded
    or (unrounded is :filter(moved) and loosening.is_looser(offered, moved.column, moved.test))
}
