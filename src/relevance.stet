// Works out which of a row's columns can affect whether it becomes the described one.

import ./patterns { Guess, Pattern, cell }
import ./plans { Plan, Stage }
import ./prospects { could_become, may_give }
import ./values { Value }

// Returns the columns that matter in each step's input, and then in the output.
pub fn columns_read(plan: Plan, goal: Pattern) -> List<Set<Size>> {
  claim are_enough(plan, goal, result)

  var found: List<Set<Size>> = [goal.columns_read()]
  for stage in reverse plan.stages { found.push(read_before(stage, found[found.size - 1])) }

  found.reverse()
  found
}

// A step's conditions don't count, since it's supposed to go the row's way.
fn read_before(stage: Stage, after: Set<Size>) -> Set<Size> {
  claim has_inputs(result, stage, after)

  var columns = copy after
  match stage.action {
    :filter(_) | :rename | :deduplicate(_, _) => {}
    :select(kept) => columns = Set.of(after.keys().map(at => kept[at]))
    :overwrite(write) => if write.to is :column(at) and after.has(write.column) { columns.add(at) }
    :join(lookup) => if after.any(at => at >= stage.columns.size) { columns.extend(lookup.row_key) }
  }

  columns.retain(at => at < stage.columns.size)
  columns
}

// The same for what really becomes of a row, where each step's conditions do count. Duplicates are
// left out of it, since whether a row is one depends on the other rows.
pub fn columns_used(plan: Plan, goal: Pattern) -> List<List<Size>> {
  var columns = goal.columns_read()
  var found: List<List<Size>> = [columns.keys()]
  for stage in reverse plan.stages {
    columns = read_before(stage, columns)
    match stage.action {
      :filter(checks) => columns.extend(checks.map(check => check.column))
      :overwrite(write) => if write.when is some(check) { columns.add(check.column) }
      :join(lookup) => columns.extend(lookup.row_key)
      :rename | :select(_) | :deduplicate(_, _) => {}
    }

    found.push(columns.keys())
  }

  found.reverse()
  found
}

pub spec fn are_enough(plan: Plan, goal: Pattern, read: [Set<Size>]) -> Bool {
  read.size == plan.stages.size + 1
    and (every step, stage in plan.stages { has_inputs(read[step], stage, read[step + 1]) })
    and every need in goal.needs {
      every columns, _ in need.ways {
        every at in columns { read[plan.stages.size].has(at) }
      }
    }
}

// `earlier` has each column from which the step makes one of those in `after`.
spec fn has_inputs(earlier: Set<Size>, stage: Stage, after: Set<Size>) -> Bool {
  width = stage.columns.size
  every at in after {
    match stage.action {
      :filter(_) | :rename | :deduplicate(_, _) => at >= width or earlier.has(at)
      :select(kept) => if kept.get(at) is some(source) { source >= width or earlier.has(source) }
      :overwrite(write) => (at >= width or earlier.has(at))
        and (if at == write.column and write.to is :column(source) {
          source >= width or earlier.has(source)
        })
      :join(lookup) => if at < width {
        earlier.has(at)
      } else {
        every key in lookup.row_key { key >= width or earlier.has(key) }
      }
    }
  }
}

pub spec fn agree(row: [Value?], other: [Value?], columns: Set<Size>) -> Bool {
  row.size == other.size and every at in columns { cell(row, at) == cell(other, at) }
}

// Two rows that agree on the columns that matter have the same prospects.
pub proof fn other_columns_are_ignored(
  plan: Plan,
  goal: Pattern,
  read: [Set<Size>],
  step: Int,
  row: Guess,
  other: Guess,
) {
  require are_enough(plan, goal, read) and 0 <= step <= plan.stages.size
  claim if agree(row, other, read[step]) and could_become(plan, goal, step, row) {
    could_become(plan, goal, step, other)
  }

  decreases plan.stages.size - step

  if step < plan.stages.size and agree(row, other, read[step]) {
    stage = plan.stages[step]
    prove every next: Guess {
      if may_give(stage, row, next) and could_become(plan, goal, step + 1, next) {
        could_become(plan, goal, step, other)
      }
    } by {
      twin = twin_of(stage, read[step + 1], row, next, other)
      twins_agree(stage, read[step], read[step + 1], row, next, other)
      other_columns_are_ignored(plan, goal, read, step + 1, next, twin)
    }
  }
}

// What the step makes of `other`, if it goes the way that took `row` to `next`.
spec fn twin_of(
  stage: Stage,
  after: Set<Size>,
  row: [Value?],
  next: [Value?],
  other: [Value?],
) -> [Value?] {
  match stage.action {
    :filter(_) | :rename | :deduplicate(_, _) => other
    :select(kept) => kept.map(at => cell(other, at))
    :overwrite(write) => if next == prospects.with_write(write, row) {
      prospects.with_write(write, other)
    } else {
      prospects.without_write(write, other)
    }
    :join(lookup) => if row.size <= next.size and after.any(at => at >= row.size) {
      other + next[row.size..]
    } else {
      prospects.without_partner(lookup, other)
    }
  }
}

proof fn twins_agree(
  stage: Stage,
  earlier: Set<Size>,
  after: Set<Size>,
  row: Guess,
  next: Guess,
  other: Guess,
) {
  require has_inputs(earlier, stage, after)
    and agree(row, other, earlier)
    and may_give(stage, row, next)
  claim may_give(stage, other, twin_of(stage, after, row, next, other))
  claim agree(next, twin_of(stage, after, row, next, other), after)
}
