// For claims: whether a row could still become the described one. This says it plainly, with none
// of the patterns and caches that make the search fast.

import ./patterns { Guess, Pattern, cell }
import ./plans { Lookup, Plan, Stage, Write }
import ./values { Value }

// The row would end up as described, if every step from this one on went its way.
pub spec fn could_become(plan: Plan, goal: Pattern, step: Int, row: [Value?]) -> Bool {
  decreases plan.stages.size - step

  stage = plan.stages.get(step) else return goal.admits(row)
  any next: Guess {
    may_give(stage, row, next) and could_become(plan, goal, step + 1, next)
  }
}

// What a step might make of a row. Any filter might pass it, any overwrite might apply or not, and
// a join might find one of its partners, or do without one.
pub spec fn may_give(stage: Stage, row: [Value?], next: [Value?]) -> Bool {
  row.size == stage.columns.size and match stage.action {
    :filter(_) | :rename | :deduplicate(_, _) => next == row
    :select(kept) => next == kept.map(at => cell(row, at))
    :overwrite(write) => may_write(write, row, next)
    :join(lookup) => may_join(lookup, row, next)
  }
}

pub spec fn may_join(lookup: Lookup, row: [Value?], next: [Value?]) -> Bool {
  next == without_partner(lookup, row) or any cells in lookup.table.rows {
    is_partner(lookup, row, cells) and next == with_partner(lookup, row, cells)
  }
}

pub spec fn may_write(write: Write, row: [Value?], next: [Value?]) -> Bool {
  write.column <= row.size and (next == with_write(write, row) or next == without_write(write, row))
}

pub spec fn with_write(write: Write, row: [Value?]) -> [Value?] {
  value: Value? = match write.to {
    :value(value) => some(value)
    :column(at) => cell(row, at)
  }

  if write.column < row.size { row.with_item_at(write.column, value) } else { row + [value] }
}

pub spec fn without_write(write: Write, row: [Value?]) -> [Value?] {
  if write.column < row.size { row } else { row + [some(Value.null)] }
}

pub spec fn is_partner(lookup: Lookup, row: [Value?], cells: [Value]) -> Bool {
  every i, at in lookup.row_key {
    cell(row, at) is some(value)
      and value != :null
      and lookup.table_key.get(i) is some(theirs)
      and cells.get(theirs) == value
  }
}

pub spec fn with_partner(lookup: Lookup, row: [Value?], cells: [Value]) -> [Value?] {
  row + lookup.added.map(at => cells.get(at))
}

// A left join's row has nulls. An inner join's missing partner can't be counted on for a value.
pub spec fn without_partner(lookup: Lookup, row: [Value?]) -> [Value?] {
  row + lookup.added.map(_ => if lookup.kind == :left { some(Value.null) } else { none })
}
