// Works out which of a row's values can affect whether it becomes the described one.

import ./patterns { Guess, Need, cell }
import ./plans { Stage }
import ./prospects { may_give }
import ./values { Value }

// A value that could help a row, if it's in this column. It's none if any could, as in a key.
pub data Want { column: Size, value: Value? }

// Returns the row's value, if it's the wanted one.
pub fn Want.held_by(self, row: Guess) -> Value? {
  claim result == @found_in(row)

  if @value is none or @value == row[@column] { row[@column] } else { none }
}

pub fn wants_of(need: Need) -> Set<Want> {
  claim is_wanted(need, result)

  var wants = Set<Want>()
  for columns, accepted in need.ways {
    invariant every done, listed in need.ways {
      _rest.has(done) or every values in listed { is_covered(done, values, wants) }
    }

    spec so_far = wants
    for values in accepted {
      invariant every want in so_far { wants.has(want) }
      invariant every done in accepted { _rest.has(done) or is_covered(columns, done, wants) }

      wants.extend(exact_wants(columns, values))
    }
  }

  wants
}

// Whether the wants cover every value that can help to meet the need.
pub fn are_enough_for(wants: Set<Want>, need: Need) -> Bool {
  claim result == is_wanted(need, wants)

  need.ways.all((columns, accepted) => {
    columns.all(column => wants.has(Want { column, value: none }))
      or accepted.all(values => covers(wants, columns, values))
  })
}

fn covers(wants: Set<Want>, columns: [Size], values: [Value]) -> Bool {
  claim result == is_covered(columns, values, wants)

  exact_wants(columns, values)
    .all(want => wants.has(want) or wants.has(Want { ..want, value: none }))
}

fn exact_wants(columns: [Size], values: [Value]) -> List<Want> {
  claim result.size == columns.size
  claim every at, column in columns { result[at] == Want { column, value: values.get(at) } }

  List.filled_by(columns.size, at => Want { column: columns[at], value: values[at] })
}

// Whether the step may leave something else in this column than it received there.
pub fn may_change(stage: Stage, column: Size) -> Bool {
  match stage.action {
    :filter(_) | :rename | :deduplicate(_, _) => false
    :select(_) => true
    :overwrite(write) => column == write.column
    :join(_) => column >= stage.columns.size
  }
}

// A step's conditions don't count, since it's supposed to go the row's way.
pub fn wants_before(stage: Stage, after: Set<Want>) -> Set<Want> {
  claim has_inputs(result, stage, after) and has_key(result, stage)

  var wants = copy after
  match stage.action {
    :filter(_) | :rename | :deduplicate(_, _) => {}
    :select(kept) =>
      wants = Set.of(after.keys().map(want => Want { ..want, column: kept[want.column] }))
    :overwrite(write) => if write.to is :column(column) {
      written = after.keys().filter(want => want.column == write.column)
      wants.extend(written.map(want => Want { ..want, column }))
    }
    :join(lookup) => wants.extend(lookup.row_key.map(column => Want { column, value: none }))
  }

  wants.retain(want => want.column < stage.columns.size)
  wants
}

// The rest is for claims.

pub spec fn Want.found_in(self, row: [Value?]) -> Value? {
  if @value is none or @value == cell(row, @column) { cell(row, @column) } else { none }
}

// The row has every wanted value that the other has.
pub spec fn is_as_good(row: [Value?], other: [Value?], wants: Set<Want>) -> Bool {
  every want in wants {
    want.found_in(other) is none or cell(row, want.column) == cell(other, want.column)
  }
}

pub spec fn is_wanted(need: Need, wants: Set<Want>) -> Bool {
  every columns, accepted in need.ways {
    every values in accepted { is_covered(columns, values, wants) }
  }
}

spec fn is_covered(columns: [Size], values: [Value], wants: Set<Want>) -> Bool {
  every at, column in columns {
    wants.has(Want { column, value: none }) or wants.has(Want { column, value: values.get(at) })
  }
}

// `earlier` has each value from which the step makes one of those in `after`.
pub spec fn has_inputs(earlier: Set<Want>, stage: Stage, after: Set<Want>) -> Bool {
  width = stage.columns.size
  every want in after {
    is_kept = want.column >= width or earlier.has(want)
    match stage.action {
      :filter(_) | :rename | :join(_) | :deduplicate(_, _) => is_kept
      :select(kept) => if kept.get(want.column) is some(column) {
        column >= width or earlier.has(Want { ..want, column })
      }
      :overwrite(write) => is_kept
        and (if want.column == write.column and write.to is :column(column) {
          column >= width or earlier.has(Want { ..want, column })
        })
    }
  }
}

pub spec fn has_key(wants: Set<Want>, stage: Stage) -> Bool {
  if stage.action is :join(lookup) {
    every column in lookup.row_key {
      column >= stage.columns.size or wants.has(Want { column, value: none })
    }
  }
}

// What the step makes of `row`, if it goes the way that took `other` to `next`.
pub spec fn twin_of(stage: Stage, other: [Value?], next: [Value?], row: [Value?]) -> [Value?] {
  match stage.action {
    :filter(_) | :rename | :deduplicate(_, _) => row
    :select(kept) => kept.map(at => cell(row, at))
    :overwrite(write) => if next == prospects.with_write(write, other) {
      prospects.with_write(write, row)
    } else {
      prospects.without_write(write, row)
    }
    :join(_) => if other.size <= next.size { row + next[other.size..] } else { row }
  }
}

// A row that's as good as another can make whatever that one makes, or something as good.
pub proof fn twin_is_as_good(
  stage: Stage,
  earlier: Set<Want>,
  after: Set<Want>,
  other: Guess,
  next: Guess,
  row: Guess,
) {
  require has_inputs(earlier, stage, after)
    and has_key(earlier, stage)
    and may_give(stage, other, next)
  require row.size == other.size and is_as_good(row, other, earlier)
  claim may_give(stage, row, twin_of(stage, other, next, row))
  claim twin_of(stage, other, next, row).size == next.size
  claim is_as_good(twin_of(stage, other, next, row), next, after)

  if stage.action is :join(lookup) {
    prove every cells in lookup.table.rows {
      if prospects.is_partner(lookup, other, cells) { prospects.is_partner(lookup, row, cells) }
    }

    prove every cells in lookup.table.rows {
      if next == prospects.with_partner(lookup, other, cells) {
        twin_of(stage, other, next, row) == prospects.with_partner(lookup, row, cells)
      }
    }
  }
}

pub proof fn need_stays_met(need: Need, wants: Set<Want>, row: Guess, other: Guess) {
  require is_wanted(need, wants) and is_as_good(row, other, wants) and need.admits(other)
  claim need.admits(row)
}
