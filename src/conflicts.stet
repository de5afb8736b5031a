// Finds the overwrites that give a described column some other value.

import ./steps { Step }
import ./values { Record, Value }

// This step writes `value`, which isn't the described one, to a column that ends up as `column`.
pub data Conflict { step: Size, column: Text, value: Value }

pub fn find(steps: [Step], expected: Record) -> List<Conflict> {
  claim are_exact(result, steps, expected)

  names = expected.keys().sorted()
  prove every later in 0..names.size {
    every earlier in 0..later { names[earlier] < names[later] }
  }

  feeding = names.map(name => overwrites_feeding(steps, name))
  var found = List<Conflict>()
  for step in 0..steps.size {
    invariant is_ordered(found)

    :overwrite(overwrite) = steps[step] else continue
    :value(value) = overwrite.to else continue
    for at, column in names {
      invariant is_ordered(found)
      invariant every conflict: Conflict {
        found.has(conflict)
          == (is_real(conflict, steps, expected)
            and (conflict.step < step
              or (conflict.step == step and names[..at].has(conflict.column))))
      }

      if feeding[at].has(step) and value != expected[column] {
        found.push(Conflict { step, column, value })
      }
    }
  }

  found
}

// Returns the positions of the overwrites whose column ends up as the output's column `name`.
fn overwrites_feeding(steps: [Step], name: Text) -> Set<Size> {
  claim every at, step in steps {
    if step is :overwrite(overwrite) {
      result.has(at) == ends_up_as(steps, at + 1, overwrite.column, name)
    }
  }

  var found = Set<Size>(), columns = Set.of([name])
  for at, step in reverse steps {
    invariant every column: Text { columns.has(column) == ends_up_as(steps, at, column, name) }
    invariant every i, done in steps {
      if done is :overwrite(overwrite) {
        found.has(i) == (i >= at and ends_up_as(steps, i + 1, overwrite.column, name))
      }
    }

    match step {
      :rename(from, to) => if columns.has(to) {
        columns.add(from)
      } else {
        _ = columns.swap_remove(from)
      }
      :select(listed) => columns.retain(column => listed.has(column))
      :overwrite(overwrite) => if columns.has(overwrite.column) {
        found.add(at)
        if overwrite.to is :column(source) { columns.add(source) }
      }
      :filter(_) | :filter_any(_) | :join(_) | :deduplicate(_) => {}
    }
  }

  found
}

// The rest is for claims.

// There's one for each overwrite and described column that conflict, by step and then by column.
pub spec fn are_exact(found: [Conflict], steps: [Step], expected: Record) -> Bool {
  (every conflict: Conflict { found.has(conflict) == is_real(conflict, steps, expected) })
    and is_ordered(found)
}

spec fn is_ordered(found: [Conflict]) -> Bool {
  every later in 0..found.size {
    every earlier in 0..later { comes_before(found[earlier], found[later]) }
  }
}

spec fn comes_before(a: Conflict, b: Conflict) -> Bool {
  a.step < b.step or (a.step == b.step and a.column < b.column)
}

spec fn is_real(conflict: Conflict, steps: [Step], expected: Record) -> Bool {
  steps.get(conflict.step) is some(:overwrite(overwrite))
    and overwrite.to == :value(conflict.value)
    and expected.get(conflict.column) is some(described)
    and described != conflict.value
    and ends_up_as(steps, conflict.step + 1, overwrite.column, conflict.column)
}

// The column that this step receives is the output's column `name`, or is renamed or copied to it.
spec fn ends_up_as(steps: [Step], at: Int, column: Text, name: Text) -> Bool {
  decreases steps.size - at

  step = steps.get(at) else return column == name
  match step {
    :rename(from, to) if from == column => ends_up_as(steps, at + 1, to, name)
    :select(listed) if not listed.has(column) => false
    :overwrite(overwrite) if overwrite.to == :column(column) =>
      ends_up_as(steps, at + 1, column, name) or ends_up_as(steps, at + 1, overwrite.column, name)
    else => ends_up_as(steps, at + 1, column, name)
  }
}
