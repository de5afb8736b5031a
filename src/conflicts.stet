// Finds the overwrites that give a described column some other value.

import ./steps { Step }
import ./values { Record, Value }

// This step writes `value`, which isn't the described one, to a column that ends up as `column`.
pub data Conflict { step: Size, column: Text, value: Value }

// There's one for each overwrite and described column that conflict, by step and then by column.
pub spec fn are_exact(found: [Conflict], steps: [Step], expected: Record) -> Bool {
  (every conflict: Conflict { found.has(conflict) == is_real(conflict, steps, expected) })
    and every later in 0..found.size {
      every earlier in 0..later { comes_before(found[earlier], found[later]) }
    }
}

spec fn comes_before(a: Conflict, b: Conflict) -> Bool {
  a.step < b.step or (a.step == b.step and a.column < b.column)
}

spec fn is_real(conflict: Conflict, steps: [Step], expected: Record) -> Bool {
  steps.get(conflict.step) is some(:overwrite(overwrite))
    and overwrite.to == :value(conflict.value)
    and expected.get(conflict.column) is some(described)
    and described != conflict.value
    and ends_up_as(steps, conflict.step + 1, overwrite.column, conflict.column)
}

// The column that this step receives is the output's column `name`, or is renamed or copied to it.
spec fn ends_up_as(steps: [Step], at: Int, column: Text, name: Text) -> Bool {
  decreases steps.size - at

  step = steps.get(at) else return column == name
  match step {
    :rename(from, to) if from == column => ends_up_as(steps, at + 1, to, name)
    :select(listed) if not listed.has(column) => false
    :overwrite(overwrite) if overwrite.to == :column(column) =>
      ends_up_as(steps, at + 1, column, name) or ends_up_as(steps, at + 1, overwrite.column, name)
    else => ends_up_as(steps, at + 1, column, name)
  }
}
