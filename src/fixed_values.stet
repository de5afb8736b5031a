// Keeps a fixed value, which an overwrite gives every row, from making any of them a partial match.

import ./candidates { Marked }
import ./patterns { Pattern }
import ./plans { Stage }
import ./values { Value }

// A fixed value says nothing about any one row. So a row is only a partial match if the row that it
// was made from is, or if this step gives it a described value of its own.
pub fn discount(stage: Stage, after: Pattern, input: Marked, edit output: Marked) {
  claim identical(output.rows, old output.rows)

  for at, row in output.rows {
    if output.is_candidate[at] and not input.is_candidate[row.parent] {
      output.is_candidate[at] = given_columns(stage, input.rows[row.parent].cells)
        .any(column => after.is_evidence(column, row.cells[column]))
    }
  }
}

// Returns the columns in which the step gives this row a value that depends on the row. A copy with
// no condition gives none, since its value counts only if it already did.
fn given_columns(stage: Stage, cells: [Value]) -> List<Size> {
  match stage.action {
    :overwrite(write) if write.when is not none => {
      // A new column is null where the condition isn't met.
      if write.applies(cells) or write.column == cells.size { [write.column] } else { [] }
    }
    :join(lookup) => {
      // A partner has the key as a value of its own, even if the row's is a fixed one.
      added = List.filled_by(lookup.added.size, at => Size(cells.size + at))
      if lookup.partners(cells).is_empty() { added } else { added + lookup.row_key }
    }
    :overwrite(_) | :filter(_) | :rename | :select(_) | :deduplicate(_, _) => []
  }
}
