// Follows candidates forward, and finds the step that loses each one.

import ./backward { Trail }
import ./engine { Row, Source }
import ./patterns { Pattern }
import ./plans { Lookup, Plan, Stage, pick }
import ./tables { record_of }
import ./values { Record, Value }

// A candidate that a step received, and didn't pass on as described.
pub data Loss {
  step: Size,             // A position in the pipeline's steps.
  sources: List<Source>,  // The records that the candidate was made from.
  row: Record,            // The candidate as the step received it.
  reason: Reason,
}

pub type Reason =
  | filtered
  | no_partner(key: Record)       // Nothing on the join's other side has this key.
  | wrong_partners(List<Source>)  // It was joined to these, but no pair fits the description.
  | excluded_by(Source)           // An anti join found this record, and maybe others.
  | overwritten(column: Text, old_value: Value, new_value: Value)
  | not_overwritten(column: Text)  // It needed this write, but didn't meet the condition.
  | replaced_by(List<Source>)      // The row made from these records was kept for its key.

// Returns the losses in step order.
pub fn follow(plan: Plan, trail: Trail) -> List<Loss> {
  var rows = engine.first_rows(plan), losses = List<Loss>()
  for step, stage in plan.stages {
    passed = engine.apply(stage.action, rows)
    winners = engine.winners_of(stage.action, rows)
    for at in lost_positions(rows, trail.rows[step], passed, trail.rows[step + 1]) {
      losses.push(Loss {
        step,
        sources: rows[at].sources.value,
        row: record_of(stage.columns, rows[at].cells),
        reason: reason_for(stage, rows, at, winners),
      })
    }

    if stage.action is :join(lookup) and trail.joined_records.get(step) is some(wanted) {
      losses.append(lost_records(step, lookup, wanted, rows, passed, trail.rows[step + 1]))
    }

    rows = passed
  }

  losses
}

// Finds the rows that fit when a step receives them, and that it makes into nothing that fits.
fn lost_positions(rows: [Row], before: Pattern, passed: [Row], after: Pattern) -> List<Size> {
  var survives = List.filled(rows.size, false)
  for row in passed {
    if after.fits(row.cells) { survives[row.parent] = true }
  }

  var lost = List<Size>()
  for at, row in rows {
    if not survives[at] and before.fits(row.cells) { lost.push(at) }
  }

  lost
}

// Finds the candidates in a joined table that end up in no row that fits.
fn lost_records(
  step: Size,
  lookup: Lookup,
  wanted: Pattern,
  rows: [Row],
  passed: [Row],
  after: Pattern,
) -> List<Loss> {
  var made_from = List.filled(lookup.table.rows.size, List<Size>())
  for at, row in passed {
    // A left join's row gains no source if it has no partner.
    if row.sources.get(rows[row.parent].sources.size) is some(source) {
      made_from[source.record].push(at)
    }
  }

  var losses = List<Loss>()
  for record, cells in lookup.table.rows {
    if not wanted.fits(cells) or made_from[record].any(at => after.fits(passed[at].cells)) {
      continue
    }

    partners = made_from[record].flat_map(at => rows[passed[at].parent].sources.value)
    losses.push(Loss {
      step,
      sources: [Source { table: lookup.name, record }],
      row: record_of(lookup.table.columns, cells),
      reason: if partners.is_empty() {
        :no_partner(key_of(lookup.table.columns, cells, lookup.table_key))
      } else {
        :wrong_partners(partners)
      },
    })
  }

  losses
}

fn reason_for(stage: Stage, rows: [Row], at: Size, winners: [Size]) -> Reason {
  cells = rows[at].cells.value
  match stage.action {
    :filter(_) => :filtered
    :rename | :select(_) => panic("a step that only moves columns keeps every candidate")
    :join(lookup) => join_reason(lookup, stage.columns, cells)
    :overwrite(write) => if write.applies(cells) {
      // A column that's being added starts as null.
      old_value = cells.get(write.column) else :null
      :overwritten(write.name, old_value, engine.overwritten(write, cells)[write.column])
    } else {
      :not_overwritten(write.name)
    }
    :deduplicate(_, _) => :replaced_by(rows[winners[at]].sources.value)
  }
}

fn join_reason(lookup: Lookup, columns: [Text], cells: [Value]) -> Reason {
  partners = lookup.partners(cells)
  first = partners.first() else return :no_partner(key_of(columns, cells, lookup.row_key))
  match lookup.kind {
    :anti => :excluded_by(Source { table: lookup.name, record: first })
    :inner | :left => :wrong_partners(partners.map(record => Source { table: lookup.name, record }))
  }
}

fn key_of(columns: [Text], cells: [Value], key: [Size]) -> Record {
  record_of(key.map(at => columns[at]), pick(cells, key))
}
