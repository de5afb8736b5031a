// What's reported about a lost candidate, and the reason that's given for it.

import json { Json }
import ./engine { Row, Source }
import ./plans { Lookup, Stage, pick }
import ./tables { record_of }
import ./values { Record, Value }

// A candidate that a step received, and didn't pass on as described.
pub data Loss {
  step: Size,             // A position in the pipeline's steps.
  sources: List<Source>,  // The records that the candidate was made from.
  row: Record,            // The candidate as the step received it.
  reason: Reason,
}

pub Loss is Json

pub type Reason =
  | filtered
  | no_partner(key: Record)       // Nothing on the join's other side has this key.
  | wrong_partners(List<Source>)  // It was joined to these, but no pair fits the description.
  | excluded_by(Source)           // An anti join found this record, and maybe others.
  | overwritten(column: Text, old_value: Value, new_value: Value)
  | not_overwritten(column: Text)  // It needed this write, but didn't meet the condition.
  | replaced_by(List<Source>)      // The row made from these records was kept for its key.

// `winner` finds the row that's kept for this one's key, and is only called if the step removes
// duplicates.
pub fn loss_of_row(step: Size, stage: Stage, row: Row, winner: fn() -> Row) -> Loss {
  claim result.step == step and is_about_row(result, stage, row)

  Loss {
    step,
    sources: row.sources.value,
    row: record_of(stage.columns, row.cells),
    reason: reason_for(stage, row.cells, winner),
  }
}

// For a record of a join's table. `partners` are the sources of the rows that it was joined to.
pub fn loss_of_record(
  step: Size,
  lookup: Lookup,
  record: Size,
  take partners: List<Source>,
) -> Loss {
  cells = lookup.table.rows[record]
  Loss {
    step,
    sources: [Source { table: lookup.name, record }],
    row: record_of(lookup.table.columns, cells),
    reason: if partners.is_empty() {
      :no_partner(key_of(lookup.table.columns, cells, lookup.table_key))
    } else {
      :wrong_partners(partners)
    },
  }
}

fn reason_for(stage: Stage, cells: [Value], winner: fn() -> Row) -> Reason {
  match stage.action {
    :filter(_) => :filtered
    :rename | :select(_) => panic("a step that only moves columns keeps every candidate")
    :join(lookup) => join_reason(lookup, stage.columns, cells)
    :overwrite(write) => if write.applies(cells) {
      // A column that's being added starts as null.
      old_value = cells.get(write.column) else :null
      :overwritten(write.name, old_value, engine.overwritten(write, cells)[write.column])
    } else {
      :not_overwritten(write.name)
    }
    :deduplicate(_, _) => :replaced_by(winner().sources.value)
  }
}

fn join_reason(lookup: Lookup, columns: [Text], cells: [Value]) -> Reason {
  partners = lookup.partners(cells)
  first = partners.first() else return :no_partner(key_of(columns, cells, lookup.row_key))
  match lookup.kind {
    :anti => :excluded_by(Source { table: lookup.name, record: first })
    :inner | :left => :wrong_partners(partners.map(record => Source { table: lookup.name, record }))
  }
}

fn key_of(columns: [Text], cells: [Value], key: [Size]) -> Record {
  record_of(key.map(at => columns[at]), pick(cells, key))
}

// The rest is for claims.

pub spec fn is_about_row(loss: Loss, stage: Stage, row: Row) -> Bool {
  loss.sources == row.sources.value and loss.row == record_of(stage.columns, row.cells)
}

pub spec fn is_about_record(loss: Loss, lookup: Lookup) -> Bool {
  loss.sources is [source]
    and source.table == lookup.name
    and lookup.table.rows.get(source.record) is some(cells)
    and loss.row == record_of(lookup.table.columns, cells)
}
