// Runs a plan forward. Each row remembers where it came from.

import ./plans { Action, Lookup, Plan, pick }
import ./values { Value }

// A source record, by its position in its table.
pub data Source { table: Text, record: Size }

pub data Row {
  cells: Frozen<List<Value>>,
  sources: Frozen<List<Source>>,
  parent: Size,  // The position, in the last step's input, of the row that this one was made from.
}

pub fn first_rows(plan: Plan) -> List<Row> {
  List.filled_by(plan.start.rows.size, record => Row {
    cells: Frozen.of(plan.start.rows[record]),
    sources: Frozen<List<Source>>.of([Source { table: plan.from, record }]),
    parent: record,
  })
}

// Returns the rows that the step at this position receives. After the last step, that's the output.
pub fn rows_before(plan: Plan, step: Size) -> List<Row> {
  require step <= plan.stages.size

  var rows = first_rows(plan)
  for at in 0..step { rows = apply(plan.stages[at].action, rows) }
  rows
}

pub fn output(plan: Plan) -> List<Row> { rows_before(plan, plan.stages.size) }

// Returns the rows that a step passes on, in the order of their parents.
pub fn apply(action: Action, rows: [Row]) -> List<Row> {
  var passed = List<Row>()
  for parent, row in rows {
    match action {
      :filter(checks) => if checks.any(check => check.test.passes(row.cells[check.column])) {
        passed.push(Row { ..row, parent })
      }
      :rename => passed.push(Row { ..row, parent })
      :select(kept) => passed.push(Row { ..row, cells: Frozen.of(pick(row.cells, kept)), parent })
      :join(lookup) => passed.append(joined(lookup, row, parent))
    }
  }

  passed
}

fn joined(lookup: Lookup, row: Row, parent: Size) -> List<Row> {
  partners = lookup.partners(row.cells)
  match (lookup.kind, partners.is_empty()) {
    (:inner, true) | (:anti, false) => []
    (:left | :anti, true) => {
      nulls = List.filled(lookup.added.size, Value.null)
      [Row { ..row, cells: Frozen.of(row.cells.value + nulls), parent }]
    }
    (:inner | :left, false) => partners.map(record => Row {
      cells: Frozen.of(row.cells.value + pick(lookup.table.rows[record], lookup.added)),
      sources: Frozen.of(row.sources.value + [Source { table: lookup.name, record }]),
      parent,
    })
  }
}
