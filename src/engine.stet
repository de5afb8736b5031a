// Runs a plan forward. Each row remembers where it came from.

import ./plans { Action, Lookup, Plan, Problem, Tables, Write, pick }
import ./steps { Keep, Pipeline }
import ./tables { Table }
import ./values { Value }

// A source record, by its position in its table.
pub data Source { table: Text, record: Size }

pub data Row {
  cells: Frozen<List<Value>>,
  sources: Frozen<List<Source>>,
  parent: Size,  // The position, in the last step's input, of the row that this one was made from.
}

pub fn first_rows(plan: Plan) -> List<Row> {
  claim result.map(row => row.cells.value) == plan.start.rows
  claim every at, row in result {
    row.sources.value is [source] and source.table == plan.from and source.record == at
  }

  List.filled_by(plan.start.rows.size, record => Row {
    cells: Frozen.of(plan.start.rows[record]),
    sources: Frozen<List<Source>>.of([Source { table: plan.from, record }]),
    parent: record,
  })
}

// Returns the rows that the step at this position receives. After the last step, that's the output.
pub fn rows_before(plan: Plan, step: Size) -> List<Row> {
  require step <= plan.stages.size
  claim identical(result[..], received(plan, step))

  var rows = first_rows(plan)
  for at in 0..step { rows = apply(plan.stages[at].action, rows) }

  rows
}

// The same for claims: the first step receives the table, and each other what the last passed on.
pub spec fn received(plan: Plan, step: Int) -> [Row] {
  if step <= 0 or step > plan.stages.size { return first_rows(plan) }
  apply(plan.stages[step - 1].action, received(plan, step - 1))
}

// Each child has a parent among the rows, and its sources begin with that parent's.
spec fn descend_from(children: [Row], rows: [Row]) -> Bool {
  every child in children {
    rows.get(child.parent) is some(parent)
      and parent.sources.value.is_prefix_of(child.sources.value)
  }
}

// The table's rows are those that the last step passes on.
pub spec fn is_output(plan: Plan, table: Table) -> Bool {
  table.columns == plan.output_columns
    and table.rows == received(plan, plan.stages.size).map(row => row.cells.value)
}

pub fn run(sources: Tables, pipeline: Pipeline) -> Table fails Problem {
  claim succeeds == (plans.plan(sources, pipeline) succeeds)
  claim if succeeds { is_output(plans.plan(sources, pipeline), result) }

  plan = plans.plan(sources, pipeline)
  var rows = List<List<Value>>()
  for row in take rows_before(plan, plan.stages.size) { rows.push(row.cells.into_owned()) }
  Table.new(plan.output_columns, rows) catch _ { panic("a plan's rows fit its columns") }
}

// Returns the rows that a step passes on, in the order of their parents.
pub fn apply(action: Action, rows: [Row]) -> List<Row> {
  claim descend_from(result, rows)

  winners = winners_of(action, rows)
  var passed = List<Row>()
  for parent, row in rows {
    match action {
      :filter(checks) => if checks.any(check => check.passes(row.cells)) {
        passed.push(Row { ..row, parent })
      }
      :rename => passed.push(Row { ..row, parent })
      :select(kept) => passed.push(Row { ..row, cells: Frozen.of(pick(row.cells, kept)), parent })
      :join(lookup) => passed.append(joined(lookup, row, parent))
      :overwrite(write) => {
        passed.push(Row { ..row, cells: Frozen.of(overwritten(write, row.cells)), parent })
      }
      :deduplicate(_, _) => if winners[parent] == parent { passed.push(Row { ..row, parent }) }
    }
  }

  passed
}

fn joined(lookup: Lookup, row: Row, parent: Size) -> List<Row> {
  partners = lookup.partners(row.cells)
  match (lookup.kind, partners.is_empty()) {
    (:inner, true) | (:anti, false) => []
    (:left | :anti, true) => {
      nulls = List.filled(lookup.added.size, Value.null)
      [Row { ..row, cells: Frozen.of(row.cells.value + nulls), parent }]
    }
    (:inner | :left, false) => partners.map(record => paired(lookup, row, record, parent))
  }
}

pub fn paired(lookup: Lookup, row: Row, record: Size, parent: Size) -> Row {
  Row {
    cells: Frozen.of(row.cells.value + pick(lookup.table.rows[record], lookup.added)),
    sources: Frozen.of(row.sources.value + [Source { table: lookup.name, record }]),
    parent,
  }
}

pub fn overwritten(write: Write, cells: [Value]) -> List<Value> {
  written_if(write.applies(cells), write, cells)
}

pub fn written_if(applies: Bool, write: Write, cells: [Value]) -> List<Value> {
  var result = copy cells
  if write.column == cells.size { result.push(:null) }
  if applies {
    result[write.column] = match write.to {
      :value(value) => value
      :column(at) => cells[at]
    }
  }

  result
}

// For each row, returns the position of the one that's kept for its key. It's empty unless the step
// removes duplicates.
pub fn winners_of(action: Action, rows: [Row]) -> List<Size> {
  :deduplicate(key, keep) = action else return []
  var winners = List.filled(rows.size, Size(0))
  for group in groups_by_key(rows, key, keep) {
    for at in group { winners[at] = group[0] }
  }

  winners
}

// Groups the positions of the rows that share a key, with the preferred row first in each group.
fn groups_by_key(rows: [Row], key: [Size], keep: Keep) -> List<List<Size>> {
  var groups = Map<List<Value>, List<Size>>()
  for at, row in rows { groups.get_or_insert(pick(row.cells, key), []).push(at) }
  groups.map((_, group) => if keep == :last { group.reversed() } else { group })
}
