// Checks a pipeline's names against its tables, and turns them into positions.

import json
import ./names
import ./steps { Condition, Join, JoinKind, Keep, Matcher, Overwrite, Pipeline, Step }
import ./tables { Table }
import ./values { Value }

pub type Tables = Map<Text, Table>

// `step` is a position in the pipeline's steps.
pub type Problem =
  | unknown_table(Text)
  | unknown_column(step: Size, column: Text)
  | repeated_column(step: Size, column: Text)
  | not_in_output(Text)  // The description names this column.
  | not_filtered(Text)   // The rounding names this column, and no simple filter reads it.
  | bad_unit(Text)       // The rounding's unit for this column isn't a power of ten.

pub Problem is Shown {
  fn text(self) -> Text {
    match self {
      :unknown_table(name) => "there's no table {json.quote(name)}"
      :unknown_column(step, name) => "steps[{step}] has no column {json.quote(name)} to read"
      :repeated_column(step, name) => "steps[{step}] makes a second column {json.quote(name)}"
      :not_in_output(name) => "the output has no column {json.quote(name)}"
      :not_filtered(name) => "can't round {json.quote(name)}: no simple filter reads it"
      :bad_unit(name) => "can't round {json.quote(name)}: its unit isn't a power of ten"
    }
  }
}

pub type Plan {
  pub readonly from: Text,
  pub readonly start: read Table,
  pub readonly stages: List<Stage>,
  pub readonly output_columns: List<Text>,
}
  claim every step, stage in @stages {
    has_width(stage.action, stage.columns.size, width_at(@stages, @output_columns, step + 1))
  }

// How many columns this step receives. After the last step, it's how many the output has.
pub fn Plan.width(self, step: Size) -> Size {
  if step < @stages.size { @stages[step].columns.size } else { @output_columns.size }
}

spec fn width_at(stages: [Stage], output_columns: [Text], step: Int) -> Int {
  if stages.get(step) is some(stage) { stage.columns.size } else { output_columns.size }
}

// The action turns rows that have `before` columns into rows that have `after`.
pub spec fn has_width(action: Action, before: Int, after: Int) -> Bool {
  match action {
    :filter(_) | :rename | :deduplicate(_, _) => after == before
    :select(kept) => after == kept.size
    :overwrite(write) => write.column <= before and after == max(before, write.column + 1)
    :join(lookup) => after == before + lookup.added.size
  }
}

// One step, and the columns of the rows that it receives.
pub data Stage { columns: List<Text>, action: Action }

pub type Action =
  | filter(List<Check>)  // A row has to pass one of them.
  | rename
  | select(List<Size>)
  | join(Lookup)
  | overwrite(Write)
  | deduplicate(key: List<Size>, keep: Keep)

// Only such a step can make more rows than it receives.
pub fn Action.adds_partners(self) -> Bool { self is :join(lookup) and lookup.kind != :anti }

pub data Check { column: Size, matcher: Matcher }

pub fn Check.passes(self, cells: [Value]) -> Bool { @matcher.passes(cells[@column]) }

// A new column's position is just past the end of the row.
pub data Write { name: Text, column: Size, to: Input, when: Check? }

pub type Input = value(Value) | column(Size)

pub fn Write.applies(self, cells: [Value]) -> Bool {
  check = @when else return true
  check.passes(cells)
}

pub type Lookup {
  pub readonly kind: JoinKind,
  pub readonly name: Text,
  pub readonly table: read Table,
  pub readonly row_key: List<Size>,
  pub readonly table_key: List<Size>,
  pub readonly added: List<Size>,  // The table's columns that go on the end of a row.
  pub readonly index: Map<List<Value>, List<Size>>,
}
  claim @row_key.size == @table_key.size
  claim every at in @table_key + @added { at < @table.columns.size }
  claim is_index(@index, @table.rows, @table_key)

// Each key leads to just the records that have it, unless it has a null.
spec fn is_index(
  index: Map<List<Value>, List<Size>>,
  rows: [List<Value>],
  columns: [Size],
) -> Bool {
  every key: List<Value> {
    every record: Size {
      (index.get(key) is some(records) and records.has(record))
        == (rows.get(record) is some(cells) and has_key(cells, columns, key) and not key.has(:null))
    }
  }
}

spec fn has_key(cells: [Value], columns: [Size], key: [Value]) -> Bool {
  key.size == columns.size and every i, at in columns { cells.get(at) == key[i] }
}

// Returns the positions of the table's records that have this row's key.
pub fn Lookup.partners(self, cells: [Value]) -> [Size] { @index.get(pick(cells, @row_key)) else [] }

pub fn pick(cells: [Value], columns: [Size]) -> List<Value> { columns.map(at => cells[at]) }

pub fn plan(sources: Tables, pipeline: Pipeline) -> Plan fails Problem {
  claim succeeds == names.is_valid(sources, pipeline)
  claim if succeeds {
    result.from == pipeline.from and identical(result.start, sources[pipeline.from])
  }

  claim if succeeds {
    result.output_columns == names.columns_before(sources, pipeline, pipeline.steps.size)
  }

  start = sources.get(pipeline.from) else fail :unknown_table(pipeline.from)
  var layout = Layout { step: 0, columns: start.columns }, stages = List<Stage>()
  for at, step in pipeline.steps {
    invariant layout.columns == names.columns_before(sources, pipeline, at)

    layout.step = at
    columns = copy layout.columns
    stages.push(Stage { columns, action: layout.advance(step, sources) })
  }

  Plan { from: pipeline.from, start, stages, output_columns: layout.columns }
}

// The columns that rows have at some step.
type Layout { step: Size, columns: List<Text> }

// Returns the step's action, and moves on to the columns that it leaves.
fn Layout.advance(edit self, step: Step, sources: Tables) -> Action {
  from sources
  spec after = names.columns_after(sources, old @columns, step)

  claim succeeds == (names.are_known(sources, old @columns, step) and tables.are_distinct(after))
  claim if succeeds { @columns == after }
  claim if succeeds { has_width(result, (old @columns).size, @columns.size) }

  action: Action = match step {
    :filter(condition) => :filter([@check(condition)])
    :filter_any(conditions) => :filter(conditions.map(condition => @check(condition)))
    :rename(from, to) => {
      at = @position(from)
      @columns[at] = to
      :rename
    }
    :select(listed) => {
      kept = listed.map(name => @position(name))
      @columns = listed
      :select(kept)
    }
    :join(join) => {
      lookup = @lookup(join, sources)
      for at in lookup.added { @columns.push(join.prefix + lookup.table.columns[at]) }
      :join(lookup)
    }
    :overwrite(overwrite) => {
      write = @write(overwrite)
      @columns.push_unique(overwrite.column)
      :overwrite(write)
    }
    :deduplicate(rule) => :deduplicate(rule.key.map(name => @position(name)), rule.keep)
  }

  // With two columns of one name, a later step or a description could mean either.
  if tables.repeated_name(@columns) is some(name) { fail Problem.repeated_column(@step, name) }
  action
}

fn Layout.position(self, name: Text) -> Size {
  @columns.find(name) else fail Problem.unknown_column(@step, name)
}

fn Layout.check(self, condition: Condition) -> Check {
  Check { column: @position(condition.column), matcher: Matcher.new(condition.test) }
}

fn Layout.write(self, overwrite: Overwrite) -> Write {
  to: Input = match overwrite.to {
    :value(value) => :value(value)
    :column(name) => :column(@position(name))
  }

  when = overwrite.when.map(condition => @check(condition))
  column = @columns.find(overwrite.column) else @columns.size
  Write { name: overwrite.column, column, to, when }
}

fn Layout.lookup(self, join: Join, sources: Tables) -> Lookup {
  from sources
  claim succeeds == names.are_known(sources, @columns, :join(join))
  claim if succeeds {
    identical(result.table, sources[join.table])
      and (every at in result.added { at < result.table.columns.size })
      and result.added.map(at => result.table.columns[at])
        == names.added_columns(join, result.table.columns)
  }

  table = sources.get(join.table) else fail Problem.unknown_table(join.table)
  row_key = join.on.map(pair => @position(pair.0))
  table_key: List<Size> = join.on.map(pair => {
    table.columns.find(pair.1) else fail Problem.unknown_column(@step, pair.1)
  })

  var added = List<Size>()
  for at in 0..table.columns.size {
    if join.kind != :anti and not table_key.has(at) { added.push(at) }
  }

  var index = Map<List<Value>, List<Size>>()
  for record, cells in table.rows {
    invariant is_index(index, table.rows[..record], table_key)

    key = pick(cells, table_key)
    prove every other: List<Value> { has_key(cells, table_key, other) == (other == key) }
    if not key.has(:null) { index.get_or_insert(key, []).push(record) }
  }

  Lookup { kind: join.kind, name: join.table, table, row_key, table_key, added, index }
}
