// Carries a description of an output row back through each step.

import ./patterns { Need, Origin, Pattern }
import ./plans { Lookup, Plan, Problem, Stage, Write, pick }
import ./values { Record, Value }

pub fn described(plan: Plan, expected: Record) -> Pattern fails Problem {
  claim succeeds == every name, _ in expected { plan.output_columns.has(name) }

  var needs = List<Need>()
  for name, value in expected {
    column = plan.output_columns.find(name) else fail :not_in_output(name)
    var need = Need {}
    need.accept([column], [value])
    needs.push(need)
  }

  Pattern { needs }
}

// What makes a candidate at each point of a pipeline.
pub data Trail {
  is_whole: Bool,
  rows: List<Pattern>,                 // One for each step's input, and then one for the output.
  joined_records: Map<Size, Pattern>,  // For the table of the join at each of these steps.
}

// Candidates account for the whole description, alone or with the records that their keys lead to.
pub fn whole_trail(plan: Plan, goal: Pattern) -> Trail {
  rows = carry(plan, goal, before_join)
  var joined_records = Map<Size, Pattern>()
  for step, stage in plan.stages {
    :join(lookup) = stage.action else continue
    width = stage.columns.size
    origins = table_origins(lookup, width, :absent)

    // A record that only has the key adds nothing to what the rows on the other side show.
    evidence = reading_past(rows[step + 1].evidence(), width).traced(origins)
    joined_records[step] = rows[step + 1].traced(origins).with_need(evidence)
  }

  Trail { is_whole: true, rows, joined_records }
}

// Candidates hold their own table's part of the description, wherever their keys lead.
pub fn partial_trail(plan: Plan, goal: Pattern) -> Trail {
  rows = carry(plan, goal, before_any_partner)
  var joined_records = Map<Size, Pattern>()
  for step, stage in plan.stages {
    if stage.action is :join(lookup) and lookup.kind != :anti {
      in_table = rows[step + 1].traced(table_origins(lookup, stage.columns.size, :unknown))
      joined_records[step] = in_table.with_need(in_table.evidence())
    }
  }

  with_evidence = rows.map(pattern => pattern.with_need(pattern.evidence()))
  Trail { is_whole: false, rows: with_evidence, joined_records }
}

fn carry(
  plan: Plan,
  goal: Pattern,
  through: fn(Lookup, Size, Pattern) -> Pattern,
) -> List<Pattern> {
  var patterns: List<Pattern> = [goal]
  for stage in reverse plan.stages {
    patterns.push(before(stage, patterns[patterns.size - 1], through))
  }

  patterns.reverse()
  patterns
}

// A step that only drops rows asks nothing more of them here. Whether it keeps one is found out by
// following that row forward, which is how the step comes to be blamed.
fn before(stage: Stage, after: Pattern, through: fn(Lookup, Size, Pattern) -> Pattern) -> Pattern {
  width = stage.columns.size
  match stage.action {
    :filter(_) | :rename | :deduplicate(_, _) => after
    :select(kept) => after.traced(kept.map(at => Origin.column(at)))
    :overwrite(write) => before_write(write, width, after)
    :join(lookup) => through(lookup, width, after)
  }
}

// The origins of a row that keeps its `width` columns, and gains some more.
fn extended(width: Size, added: Size, origin: Origin) -> List<Origin> {
  List.filled_by(width, at => Origin.column(at)) + List.filled(added, origin)
}

// A row is a candidate if it would fit with the write or without it, since either could be the
// reason that it's missing.
fn before_write(write: Write, width: Size, after: Pattern) -> Pattern {
  unwritten = extended(width, 1, :constant(:null))
  var written = copy unwritten
  written[write.column] = match write.to {
    :value(value) => :constant(value)
    :column(at) => :column(at)
  }

  Pattern { needs: after.needs.map(need => need.traced(unwritten).either(need.traced(written))) }
}

fn before_any_partner(lookup: Lookup, width: Size, after: Pattern) -> Pattern {
  after.traced(extended(width, lookup.added.size, :unknown))
}

// What's needed of the joined table becomes a need for the key of a record that has it.
fn before_join(lookup: Lookup, width: Size, after: Pattern) -> Pattern {
  in_table = table_origins(lookup, width, :unknown)
  wanted = after.traced(in_table)
  var usable = List<Size>()
  for record, cells in lookup.table.rows {
    if wanted.fits(cells) and not pick(cells, lookup.table_key).has(:null) { usable.push(record) }
  }

  nulls =
    List.filled(width, Origin.unknown) + List.filled(lookup.added.size, Origin.constant(:null))
  can_be_unmatched = lookup.kind == :left and after.traced(nulls).fits([])
  unmatched =
    extended(width, lookup.added.size, if can_be_unmatched { :constant(:null) } else { :absent })

  var needs = List<Need>()
  for need in after.needs {
    var by_key = need.traced(unmatched)
    from_table = reading_past(need, width).traced(in_table)
    for record in usable {
      cells = lookup.table.rows[record]
      if from_table.is_met_by(cells) {
        by_key.accept(lookup.row_key, pick(cells, lookup.table_key))
      }
    }

    needs.push(by_key)

    // A later join's key may have columns from both sides of this one. Its two halves are then
    // tested apart, since listing their pairs could take as much memory as a cross join.
    if need.ways.any(
      (columns, _) => columns.any(at => at < width) and columns.any(at => at >= width)
    ) {
      needs.push(need.traced(extended(width, lookup.added.size, :unknown)))
    }
  }

  Pattern { needs }
}

// Keeps the ways that read one of the columns that a join adds.
fn reading_past(need: Need, width: Size) -> Need {
  var ways = copy need.ways
  ways.retain((columns, _) => columns.any(at => at >= width))
  Need { ways }
}

// The origins of a joined row's columns in the joined table, which has the key and the added
// columns. The others come from `elsewhere`.
pub fn table_origins(lookup: Lookup, width: Size, elsewhere: Origin) -> List<Origin> {
  var origins = List.filled(width, elsewhere) + lookup.added.map(at => Origin.column(at))
  for at, column in lookup.row_key { origins[column] = :column(lookup.table_key[at]) }
  origins
}
