// Carries a description of an output row back through each step.

import ./patterns { Guess, Need, Origin, Pattern, cell, comes_from, known }
import ./plans { Lookup, Plan, Problem, Stage, Write, pick }
import ./prospects { could_become, is_partner, with_partner, without_partner }
import ./values { Record, Value }

pub fn described(plan: Plan, expected: Record) -> Pattern fails Problem {
  claim succeeds == every name, _ in expected { plan.output_columns.has(name) }
  claim if succeeds {
    every row: Guess {
      result.admits(row) == every name, value in expected {
        plan.output_columns.find(name) is some(at) and cell(row, at) == value
      }
    }
  }

  var needs = List<Need>()
  for name, value in expected {
    invariant every row: Guess {
      (every need in needs { need.admits(row) }) == every done, wanted in expected {
        _rest.has(done) or (plan.output_columns.find(done) is some(at) and cell(row, at) == wanted)
      }
    }

    column = plan.output_columns.find(name) else fail :not_in_output(name)
    needs.push(Need.of([column], Frozen.of(Set<List<Value>>.of([[value]]))))
  }

  Pattern { needs }
}

// What makes a candidate at each point of a pipeline.
pub data Trail {
  is_whole: Bool,
  rows: List<Pattern>,                 // One for each step's input, and then one for the output.
  joined_records: Map<Size, Pattern>,  // For the table of the join at each of these steps.
}

pub spec fn Trail.goal(self) -> Pattern { @rows.last() else Pattern { needs: [] } }

pub spec fn Trail.is_valid(self, plan: Plan) -> Bool {
  @rows.size == plan.stages.size + 1 and (if @is_whole { is_carried(plan, @rows) })
}

// Candidates account for the whole description, alone or with the records that their keys lead to.
pub fn whole_trail(plan: Plan, goal: Pattern) -> Trail {
  claim result.is_whole and result.is_valid(plan) and identical(result.goal(), goal)

  rows = carry(plan, goal, before_join)
  var joined_records = Map<Size, Pattern>()
  for step, stage in plan.stages {
    :join(lookup) = stage.action else continue
    width = stage.columns.size
    origins = table_origins(lookup, width, :absent)

    // A record that only has the key adds nothing to what the rows on the other side show.
    added = Pattern { needs: rows[step + 1].needs.map(need => need.reading(at => at >= width)) }
    evidence = added.evidence().traced(origins)
    joined_records[step] = rows[step + 1].traced(origins).with_need(evidence)
  }

  Trail { is_whole: true, rows, joined_records }
}

// Candidates hold their own table's part of the description, wherever their keys lead.
pub fn partial_trail(plan: Plan, goal: Pattern) -> Trail {
  claim not result.is_whole and result.is_valid(plan)

  rows = carry(plan, goal, before_any_partner)
  var joined_records = Map<Size, Pattern>()
  for step, stage in plan.stages {
    if stage.action is :join(lookup) and lookup.kind != :anti {
      in_table = rows[step + 1].traced(table_origins(lookup, stage.columns.size, :unknown))
      joined_records[step] = in_table.with_need(in_table.evidence())
    }
  }

  with_evidence = rows.map(pattern => pattern.with_need(pattern.evidence()))
  Trail { is_whole: false, rows: with_evidence, joined_records }
}

fn carry(
  plan: Plan,
  goal: Pattern,
  through: fn(Lookup, Size, Pattern) -> Pattern,
) -> List<Pattern> {
  claim is_carried(plan, result) and identical(result[plan.stages.size], goal)

  var patterns: List<Pattern> = [goal]
  for step, stage in reverse plan.stages {
    // The list starts at the output, so each pattern leads to the one before it.
    invariant every at in step..plan.stages.size {
      leads_to(
        patterns[plan.stages.size - at],
        plan.stages[at],
        patterns[plan.stages.size - at - 1],
      )
    }

    patterns.push(before(stage, patterns[patterns.size - 1], through))
  }

  patterns.reverse()
  patterns
}

// There's a pattern for each step's input and for the output, and each leads to the next.
pub spec fn is_carried(plan: Plan, rows: [Pattern]) -> Bool {
  rows.size == plan.stages.size + 1
    and every step, stage in plan.stages { leads_to(rows[step], stage, rows[step + 1]) }
}

// The first pattern rules out no row that the step might turn into one that fits the second.
pub spec fn leads_to(earlier: Pattern, stage: Stage, after: Pattern) -> Bool {
  opaque
  every row: Guess {
    every next: Guess {
      if prospects.may_give(stage, row, next) and after.admits(next) { earlier.admits(row) }
    }
  }
}

// So no pattern rules out a row that could become the described one.
pub proof fn rules_out_no_candidate(plan: Plan, rows: [Pattern], step: Int, row: Guess) {
  require is_carried(plan, rows) and 0 <= step <= plan.stages.size
  claim if could_become(plan, rows[plan.stages.size], step, row) { rows[step].admits(row) }
  decreases plan.stages.size - step

  if step < plan.stages.size {
    prove every next: Guess {
      if could_become(plan, rows[plan.stages.size], step + 1, next) { rows[step + 1].admits(next) }
    } by {
      rules_out_no_candidate(plan, rows, step + 1, next)
    }
  }
}

// A step that only drops rows asks nothing more of them here. Whether it keeps one is found out by
// following that row forward, which is how the step comes to be blamed.
fn before(stage: Stage, after: Pattern, through: fn(Lookup, Size, Pattern) -> Pattern) -> Pattern {
  claim leads_to(result, stage, after)

  width = stage.columns.size
  match stage.action {
    :filter(_) | :rename | :deduplicate(_, _) => after
    :select(kept) => after.traced(kept.map(at => Origin.column(at)))
    :overwrite(write) => before_write(write, width, after)
    :join(lookup) => through(lookup, width, after)
  }
}

// The origins of a row that keeps its `width` columns, and gains some more.
fn extended(width: Size, added: Size, origin: Origin) -> List<Origin> {
  List.filled_by(width, at => Origin.column(at)) + List.filled(added, origin)
}

// A row is a candidate if it would fit with the write or without it, since either could be the
// reason that it's missing.
fn before_write(write: Write, width: Size, after: Pattern) -> Pattern {
  claim every row: Guess {
    every next: Guess {
      if row.size == width and prospects.may_write(write, row, next) and after.admits(next) {
        result.admits(row)
      }
    }
  }

  unwritten = extended(width, 1, :constant(:null))
  var written = copy unwritten
  written[write.column] = match write.to {
    :value(value) => :constant(value)
    :column(at) => :column(at)
  }

  prove every row: Guess {
    if row.size == width {
      comes_from(prospects.with_write(write, row), written, row)
        and comes_from(prospects.without_write(write, row), unwritten, row)
    }
  }

  // A way that doesn't read the column is the same with the write as without. Tracing it both ways
  // would merge its values with themselves, which can copy a joined table's keys at each overwrite.
  Pattern {
    needs: after.needs.map(need => {
      need.traced(unwritten).either(need.reading(at => at == write.column).traced(written))
    }),
  }
}

fn before_any_partner(lookup: Lookup, width: Size, after: Pattern) -> Pattern {
  claim every row: Guess {
    every next: Guess {
      if row.size == width and prospects.may_join(lookup, row, next) and after.admits(next) {
        result.admits(row)
      }
    }
  }

  after.traced(extended(width, lookup.added.size, :unknown))
}

// What's needed of the joined table becomes a need for the key of a record that has it.
fn before_join(lookup: Lookup, width: Size, after: Pattern) -> Pattern {
  claim every row: Guess {
    every next: Guess {
      if row.size == width and prospects.may_join(lookup, row, next) and after.admits(next) {
        result.admits(row)
      }
    }
  }

  in_table = table_origins(lookup, width, :unknown)
  wanted = after.traced(in_table)
  usable = usable_records(lookup, wanted)

  nulls =
    List.filled(width, Origin.unknown) + List.filled(lookup.added.size, Origin.constant(:null))
  can_be_unmatched = lookup.kind == :left and after.traced(nulls).fits([])
  unmatched =
    extended(width, lookup.added.size, if can_be_unmatched { :constant(:null) } else { :absent })

  prove every row: Guess {
    if row.size == width { comes_from(row, unmatched, row) }
  }

  prove every row: Guess {
    if row.size == width and lookup.kind == :left {
      comes_from(without_partner(lookup, row), nulls, known([]))
    }
  }

  prove every row: Guess {
    every next: Guess {
      if row.size == width and next == without_partner(lookup, row) and after.admits(next) {
        comes_from(next, unmatched, row)
      }
    }
  }

  var needs = List<Need>()
  for need in after.needs {
    invariant every earlier in needs { is_implied(earlier, lookup, width, after) }

    added = need.reading(at => at >= width)
    prove every row: Guess {
      every next: Guess {
        if row.size == width and row.is_prefix_of(next) and need.admits(next) {
          added.admits(next) or need.admits(row)
        }
      }
    }

    from_table = added.traced(in_table)
    by_key = or_by_key(need.traced(unmatched), lookup, usable, from_table)
    prove is_implied(by_key, lookup, width, after)
    needs.push(by_key)

    // A later join's key may have columns from both sides of this one. Its two halves are then
    // tested apart, since listing their pairs could take as much memory as a cross join.
    if need.ways.any(
      (columns, _) => columns.any(at => at < width) and columns.any(at => at >= width)
    ) {
      needs.push(need.traced(extended(width, lookup.added.size, :unknown)))
    }
  }

  Pattern { needs }
}

spec fn is_implied(need: Need, lookup: Lookup, width: Size, after: Pattern) -> Bool {
  every row: Guess {
    every next: Guess {
      if row.size == width and prospects.may_join(lookup, row, next) and after.admits(next) {
        need.admits(row)
      }
    }
  }
}

// Returns the records that fit the pattern, and have a key that a row can match.
fn usable_records(lookup: Lookup, wanted: Pattern) -> List<Size> {
  claim every row: Guess {
    every record, cells in lookup.table.rows {
      if is_partner(lookup, row, cells) and wanted.admits(known(cells)) { result.has(record) }
    }
  }

  var usable = List<Size>()
  for record, cells in lookup.table.rows {
    if wanted.fits(cells) and not pick(cells, lookup.table_key).has(:null) { usable.push(record) }
  }

  usable
}

// Lets a row also meet the need by having the key of one of the records that meets `from_table`.
fn or_by_key(take need: Need, lookup: Lookup, records: [Size], from_table: Need) -> Need {
  claim every row: Guess {
    if (old need).admits(row) or is_supplied(lookup, records, from_table, row) {
      result.admits(row)
    }
  }

  var keys = Set<List<Value>>()
  for at, record in records {
    invariant every row: Guess {
      if is_supplied(lookup, records[..at], from_table, row) {
        any key in keys { patterns.holds(row, lookup.row_key, key) }
      }
    }

    cells = lookup.table.rows[record]
    if from_table.is_met_by(cells) { keys.add(pick(cells, lookup.table_key)) }
  }

  need.either(Need.of(lookup.row_key, Frozen.of(keys)))
}

spec fn is_supplied(lookup: Lookup, records: [Size], from_table: Need, row: [Value?]) -> Bool {
  any record in records {
    lookup.table.rows.get(record) is some(cells)
      and is_partner(lookup, row, cells)
      and from_table.admits(known(cells))
  }
}

// The origins of a joined row's columns in the joined table, which has the key and the added
// columns. The others come from `elsewhere`.
pub fn table_origins(lookup: Lookup, width: Size, elsewhere: Origin) -> List<Origin> {
  claim every row: Guess {
    every cells in lookup.table.rows {
      if elsewhere == :unknown and row.size == width and is_partner(lookup, row, cells) {
        comes_from(with_partner(lookup, row, cells), result, known(cells))
      }
    }
  }

  var origins = List.filled(width, elsewhere) + lookup.added.map(at => Origin.column(at))
  for at, column in lookup.row_key { origins[column] = :column(lookup.table_key[at]) }
  origins
}
