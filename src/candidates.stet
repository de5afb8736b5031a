// Decides which rows are candidates.
//
// A trail's patterns rule out nearly every other row. But they test each need by itself, so a row
// can fit by counting on one overwrite both to happen and not to, or on two different partners in
// one join. A search through the remaining steps settles those rows.

import ./backward { Trail, table_origins }
import ./engine { Row }
import ./patterns { Guess, Pattern, known }
import ./plans { Lookup, Plan, Write }
import ./prospects { could_become }
import ./relevance
import ./values { Value }

pub type Finder {
  pub readonly plan: read Plan,
  pub readonly trail: read Trail,
  columns_read: List<Set<Size>>,  // Those that matter in each step's input, and in the output.
  settled: Map<(Size, Guess), Bool> = Map(),
  // For a join's step and key, the position of the outcome that last led to the described row.
  hunches: Map<(Size, List<Value>), Size> = Map(),
}
  claim @trail.is_valid(@plan)
  claim relevance.are_enough(@plan, @trail.goal(), @columns_read)
  // A saved answer is the one that a new search would give.
  claim every key, answer in @settled { answer == could_become(@plan, @trail.goal(), key.0, key.1) }

pub fn Finder.new(plan: Plan, trail: Trail) -> Finder {
  proved require trail.is_valid(plan)
  claim identical(result.plan, plan) and identical(result.trail, trail)

  Finder { plan, trail, columns_read: relevance.columns_read(plan, trail.rows[plan.stages.size]) }
}

// Says which of the rows that a step receives are candidates.
pub fn Finder.mark_rows(edit self, step: Size, rows: [Row]) -> List<Bool> {
  claim result.size == rows.size
  claim if @trail.is_whole { are_marked(@plan, @trail.goal(), step, rows, result) }

  rows.map(row => @mark_row(step, row))
}

pub spec fn are_marked(plan: Plan, goal: Pattern, step: Int, rows: [Row], marks: [Bool]) -> Bool {
  marks.size == rows.size and every at, row in rows {
    marks[at] == could_become(plan, goal, step, known(row.cells))
  }
}

fn Finder.mark_row(edit self, step: Size, row: Row) -> Bool {
  claim if @trail.is_whole {
    result == could_become(@plan, @trail.goal(), step, known(row.cells))
  }

  fits = @trail.rows[step].fits(row.cells)
  proof if @trail.is_whole {
    backward.rules_out_no_candidate(@plan, @trail.rows, step, known(row.cells))
  }

  fits and @confirms(step, row.cells.map(value => some(value)))
}

// Says which records of a step's joined table are candidates.
pub fn Finder.mark_records(edit self, step: Size, lookup: Lookup) -> List<Bool> {
  pattern = @trail.joined_records.get(step) else return List.filled(lookup.table.rows.size, false)
  origins = table_origins(lookup, @plan.stages[step].columns.size, :absent)
  lookup.table.rows.map(cells => {
    pattern.fits(cells) and @confirms(step + 1, origins.map(origin => if origin is :column(at) {
      some(cells[at])
    } else {
      none
    }))
  })
}

fn Finder.confirms(edit self, step: Size, take row: Guess) -> Bool {
  claim result == (not @trail.is_whole or could_become(@plan, @trail.goal(), step, old row))

  not @trail.is_whole or @can_become(step, row)
}

// Whether the row would end up as described, if every step from this one on went its way.
fn Finder.can_become(edit self, step: Size, take row: Guess) -> Bool {
  proved require @trail.is_whole
  claim result == could_become(@plan, @trail.goal(), step, old row)

  fits = @trail.rows[step].fits_guess(row)
  proof backward.rules_out_no_candidate(@plan, @trail.rows, step, row)
  if not fits { return false }
  if step == @plan.stages.size { return true }

  // Rows that differ only in columns that don't matter share one search.
  for at in 0..row.size {
    invariant relevance.agree(old row, row, @columns_read[step])

    if not @columns_read[step].has(at) { row[at] = none }
  }

  proof relevance.other_columns_are_ignored(@plan, @trail.goal(), @columns_read, step, old row, row)
  proof relevance.other_columns_are_ignored(@plan, @trail.goal(), @columns_read, step, row, old row)
  if @settled.get((step, row)) is some(answer) { return answer }

  // allow(may-not-terminate): Each call is for a later step, so the pipeline limits the depth.
  var answer = @hunch(step, row) is some(likely) and @can_become(step + 1, likely)
  if not answer {
    outcomes = @outcomes(step, row)
    spec all = outcomes
    for at, next in take outcomes {
      invariant answer
        == any done in all[..at] { could_become(@plan, @trail.goal(), step + 1, done) }

      // allow(may-not-terminate): So is this one.
      if not answer and @can_become(step + 1, next) {
        answer = true
        if at > 0 and @join_key(step, row) is some(key) { @hunches[(step, key)] = at }
      }
    }
  }

  @settled[(step, row)] = answer
  answer
}

// A row can have many partners, and the one that suited the last row with its key will usually suit
// it too. Returns that outcome, so that the rest needn't be listed.
fn Finder.hunch(self, step: Size, row: Guess) -> Guess? {
  require row.size == @plan.stages[step].columns.size
  claim if result is some(next) { prospects.may_give(@plan.stages[step], row, next) }

  :join(lookup) = @plan.stages[step].action else return none
  key = try @join_key(step, row)
  records = try lookup.index.get(key)
  record = records.get(@hunches.get((step, key)) else 0) else return with_no_partner(lookup, row)
  with_record(lookup, row, record)
}

fn Finder.join_key(self, step: Size, row: Guess) -> List<Value>? {
  :join(lookup) = @plan.stages[step].action else return none
  patterns.pick_known(row, lookup.row_key)
}

fn Finder.outcomes(self, step: Size, row: Guess) -> List<Guess> {
  require row.size == @plan.stages[step].columns.size
  claim could_become(@plan, @trail.goal(), step, row)
    == any next in result { could_become(@plan, @trail.goal(), step + 1, next) }

  match @plan.stages[step].action {
    :filter(_) | :rename | :deduplicate(_, _) => [row]
    :select(kept) => [kept.map(at => row[at])]
    :overwrite(write) => with_and_without(write, row)
    :join(lookup) => {
      is_needed = @columns_read[step + 1].any(at => at >= row.size)
      prove every cells in lookup.table.rows {
        if not is_needed
            and could_become(
              @plan,
              @trail.goal(),
              step + 1,
              prospects.with_partner(lookup, row, cells),
            ) {
          could_become(@plan, @trail.goal(), step + 1, prospects.without_partner(lookup, row))
        }
      } by {
        relevance.other_columns_are_ignored(
          @plan,
          @trail.goal(),
          @columns_read,
          step + 1,
          prospects.with_partner(lookup, row, cells),
          prospects.without_partner(lookup, row),
        )
      }

      partners = if is_needed { with_each_partner(lookup, row) } else { [] }
      partners + [with_no_partner(lookup, row)]
    }
  }
}

fn with_and_without(write: Write, take row: Guess) -> List<Guess> {
  claim every next: Guess {
    result.has(next) == prospects.may_write(write, old row, next)
  }

  new_value: Value? = match write.to {
    :value(value) => some(value)
    :column(at) => row[at]
  }

  if write.column == row.size { row.push(some(Value.null)) }
  var written = copy row
  written[write.column] = new_value
  [written, row]
}

fn with_each_partner(lookup: Lookup, row: Guess) -> List<Guess> {
  claim every next in result {
    any cells in lookup.table.rows {
      prospects.is_partner(lookup, row, cells)
        and next == prospects.with_partner(lookup, row, cells)
    }
  }

  claim every cells in lookup.table.rows {
    if prospects.is_partner(lookup, row, cells) {
      any next in result { next == prospects.with_partner(lookup, row, cells) }
    }
  }

  key = patterns.pick_known(row, lookup.row_key) else return []
  records = lookup.index.get(key) else return []
  records.map(record => with_record(lookup, row, record))
}

fn with_record(lookup: Lookup, row: Guess, record: Size) -> Guess {
  row + lookup.added.map(at => some(lookup.table.rows[record][at]))
}

// A left join could have found nothing. An inner join could have found some other partner, but that
// one can't be counted on for a value.
fn with_no_partner(lookup: Lookup, row: Guess) -> Guess {
  filler: Value? = if lookup.kind == :left { some(Value.null) } else { none }
  row + List.filled(lookup.added.size, filler)
}
