// Decides which rows are candidates.
//
// A trail's patterns rule out nearly every other row. But they test each need by itself, so a row
// can fit by counting on one overwrite both to happen and not to, or on two different partners in
// one join. A search through the remaining steps settles those rows, a strand at a time.

import ./backward { Trail, table_origins }
import ./engine { Row }
import ./patterns { Guess, Pattern, known }
import ./plans { Lookup, Plan, Stage, Write }
import ./prospects { could_become }
import ./strands { Strands }
import ./values { Value }

pub type Finder {
  pub readonly plan: read Plan,
  pub readonly trail: read Trail,
  strands: Strands,
  // For a strand, and the values that a row holds of those that it wants.
  settled: Map<(Size, List<Value?>), Bool> = Map(),
  // For a join's step and key, the position of the outcome that last led to the described row.
  hunches: Map<(Size, List<Value>), Size> = Map(),
}
  claim @trail.is_valid(@plan)
  claim identical(@strands.plan, @plan) and identical(@strands.patterns, @trail.rows[..])
  // A saved answer is the one that a new search would give.
  claim every key, answer in @settled {
    every row: Guess {
      if @strands.holds(key.0, row, key.1) { answer == @strands.is_met(key.0, row) }
    }
  }

pub fn Finder.new(plan: Plan, trail: Trail) -> Finder {
  proved require trail.is_valid(plan)
  claim identical(result.plan, plan) and identical(result.trail, trail)

  Finder { plan, trail, strands: Strands.new(plan, trail.rows) }
}

// The rows between two steps.
pub data Marked { rows: List<Row>, is_candidate: List<Bool> }

pub fn Finder.marked(edit self, step: Size, take rows: List<Row>) -> Marked {
  claim identical(result.rows, old rows)
    and identical(@plan, old @plan)
    and identical(@trail, old @trail)
  claim if @trail.is_whole {
    are_marked(@plan, @trail.goal(), step, result.rows, result.is_candidate)
  }

  is_candidate = @mark_rows(step, rows)
  Marked { rows, is_candidate }
}

// Says which of the rows that a step receives are candidates.
pub fn Finder.mark_rows(edit self, step: Size, rows: [Row]) -> List<Bool> {
  claim result.size == rows.size
  claim if @trail.is_whole { are_marked(@plan, @trail.goal(), step, rows, result) }

  rows.map(row => @mark_row(step, row))
}

pub spec fn are_marked(plan: Plan, goal: Pattern, step: Int, rows: [Row], marks: [Bool]) -> Bool {
  marks.size == rows.size and every at, row in rows {
    marks[at] == could_become(plan, goal, step, known(row.cells))
  }
}

fn Finder.mark_row(edit self, step: Size, row: Row) -> Bool {
  claim if @trail.is_whole {
    result == could_become(@plan, @trail.goal(), step, known(row.cells))
  }

  fits = @trail.rows[step].fits(row.cells)
  proof if @trail.is_whole {
    backward.rules_out_no_candidate(@plan, @trail.rows, step, known(row.cells))
  }

  fits and @confirms(step, row.cells.map(value => some(value)))
}

// Says which records of a step's joined table are candidates.
pub fn Finder.mark_records(edit self, step: Size, lookup: Lookup) -> List<Bool> {
  pattern = @trail.joined_records.get(step) else return List.filled(lookup.table.rows.size, false)
  origins = table_origins(lookup, @plan.stages[step].columns.size, :absent)
  lookup.table.rows.map(cells => {
    pattern.fits(cells) and @confirms(step + 1, origins.map(origin => if origin is :column(at) {
      some(cells[at])
    } else {
      none
    }))
  })
}

// Whether the row would end up as described, if every step from this one on went its way.
fn Finder.confirms(edit self, step: Size, row: Guess) -> Bool {
  require step <= @plan.stages.size and row.size == @plan.width(step)
  claim result == (not @trail.is_whole or could_become(@plan, @trail.goal(), step, row))

  proof if @trail.is_whole { @strands.are_independent(step, row) }
  not @trail.is_whole or @can_meet_all(copy @strands.open[step], row)
}

fn Finder.can_meet_all(edit self, ids: [Size], row: Guess) -> Bool {
  claim result == every id in ids { @strands.is_met(id, row) }

  // allow(may-not-terminate): Each call is for a later step, so the pipeline limits the depth.
  ids.all(id => @strands.fits(id, row)) and ids.all(id => @can_meet(id, row))
}

fn Finder.can_meet(edit self, id: Size, row: Guess) -> Bool {
  proved require @strands.admits(id, row)
  claim result == @strands.is_met(id, row)

  step = @strands.all[id].step
  if step == @plan.stages.size { return true }

  // Rows that differ only in values that don't matter share one search.
  held = @strands.held_by(id, row)
  if @settled.get((id, held)) is some(answer) { return answer }

  received = skipped_to(@plan.stages[step], row)
  later = copy @strands.all[id].next
  var answer = @hunch(step, received) is some(likely) and @can_meet_all(later, likely)
  if not answer {
    outcomes = outcomes_of(@plan.stages[step], received)
    tried = @strands.worth_trying(id, received, outcomes)
    found = tried.find_where(at => @can_meet_all(later, outcomes[at]))
    answer = found is not none
    prove if found is some(place) { @strands.goes_on(id, outcomes[tried[place]]) }
    prove answer == any at in tried { @strands.goes_on(id, outcomes[at]) }
    if found is some(place) { @note_hunch(step, received, tried[place]) }
  }

  prove answer == @strands.is_met(id, row)
  @settled[(id, held)] = answer
  answer
}

// Gives the row this step's width. The steps that it skips on the way there don't matter, since its
// strand wants nothing that they'd change or add.
fn skipped_to(stage: Stage, row: Guess) -> Guess {
  claim result == strands.resized(row, stage.columns.size)

  List.filled_by(stage.columns.size, at => row.get(at) else none)
}

fn Finder.note_hunch(edit self, step: Size, row: Guess, at: Size) {
  claim identical(self, Finder { ..old self, hunches: @hunches })

  if at > 0 and @join_key(step, row) is some(key) { @hunches[(step, key)] = at }
}

// A row can have many partners, and the one that suited the last row with its key will usually suit
// it too. Returns that outcome, so that the rest needn't be listed.
fn Finder.hunch(self, step: Size, row: Guess) -> Guess? {
  require row.size == @plan.stages[step].columns.size
  claim if result is some(next) { prospects.may_give(@plan.stages[step], row, next) }

  :join(lookup) = @plan.stages[step].action else return none
  key = try @join_key(step, row)
  records = try lookup.index.get(key)
  record = records.get(@hunches.get((step, key)) else 0) else return with_no_partner(lookup, row)
  with_record(lookup, row, record)
}

fn Finder.join_key(self, step: Size, row: Guess) -> List<Value>? {
  :join(lookup) = @plan.stages[step].action else return none
  patterns.pick_known(row, lookup.row_key)
}

fn outcomes_of(stage: Stage, row: Guess) -> List<Guess> {
  require row.size == stage.columns.size
  claim every next: Guess { result.has(next) == prospects.may_give(stage, row, next) }

  match stage.action {
    :filter(_) | :rename | :deduplicate(_, _) => [row]
    :select(kept) => [kept.map(at => row[at])]
    :overwrite(write) => with_and_without(write, row)
    :join(lookup) => with_each_partner(lookup, row) + [with_no_partner(lookup, row)]
  }
}

fn with_and_without(write: Write, take row: Guess) -> List<Guess> {
  claim every next: Guess {
    result.has(next) == prospects.may_write(write, old row, next)
  }

  new_value: Value? = match write.to {
    :value(value) => some(value)
    :column(at) => row[at]
  }

  if write.column == row.size { row.push(some(Value.null)) }
  var written = copy row
  written[write.column] = new_value
  [written, row]
}

fn with_each_partner(lookup: Lookup, row: Guess) -> List<Guess> {
  claim every next in result {
    any cells in lookup.table.rows {
      prospects.is_partner(lookup, row, cells)
        and next == prospects.with_partner(lookup, row, cells)
    }
  }

  claim every cells in lookup.table.rows {
    if prospects.is_partner(lookup, row, cells) {
      any next in result { next == prospects.with_partner(lookup, row, cells) }
    }
  }

  key = patterns.pick_known(row, lookup.row_key) else return []
  records = lookup.index.get(key) else return []
  records.map(record => with_record(lookup, row, record))
}

fn with_record(lookup: Lookup, row: Guess, record: Size) -> Guess {
  row + lookup.added.map(at => some(lookup.table.rows[record][at]))
}

// A left join could have found nothing. An inner join could have found some other partner, but that
// one can't be counted on for a value.
fn with_no_partner(lookup: Lookup, row: Guess) -> Guess {
  filler: Value? = if lookup.kind == :left { some(Value.null) } else { none }
  row + List.filled(lookup.added.size, filler)
}
