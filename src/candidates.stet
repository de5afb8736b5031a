// Decides which rows are candidates.
//
// A trail's patterns rule out nearly every other row. But they test each need by itself, so a row
// can fit by counting on one overwrite both to happen and not to, or on two different partners in
// one join. A search through the remaining steps settles those rows.

import ./backward { Trail, table_origins }
import ./engine { Row }
import ./patterns { Guess }
import ./plans { Lookup, Plan, Write }
import ./relevance
import ./values { Value }

pub type Finder {
  plan: read Plan,
  trail: read Trail,
  columns_read: List<Set<Size>>,  // Those that matter in each step's input, and in the output.
  settled: Map<(Size, Guess), Bool> = Map(),
}

pub fn Finder.new(plan: Plan, trail: Trail) -> Finder {
  Finder { plan, trail, columns_read: relevance.columns_read(plan, trail.rows[plan.stages.size]) }
}

// Says which of the rows that a step receives are candidates.
pub fn Finder.mark_rows(edit self, step: Size, rows: [Row]) -> List<Bool> {
  rows.map(row => {
    @trail.rows[step].fits(row.cells) and @confirms(step, row.cells.map(value => some(value)))
  })
}

// Says which records of a step's joined table are candidates.
pub fn Finder.mark_records(edit self, step: Size, lookup: Lookup) -> List<Bool> {
  pattern = @trail.joined_records.get(step) else return List.filled(lookup.table.rows.size, false)
  origins = table_origins(lookup, @plan.stages[step].columns.size, :absent)
  lookup.table.rows.map(cells => {
    pattern.fits(cells) and @confirms(step + 1, origins.map(origin => if origin is :column(at) {
      some(cells[at])
    } else {
      none
    }))
  })
}

fn Finder.confirms(edit self, step: Size, take row: Guess) -> Bool {
  not @trail.is_whole or @can_become(step, row)
}

// Whether the row would end up as described, if every step from this one on went its way.
fn Finder.can_become(edit self, step: Size, take row: Guess) -> Bool {
  if not @trail.rows[step].fits_guess(row) { return false }
  if step == @plan.stages.size { return true }

  // Rows that differ only in columns that don't matter share one search.
  for at in 0..row.size {
    if not @columns_read[step].has(at) { row[at] = none }
  }

  if @settled.get((step, row)) is some(answer) { return answer }
  var answer = false
  for next in take @outcomes(step, row) {
    // allow(may-not-terminate): Each call is for a later step, so the pipeline limits the depth.
    answer = answer or @can_become(step + 1, next)
  }

  @settled[(step, row)] = answer
  answer
}

fn Finder.outcomes(self, step: Size, row: Guess) -> List<Guess> {
  match @plan.stages[step].action {
    :filter(_) | :rename | :deduplicate(_, _) => [row]
    :select(kept) => [kept.map(at => row[at])]
    :overwrite(write) => with_and_without(write, row)
    :join(lookup) => {
      is_needed = @columns_read[step + 1].any(at => at >= row.size)
      partners = if is_needed { with_each_partner(lookup, row) } else { [] }

      // A left join could have found nothing. An inner join could have found some other partner,
      // but that one can't be counted on for a value.
      filler: Value? = if lookup.kind == :left { some(Value.null) } else { none }
      partners + [row + List.filled(lookup.added.size, filler)]
    }
  }
}

fn with_and_without(write: Write, take row: Guess) -> List<Guess> {
  if write.column == row.size { row.push(some(Value.null)) }
  var written = copy row
  written[write.column] = match write.to {
    :value(value) => some(value)
    :column(at) => row[at]
  }

  [written, row]
}

fn with_each_partner(lookup: Lookup, row: Guess) -> List<Guess> {
  key = patterns.pick_known(row, lookup.row_key) else return []
  records = lookup.index.get(key) else return []
  records.map(record => row + lookup.added.map(at => some(lookup.table.rows[record][at])))
}
