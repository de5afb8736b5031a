// Finds which changes to a filter produce the described row.
//
// A looser filter can lose the row again, by letting in a duplicate that replaces it, so each
// change has to be tried. To avoid a run for each, one sweep tries many: every row carries the
// changes under which it would get that far.

import ./backward { Trail }
import ./engine { Row }
import ./loosening { Changes }
import ./plans { Plan, Stage, pick }
import ./relevance
import ./spans { Covered, Span }
import ./steps { Keep }
import ./values { Value }

// Each sweep takes up to this many times the rows that it needs to try one more change.
const growth = 4

data Swept { row: Row, alive: List<Span> }

// Of the changes that produce the row, returns the one that lets the fewest rows past the filter.
//
// The filter may be all that keeps a later join from making too many rows. So the smallest changes
// are swept first, and a larger one's rows are only let in if those fail.
pub fn smallest_change(plan: Plan, trail: Trail, step: Size, changes: Changes) -> Size? {
  :filter([check]) = plan.stages[step].action else panic("the step is a simple filter")
  var input = List<Swept>()
  for row in take engine.rows_before(plan, step) {
    span = changes.passing(row.cells[check.column]) else continue
    input.push(Swept { row, alive: [span] })
  }

  let_past = spans.depths(input.map(swept => swept.alive[0]), changes.count())
  ranked = List.filled_by(changes.count(), at => Size(at)).sorted_by(at => let_past[at])
  (turns, totals) = turns_of(input, ranked)
  var outlook = Outlook.new(plan, trail), tried = 0
  while tried < ranked.size {
    limit = growth * totals[tried]
    tried = totals.partition_point(total => total <= limit)
    var rows = List<Swept>()
    for at, swept in input {
      if turns[at] < tried { rows.push(swept) }
    }

    produced = spans.depths(producing(edit outlook, step + 1, rows), ranked.size)
    if ranked[..tried].first_where(at => produced[at] > 0) is some(change) { return change }
  }

  none
}

// A row's turn is the place, among the ranked changes, of the first that lets it past. Returns each
// row's turn, and for each place, how many rows have had their turn by then.
fn turns_of(input: [Swept], ranked: [Size]) -> (List<Size>, List<Int>) {
  var places = List.filled(ranked.size, Size(0))
  for place, change in ranked { places[change] = place }

  // A span has every change, or one exception, or the bounds from the nearest that suits the row.
  turns: List<Size> = input.map(swept => {
    span = swept.alive[0]
    if span.end - span.start == ranked.size { 0 } else { places[span.start] }
  })

  (turns, spans.depths(turns.map(turn => Span { start: turn, end: ranked.size }), ranked.size))
}

// Returns the changes under which these rows, which the step `first` receives, end up as described.
fn producing(edit outlook: Outlook, first: Size, take rows: List<Swept>) -> List<Span> {
  if not rows.any(swept => outlook.reaches(first, swept.row)) { return [] }

  stages = outlook.plan.stages
  var from = first
  for at in first..stages.size {
    :deduplicate(key, keep) = stages[at].action else continue
    rows = winners(rows, stages[from..at], key, keep)
    from = at + 1
  }

  var found = List<Span>()
  for swept in rows {
    if outlook.reaches(from, swept.row) { found.extend(swept.alive) }
  }

  found
}

// Takes the rows through some steps and then removes duplicates. A row wins its key under the
// changes that keep it alive, and none of the rows preferred to it. They go through one at a time,
// the preferred ones first, so that a loser is never stored.
fn winners(take rows: List<Swept>, stages: [Stage], key: [Size], keep: Keep) -> List<Swept> {
  var taken = Map<List<Value>, Covered>(), kept = List<Swept>()
  if keep == :last { rows.reverse() }
  for swept in take rows {
    var children = descendants(swept.row, stages)
    if keep == :last { children.reverse() }
    for row in take children {
      edit covered = taken.get_or_insert_by(pick(row.cells, key), () => Covered.new())
      alive = swept.alive.flat_map(span => covered.cover(span))
      if not alive.is_empty() { kept.push(Swept { row, alive }) }
    }
  }

  if keep == :last { kept.reverse() }
  kept
}

// Returns what the steps make of one row, if none of it is removed as a duplicate.
fn descendants(take row: Row, stages: [Stage]) -> List<Row> {
  var rows: List<Row> = [row]
  for stage in stages {
    if stage.action is not :deduplicate(_, _) { rows = engine.apply(stage.action, rows) }
  }

  rows
}

// Says which rows really end up as described, unless they're removed as duplicates.
type Outlook {
  plan: read Plan,
  trail: read Trail,
  columns_used: List<List<Size>>,  // Rows that agree on these, at a step, share one answer.
  settled: Map<(Size, List<Value>), Bool> = Map(),
}

fn Outlook.new(plan: Plan, trail: Trail) -> Outlook {
  Outlook { plan, trail, columns_used: relevance.columns_used(plan, trail.rows[plan.stages.size]) }
}

fn Outlook.reaches(edit self, step: Size, row: Row) -> Bool {
  if not @trail.rows[step].fits(row.cells) { return false }
  key = (step, pick(row.cells, @columns_used[step]))
  if @settled.get(key) is some(answer) { return answer }

  goal = @trail.rows[@plan.stages.size]
  answer = descendants(row, @plan.stages[step..]).any(last => goal.fits(last.cells))
  @settled[key] = answer
  answer
}
