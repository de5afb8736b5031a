// Finds which changes to a filter produce the described row.
//
// A looser filter can lose the row again, by letting in a duplicate that replaces it, so each
// change has to be tried. To avoid a run for each, one sweep tries many: every row carries the
// changes under which it would get that far.

import ./backward { Trail }
import ./engine
import ./loosening { Changes }
import ./plans { Plan, pick }
import ./scouting { Scout, Swept }
import ./spans { Covered, Span }
import ./steps { Keep }
import ./stretches { Probe, Stretch }
import ./values { Value }

// Each sweep takes up to this many times the rows that it needs to try one more change.
const row_growth = 4

// Where each change may cost as much as a run, a sweep tries up to this many times as many changes
// as the last.
const change_growth = 16

// A row that has more partners than this can make each change cost as much as a run.
const few_partners = 16

// Of the changes that produce the row, returns the one that lets the fewest rows past the filter.
//
// The filter may be all that keeps a later join from making too many rows. So the smallest changes
// are swept first, and a larger one's rows are only let in if those fail.
pub fn smallest_change(plan: Plan, trail: Trail, step: Size, changes: Changes) -> Size? {
  :filter([check]) = plan.stages[step].action else panic("the step is a simple filter")
  var input = List<Swept>()
  for row in take engine.rows_before(plan, step) {
    span = changes.passing(row.cells[check.column]) else continue
    input.push(Swept { row, alive: [span] })
  }

  let_past = spans.depths(input.map(swept => swept.alive[0]), changes.count())
  ranked = List.filled_by(changes.count(), at => Size(at)).sorted_by(at => let_past[at])
  (turns, totals) = turns_of(input, ranked)
  is_each_costly = multiplies_winners(plan, step)
  var course = Course.new(plan, trail, step + 1), tried = 0
  while tried < ranked.size {
    limit = row_growth * totals[tried]
    most = if is_each_costly { change_growth * tried + 1 } else { ranked.size }
    tried = min(totals.partition_point(total => total <= limit), most)
    var rows = List<Swept>()
    for at, swept in input {
      if turns[at] < tried { rows.push(swept) }
    }

    produced = spans.depths(course.producing(rows), ranked.size)
    if ranked[..tried].first_where(at => produced[at] > 0) is some(change) { return change }
  }

  none
}

// Whether duplicates are removed after this step, and a row that's kept may then get many partners.
// Each change may keep different rows, so a sweep can make far more pairs than any one run does.
fn multiplies_winners(plan: Plan, step: Size) -> Bool {
  later = plan.stages[step..]
  removal = later.find_where(stage => stage.action is :deduplicate(_, _)) else return false
  later[removal..].any(stage => {
    stage.action is :join(lookup)
      and lookup.kind != :anti
      and lookup.index.any((_, records) => records.size > few_partners)
  })
}

// A row's turn is the place, among the ranked changes, of the first that lets it past. Returns each
// row's turn, and for each place, how many rows have had their turn by then.
fn turns_of(input: [Swept], ranked: [Size]) -> (List<Size>, List<Int>) {
  var places = List.filled(ranked.size, Size(0))
  for place, change in ranked { places[change] = place }

  // A span has every change, or one exception, or the bounds from the nearest that suits the row.
  turns: List<Size> = input.map(swept => {
    span = swept.alive[0]
    if span.end - span.start == ranked.size { 0 } else { places[span.start] }
  })

  (turns, spans.depths(turns.map(turn => Span { start: turn, end: ranked.size }), ranked.size))
}

// The steps after the filter.
type Course {
  contests: List<Contest>,
  last_leg: Size,  // No step from here on removes duplicates.
  scout: Scout,
}

// A step that removes duplicates, and the steps since the last one that did.
data Contest { stretch: Stretch, key: List<Size>, keep: Keep }

fn Course.new(plan: Plan, trail: Trail, first: Size) -> Course {
  var contests = List<Contest>(), from = first
  for step in first..plan.stages.size {
    :deduplicate(key, keep) = plan.stages[step].action else continue
    stretch = Stretch.new(plan, from, step, key.map(column => Probe { column }), keep)
    contests.push(Contest { stretch, key, keep })
    from = step + 1
  }

  Course { contests, last_leg: from, scout: Scout.new(plan, trail, first) }
}

// Returns the changes under which these rows, which the filter lets past, end up as described.
fn Course.producing(edit self, take rows: List<Swept>) -> List<Span> {
  if @scout.rules_out(rows) { return [] }
  for edit contest in @contests { rows = contest.winners(rows, edit @scout) }
  @scout.finish(@last_leg, rows)
}

// A row wins its key under the changes that keep it alive, and none of the rows preferred to it.
// They go through one at a time, the preferred ones first, so that a loser is never stored.
fn Contest.winners(edit self, take rows: List<Swept>, edit scout: Scout) -> List<Swept> {
  var taken = Map<List<Value>, Covered>(), kept = List<Swept>()
  if @keep == :last { rows.reverse() }
  scout.take_through(edit @stretch, rows, (changes, children) => {
    if @keep == :last { children.reverse() }
    for row in take children {
      edit covered = taken.get_or_insert_by(pick(row.cells, @key), () => Covered.new())
      alive = changes.flat_map(span => covered.cover(span))
      if not alive.is_empty() { kept.push(Swept { row, alive }) }
    }
  })

  if @keep == :last { kept.reverse() }
  kept
}
