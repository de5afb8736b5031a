// Finds which changes to a filter produce the described row.
//
// A looser filter can lose the row again, by letting in a duplicate that replaces it, so each
// change has to be tried. To avoid a run for each, one sweep tries many: every row carries the
// changes under which it would get that far.

import ./backward { Trail }
import ./engine { Row }
import ./loosening { Changes }
import ./outlook { Outlook }
import ./plans { Plan, pick }
import ./spans { Covered, Span }
import ./steps { Keep }
import ./stretches { Probe, Stretch }
import ./values { Value }

// Each sweep takes up to this many times the rows that it needs to try one more change.
const growth = 4

// Where each change may cost as much as a run, a sweep tries up to this many times as many changes
// as the last.
const change_growth = 16

data Swept { row: Row, alive: List<Span> }

// Of the changes that produce the row, returns the one that lets the fewest rows past the filter.
//
// The filter may be all that keeps a later join from making too many rows. So the smallest changes
// are swept first, and a larger one's rows are only let in if those fail.
pub fn smallest_change(plan: Plan, trail: Trail, step: Size, changes: Changes) -> Size? {
  :filter([check]) = plan.stages[step].action else panic("the step is a simple filter")
  var input = List<Swept>()
  for row in take engine.rows_before(plan, step) {
    span = changes.passing(row.cells[check.column]) else continue
    input.push(Swept { row, alive: [span] })
  }

  let_past = spans.depths(input.map(swept => swept.alive[0]), changes.count())
  ranked = List.filled_by(changes.count(), at => Size(at)).sorted_by(at => let_past[at])
  (turns, totals) = turns_of(input, ranked)
  is_each_costly = multiplies_winners(plan, step)
  var course = Course.new(plan, trail, step + 1), tried = 0
  while tried < ranked.size {
    limit = growth * totals[tried]
    most = if is_each_costly { change_growth * tried + 1 } else { ranked.size }
    tried = min(totals.partition_point(total => total <= limit), most)
    var rows = List<Swept>()
    for at, swept in input {
      if turns[at] < tried { rows.push(swept) }
    }

    produced = spans.depths(course.producing(rows), ranked.size)
    if ranked[..tried].first_where(at => produced[at] > 0) is some(change) { return change }
  }

  none
}

// Whether duplicates are removed after this step, and a row that's kept may then get many partners.
// Each change may keep different rows, so a sweep can make far more pairs than any one run does.
fn multiplies_winners(plan: Plan, step: Size) -> Bool {
  later = plan.stages[step..]
  removal = later.find_where(stage => stage.action is :deduplicate(_, _)) else return false
  later[removal..].any(stage => {
    stage.action is :join(lookup)
      and lookup.kind != :anti
      and lookup.index.any((_, records) => records.size > change_growth)
  })
}

// A row's turn is the place, among the ranked changes, of the first that lets it past. Returns each
// row's turn, and for each place, how many rows have had their turn by then.
fn turns_of(input: [Swept], ranked: [Size]) -> (List<Size>, List<Int>) {
  var places = List.filled(ranked.size, Size(0))
  for place, change in ranked { places[change] = place }

  // A span has every change, or one exception, or the bounds from the nearest that suits the row.
  turns: List<Size> = input.map(swept => {
    span = swept.alive[0]
    if span.end - span.start == ranked.size { 0 } else { places[span.start] }
  })

  (turns, spans.depths(turns.map(turn => Span { start: turn, end: ranked.size }), ranked.size))
}

// The steps after the filter.
type Course {
  contests: List<Contest>,
  outlook: Outlook,
  credit: Int,  // How many more rows the outlook may make, to see past a removal of duplicates.
}

// A step that removes duplicates, and the steps since the last one that did.
data Contest { stretch: Stretch, key: List<Size>, keep: Keep }

// The outlook is given enough credit to see each joined record once, and each row at each step.
fn Course.new(plan: Plan, trail: Trail, first: Size) -> Course {
  var contests = List<Contest>(), from = first, credit = 0
  for step in first..plan.stages.size {
    action = plan.stages[step].action
    if action is :join(lookup) { credit += lookup.table.rows.size }
    :deduplicate(key, keep) = action else continue
    stretch = Stretch.new(plan, from, step, key.map(column => Probe { column }), keep)
    contests.push(Contest { stretch, key, keep })
    from = step + 1
  }

  Course { contests, outlook: Outlook.new(plan, trail, first), credit }
}

// Returns the changes under which these rows, which the filter lets past, end up as described.
fn Course.producing(edit self, take rows: List<Swept>) -> List<Span> {
  var from = @outlook.stretch.first
  @credit += (@outlook.stretch.end - from) * rows.size
  if rows.all(swept => @outlook.reaches(from, swept.row, edit @credit) == false) { return [] }

  for edit contest in @contests {
    rows = contest.winners(rows, edit @outlook, edit @credit)
    from = contest.stretch.end + 1
  }

  // With no duplicates left to remove, the outlook is exact, and is no more work than the steps.
  var unlimited = Int.max_value()
  reaching(edit @outlook, from, rows, edit unlimited) else panic("the credit can't run out")
}

// A row wins its key under the changes that keep it alive, and none of the rows preferred to it.
// They go through one at a time, the preferred ones first, so that a loser is never stored.
//
// A change is hopeless if none of its rows would end up as described, even with no more duplicates
// removed. Before a join, finding that out can save nearly all of the work, or cost far more than
// the work does. So the work earns credit, and the outlook tries again when that has doubled.
fn Contest.winners(
  edit self,
  take rows: List<Swept>,
  edit outlook: Outlook,
  edit credit: Int,
) -> List<Swept> {
  var taken = Map<List<Value>, Covered>(), kept = List<Swept>()
  var hopeful: Covered? = none, needed = 0
  has_join =
    @stretch.plan.stages[@stretch.first..@stretch.end].any(stage => stage.action.adds_partners())
  if @keep == :last { rows.reverse() }
  for swept in rows {
    if has_join and hopeful is none and credit >= needed {
      needed = 2 * credit + rows.size
      hopeful = reaching(edit outlook, @stretch.first, rows, edit credit).map(Covered.of)
    }

    if hopeful is some(changes) and not swept.alive.any(span => changes.overlaps(span)) { continue }
    var children: List<Row> = [swept.row]
    for step in @stretch.first..@stretch.end {
      children = @stretch.apply(step, children)
      credit += children.size
    }

    if @keep == :last { children.reverse() }
    for row in take children {
      edit covered = taken.get_or_insert_by(pick(row.cells, @key), () => Covered.new())
      alive = swept.alive.flat_map(span => covered.cover(span))
      if not alive.is_empty() { kept.push(Swept { row, alive }) }
    }
  }

  if @keep == :last { kept.reverse() }
  kept
}

// Returns the changes under which one of these rows would end up as described if no more duplicates
// were removed, or none if the credit runs out.
fn reaching(edit outlook: Outlook, step: Size, rows: [Swept], edit credit: Int) -> List<Span>? {
  var found = List<Span>()
  for swept in rows {
    if try outlook.reaches(step, swept.row, edit credit) { found.extend(swept.alive) }
  }

  found
}
