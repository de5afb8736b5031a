// Finds the smallest change to a filter that produces the expected row, and tries it.

import ./blame { Loss }
import ./engine { Row }
import ./loosening { Changes }
import ./patterns { Pattern }
import ./plans { Action, Plan, Problem, Tables }
import ./spans { Covered, Span }
import ./steps { Pipeline, Step }
import ./values { Value }

// The counts compare the two outputs by their values, and count each copy of a repeated row.
pub data Suggestion {
  step: Size,
  replacement: Step,
  expected_rows: Size,   // The rows that now fit the description.
  other_rows: Size,      // The new rows that don't.
  displaced_rows: Size,  // The rows that are gone, since a new one won their key as a duplicate.
}

// What a suggestion has to achieve, and the output that it's compared with.
pub data Question {
  sources: read Tables,
  pipeline: read Pipeline,
  goal: read Pattern,
  output: [Row],
}

// Returns at most one suggestion for each blamed filter, with the fewest other rows first.
pub fn suggest(question: Question, plan: Plan, losses: [Loss]) -> List<Suggestion> {
  var found = List<Suggestion>()
  for at, step in question.pipeline.steps {
    :filter(condition) = step else continue
    rejected = losses.filter_map(loss => if loss.step == at {
      some(loss.row[condition.column])
    } else {
      none
    })

    if rejected.is_empty() { continue }
    changes = Changes.new(condition, rejected)
    best = smallest_change(plan, at, changes, question.goal) else continue
    found.push(
      rerun(question, at, changes.replacement(best))
        else panic("a change that works in the sweep works in a rerun")
    )
  }

  found.sorted_by(suggestion => suggestion.other_rows)
}

pub fn Suggestion.applied_to(self, take pipeline: Pipeline) -> Pipeline {
  require @step < pipeline.steps.size

  pipeline.steps[@step] = @replacement
  pipeline
}

// Runs the changed pipeline from the start. Returns none if it doesn't produce the expected row.
fn rerun(question: Question, step: Size, take replacement: Step) -> Suggestion? {
  var changed = copy question.pipeline
  changed.steps[step] = replacement
  output = engine.output(plans.plan(question.sources, changed))
  expected_rows = output.count(row => question.goal.fits(row.cells))
  if expected_rows == 0 { return none }
  (added, displaced_rows) = difference(question.output, output)
  Suggestion { step, replacement, expected_rows, other_rows: added - expected_rows, displaced_rows }
}

// Returns how many rows were added, and how many were removed.
fn difference(before: [Row], after: [Row]) -> (Size, Size) {
  var unmatched = Map<Frozen<List<Value>>, Int>(), added = 0
  for row in before { unmatched.increment(row.cells) }
  for row in after {
    if edit unmatched.get(row.cells) is some(copies) and copies > 0 {
      copies -= 1
    } else {
      added += 1
    }
  }

  (added, before.size - (after.size - added))
}

// Of the changes that produce the row, returns the one that lets the fewest rows past the filter.
//
// A looser filter can lose the row again, by letting in a duplicate that replaces it, so each
// change has to be tried. To avoid a run for each, one sweep tries them all: every row carries the
// changes under which it would get that far.
fn smallest_change(plan: Plan, step: Size, changes: Changes, goal: Pattern) -> Size? {
  :filter([check]) = plan.stages[step].action else panic("the step is a simple filter")
  var sweep = Sweep { rows: [], alive: [] }
  for row in engine.rows_before(plan, step) {
    span = changes.passing(row.cells[check.column]) else continue
    sweep.rows.push(row)
    sweep.alive.push([span])
  }

  let_past = sweep.count_by_change(changes, _ => true)
  for stage in plan.stages[step + 1..] { sweep.advance(stage.action) }
  produced = sweep.count_by_change(changes, row => goal.fits(row.cells))
  working = List.filled_by(changes.count(), at => Size(at)).filter(at => produced[at] > 0)
  working.min_by(at => let_past[at])
}

type Sweep { rows: List<Row>, alive: List<List<Span>> }

fn Sweep.advance(edit self, action: Action) {
  :deduplicate(key, keep) = action else {
    @rows = engine.apply(action, @rows)
    @alive = @rows.map(row => @alive[row.parent])
    return
  }

  // A row wins its key under the changes that keep it alive, and none of the rows preferred to it.
  for group in engine.rivals(@rows, key, keep) {
    var taken = Covered.new()
    for at in group { @alive[at] = @alive[at].flat_map(span => taken.cover(span)) }
  }

  var rows = List<Row>()
  for at, row in @rows {
    if not @alive[at].is_empty() { rows.push(row) }
  }

  @rows = rows
  @alive.retain(spans => not spans.is_empty())
}

fn Sweep.count_by_change(self, changes: Changes, is_counted: fn(Row) -> Bool) -> List<Int> {
  var counted = List<Span>()
  for at, row in @rows {
    if is_counted(row) { counted.extend(@alive[at]) }
  }

  spans.depths(counted, changes.count())
}
