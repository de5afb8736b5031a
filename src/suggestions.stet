// Finds the smallest change to a filter that produces the expected row, and tries it.

import json { Json }
import ./backward { Trail }
import ./blame { Loss }
import ./engine
import ./loosening { Changes }
import ./plans { Plan, Tables }
import ./rounding { Units }
import ./steps { Pipeline, Step }
import ./sweep
import ./tables { Table }
import ./values { Record, Value }

// The counts compare the two outputs by their values, and count each copy of a repeated row.
pub data Suggestion {
  step: Size,
  replacement: Step,
  expected_rows: Size,   // The rows that now fit the description.
  other_rows: Size,      // The new rows that don't.
  displaced_rows: Size,  // The rows that are gone, since a new one won their key as a duplicate.
}

pub Suggestion is Json

// What a suggestion has to achieve, and the output that it's compared with.
pub data Question {
  sources: read Tables,
  pipeline: read Pipeline,
  expected: read Record,
  output: read Table,
}

// Returns at most one suggestion for each blamed filter, with the fewest other rows first.
pub fn suggest(
  question: Question,
  plan: Plan,
  trail: Trail,
  losses: [Loss],
  units: Units,
) -> List<Suggestion> {
  claim every suggestion in result { is_confirmed(question, suggestion) }
  claim every suggestion in result { loosens_blamed_filter(question.pipeline, losses, suggestion) }
  claim are_ranked(result)

  var found = List<Suggestion>()
  for at, step in question.pipeline.steps {
    invariant every suggestion in found { suggestion.step < at }
    invariant every j in 0..found.size {
      every i in 0..j { found[i].step < found[j].step }
    }

    invariant every suggestion in found {
      loosens_blamed_filter(question.pipeline, losses, suggestion)
    }

    :filter(condition) = step else continue
    rejected = losses.filter_map(loss => if loss.step == at {
      some(loss.row[condition.column])
    } else {
      none
    })

    if rejected.is_empty() { continue }
    changes = Changes.new(condition, rejected)
    best = sweep.smallest_change(plan, trail, at, changes) else continue
    found.push(offer(question, at, changes.replacement(best), units))
  }

  found.sorted_by(suggestion => suggestion.other_rows)
}

pub spec fn loosens_blamed_filter(
  pipeline: Pipeline,
  losses: [Loss],
  suggestion: Suggestion,
) -> Bool {
  pipeline.steps.get(suggestion.step) is some(:filter(condition))
    and losses.any(loss => loss.step == suggestion.step)
    and loosening.is_looser(suggestion.replacement, condition.column, condition.test)
}

// No filter has two suggestions, and those with the fewest other rows come first.
pub spec fn are_ranked(found: [Suggestion]) -> Bool {
  every later in 0..found.size {
    every earlier in 0..later {
      found[earlier].step != found[later].step
        and found[earlier].other_rows <= found[later].other_rows
    }
  }
}

pub fn Suggestion.applied_to(self, take pipeline: Pipeline) -> Pipeline {
  require @step < pipeline.steps.size

  pipeline.steps[@step] = @replacement
  pipeline
}

// A rounded bound can admit a duplicate that replaces the row. The change is then left unrounded.
fn offer(question: Question, step: Size, smallest: Step, units: Units) -> Suggestion {
  claim is_confirmed(question, result)
  claim result.step == step and rounding.passes_as_much(result.replacement, smallest)

  if units.round(smallest) is some(rounded) and rerun(question, step, rounded) is some(suggestion) {
    return suggestion
  }

  rerun(question, step, smallest) else panic("a change that works in the sweep works in a rerun")
}

// Returns none if the change doesn't produce the expected row.
fn rerun(question: Question, step: Size, take replacement: Step) -> Suggestion? {
  claim if result is some(suggestion) { is_confirmed(question, suggestion) }
  claim if result is some(suggestion) {
    suggestion.step == step and suggestion.replacement == old replacement
  }

  var changed = copy question.pipeline
  changed.steps[step] = replacement
  Counts { expected_rows, other_rows, displaced_rows } = try count_rerun(question, changed)
  Suggestion { step, replacement, expected_rows, other_rows, displaced_rows }
}

pub data Counts { expected_rows: Size, other_rows: Size, displaced_rows: Size }

// Runs the changed pipeline from the start. Returns none if it doesn't produce the expected row.
pub fn count_rerun(question: Question, changed: Pipeline) -> Counts? {
  claim if result is some(counts) { is_rerun(question, changed, counts) }

  output = engine.run(question.sources, changed) catch _ {
    panic("a looser filter reads the same column")
  }

  expected_rows = output.matching(question.expected).size
  if expected_rows == 0 { return none }

  Counts {
    expected_rows,
    // The old output had no expected row, so all of those are new.
    other_rows: count_extra(output.rows, question.output.rows) - expected_rows,
    displaced_rows: count_extra(question.output.rows, output.rows),
  }
}

// Counts the rows that are left once each of `others` has cancelled one equal row.
fn count_extra(rows: [List<Value>], others: [List<Value>]) -> Size {
  claim result == extra(rows, others)

  var unmatched = Map<List<Value>, Int>(), count = 0
  for at, other in others {
    invariant every row: List<Value> { (unmatched.get(row) else 0) == copies(others[..at], row) }

    unmatched.increment(other)
  }

  for at, row in rows {
    invariant count == extra(rows[..at], others)
    invariant every key: List<Value> {
      (unmatched.get(key) else 0) == max(copies(others, key) - copies(rows[..at], key), 0)
    }

    if edit unmatched.get(row) is some(left) and left > 0 { left -= 1 } else { count += 1 }
  }

  count
}

// A row is extra if the copies of it that come earlier have used up all of those in `others`.
spec fn extra(rows: [List<Value>], others: [List<Value>]) -> Int {
  last = rows.last() else return 0
  earlier = rows[..rows.size - 1]
  extra(earlier, others) + if copies(earlier, last) >= copies(others, last) { 1 } else { 0 }
}

spec fn copies(rows: [List<Value>], row: [Value]) -> Int { rows.count(other => other == row) }

pub spec fn is_confirmed(question: Question, suggestion: Suggestion) -> Bool {
  if suggestion.step >= question.pipeline.steps.size { return false }
  is_rerun(question, suggestion.applied_to(question.pipeline), Counts {
    expected_rows: suggestion.expected_rows,
    other_rows: suggestion.other_rows,
    displaced_rows: suggestion.displaced_rows,
  })
}

// The changed pipeline runs, it produces the expected row, and the counts are of its output.
pub spec fn is_rerun(question: Question, changed: Pipeline, counts: Counts) -> Bool {
  output = engine.run(question.sources, changed) catch _ { return false }
  is_counted(counts, question.expected, question.output, output)
}

spec fn is_counted(counts: Counts, expected: Record, before: Table, after: Table) -> Bool {
  counts.expected_rows == after.count_described(expected) > 0
    and counts.other_rows == extra(after.rows, before.rows) - counts.expected_rows
    and counts.displaced_rows == extra(before.rows, after.rows)
}
