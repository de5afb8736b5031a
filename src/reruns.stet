// Rounds a change to one filter or to several, and confirms it by running the changed pipeline.

import json { Json }
import ./engine
import ./plans { Tables }
import ./rounding { Units }
import ./steps { Pipeline, Step }
import ./tables { Table }
import ./values { Record, Value }

// What a change has to achieve, and the output that it's compared with.
pub data Question {
  sources: read Tables,
  pipeline: read Pipeline,
  expected: read Record,
  output: read Table,
}

// The counts compare the two outputs by their values, and count each copy of a repeated row.
pub data ChangeSet {
  replacements: List<Replacement>,  // In step order.
  expected_rows: Size,  // The rows that now fit the description.
  other_rows: Size,  // The new rows that don't.
  displaced_rows: Size,  // The rows that are gone, since a new one won their key as a duplicate.
}

pub data Replacement { step: Size, replacement: Step }

pub ChangeSet is Json

pub fn ChangeSet.applied_to(self, take pipeline: Pipeline) -> Pipeline {
  replaced(pipeline, @replacements)
}

pub fn replaced(take pipeline: Pipeline, replacements: [Replacement]) -> Pipeline {
  claim every one in replacements { one.step < (old pipeline).steps.size }

  // A suggestion changes its own step, and nothing else.
  claim if replacements is [one] {
    result.from == (old pipeline).from
      and result.steps == (old pipeline).steps.with_item_at(one.step, one.replacement)
  }

  for one in replacements { pipeline.steps[one.step] = one.replacement }
  pipeline
}

// Takes replacements that have been found to produce the row.
//
// Rounded bounds can admit a duplicate that replaces it. They're then rounded one at a time, in
// step order, and any that would lose the row is left unrounded.
pub fn offer(question: Question, smallest: [Replacement], units: Units) -> ChangeSet {
  claim is_confirmed(question, result)
  claim result.replacements.size == smallest.size and every at, one in result.replacements {
    one.step == smallest[at].step
      and rounding.passes_as_much(one.replacement, smallest[at].replacement)
  }

  rounded = smallest.map(one => {
    Replacement { step: one.step, replacement: units.round(one.replacement) else one.replacement }
  })

  if rerun(question, rounded) is some(whole) { return whole }

  var set = rerun(question, smallest) else panic("a change that was found to work does in a rerun")
  for at, one in rounded {
    if one == smallest[at] { continue }
    var replacements = copy set.replacements
    replacements[at] = one

    // Rounding them all has already failed, so that isn't run again.
    if replacements != rounded and rerun(question, replacements) is some(rounder) { set = rounder }
  }

  set
}

// Runs the changed pipeline from the start. Returns none if it doesn't produce the expected row.
fn rerun(question: Question, replacements: [Replacement]) -> ChangeSet? {
  claim if result is some(set) {
    set.replacements == replacements and is_confirmed(question, set)
  }

  output = engine.run(question.sources, replaced(question.pipeline, replacements)) catch _ {
    panic("a looser filter reads the same column")
  }

  expected_rows = output.matching(question.expected).size
  if expected_rows == 0 { return none }

  ChangeSet {
    replacements,
    expected_rows,
    // The old output had no expected row, so all of those are new.
    other_rows: count_extra(output.rows, question.output.rows) - expected_rows,
    displaced_rows: count_extra(question.output.rows, output.rows),
  }
}

// Counts the rows that are left once each of `others` has cancelled one equal row.
fn count_extra(rows: [List<Value>], others: [List<Value>]) -> Size {
  claim result == extra(rows, others)

  var unmatched = Map<List<Value>, Int>(), count = 0
  for at, other in others {
    invariant every row: List<Value> { (unmatched.get(row) else 0) == copies(others[..at], row) }

    unmatched.increment(other)
  }

  for at, row in rows {
    invariant count == extra(rows[..at], others)
    invariant every key: List<Value> {
      (unmatched.get(key) else 0) == max(copies(others, key) - copies(rows[..at], key), 0)
    }

    if edit unmatched.get(row) is some(left) and left > 0 { left -= 1 } else { count += 1 }
  }

  count
}

// The rest is for claims.

pub spec fn is_confirmed(question: Question, set: ChangeSet) -> Bool {
  if any one in set.replacements { one.step >= question.pipeline.steps.size } { return false }
  counts = (set.expected_rows, set.other_rows, set.displaced_rows)
  is_rerun(question, set.applied_to(question.pipeline), counts)
}

// The changed pipeline runs, it produces the expected row, and the counts are of its output.
pub spec fn is_rerun(question: Question, changed: Pipeline, counts: (Size, Size, Size)) -> Bool {
  (expected_rows, other_rows, displaced_rows) = counts
  before = question.output
  after = engine.run(question.sources, changed) catch _ { return false }
  expected_rows == after.count_described(question.expected) > 0
    and other_rows == extra(after.rows, before.rows) - expected_rows
    and displaced_rows == extra(before.rows, after.rows)
}

// A row is extra if the copies of it that come earlier have used up all of those in `others`.
spec fn extra(rows: [List<Value>], others: [List<Value>]) -> Int {
  last = rows.last() else return 0
  earlier = rows[..rows.size - 1]
  extra(earlier, others) + if copies(earlier, last) >= copies(others, last) { 1 } else { 0 }
}

spec fn copies(rows: [List<Value>], row: [Value]) -> Int { rows.count(other => other == row) }
