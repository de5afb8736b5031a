// A slow, plain account of what a rounding does to an answer.

import whynot { Answer, ChangeSet, Condition, Replacement, Rounding, Step, Suggestion, Test, Value }
import ../helpers/questions { Question }
import ./counts_model { counts }

// The numbers that are drawn have at most two places, so the model counts in hundredths.
pub fn of_hundredths(count: Int) -> Value {
  whynot.number("{count}e-2") else panic("it's a number")
}

fn hundredths(value: Value) -> Int? {
  :number(exact) = value else return none
  ((try exact.float()) * 100.0).round().to_int()
}

// Walks from the bound to the first multiple of the unit.
fn walked(bound: Value, unit: Int, stride: Int) -> Value {
  var count = hundredths(bound) else return bound
  while count % unit != 0 { count += stride }
  of_hundredths(count)
}

fn rounded(step: Step, rounding: Rounding) -> Step {
  :filter(condition) = step else return step
  unit = hundredths(rounding.get(condition.column) else return step) else panic("it's a number")
  test: Test = match condition.test {
    :at_least(bound) => :at_least(walked(bound, unit, -1))
    :at_most(bound) => :at_most(walked(bound, unit, 1))
    other => other
  }

  :filter(Condition { ..condition, test })
}

fn counted(asked: Question, replacements: [Replacement]) -> ChangeSet {
  var changed = copy asked.pipeline
  for one in replacements { changed.steps[one.step] = one.replacement }
  (expected_rows, other_rows, displaced_rows) = counts(asked, changed)
  ChangeSet { replacements, expected_rows, other_rows, displaced_rows }
}

// Rounds all of the bounds, or if that loses the row, each in turn that doesn't.
fn rounded_set(asked: Question, smallest: [Replacement], rounding: Rounding) -> ChangeSet {
  all = smallest.map(one => Replacement { ..one, replacement: rounded(one.replacement, rounding) })
  if counted(asked, all).expected_rows > 0 { return counted(asked, all) }
  var kept = copy smallest
  for at in 0..kept.size {
    kept[at] = all[at]
    if counted(asked, kept).expected_rows == 0 { kept[at] = smallest[at] }
  }

  counted(asked, kept)
}

pub fn rounded_answer(asked: Question, take answer: Answer, rounding: Rounding) -> Answer {
  if edit answer is :lost(report) {
    for edit one in report.suggestions {
      alone = Replacement { step: one.step, replacement: one.replacement }
      ChangeSet { replacements, expected_rows, other_rows, displaced_rows } =
        rounded_set(asked, [alone], rounding)
      replacement = replacements[0].replacement
      one = Suggestion { step: one.step, replacement, expected_rows, other_rows, displaced_rows }
    }

    report.suggestions.sort_by(one => (one.other_rows, one.step))
    report.change_set = report.change_set.map(set => rounded_set(asked, set.replacements, rounding))
  }

  answer
}
