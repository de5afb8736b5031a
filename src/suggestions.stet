// Finds the smallest change to a filter that produces the expected row, and tries it.

import json { Json }
import ./backward { Trail }
import ./loosening { Changes }
import ./losses { Loss }
import ./plans { Plan }
import ./reruns { ChangeSet, Question, Replacement }
import ./rounding { Units }
import ./steps { Pipeline, Step }
import ./sweep

// The form in which an answer gives a set that has just one replacement.
pub data Suggestion {
  step: Size,
  replacement: Step,
  expected_rows: Size,
  other_rows: Size,
  displaced_rows: Size,
}

pub Suggestion is Json

pub fn Suggestion.applied_to(self, take pipeline: Pipeline) -> Pipeline {
  require @step < pipeline.steps.size

  reruns.replaced(pipeline, [Replacement { step: @step, replacement: @replacement }])
}

// Returns at most one suggestion for each blamed filter, with the fewest other rows first.
pub fn suggest(
  question: Question,
  plan: Plan,
  trail: Trail,
  losses: [Loss],
  units: Units,
) -> List<Suggestion> {
  claim every suggestion in result { is_confirmed(question, suggestion) }
  claim every suggestion in result { loosens_blamed_filter(question.pipeline, losses, suggestion) }
  claim are_ranked(result)

  var found = List<Suggestion>()
  for at, step in question.pipeline.steps {
    invariant every suggestion in found { suggestion.step < at }
    invariant every j in 0..found.size {
      every i in 0..j { found[i].step < found[j].step }
    }

    invariant every suggestion in found {
      loosens_blamed_filter(question.pipeline, losses, suggestion)
    }

    :filter(condition) = step else continue
    rejected = losses.filter_map(loss => if loss.step == at {
      some(loss.row[condition.column])
    } else {
      none
    })

    if rejected.is_empty() { continue }
    changes = Changes.new(condition, rejected)
    best = sweep.smallest_change(plan, trail, at, changes) else continue
    found.push(suggestion_for(question, at, changes.replacement(best), units))
  }

  found.sorted_by(suggestion => suggestion.other_rows)
}

fn suggestion_for(question: Question, step: Size, take smallest: Step, units: Units) -> Suggestion {
  claim is_confirmed(question, result)
  claim result.step == step and rounding.passes_as_much(result.replacement, old smallest)

  var set = reruns.offer(question, [Replacement { step, replacement: smallest }], units)
  replacement = set.replacements.remove(0).replacement
  ChangeSet { expected_rows, other_rows, displaced_rows, .. } = set
  Suggestion { step, replacement, expected_rows, other_rows, displaced_rows }
}

// The rest is for claims.

// The changed pipeline runs, it produces the expected row, and the counts are of its output.
pub spec fn is_confirmed(question: Question, suggestion: Suggestion) -> Bool {
  if suggestion.step >= question.pipeline.steps.size { return false }
  counts = (suggestion.expected_rows, suggestion.other_rows, suggestion.displaced_rows)
  reruns.is_rerun(question, suggestion.applied_to(question.pipeline), counts)
}

pub spec fn loosens_blamed_filter(
  pipeline: Pipeline,
  losses: [Loss],
  suggestion: Suggestion,
) -> Bool {
  pipeline.steps.get(suggestion.step) is some(:filter(condition))
    and losses.any(loss => loss.step == suggestion.step)
    and loosening.is_looser(suggestion.replacement, condition.column, condition.test)
}

// No filter has two suggestions, and those with the fewest other rows come first.
pub spec fn are_ranked(found: [Suggestion]) -> Bool {
  every later in 0..found.size {
    every earlier in 0..later {
      found[earlier].step != found[later].step
        and found[earlier].other_rows <= found[later].other_rows
    }
  }
}
