// Explains why an expected record isn't in a transformation's output.

pub module

import ./src/answers
import ./src/backward
import ./src/blame
import ./src/change_sets
import ./src/conflicts
import ./src/engine
import ./src/losses
import ./src/names
import ./src/patterns
import ./src/plans
import ./src/reruns { Question }
import ./src/rounding { Units }
import ./src/routes
import ./src/searches
import ./src/steps
import ./src/suggestions
import ./src/tables
import ./src/values

pub type Value = values.Value
pub type Record = values.Record
pub type Table = tables.Table
pub type TableProblem = tables.TableProblem
pub type Tables = plans.Tables

pub type Pipeline = steps.Pipeline
pub type Step = steps.Step
pub type Condition = steps.Condition
pub type Test = steps.Test
pub type Join = steps.Join
pub type JoinKind = steps.JoinKind
pub type Overwrite = steps.Overwrite
pub type Operand = steps.Operand
pub type Deduplicate = steps.Deduplicate
pub type Keep = steps.Keep
pub type Rounding = rounding.Rounding
pub type Problem = plans.Problem

pub type Answer = answers.Answer
pub type Report = answers.Report
pub type Clues = answers.Clues
pub type Search = searches.Search
pub type Conflict = conflicts.Conflict
pub type Source = engine.Source
pub type Loss = losses.Loss
pub type Reason = losses.Reason
pub type Suggestion = suggestions.Suggestion
pub type Route = routes.Route
pub type ChangeSet = reruns.ChangeSet
pub type Replacement = reruns.Replacement
pub type NoChange = change_sets.NoChange

pub fn int(number: Int) -> Value { values.int(number) }

// Reads an exact number, such as "-12.50" or "1e6".
pub fn number(written: Str) -> Value? { values.number(written) }

// Returns the pipeline's output.
pub fn run(sources: Tables, pipeline: Pipeline) -> Table fails Problem {
  // A pipeline is refused just if it names a table or column that isn't there, or repeats a column.
  claim succeeds == names.is_valid(sources, pipeline)
  claim if succeeds {
    result.columns == names.columns_before(sources, pipeline, pipeline.steps.size)
  }

  engine.run(sources, pipeline)
}

// Explains why the pipeline's output has no row with all of the expected values. A bound that
// a suggestion moves is rounded to its column's unit in `round_to`, unless that would lose the row.
pub fn explain(
  sources: Tables,
  pipeline: Pipeline,
  expected: Record,
  round_to: Rounding = Rounding(),
) -> Answer fails Problem {
  // A question is refused just if its pipeline is, if it names a column that the output lacks, or
  // if its rounding has a bad unit or a column that no simple filter reads.
  claim if run(sources, pipeline) succeeds {
    succeeds
      == (rounding.is_valid(pipeline, round_to)
        and every name, _ in expected { run(sources, pipeline).columns.has(name) })
  } else {
    fails
  }

  // The answer is "present" just if the output has such a row.
  claim if succeeds {
    (result is :present(_)) == (run(sources, pipeline).count_described(expected) > 0)
  }

  // It then lists just those rows.
  claim if succeeds and result is :present(rows) {
    run(sources, pipeline).is_matching(expected, rows)
  }

  // A blamed step really receives its candidate.
  claim if succeeds {
    every loss in result.losses() { blame.was_received(plans.plan(sources, pipeline), loss) }
  }

  // It passes on nothing from the candidate that could become the row, and every row that's
  // stopped in that way is reported.
  claim if succeeds and result is :lost(report) {
    not report.losses.is_empty()
      and blame.is_exact(
        report.losses,
        plans.plan(sources, pipeline),
        backward.described(plans.plan(sources, pipeline), expected),
      )
  }

  // No possible source goes unexplained, and the last two answers are only given if there's none.
  claim if succeeds and result is not :present(_) {
    blame.explains_all(
      if result is :lost(report) { report.losses } else { [] },
      plans.plan(sources, pipeline),
      backward.described(plans.plan(sources, pipeline), expected),
    )
  }

  // Each suggestion produces the row, and its counts are right.
  claim if succeeds and result is :lost(report) {
    every suggestion in report.suggestions {
      suggestions.is_confirmed(
        Question { sources, pipeline, expected, output: run(sources, pipeline) },
        suggestion,
      )
    }
  }

  // Each is for a different simple filter that's blamed, and passes all that the filter did.
  claim if succeeds and result is :lost(report) {
    suggestions.are_ranked(report.suggestions) and every suggestion in report.suggestions {
      suggestions.loosens_blamed_filter(pipeline, report.losses, suggestion)
    }
  }

  // With no source, just the overwrites that give a described column another value are listed.
  claim if succeeds and result is :no_source(clues) {
    conflicts.are_exact(clues.overwrites, pipeline.steps, expected)
  }

  // It has none of what asking in full adds.
  claim if succeeds and result is :lost(report) {
    report.routes is none and report.change_set is none and report.no_change is none
  }

  output = run(sources, pipeline)
  plan = plans.plan(sources, pipeline)
  goal = backward.described(plan, expected)
  units = Units.new(pipeline, round_to)
  found = output.matching(expected)
  if not found.is_empty() { return :present(found) }

  whole = backward.whole_trail(plan, goal)
  losses = blame.follow(plan, whole)
  prove every row in engine.received(plan, plan.stages.size) {
    not goal.admits(patterns.known(row.cells))
  }

  proof blame.none_is_unexplained(losses, plan, goal, 0)
  if not losses.is_empty() {
    question = Question { sources, pipeline, expected, output }
    return :lost(Report {
      losses,
      suggestions: suggestions.suggest(question, plan, whole, losses, units),
    })
  }

  partial = backward.partial_trail(plan, goal)
  parts = blame.follow(plan, partial)
  if not parts.is_empty() { return :partial_matches(parts) }
  :no_source(Clues {
    searches: searches.find(plan, partial),
    overwrites: conflicts.find(pipeline.steps, expected),
  })
}

// Gives the same answer as `explain`. A lost one also has everything in each lost row's way, and if
// there's no suggestion, a set of changes that gets the row through, or why there's none. A set's
// bounds are rounded as a suggestion's are.
pub fn explain_in_full(
  sources: Tables,
  pipeline: Pipeline,
  expected: Record,
  round_to: Rounding = Rounding(),
) -> Answer fails Problem {
  // It refuses the same questions, and only adds to a lost answer.
  claim succeeds == (explain(sources, pipeline, expected, round_to) succeeds)
  claim if succeeds {
    answers.is_fuller(result, explain(sources, pipeline, expected, round_to))
  }

  // There's a set only if there's no suggestion, and a reason just if there's neither.
  claim if succeeds and result is :lost(report) {
    (report.change_set is none or report.suggestions.is_empty())
      and (report.no_change is not none)
        == (report.suggestions.is_empty() and report.change_set is none)
  }

  // The set produces the row, and its counts are right.
  claim if succeeds and result is :lost(report) and report.change_set is some(set) {
    reruns.is_confirmed(
      Question { sources, pipeline, expected, output: run(sources, pipeline) },
      set,
    )
  }

  // It only changes simple filters, and each still passes all that it did.
  claim if succeeds and result is :lost(report) and report.change_set is some(set) {
    change_sets.only_loosens(pipeline, set.replacements)
  }

  // A duplicate is the reason just if some route is stopped by simple filters alone.
  claim if succeeds and result is :lost(report) and report.no_change is some(reason) {
    report.routes is some(all)
      and (reason == :lost_as_duplicate) == any route in all {
        every loss in route.obstacles { pipeline.steps.get(loss.step) is some(:filter(_)) }
      }
  }

  // Calling `explain` itself is what proves that the two answers agree. It keeps none of its work,
  // so the plan, the trail and the output are made again here. That's within the few more runs that
  // asking in full may cost.
  var answer = explain(sources, pipeline, expected, round_to)
  if edit answer is :lost(report) {
    plan = plans.plan(sources, pipeline)
    goal = backward.described(plan, expected)
    found = routes.follow(plan, backward.whole_trail(plan, goal))
    if report.suggestions.is_empty() {
      output = run(sources, pipeline)
      question = Question { sources, pipeline, expected, output }
      units = Units.new(pipeline, round_to)
      report.change_set = change_sets.find(question, plan, goal, found, units)
      if report.change_set is none { report.no_change = change_sets.why_none(pipeline, found) }
    }

    report.routes = found
  }

  answer
}
