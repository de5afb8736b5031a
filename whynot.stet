// Explains why an expected record isn't in a transformation's output.

pub module

import ./src/answers
import ./src/backward
import ./src/blame
import ./src/engine
import ./src/plans
import ./src/steps
import ./src/suggestions
import ./src/tables
import ./src/values

pub type Value = values.Value
pub type Record = values.Record
pub type Table = tables.Table
pub type TableProblem = tables.TableProblem
pub type Tables = plans.Tables

pub type Pipeline = steps.Pipeline
pub type Step = steps.Step
pub type Condition = steps.Condition
pub type Test = steps.Test
pub type Join = steps.Join
pub type JoinKind = steps.JoinKind
pub type Overwrite = steps.Overwrite
pub type Operand = steps.Operand
pub type Deduplicate = steps.Deduplicate
pub type Keep = steps.Keep
pub type Problem = plans.Problem

pub type Answer = answers.Answer
pub type Report = answers.Report
pub type Search = blame.Search
pub type Source = engine.Source
pub type Loss = blame.Loss
pub type Reason = blame.Reason
pub type Suggestion = suggestions.Suggestion

pub fn int(number: Int) -> Value { values.int(number) }

// Reads an exact number, such as "-12.50" or "1e6".
pub fn number(written: Str) -> Value? { values.number(written) }

// Returns the pipeline's output.
pub fn run(sources: Tables, pipeline: Pipeline) -> Table fails Problem {
  plan = plans.plan(sources, pipeline)
  Table.new(plan.output_columns, engine.output(plan).map(row => row.cells.value)) catch _ {
    panic("a plan's rows fit its columns")
  }
}

// Explains why the pipeline's output has no row with all of the expected values.
pub fn explain(sources: Tables, pipeline: Pipeline, expected: Record) -> Answer fails Problem {
  plan = plans.plan(sources, pipeline)
  goal = backward.described(plan, expected)
  output = engine.output(plan)
  found = output.filter(row => goal.fits(row.cells))
  if not found.is_empty() {
    return :present(found.map(row => tables.record_of(plan.output_columns, row.cells)))
  }

  losses = blame.follow(plan, backward.whole_trail(plan, goal))
  if not losses.is_empty() {
    question = suggestions.Question { sources, pipeline, goal, output }
    return :lost(Report { losses, suggestions: suggestions.suggest(question, plan, losses) })
  }

  partial = backward.partial_trail(plan, goal)
  parts = blame.follow(plan, partial)
  if parts.is_empty() { :no_source(blame.searches(plan, partial)) } else { :partial_matches(parts) }
}
