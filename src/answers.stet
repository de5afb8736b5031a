// What a question's answer can be, and how it's put into words.

import json { Json }
import ./change_sets { NoChange }
import ./conflicts { Conflict }
import ./engine { Source }
import ./losses { Loss, Reason }
import ./reruns { ChangeSet }
import ./routes { Route }
import ./searches { Search }
import ./steps { Condition, Overwrite, Pipeline, Step, Test }
import ./suggestions { Suggestion }
import ./values { Record }

pub type Answer =
  // The output's rows that fit the description.
  | present(List<Record>)
  // Some records could have produced the row.
  | lost(Report)
  // None could, but these hold their own table's part of the description.
  | partial_matches(List<Loss>)
  // No record holds its table's part.
  | no_source(Clues)

pub data Report {
  losses: List<Loss>,
  suggestions: List<Suggestion>,
  // Only a question that's asked in full has the rest.
  routes: List<Route>? = none,
  change_set: ChangeSet? = none,  // Only if there's no suggestion.
  no_change: NoChange? = none,    // Only if there's neither.
}

// Where the described values were looked for, and the overwrites that write other values.
pub data Clues { searches: List<Search>, overwrites: List<Conflict> }

pub Answer is Json

// The answers are the same, except for what asking in full adds to a lost one.
pub spec fn is_fuller(full: Answer, ordinary: Answer) -> Bool {
  :lost(before) = ordinary else return identical(full, ordinary)
  full is :lost(after)
    and identical(after.losses, before.losses)
    and identical(after.suggestions, before.suggestions)
    and after.routes is not none
}

pub fn Answer.losses(self) -> [Loss] {
  match self {
    :lost(report) => report.losses
    :partial_matches(losses) => losses
    :present(_) | :no_source(_) => []
  }
}

// Returns the answer as lines for a person to read. It takes the pipeline that was asked about.
pub fn Answer.describe(self, pipeline: Pipeline) -> Text {
  lines: List<Text> = match self {
    :present(rows) => ["Present in the output:"] + rows.map(row => "  {json.encode(row)}")
    :lost(report) => ["Missing from the output."]
      + loss_lines(report.losses, pipeline, if report.routes is some(all) { all[..] } else { [] })
      + report.suggestions.flat_map(suggestion_lines)
      + (report.change_set.map(change_set_lines) else [])
      + (report.no_change.map(reason => [no_change_text(reason)]) else [])
    :partial_matches(losses) =>
      ["No records add up to that row, but these hold parts of it."] + loss_lines(losses, pipeline)
    :no_source(clues) => ["No source record could have produced that row."]
      + clues.searches.map(search_line)
      + clues.overwrites.map(conflict => conflict_line(conflict, pipeline))
  }

  lines.join("\n")
}

// The routes are in the order of the losses that they begin with.
fn loss_lines(losses: [Loss], pipeline: Pipeline, routes: [Route] = []) -> List<Text> {
  var lines = List<Text>(), shown = 0, long_steps = Set<Size>()
  for at, loss in losses {
    if at == 0 or losses[at - 1].step != loss.step {
      lines.push("Lost at steps[{loss.step}], {step_text(pipeline.steps[loss.step])}:")
    }

    lines.push("  {sources_text(loss.sources)} {json.encode(loss.row)}")
    lines.push("    {reason_text(loss.reason)}")
    while routes.get(shown) is some(route) and route.obstacles[0] == loss {
      lines.append(route_lines(route, pipeline, edit long_steps))
      shown += 1
    }
  }

  lines
}

fn route_lines(route: Route, pipeline: Pipeline, edit long_steps: Set<Size>) -> List<Text> {
  row = sources_text(route.sources)
  if route.obstacles.size == 1 {
    if not route.reaches_output { return ["    It can't be followed past this join."] }
    return ["    If let past, {row} would reach the output."]
  }

  var lines: List<Text> = [
    "    If let past, {row} would be stopped by steps that didn't really receive it:",
  ]
  for loss in route.obstacles[1..] {
    lines.push("      steps[{loss.step}], {obstacle_text(loss.step, pipeline, edit long_steps)}:")
    lines.push("        {sources_text(loss.sources)} {json.encode(loss.row)}")
    lines.push("          {imagined_reason_text(loss.reason)}")
  }

  lines.push(
    if route.reaches_output {
      "      If let past those too, it would reach the output."
    } else {
      "      It can't be followed past that join."
    }
  )

  lines
}

// A step is long if its words have more bytes than this.
const longest_repeated = 200

// Any number of routes may name a step, so only the first writes out a long one. `long_steps` has
// those that have been written out.
fn obstacle_text(step: Size, pipeline: Pipeline, edit long_steps: Set<Size>) -> Text {
  if long_steps.has(step) { return "as above" }
  words = step_text(pipeline.steps[step])
  if words.size > longest_repeated { long_steps.add(step) }
  words
}

fn suggestion_lines(suggestion: Suggestion) -> List<Text> {
  [
    "Change steps[{suggestion.step}] to {step_text(suggestion.replacement)}:",
    rerun_line(suggestion.expected_rows, suggestion.other_rows, suggestion.displaced_rows),
  ]
}

fn change_set_lines(set: ChangeSet) -> List<Text> {
  ["Change these steps together:"]
    + set.replacements.map(one => "  steps[{one.step}] to {step_text(one.replacement)}")
    + [rerun_line(set.expected_rows, set.other_rows, set.displaced_rows)]
}

fn rerun_line(expected_rows: Size, other_rows: Size, displaced_rows: Size) -> Text {
  described: Text = if expected_rows == 1 {
    "the row"
  } else {
    "{expected_rows.with_commas()} rows that fit the description"
  }

  others = other_rows.with_noun("other row", "other rows")
  displaced = displaced_rows.with_noun("row", "rows")
  ending = if displaced_rows > 0 { ", and pushes out {displaced}" } else { "" }
  "  a rerun produces {described}, and admits {others}{ending}"
}

table no_change_text(reason: NoChange) -> Text {
  :other_obstacles   => "No change is offered: no route is stopped by simple filters alone."
  :lost_as_duplicate => "No change is offered: with its filters changed, the row is lost as a duplicate."
}

fn search_line(search: Search) -> Text {
  found = search.matches.with_noun("record", "records")
  "  {search.table} has {found} where {search.column} = {search.value}"
}

fn conflict_line(conflict: Conflict, pipeline: Pipeline) -> Text {
  :overwrite(overwrite) =
    pipeline.steps[conflict.step] else panic("it's the pipeline that was asked about")
  "  steps[{conflict.step}] overwrites {conflict.column} with {conflict.value}{when_text(overwrite)}"
}

fn reason_text(reason: Reason) -> Text {
  match reason {
    :filtered => "doesn't pass"
    :no_partner(key) => "has no partner for {json.encode(key)}"
    :wrong_partners(partners) =>
      "doesn't fit the description once joined to {sources_text(partners)}"
    :excluded_by(source) => "is excluded by {sources_text([source])}"
    :overwritten(column, old_value, new_value) =>
      "has its {column} changed from {old_value} to {new_value}"
    :not_overwritten(column) => "doesn't meet the condition, so its {column} isn't written"
    :replaced_by(winner) => "is replaced by {sources_text(winner)}"
  }
}

fn imagined_reason_text(reason: Reason) -> Text {
  match reason {
    :filtered => "wouldn't pass"
    :no_partner(key) => "would have no partner for {json.encode(key)}"
    :wrong_partners(partners) =>
      "wouldn't fit the description once joined to {sources_text(partners)}"
    :excluded_by(source) => "would be excluded by {sources_text([source])}"
    :overwritten(column, old_value, new_value) =>
      "would have its {column} changed from {old_value} to {new_value}"
    :not_overwritten(column) => "wouldn't meet the condition, so its {column} wouldn't be written"
    :replaced_by(winner) => "would be replaced by {sources_text(winner)}"
  }
}

fn sources_text(sources: [Source]) -> Text {
  sources.map(source => "{source.table}[{source.record}]").join(", ")
}

fn step_text(step: Step) -> Text {
  match step {
    :filter(condition) => "filter {condition_text(condition)}"
    :filter_any([]) => "filter out everything"
    :filter_any(conditions) => "filter {conditions.map(condition_text).join(" or ")}"
    :rename(from, to) => "rename {from} to {to}"
    :select(names) => "select {names.join(", ")}"
    :join(join) => {
      key = join.on.map(((ours, theirs)) => "{ours} = {join.table}.{theirs}").join(" and ")
      "{join.kind.name} join with {join.table} on {if key.is_empty() { "any row" } else { key[..] }}"
    }
    :overwrite(overwrite) => {
      to = match overwrite.to {
        :value(value) => "{value}"
        :column(name) => name
      }

      "overwrite {overwrite.column} with {to}{when_text(overwrite)}"
    }
    :deduplicate(rule) if rule.key.is_empty() => "keep only the {rule.keep.name} row"
    :deduplicate(rule) => "keep the {rule.keep.name} row for each {rule.key.join(", ")}"
  }
}

fn when_text(overwrite: Overwrite) -> Text {
  overwrite.when.map(condition => " when {condition_text(condition)}") else ""
}

fn condition_text(condition: Condition) -> Text { "{condition.column} {test_text(condition.test)}" }

table test_text(test: Test) -> Text {
  :equals(value)       => "= {value}"
  :not_equals(value)   => "!= {value}"
  :one_of(listed)      => "in {json.encode(listed)}"
  :none_of([])         => "is anything"
  :none_of(listed)     => "not in {json.encode(listed)}"
  :at_least(bound)     => ">= {bound}"
  :above(bound)        => "> {bound}"
  :at_most(bound)      => "<= {bound}"
  :below(bound)        => "< {bound}"
  :contains(part)      => "contains {json.quote(part)}"
  :starts_with(prefix) => "starts with {json.quote(prefix)}"
}
