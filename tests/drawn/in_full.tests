// Compares the routes and sets of random questions with the models'.

import random
import whynot {
  Answer, ChangeSet, Condition, Loss, Pipeline, Replacement, Report, Route, Step, Table,
}
import ../helpers/questions { Question }
import ../helpers/reports { report_of, routes_of }
import ../models/counts_model { counts }
import ../models/model { Line, is_described, lines_before }
import ../models/routes_model

fn questions_from(seed: u64) -> List<Question> {
  var rng = random.new(seed)
  List.filled_by(6, _ => questions.question(edit rng))
    + List.filled_by(3, _ => questions.with_overwrites(edit rng))
    + List.filled_by(6, _ => questions.with_obstacles(edit rng))
}

fn in_full(asked: Question) -> Answer {
  whynot.explain_in_full(asked.sources, asked.pipeline, asked.expected)
}

test "asking in full gives the ordinary answer, and only adds to a lost one" (seed: u64) {
  for asked in questions_from(seed) {
    ordinary: Answer = match in_full(asked) {
      :lost(report) => :lost(Report { losses: report.losses, suggestions: report.suggestions })
      other => other
    }

    expect ordinary == whynot.explain(asked.sources, asked.pipeline, asked.expected)
  }
}

test "the routes are those that the model finds by making each imagined run" (seed: u64) {
  for asked in questions_from(seed) {
    :lost(report) = in_full(asked) else continue
    expect report.routes == routes_model.routes(asked)
  }
}

test "the routes are the model's when joins and the removal of duplicates take turns" (seed: u64) {
  var rng = random.new(seed)
  asked = questions.with_partners(edit rng)
  if in_full(asked) is :lost(report) { expect report.routes == routes_model.routes(asked) }
}

test "let past its first few obstacles, a row is lost at the next, or else is in the output" (
  seed: u64,
) {
  for asked in questions_from(seed) {
    :lost(report) = in_full(asked) else continue
    for route in routes_of(report) {
      expect report.losses.has(route.obstacles[0])
      check_route(asked, route)
    }
  }
}

fn check_route(asked: Question, route: Route) {
  for lifted, obstacle in route.obstacles {
    lines = routes_model.lines_before(asked, route.obstacles[..lifted], obstacle.step)
    at = lines.find(Line { record: obstacle.row, sources: obstacle.sources })
      else panic("never received")
    expect routes_model.onward(asked, obstacle.step, lines, at).is_empty()
    expect route.sources.first_items(obstacle.sources.size) == obstacle.sources
  }

  last = route.obstacles[route.obstacles.size - 1]
  if asked.pipeline.steps[last.step] is :join(join) and join.kind != :anti {
    expect not route.reaches_output and route.sources == last.sources
  } else {
    output = routes_model.lines_before(asked, route.obstacles, asked.pipeline.steps.size)
    expect route.reaches_output and output.any(line => {
      line.sources == route.sources and is_described(line.record, asked.expected)
    })
  }
}

test "a set is offered just if one works, and it's the smallest and counted right" (seed: u64) {
  for asked in questions_from(seed) { check_set(asked) }
}

test "sets are right when many of them tie, and the rows that they admit displace each other" (
  seed: u64,
) {
  var rng = random.new(seed)
  for _ in 0..10 { check_set(questions.with_many_sets(edit rng)) }
}

fn check_set(asked: Question) {
  :lost(report) = in_full(asked) else return
  if not report.suggestions.is_empty() {
    expect report.change_set is none and report.no_change is none
    return
  }

  filtered = routes_model.routes(asked)
    .filter(route => route.obstacles.all(loss => asked.pipeline.steps[loss.step] is :filter(_)))
  working = filtered.filter(route => {
    model.output(asked.sources, changed_for(asked, route))
      .any(row => is_described(row, asked.expected))
  })

  best = working.min_by(route => (route.obstacles.size, extra_rows(asked, route))) else {
    expect report.change_set is none
    expect report.no_change
      == if filtered.is_empty() { :other_obstacles } else { :lost_as_duplicate }
    for route in filtered { check_duplicate(asked, route) }
    return
  }

  changed = changed_for(asked, best)
  replacements = best.obstacles.map(loss => {
    Replacement { step: loss.step, replacement: suggested_for(asked, loss) }
  })

  (expected_rows, other_rows, displaced_rows) = counts(asked, changed)
  set = ChangeSet { replacements, expected_rows, other_rows, displaced_rows }
  expect report.change_set == set and report.no_change is none
  expect model.output(asked.sources, set.applied_to(asked.pipeline))
    == model.output(asked.sources, changed)
}

fn condition_at(asked: Question, step: Size) -> Condition {
  :filter(condition) = asked.pipeline.steps[step] else panic("it's a simple filter")
  condition
}

fn changed_for(asked: Question, route: Route) -> Pipeline {
  var changed = copy asked.pipeline
  for loss in route.obstacles {
    condition = condition_at(asked, loss.step)
    test = model.letting_in(condition.test, loss.row[condition.column])
    changed.steps[loss.step] = :filter_any([condition, Condition { ..condition, test }])
  }

  changed
}

fn extra_rows(asked: Question, route: Route) -> List<Int> {
  route.obstacles.map(loss => {
    lines_before(asked.sources, changed_for(asked, route), loss.step + 1)
      .count(line => not model.meets(line.record, condition_at(asked, loss.step)))
  })
}

// Returns what the ordinary question suggests, if there's only this row and this filter.
fn suggested_for(asked: Question, loss: Loss) -> Step {
  alone = Pipeline { from: "t", steps: [asked.pipeline.steps[loss.step]] }
  answer = whynot.explain(Map.of_pairs([("t", Table.of_records([loss.row]))]), alone, loss.row)
  report_of(answer).suggestions[0].replacement
}

// With the route's changes made, the first step that leaves nothing of its row removes duplicates.
fn check_duplicate(asked: Question, route: Route) {
  for position, step in asked.pipeline.steps {
    passed = lines_before(asked.sources, changed_for(asked, route), position + 1)
    if not passed.any(line => route.sources.first_items(line.sources.size) == line.sources) {
      expect step is :deduplicate(_)
      return
    }
  }

  panic("the row isn't lost")
}
