import random
import whynot { Answer, Report, Route }
import ./imagining
import ./model { Line, is_described }
import ./questions { Question }

fn questions_from(seed: u64) -> List<Question> {
  var rng = random.new(seed)
  List.filled_by(6, _ => questions.question(edit rng))
    + List.filled_by(3, _ => questions.with_overwrites(edit rng))
    + List.filled_by(6, _ => questions.with_obstacles(edit rng))
}

fn in_full(asked: Question) -> Answer {
  whynot.explain_in_full(asked.sources, asked.pipeline, asked.expected)
}

test "asking in full gives the ordinary answer, and only adds to a lost one" (seed: u64) {
  for asked in questions_from(seed) {
    ordinary: Answer = match in_full(asked) {
      :lost(report) => :lost(Report { losses: report.losses, suggestions: report.suggestions })
      other => other
    }

    expect ordinary == whynot.explain(asked.sources, asked.pipeline, asked.expected)
  }
}

test "the routes are those that the model finds by making each imagined run" (seed: u64) {
  for asked in questions_from(seed) {
    :lost(report) = in_full(asked) else continue
    expect report.routes == imagining.routes(asked)
  }
}

test "let past its first few obstacles, a row is lost at the next, or else is in the output" (
  seed: u64,
) {
  for asked in questions_from(seed) {
    :lost(report) = in_full(asked) else continue
    for route in report.routes else panic("it was asked in full") {
      expect report.losses.has(route.obstacles[0])
      check_route(asked, route)
    }
  }
}

fn check_route(asked: Question, route: Route) {
  for lifted, obstacle in route.obstacles {
    lines = imagining.lines_before(asked, route.obstacles[..lifted], obstacle.step)
    at = lines.find(Line { record: obstacle.row, sources: obstacle.sources })
      else panic("never received")
    expect imagining.onward(asked, obstacle.step, lines, at).is_empty()
    expect route.sources.first_items(obstacle.sources.size) == obstacle.sources
  }

  last = route.obstacles[route.obstacles.size - 1]
  if asked.pipeline.steps[last.step] is :join(join) and join.kind != :anti {
    expect not route.reaches_output and route.sources == last.sources
  } else {
    output = imagining.lines_before(asked, route.obstacles, asked.pipeline.steps.size)
    expect route.reaches_output and output.any(line => {
      line.sources == route.sources and is_described(line.record, asked.expected)
    })
  }
}
