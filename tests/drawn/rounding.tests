// Rounds the answers to random questions by a slow model. Other tests check the unrounded answers.

import random { Rng }
import whynot { Pipeline, Rounding }
import ../helpers/questions { Question }
import ../models/rounding_model { of_hundredths, rounded_answer }

// Gives most of the filtered columns a unit from 0.01 to 100.
fn some_rounding(edit rng: Rng, pipeline: Pipeline) -> Rounding {
  var rounding = Rounding()
  for step in pipeline.steps {
    if step is :filter(condition) and rng.below(5) > 0 {
      rounding[condition.column] = of_hundredths([1, 10, 100, 1000, 1000, 10_000][rng.below(6)])
    }
  }

  rounding
}

fn check(edit rng: Rng, asked: Question) {
  Question { sources, pipeline, expected } = asked
  rounding = some_rounding(edit rng, pipeline)
  expect whynot.explain(sources, pipeline, expected, rounding)
    == rounded_answer(asked, whynot.explain(sources, pipeline, expected), rounding)
  expect whynot.explain_in_full(sources, pipeline, expected, rounding)
    == rounded_answer(asked, whynot.explain_in_full(sources, pipeline, expected), rounding)
}

test "a rounding changes just the moved bounds, their counts and the suggestions' order" (
  seed: u64,
) {
  var rng = random.new(seed)
  for _ in 0..5 {
    for asked in [questions.question(edit rng), questions.with_obstacles(edit rng)] {
      check(edit rng, asked)
    }
  }
}

test "rounded changes are right when the rows that they admit displace each other" (seed: u64) {
  var rng = random.new(seed)
  for _ in 0..4 {
    for asked in [questions.with_duplicates(edit rng), questions.with_many_sets(edit rng)] {
      check(edit rng, asked)
    }
  }
}
