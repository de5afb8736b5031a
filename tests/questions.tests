// Makes small, valid questions at random. There are few values, so that keys often collide.

import json
import random { Rng }
import whynot {
  Condition, Deduplicate, Join, JoinKind, Keep, Operand, Overwrite, Pipeline, Record, Step, Table,
  Tables, Test, Value, int,
}

pub data Question { sources: Tables, pipeline: Pipeline, expected: Record }

// The pipeline starts with "main", and only joins the other tables.
pub fn question(edit rng: Rng) -> Question {
  var sources = Tables()
  for name in ["main", "one", "two"] {
    rows = List.filled_by(rng.below(9), _ => List.filled_by(3, _ => value(edit rng)))
    sources[name] = Table.new(["a", "b", "c"], rows)
  }

  var columns: List<Text> = ["a", "b", "c"]
  steps = List.filled_by(1 + rng.below(6), at => step(edit rng, edit columns, "s{at}"))
  var expected = Record()
  for _ in 0..=rng.below(3) { expected[one(edit rng, columns)] = value(edit rng) }
  Question { sources, pipeline: Pipeline { from: "main", steps }, expected }
}

// One filter with many possible changes, and then several steps that remove duplicates. A row can
// then win under some changes, lose under looser ones, and win again under the loosest.
pub fn with_duplicates(edit rng: Rng) -> Question {
  rows = List.filled_by(16, _ => [12, 8, 6, 4, 3].map(choices => int(rng.below(choices))))
  var sources = Tables()
  sources["main"] = Table.new(["score", "a", "b", "c", "kind"], rows)
  tests: List<Test> = [:above(int(10)), :below(int(1)), :one_of([int(1), int(2), int(3)])]
  var steps: List<Step> = [:filter(Condition { column: "score", test: one(edit rng, tests) })]
  for column in ["a", "b", "c"] {
    steps.push(:deduplicate(Deduplicate { key: [column], keep: one(edit rng, Keep.all) }))
  }

  expected: Record = Map.of_pairs([("kind", int(0))])
  Question { sources, pipeline: Pipeline { from: "main", steps }, expected }
}

fn one<T: Copy + Owned>(edit rng: Rng, choices: [T]) -> T { choices[rng.below(choices.size)] }

fn value(edit rng: Rng) -> Value {
  match rng.below(12) {
    0 => :null
    1 => :text(one(edit rng, ["x", "xy"]))
    2 => int(rng.below(9))
    else => int(rng.below(3))
  }
}

// Some values of each kind, with those that a careless comparison would confuse.
pub fn all_values() -> List<Value> {
  json.decode<List<Value>>(
    `[null, false, true, -10, -1.5, -1, 0, 0.05, 0.5, 0.50, 1, 1.0, 1.5, 2, 10, 1e1,`
      + ` "", " x", "1", "10", "2", "X", "true", "x", "x ", "xy", "y", "yx", "é"]`
  ) catch _ {
    panic("they're values")
  }
}

fn condition(edit rng: Rng, columns: [Text]) -> Condition {
  tests = tests_of(value(edit rng), value(edit rng))
  Condition { column: one(edit rng, columns), test: one(edit rng, tests) }
}

// One test of each kind.
pub fn tests_of(a: Value, b: Value) -> List<Test> {
  [
    :equals(a),
    :not_equals(a),
    :one_of([a, b]),
    :none_of([a, b]),
    :at_least(a),
    :above(a),
    :at_most(a),
    :below(a),
    :contains("y"),
    :starts_with("x"),
  ]
}

// Updates `columns` to those that the step leaves. `fresh` is a name that isn't in use.
fn step(edit rng: Rng, edit columns: List<Text>, fresh: Text) -> Step {
  match rng.below(13) {
    0..=2 => :filter(condition(edit rng, columns))
    3 => :filter_any(List.filled_by(1 + rng.below(2), _ => condition(edit rng, columns)))
    4 => :rename(replace(edit columns[rng.below(columns.size)], fresh), fresh)
    5 => {
      rng.shuffle(edit columns)
      columns.truncate(max(columns.size - 1, 1))
      :select(columns)
    }
    6..=7 => {
      to: Operand = if rng.below(2) == 0 {
        :value(value(edit rng))
      } else {
        :column(one(edit rng, columns))
      }

      when = if rng.below(3) > 0 { some(condition(edit rng, columns)) } else { none }
      column = one(edit rng, columns + [fresh])
      columns.push_unique(column)
      :overwrite(Overwrite { column, to, when })
    }
    8..=10 => {
      var on: List<(Text, Text)> = [(one(edit rng, columns), "a")]
      if rng.below(4) == 0 { on.push((one(edit rng, columns), "b")) }
      kind = one(edit rng, JoinKind.all)
      if kind != :anti and on.size == 1 { columns.push("{fresh}b") }
      if kind != :anti { columns.push("{fresh}c") }
      :join(Join { table: one(edit rng, ["one", "two"]), on, kind, prefix: fresh })
    }
    else => {
      key = List.filled_by(1 + rng.below(2), _ => one(edit rng, columns))
      :deduplicate(Deduplicate { key, keep: one(edit rng, Keep.all) })
    }
  }
}
