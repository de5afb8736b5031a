// Makes small, valid questions at random. There are few values, so that keys often collide.

import json
import random { Rng }
import whynot {
  Condition, Deduplicate, Join, JoinKind, Keep, Operand, Overwrite, Pipeline, Record, Step, Table,
  Tables, Test, Value, int,
}

pub data Question { sources: Tables, pipeline: Pipeline, expected: Record }

const table_names: List<Text> = ["main", "one", "two"]
const table_columns: List<Text> = ["a", "b", "c"]

// The pipeline starts with "main", and may join it again.
pub fn question(edit rng: Rng) -> Question { question_with(edit rng, 0) }

// About half of the steps are overwrites, so that they often feed and undo one another.
pub fn with_overwrites(edit rng: Rng) -> Question { question_with(edit rng, 9) }

fn question_with(edit rng: Rng, more_overwrites: Size) -> Question {
  values = palette(edit rng)
  var sources = Tables()
  for name in table_names {
    rows = List.filled_by(rng.below(9), _ => List.filled_by(3, _ => one(edit rng, values)))
    sources[name] = Table.new(table_columns, rows)
  }

  var columns = copy table_columns
  steps = List.filled_by(1 + rng.below(6), at => {
    step(edit rng, edit columns, "s{at}", values, more_overwrites)
  })

  var expected = Record()
  described = if rng.below(30) == 0 { 0 } else { 1 + rng.below(3) }
  for _ in 0..described { expected[one(edit rng, columns)] = one(edit rng, values) }
  Question { sources, pipeline: Pipeline { from: "main", steps }, expected }
}

// One filter with many possible changes, and then several steps that remove duplicates. A row can
// then win under some changes, lose under looser ones, and win again under the loosest.
pub fn with_duplicates(edit rng: Rng) -> Question {
  rows = List.filled_by(16, _ => [12, 8, 6, 4, 3].map(choices => int(rng.below(choices))))
  var sources = Tables()
  sources["main"] = Table.new(["score", "a", "b", "c", "kind"], rows)
  tests: List<Test> = [:above(int(10)), :below(int(1)), :one_of([int(1), int(2), int(3)])]
  var steps: List<Step> = [:filter(Condition { column: "score", test: one(edit rng, tests) })]
  for column in ["a", "b", "c"] {
    steps.push(:deduplicate(Deduplicate { key: [column], keep: one(edit rng, Keep.all) }))
  }

  expected: Record = Map.of_pairs([("kind", int(0))])
  Question { sources, pipeline: Pipeline { from: "main", steps }, expected }
}

// One filter with many possible changes, and then joins with many partners, each followed by a step
// that removes duplicates. The other steps tell some of the partners apart.
pub fn with_partners(edit rng: Rng) -> Question {
  values: List<Value> = [int(0), int(1), int(2)]
  var sources = Tables()
  for name in table_names {
    rows = List.filled_by(8, _ => [8, 3, 2].map(choices => int(rng.below(choices))))
    sources[name] = Table.new(table_columns, rows)
  }

  tests: List<Test> = [:above(int(6)), :below(int(1)), :one_of([int(1)])]
  var steps: List<Step> = [:filter(Condition { column: "a", test: one(edit rng, tests) })]
  var columns = copy table_columns
  for table in table_names[1..] {
    if rng.below(4) > 0 {
      on: List<(Text, Text)> = [(one(edit rng, columns), "c")]
      steps.push(:join(Join { table, on, kind: one(edit rng, [:inner, :left]), prefix: table }))
      columns.append([table + "a", table + "b"])
    }

    if rng.below(2) == 0 {
      steps.push(step(edit rng, edit columns, "s{steps.size}", values, 4))
    }

    key = List.filled_by(few(edit rng), _ => one(edit rng, columns))
    steps.push(:deduplicate(Deduplicate { key, keep: one(edit rng, Keep.all) }))
  }

  for _ in 0..rng.below(3) {
    steps.push(step(edit rng, edit columns, "s{steps.size}", values, 4))
  }

  var expected = Record()
  for _ in 0..2 { expected[one(edit rng, columns)] = one(edit rng, values) }
  Question { sources, pipeline: Pipeline { from: "main", steps }, expected }
}

// Several filters and then several steps that remove duplicates, with other steps among them. Rows
// then meet many obstacles, and letting one past changes what becomes of others.
pub fn with_obstacles(edit rng: Rng) -> Question {
  values: List<Value> = [int(0), int(1), int(2), int(3), one(edit rng, [int(4), :null])]
  var sources = Tables()
  for name in table_names {
    size = if name == "main" { 12 } else { 6 }
    rows = List.filled_by(size, _ => List.filled_by(3, _ => one(edit rng, values)))
    sources[name] = Table.new(table_columns, rows)
  }

  var columns = copy table_columns, steps = List<Step>()
  filters = 1 + rng.below(4)
  for at in 0..filters + rng.below(4) {
    if rng.below(3) == 0 { steps.push(step(edit rng, edit columns, "s{at}", values, 2)) }

    if at < filters or rng.below(4) == 0 {
      test = one(edit rng, tests_of(one(edit rng, values), one(edit rng, values))[..8])
      steps.push(:filter(Condition { column: one(edit rng, columns), test }))
    } else {
      key = [one(edit rng, columns)]
      steps.push(:deduplicate(Deduplicate { key, keep: one(edit rng, Keep.all) }))
    }
  }

  expected: Record = Map.of_pairs([(one(edit rng, columns), one(edit rng, values))])
  Question { sources, pipeline: Pipeline { from: "main", steps }, expected }
}

// Each described row fails at least two of three filters, so there's no suggestion.
// Duplicates are removed among and after the filters.
pub fn with_many_sets(edit rng: Rng) -> Question {
  names: List<Text> = ["a", "b", "c", "key", "other_key", "kind"]
  rows = List.filled_by(16, _ => {
    cells = [5, 5, 5, 4, 6].map(choices => rng.below(choices))
    is_described = cells[..3].count(cell => cell < 3) >= 2 and rng.below(2) == 0
    cells.map(cell => int(cell)) + [Value.bool(is_described)]
  })

  tests: List<Test> = [:at_least(int(3)), :one_of([int(3), int(4)])]
  var steps: List<Step> =
    table_columns.map(column => :filter(Condition { column, test: one(edit rng, tests) }))
  for column in names[3..3 + rng.below(3)] {
    rule = Deduplicate { key: [column], keep: one(edit rng, Keep.all) }
    steps.insert(1 + rng.below(steps.size), :deduplicate(rule))
  }

  Question {
    sources: Map.of_pairs([("main", Table.new(names, rows))]),
    pipeline: Pipeline { from: "main", steps },
    expected: Map.of_pairs([("kind", :bool(true))]),
  }
}

fn one<T: Copy + Owned>(edit rng: Rng, choices: [T]) -> T { choices[rng.below(choices.size)] }

// The size of a key, or of a list of conditions.
fn few(edit rng: Rng) -> Size { one(edit rng, [0, 1, 1, 1, 1, 1, 1, 2, 2, 2]) }

// The values that one question draws from. Three of them are common, and may be of any kind.
fn palette(edit rng: Rng) -> List<Value> {
  common: List<Value> = match rng.below(4) {
    0 => [:bool(false), :bool(true), one(edit rng, all_values)]
    1 => List.filled_by(3, _ => one(edit rng, all_values))
    else => [int(0), int(1), int(2)]
  }

  rare: List<Value> = [
    :null,
    :text(one(edit rng, ["x", "xy"])),
    int(rng.below(9)),
    one(edit rng, all_values),
  ]
  common + common + common + rare
}

// Some values of each kind, with those that a careless comparison would confuse.
pub const all_values = read_values()

fn read_values() -> List<Value> {
  json.decode<List<Value>>(
    `[null, false, true, -10, -1.5, -1, 0, 0.05, 0.5, 0.50, 1, 1.0, 1.5, 2, 10, 1e1,`
      + ` "", " x", "1", "10", "2", "X", "true", "x", "x ", "xy", "y", "yx", "é"]`
  ) catch _ {
    panic("they're values")
  }
}

fn condition(edit rng: Rng, columns: [Text], values: [Value]) -> Condition {
  tests = tests_of(one(edit rng, values), one(edit rng, values))
  Condition { column: one(edit rng, columns), test: one(edit rng, tests) }
}

// One test of each kind.
pub fn tests_of(a: Value, b: Value) -> List<Test> {
  [
    :equals(a),
    :not_equals(a),
    :one_of([a, b]),
    :none_of([a, b]),
    :at_least(a),
    :above(a),
    :at_most(a),
    :below(a),
    :contains("y"),
    :starts_with("x"),
  ]
}

// Updates `columns` to those that the step leaves. `fresh` is a name that isn't in use.
fn step(
  edit rng: Rng,
  edit columns: List<Text>,
  fresh: Text,
  values: [Value],
  more_overwrites: Size,
) -> Step {
  match rng.below(13 + more_overwrites) {
    0..=2 => :filter(condition(edit rng, columns, values))
    3 => :filter_any(List.filled_by(few(edit rng), _ => condition(edit rng, columns, values)))
    4 => {
      // A name that an earlier step gave up may come back for another column.
      to = one(edit rng, table_columns.filter(name => not columns.has(name)) + [fresh])
      :rename(replace(edit columns[rng.below(columns.size)], to), to)
    }
    5 => {
      rng.shuffle(edit columns)
      columns.truncate(max(columns.size - 1, 1))
      :select(columns)
    }
    6..=8 => {
      on = List.filled_by(
        few(edit rng),
        _ => (one(edit rng, columns), one(edit rng, table_columns)),
      )
      kind = one(edit rng, JoinKind.all)
      for name in table_columns {
        if kind != :anti and not on.any(pair => pair.1 == name) { columns.push(fresh + name) }
      }

      :join(Join { table: one(edit rng, table_names), on, kind, prefix: fresh })
    }
    9..=10 => {
      key = List.filled_by(few(edit rng), _ => one(edit rng, columns))
      :deduplicate(Deduplicate { key, keep: one(edit rng, Keep.all) })
    }
    else => {
      to: Operand = if rng.below(2) == 0 {
        :value(one(edit rng, values))
      } else {
        :column(one(edit rng, columns))
      }

      when = if rng.below(3) > 0 { some(condition(edit rng, columns, values)) } else { none }
      column = one(edit rng, columns + [fresh])
      columns.push_unique(column)
      :overwrite(Overwrite { column, to, when })
    }
  }
}
