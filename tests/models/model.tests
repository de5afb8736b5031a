// A slow, plain account of what the steps do. It uses the package's types and calls none of its
// functions, so that one slip can't change both.

import whynot { Condition, Join, Overwrite, Pipeline, Record, Source, Step, Tables, Test, Value }

const never_described: Value = :text("never described")

pub data Line { record: Record, sources: List<Source> }

// Returns the rows that the step at this position receives.
pub fn lines_before(sources: Tables, pipeline: Pipeline, position: Int) -> List<Line> {
  var lines = records(sources, pipeline.from)
  for step in pipeline.steps[..position] {
    var next = List<Line>()
    for at in 0..lines.size { next.append(children(sources, step, lines, at)) }
    lines = next
  }

  lines
}

pub fn output(sources: Tables, pipeline: Pipeline) -> List<Record> {
  lines_before(sources, pipeline, pipeline.steps.size).map(line => line.record)
}

// Returns the columns that the step at this position receives, even if no row gets that far.
pub fn columns_before(sources: Tables, pipeline: Pipeline, position: Int) -> List<Text> {
  var line = blank(sources[pipeline.from].columns, never_described)
  for step in pipeline.steps[..position] { line = outcomes(sources, step, line)[0] }
  line.record.keys()
}

fn blank(columns: [Text], filler: Value) -> Line {
  Line { record: Map.of(columns, name => (name, filler)), sources: [] }
}

pub fn is_described(record: Record, expected: Record) -> Bool {
  expected.all((name, value) => record.get(name) == value)
}

// Returns what a step makes of one of its rows.
pub fn children(sources: Tables, step: Step, lines: [Line], at: Int) -> List<Line> {
  line = lines[at]
  is_kept = match step {
    :filter(condition) => meets(line.record, condition)
    :filter_any(conditions) => conditions.any(condition => meets(line.record, condition))
    :rename(_, _) | :select(_) => return outcomes(sources, step, line)
    :overwrite(overwrite) => {
      applies = overwrite.when.map(condition => meets(line.record, condition)) else true
      return [written(line, overwrite, applies)]
    }
    :join(join) => {
      paired = pairs(sources, join, line)
      if join.kind == :inner or (join.kind == :left and not paired.is_empty()) { return paired }
      if join.kind == :left { return [padded(sources, join, line, :null)] }
      paired.is_empty()
    }
    :deduplicate(rule) => {
      others = if rule.keep == :first { lines[..at] } else { lines[at + 1..] }
      not others.any(other => rule.key.all(name => other.record[name] == line.record[name]))
    }
  }

  if is_kept { [line] } else { [] }
}

// Whether a row could end up as described, if each filter, join, overwrite and tie went its way.
pub fn could_become(sources: Tables, steps: [Step], line: Line, expected: Record) -> Bool {
  step = steps.first() else return is_described(line.record, expected)
  outcomes(sources, step, line).any(next => could_become(sources, steps[1..], next, expected))
}

fn outcomes(sources: Tables, step: Step, line: Line) -> List<Line> {
  match step {
    :filter(_) | :filter_any(_) | :deduplicate(_) => [line]
    :rename(from, to) => {
      renamed = line.record.map((name, value) => (if name == from { to } else { name }, value))
      [Line { ..line, record: Map.of_pairs(renamed) }]
    }
    :select(names) => [Line { ..line, record: Map.of(names, name => (name, line.record[name])) }]
    :overwrite(overwrite) => [written(line, overwrite, true), written(line, overwrite, false)]
    :join(join) => match join.kind {
      // The partner that a row lacks can't supply a described value, but the row may not need one.
      :inner => pairs(sources, join, line) + [padded(sources, join, line, never_described)]
      :left => pairs(sources, join, line) + [padded(sources, join, line, :null)]
      :anti => [line]
    }
  }
}

pub fn meets(record: Record, condition: Condition) -> Bool {
  value = record[condition.column]
  match condition.test {
    :equals(other) => value == other
    :not_equals(other) => value != other
    :one_of(listed) => listed.any(other => value == other)
    :none_of(listed) => listed.all(other => value != other)
    :at_least(bound) => value == bound or comes_before(bound, value)
    :above(bound) => comes_before(bound, value)
    :at_most(bound) => value == bound or comes_before(value, bound)
    :below(bound) => comes_before(value, bound)
    :contains(part) => value is :text(words) and words.bytes.find_bytes(part) is not none
    :starts_with(prefix) => value is :text(words) and words.bytes.find_bytes(prefix) == 0
  }
}

// Passes the value, and for a bound, everything between the two.
pub fn letting_in(test: Test, value: Value) -> Test {
  match test {
    :at_least(bound) | :above(bound) if is_same_kind(value, bound) => :at_least(value)
    :at_most(bound) | :below(bound) if is_same_kind(value, bound) => :at_most(value)
    else => :equals(value)
  }
}

fn is_same_kind(a: Value, b: Value) -> Bool { a == b or comes_before(a, b) or comes_before(b, a) }

// The numbers that are drawn are short, so floats put them in the right order.
fn comes_before(a: Value, b: Value) -> Bool {
  match (a, b) {
    (:bool(false), :bool(true)) => true
    (:number(x), :number(y)) =>
      x.float() is some(left) and y.float() is some(right) and left < right
    (:text(x), :text(y)) => {
      for at in 0..min(x.size, y.size) {
        if x[at] != y[at] { return x[at] < y[at] }
      }

      x.size < y.size
    }
    else => false
  }
}

pub fn written(take line: Line, overwrite: Overwrite, applies: Bool) -> Line {
  value: Value = match overwrite.to {
    :value(value) => value
    :column(name) => line.record[name]
  }

  if not line.record.has(overwrite.column) { line.record[overwrite.column] = :null }
  if applies { line.record[overwrite.column] = value }
  line
}

pub fn are_partners(join: Join, ours: Record, theirs: Record) -> Bool {
  join.on.all(pair => ours[pair.0] != :null and ours[pair.0] == theirs[pair.1])
}

pub fn added_columns(sources: Tables, join: Join) -> List<Text> {
  if join.kind == :anti { return [] }
  sources[join.table].columns.filter(name => not join.on.any(pair => pair.1 == name))
}

fn pairs(sources: Tables, join: Join, line: Line) -> List<Line> {
  records(sources, join.table)
    .filter(other => are_partners(join, line.record, other.record))
    .map(other => merged(join, line, other))
}

fn padded(sources: Tables, join: Join, line: Line, filler: Value) -> Line {
  merged(join, line, blank(sources[join.table].columns, filler))
}

// Returns what a join would make of one of its table's records, from a row that had only its key.
// The second line has the key and nothing else.
pub fn lone_record(
  sources: Tables,
  pipeline: Pipeline,
  position: Int,
  other: Line,
) -> (Line, Line) {
  :join(join) = pipeline.steps[position] else panic("it's a join")
  var line = blank(columns_before(sources, pipeline, position), never_described)
  for (ours, theirs) in join.on { line.record[ours] = other.record[theirs] }
  (merged(join, line, other), padded(sources, join, line, never_described))
}

pub fn merged(join: Join, take line: Line, other: Line) -> Line {
  for name, value in other.record {
    if not join.on.any(pair => pair.1 == name) { line.record[join.prefix + name] = value }
  }

  line.sources.extend(other.sources)
  line
}

pub fn records(sources: Tables, name: Text) -> List<Line> {
  table = sources[name]
  List.filled_by(table.rows.size, at => Line {
    record: Map.of_pairs(
      List.filled_by(table.columns.size, i => (table.columns[i], table.rows[at][i]))
    ),
    sources: [Source { table: name, record: at }],
  })
}

pub fn without<T: Equal + Owned>(take rows: List<T>, others: [T]) -> List<T> {
  for other in others {
    if rows.find(other) is some(at) { _ = rows.remove(at) }
  }

  rows
}
