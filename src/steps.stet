// A transformation, written as data.

import json { Json }
import ./values { Value }

// Starts with the records of the table `from`, and applies each step in turn.
pub data Pipeline { from: Text, steps: List<Step> }

pub type Step =
  | filter(Condition)            // Keeps the rows that meet the condition.
  | filter_any(List<Condition>)  // Keeps the rows that meet at least one.
  | rename(from: Text, to: Text)
  | select(List<Text>)  // Keeps these columns, in this order.
  | join(Join)
  | overwrite(Overwrite)
  | deduplicate(Deduplicate)

pub data Condition { column: Text, test: Test }

// Null is an ordinary value here, so `equals(:null)` finds it and `not_equals(x)` passes it. A
// bound passes only values of its own kind, and the last two tests pass only text.
pub type Test =
  | equals(Value)
  | not_equals(Value)
  | one_of(List<Value>)
  | none_of(List<Value>)
  | at_least(Value)
  | above(Value)
  | at_most(Value)
  | below(Value)
  | contains(Text)
  | starts_with(Text)

// Pairs each row with the records of `table` that have its key. A key with a null matches nothing.
// The table's other columns are added to the row, with `prefix` before their names.
pub data Join {
  table: Text,
  on: List<(Text, Text)>,  // Each pair is a column of the row, and then one of the table.
  kind: JoinKind = :inner,
  prefix: Text = "",
}

pub type JoinKind =
  | inner  // Drops a row that has no partner.
  | left   // Keeps a row that has no partner, with nulls in the added columns.
  | anti   // Keeps only the rows that have no partner, and adds no columns.

// Writes a column of the rows that meet `when`, or of all rows if there's no condition. A column
// that doesn't exist is added, and is null in the other rows.
pub data Overwrite { column: Text, to: Operand, when: Condition? = none }

pub type Operand = value(Value) | column(Text)

// Keeps one of the rows that have the same key. Here a null equals another null.
pub data Deduplicate { key: List<Text>, keep: Keep }

pub type Keep = first | last

pub Pipeline is Json

// An unknown field is refused, since skipping a misspelled option would change what a step does.
pub fn Pipeline.from_json(text: Str) -> Pipeline fails json.Error {
  json.decode_strict<Pipeline>(text)
}

pub fn Test.passes(self, value: Value) -> Bool {
  match self {
    :equals(other) => value == other
    :not_equals(other) => value != other
    :one_of(listed) => listed.has(value)
    :none_of(listed) => not listed.has(value)
    :at_least(bound) => value.compare(bound) is some(order) and order >= 0
    :above(bound) => value.compare(bound) is some(order) and order > 0
    :at_most(bound) => value.compare(bound) is some(order) and order <= 0
    :below(bound) => value.compare(bound) is some(order) and order < 0
    :contains(part) => value is :text(words) and words.contains(part)
    :starts_with(prefix) => value is :text(words) and words.starts_with(prefix)
  }
}

// A test that's ready to be run on many values, however long its list is.
pub type Matcher { pub readonly test: Test, listed: Set<Value> }
  claim if @test is :one_of(all) | :none_of(all) {
    every value: Value { @listed.has(value) == all.has(value) }
  }

pub fn Matcher.new(take test: Test) -> Matcher {
  listed = if test is :one_of(all) | :none_of(all) { Set.of(all) } else { Set<Value>() }
  Matcher { test, listed }
}

pub fn Matcher.passes(self, value: Value) -> Bool {
  claim result == @test.passes(value)

  match @test {
    :one_of(_) => @listed.has(value)
    :none_of(_) => not @listed.has(value)
    else => @test.passes(value)
  }
}
