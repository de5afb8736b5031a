// The values that a table's cells hold.

import decimal { Unbounded }
import json { Json }

// Numbers are exact and of any size, so a long id or a price is never rounded, and 1.50 equals 1.5.
pub type Value = null | bool(Bool) | number(Unbounded) | text(Text)

// A row, or a part of one, by the names of its columns.
pub type Record = Map<Text, Value>

pub fn int(number: Int) -> Value { :number(Unbounded.of_int(number)) }

// Reads a number such as "-12.50" or "1e6".
pub fn number(written: Str) -> Value? { :number(try Unbounded.read(written)) }

// Returns -1, 0 or 1 as this value is less than, equal to or greater than the other. Values of
// different kinds, such as 7 and "7", have no order.
pub fn Value.compare(self, other: Value) -> Int? {
  match (self, other) {
    (:null, :null) => 0
    (:bool(a), :bool(b)) => order_of(a, b)
    (:number(a), :number(b)) => a.compare(b)
    (:text(a), :text(b)) => order_of(a, b)
    else => none
  }
}

fn order_of<T: Ordered + Equal>(a: T, b: T) -> Int {
  if a == b { 0 } else if a < b { -1 } else { 1 }
}

// A value is shown as JSON, so that a reader can tell 7 from "7", and see a stray space.
pub Value is Shown {
  fn text(self) -> Text {
    match self {
      :null => "null"
      :bool(flag) => "{flag}"
      :number(exact) => "{exact}"
      :text(words) => json.quote(words)
    }
  }
}

pub Value is StandIn {
  fn stand_in(self) -> json.RawJson {
    json.RawJson.read_json("{self}") else panic("a value is shown as JSON")
  }

  rejection = "must be null, true, false, a number or a string"

  fn from_stand_in(take raw: json.RawJson) -> Value? {
    match raw.text() {
      "null" => :null
      "true" => :bool(true)
      "false" => :bool(false)
      else => number(raw.text()) else :text(try json.unquote(raw.text()))
    }
  }
}
