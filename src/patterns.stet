// What a row has to hold, at some step, if it's still to become the expected row.

import ./plans { pick }
import ./values { Value }

// A row fits if it meets every need. Each described value starts as one need.
pub data Pattern { needs: List<Need> }

// A need can be met in several ways, since a later step may copy its value from another column, or
// look it up by a key. Each way is some columns, and the values that they may have together. A way
// with no columns is met by any row, and stands for a value that a later step can supply.
pub data Need { ways: Map<List<Size>, Set<List<Value>>> = Map() }

// Where a column's value comes from.
pub type Origin =
  | column(Size)
  | constant(Value)
  | unknown  // It could be any value.
  | absent   // It has no value, so it can meet no need.

pub fn Pattern.fits(self, cells: [Value]) -> Bool { @needs.all(need => need.is_met_by(cells)) }

pub fn Need.is_met_by(self, cells: [Value]) -> Bool {
  @ways.any((columns, accepted) => accepted.has(pick(cells, columns)))
}

// A row that a step might receive. A column is none if it has no value that can be counted on.
pub type Guess = List<Value?>

pub fn Pattern.fits_guess(self, row: Guess) -> Bool {
  @needs.all(need => {
    need.ways.any(
      (columns, accepted) => pick_known(row, columns) is some(key) and accepted.has(key)
    )
  })
}

pub fn pick_known(row: Guess, columns: [Size]) -> List<Value>? {
  var picked = List<Value>()
  for at in columns { picked.push(try row[at]) }
  picked
}

pub fn Pattern.columns_read(self) -> Set<Size> {
  var found = Set<Size>()
  for need in @needs {
    for columns, _ in need.ways { found.extend(columns) }
  }

  found
}

pub fn Need.accept(edit self, columns: [Size], take values: List<Value>) {
  @ways.get_or_insert(copy columns, Set()).add(values)
}

// Returns a need that's met if either of the two is.
pub fn Need.either(take self, other: Need) -> Need {
  for columns, accepted in other.ways { @ways.get_or_insert(columns, Set()).add_all(accepted) }
  self
}

// Returns a need that's met by a row that holds one of the wanted values itself, and doesn't only
// count on later steps to supply them.
pub fn Pattern.evidence(self) -> Need {
  var evidence = Need {}
  for need in @needs { evidence = evidence.either(need) }
  evidence.ways.retain((columns, _) => not columns.is_empty())
  evidence
}

pub fn Pattern.with_need(take self, take need: Need) -> Pattern {
  @needs.push(need)
  self
}

// Restates the pattern in terms of where each of its columns comes from.
pub fn Pattern.traced(self, origins: [Origin]) -> Pattern {
  Pattern { needs: @needs.map(need => need.traced(origins)) }
}

pub fn Need.traced(self, origins: [Origin]) -> Need {
  var earlier = Need {}
  for columns, accepted in @ways {
    for values in accepted {
      if traced_values(columns, values, origins) is some((sources, kept)) {
        earlier.accept(sources, kept)
      }
    }
  }

  earlier
}

// Returns the earlier columns and the values that they'd need, or none if no values would do.
fn traced_values(
  columns: [Size],
  values: [Value],
  origins: [Origin],
) -> (List<Size>, List<Value>)? {
  var sources = List<Size>(), kept = List<Value>()
  for at, column in columns {
    match origins[column] {
      :column(source) => {
        sources.push(source)
        kept.push(values[at])
      }
      :constant(value) => if value != values[at] { return none }
      :unknown => {}
      :absent => return none
    }
  }

  (sources, kept)
}
