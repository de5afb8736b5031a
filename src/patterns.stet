// What a row has to hold, at some step, if it's still to become the expected row.

import ./plans { pick }
import ./values { Value }

// A row fits if it meets every need. Each described value starts as one need.
pub data Pattern { needs: List<Need> }

// A need can be met in several ways, since a later step may copy its value from another column, or
// look it up by a key. Each way is some columns, and the values that they may have together. A way
// with no columns is met by any row, and stands for a value that a later step can supply.
pub data Need { ways: Map<List<Size>, Set<List<Value>>> = Map() }

// Where a column's value comes from.
pub type Origin =
  | column(Size)
  | constant(Value)
  | unknown  // It could be any value.
  | absent   // It has no value, so it can meet no need.

pub fn Pattern.fits(self, cells: [Value]) -> Bool {
  claim result == @admits(known(cells))

  @needs.all(need => need.is_met_by(cells))
}

pub fn Need.is_met_by(self, cells: [Value]) -> Bool {
  claim result == @admits(known(cells))

  @ways.any((columns, accepted) => accepted.has(pick(cells, columns)))
}

// A row that a step might receive. A column is none if it has no value that can be counted on.
pub type Guess = List<Value?>

pub fn Need.is_met_by_guess(self, row: Guess) -> Bool {
  claim result == @admits(row)

  @ways.any((columns, accepted) => pick_known(row, columns) is some(key) and accepted.has(key))
}

pub fn pick_known(row: Guess, columns: [Size]) -> List<Value>? {
  claim every values: List<Value> { (result == values) == holds(row, columns, values) }

  var picked = List<Value>()
  for at in columns { picked.push(try row[at]) }
  picked
}

pub fn Pattern.columns_read(self) -> Set<Size> {
  claim every need in @needs {
    every columns, _ in need.ways {
      every at in columns { result.has(at) }
    }
  }

  var found = Set<Size>()
  for need in @needs {
    for columns, _ in need.ways { found.extend(columns) }
  }

  found
}

pub fn Need.accept(edit self, columns: [Size], take values: List<Value>) {
  claim every row: Guess {
    @admits(row) == ((old self).admits(row) or holds(row, columns, old values))
  }

  spec before = self
  spec added = values
  @ways.get_or_insert(copy columns, Set()).add(values)
  prove every c: List<Size> {
    every v: List<Value> {
      @has(c, v) == (before.has(c, v) or (c == columns and v == added))
    }
  }
}

// Returns a need that's met if either of the two is.
pub fn Need.either(take self, other: Need) -> Need {
  claim every row: Guess {
    result.admits(row) == ((old self).admits(row) or other.admits(row))
  }

  for columns, accepted in other.ways {
    invariant every c: List<Size> {
      every v: List<Value> {
        @has(c, v) == ((old self).has(c, v) or (other.has(c, v) and not _rest.has(c)))
      }
    }

    @ways.get_or_insert(columns, Set()).add_all(accepted)
  }

  self
}

// Returns a need that's met by a row that holds one of the wanted values itself, and doesn't only
// count on later steps to supply them.
pub fn Pattern.evidence(self) -> Need {
  var evidence = Need {}
  for need in @needs { evidence = evidence.either(need) }
  evidence.ways.retain((columns, _) => not columns.is_empty())
  evidence
}

// Whether this value, in this column, is enough to meet one of the needs.
pub fn Pattern.is_evidence(self, column: Size, value: Value) -> Bool {
  @needs.any(need => need.ways.get([column]) is some(accepted) and accepted.has([value]))
}

pub fn Pattern.with_need(take self, take need: Need) -> Pattern {
  @needs.push(need)
  self
}

// Restates the pattern in terms of where each of its columns comes from.
pub fn Pattern.traced(self, origins: [Origin]) -> Pattern {
  claim every row: Guess {
    every later: Guess {
      if comes_from(later, origins, row) and @admits(later) { result.admits(row) }
    }
  }

  Pattern { needs: @needs.map(need => need.traced(origins)) }
}

pub fn Need.traced(self, origins: [Origin]) -> Need {
  claim every row: Guess {
    every later: Guess {
      if comes_from(later, origins, row) and @admits(later) { result.admits(row) }
    }
  }

  var earlier = Need {}
  for columns, accepted in @ways {
    invariant every c: List<Size> {
      every v: List<Value> {
        if @has(c, v) and not _rest.has(c) { earlier.covers(origins, c, v) }
      }
    }

    spec so_far = earlier
    for values in accepted {
      invariant every row: Guess {
        if so_far.admits(row) { earlier.admits(row) }
      }

      invariant every v in accepted { _rest.has(v) or earlier.covers(origins, columns, v) }

      if traced_values(columns, values, origins) is some((sources, kept)) {
        earlier.accept(sources, kept)
      }
    }
  }

  earlier
}

// Returns the earlier columns and the values that they'd need, or none if no values would do.
fn traced_values(
  columns: [Size],
  values: [Value],
  origins: [Origin],
) -> (List<Size>, List<Value>)? {
  claim every row: Guess {
    every later: Guess {
      if comes_from(later, origins, row) and holds(later, columns, values) {
        result is some((earlier, needed)) and holds(row, earlier, needed)
      }
    }
  }

  var sources = List<Size>(), kept = List<Value>()
  for at, column in columns {
    match origins[column] {
      :column(source) => {
        sources.push(source)
        kept.push(values[at])
      }
      :constant(value) => if value != values[at] { return none }
      :unknown => {}
      :absent => return none
    }
  }

  (sources, kept)
}

// The rest is for claims.

pub spec fn Need.has(self, columns: List<Size>, values: List<Value>) -> Bool {
  @ways.get(columns) is some(accepted) and accepted.has(values)
}

pub spec fn Pattern.admits(self, row: [Value?]) -> Bool {
  every need in @needs { need.admits(row) }
}

pub spec fn Need.admits(self, row: [Value?]) -> Bool {
  any columns: List<Size> {
    any values: List<Value> { @has(columns, values) and holds(row, columns, values) }
  }
}

pub spec fn holds(row: [Value?], columns: [Size], values: [Value]) -> Bool {
  columns.size == values.size and every i, at in columns { cell(row, at) == values[i] }
}

pub spec fn cell(row: [Value?], at: Int) -> Value? {
  if 0 <= at < row.size { row[at] } else { none }
}

pub spec fn known(cells: [Value]) -> [Value?] { cells.map(value => some(value)) }

// Each value of the later row is one that its column's origin allows, given the earlier row.
pub spec fn comes_from(later: [Value?], origins: [Origin], row: [Value?]) -> Bool {
  every at, origin in origins {
    if cell(later, at) is some(value) {
      match origin {
        :column(source) => cell(row, source) == value
        :constant(written) => written == value
        :unknown => true
        :absent => false
      }
    }
  }
}

// The need is met by any row from which a later one could come to hold these values.
spec fn Need.covers(self, origins: [Origin], columns: [Size], values: [Value]) -> Bool {
  every row: Guess {
    every later: Guess {
      if comes_from(later, origins, row) and holds(later, columns, values) { @admits(row) }
    }
  }
}
