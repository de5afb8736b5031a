// What a row has to hold, at some step, if it's still to become the expected row.

import ./plans { pick }
import ./values { Value }

// A row fits if it meets every need. Each described value starts as one need.
pub data Pattern { needs: List<Need> }

// A need can be met in several ways, since a later step may copy its value from another column, or
// look it up by a key. Each way is some columns, and the values that they may have together. A way
// with no columns is met by any row, and stands for a value that a later step can supply.
pub data Need { ways: Map<List<Size>, Accepted> = Map() }

// This can have a key for each record of a joined table. So the needs at different steps share it,
// and a step that doesn't change its values mustn't copy or even read them.
pub type Accepted = Frozen<Set<List<Value>>>

// Where a column's value comes from.
pub type Origin =
  | column(Size)
  | constant(Value)
  | unknown  // It could be any value.
  | absent   // It has no value, so it can meet no need.

pub fn Pattern.fits(self, cells: [Value]) -> Bool {
  claim result == @admits(known(cells))

  @needs.all(need => need.is_met_by(cells))
}

pub fn Need.is_met_by(self, cells: [Value]) -> Bool {
  claim result == @admits(known(cells))

  @ways.any((columns, accepted) => accepted.has(pick(cells, columns)))
}

// A row that a step might receive. A column is none if it has no value that can be counted on.
pub type Guess = List<Value?>

pub fn Need.is_met_by_guess(self, row: Guess) -> Bool {
  claim result == @admits(row)

  @ways.any((columns, accepted) => pick_known(row, columns) is some(key) and accepted.has(key))
}

pub fn pick_known(row: Guess, columns: [Size]) -> List<Value>? {
  claim every values: List<Value> { (result == values) == holds(row, columns, values) }

  var picked = List<Value>()
  for at in columns { picked.push(try row[at]) }
  picked
}

pub fn Pattern.columns_read(self) -> Set<Size> {
  claim every need in @needs {
    every columns, _ in need.ways {
      every at in columns { result.has(at) }
    }
  }

  var found = Set<Size>()
  for need in @needs {
    for columns, _ in need.ways { found.extend(columns) }
  }

  found
}

// Returns a need that has just one way.
pub fn Need.of(columns: [Size], take accepted: Accepted) -> Need {
  claim every c: List<Size> {
    every v: List<Value> { result.has(c, v) == (c == columns and (old accepted).has(v)) }
  }

  claim every row: Guess {
    result.admits(row) == any values in (old accepted).value { holds(row, columns, values) }
  }

  var need = Need {}
  if not accepted.is_empty() { need.ways[copy columns] = accepted }
  need
}

// Returns a need that's met if either of the two is.
pub fn Need.either(take self, other: Need) -> Need {
  claim every row: Guess {
    result.admits(row) == ((old self).admits(row) or other.admits(row))
  }

  for columns, accepted in other.ways {
    invariant every c: List<Size> {
      every v: List<Value> {
        @has(c, v) == ((old self).has(c, v) or (other.has(c, v) and not _rest.has(c)))
      }
    }

    @ways[columns] = if @ways.get(columns) is some(own) {
      Frozen.of((copy own.value).union(accepted.value))
    } else {
      accepted
    }
  }

  self
}

// Keeps the ways that read one of the chosen columns.
pub fn Need.reading(self, is_chosen: pure fn(Size) -> Bool) -> Need {
  claim every c: List<Size> {
    every v: List<Value> {
      result.has(c, v) == (@has(c, v) and c.any(at => is_chosen(at)))
    }
  }

  var ways = copy @ways
  ways.retain((columns, _) => columns.any(at => is_chosen(at)))
  Need { ways }
}

// Returns a need that's met by a row that holds one of the wanted values itself, and doesn't only
// count on later steps to supply them.
pub fn Pattern.evidence(self) -> Need {
  var evidence = Need {}
  for need in @needs { evidence = evidence.either(need) }
  evidence.ways.retain((columns, _) => not columns.is_empty())
  evidence
}

// Whether this value, in this column, is enough to meet one of the needs.
pub fn Pattern.is_evidence(self, column: Size, value: Value) -> Bool {
  @needs.any(need => need.ways.get([column]) is some(accepted) and accepted.has([value]))
}

pub fn Pattern.with_need(take self, take need: Need) -> Pattern {
  @needs.push(need)
  self
}

// Restates the pattern in terms of where each of its columns comes from.
pub fn Pattern.traced(self, origins: [Origin]) -> Pattern {
  claim every row: Guess {
    every later: Guess {
      if comes_from(later, origins, row) and @admits(later) { result.admits(row) }
    }
  }

  Pattern { needs: @needs.map(need => need.traced(origins)) }
}

pub fn Need.traced(self, origins: [Origin]) -> Need {
  claim every row: Guess {
    every later: Guess {
      if comes_from(later, origins, row) and @admits(later) { result.admits(row) }
    }
  }

  var earlier = Need {}
  for columns, accepted in @ways {
    invariant every c: List<Size> {
      every v: List<Value> {
        if @has(c, v) and not _rest.has(c) { earlier.covers(origins, c, v) }
      }
    }

    earlier = earlier.either(traced_way(columns, accepted, origins))
  }

  earlier
}

fn traced_way(columns: [Size], accepted: Accepted, origins: [Origin]) -> Need {
  claim every values in accepted.value { result.covers(origins, columns, values) }

  // The loop below would give the same answer in these three cases. But it reads every accepted
  // value, and a step mustn't cost as much as a joined table if it has no bearing on that table.
  //
  // If each column has only moved, the values are the same ones, and are shared.
  sources = source_columns(columns, origins)
  if sources.size == columns.size { return Need.of(sources, accepted) }

  // If one of them has no value, no row meets this way.
  if columns.any(at => origins[at] == :absent) { return Need {} }

  // If they could all be anything, every row does, since a way always accepts some values.
  if columns.all(at => origins[at] == :unknown) { return Need.of([], Frozen.of(Set.of([[]]))) }

  var kept = Set<List<Value>>()
  for values in accepted.value {
    invariant every done in accepted.value {
      _rest.has(done) or every row: Guess {
        every later: Guess {
          if comes_from(later, origins, row) and holds(later, columns, done) {
            any needed in kept { holds(row, sources, needed) }
          }
        }
      }
    }

    if traced_values(columns, values, origins) is some(needed) { kept.add(needed) }
  }

  Need.of(sources, Frozen.of(kept))
}

// Returns the earlier columns that any of these come from.
fn source_columns(columns: [Size], origins: [Origin]) -> List<Size> {
  columns.filter_map(at => if origins.get(at) is some(:column(source)) {
    some(source)
  } else {
    none
  })
}

// Returns the values that those columns would need, or none if no values would do.
fn traced_values(columns: [Size], values: [Value], origins: [Origin]) -> List<Value>? {
  claim every row: Guess {
    every later: Guess {
      if comes_from(later, origins, row) and holds(later, columns, values) {
        result is some(needed) and holds(row, source_columns(columns, origins), needed)
      }
    }
  }

  var kept = List<Value>()
  for at, column in columns {
    invariant every row: Guess {
      every later: Guess {
        if comes_from(later, origins, row) and holds(later, columns, values) {
          holds(row, source_columns(columns[..at], origins), kept)
        }
      }
    }

    match origins[column] {
      :column(_) => kept.push(values[at])
      :constant(value) => if value != values[at] { return none }
      :unknown => {}
      :absent => return none
    }
  }

  kept
}

// The rest is for claims.

pub spec fn Need.has(self, columns: List<Size>, values: List<Value>) -> Bool {
  @ways.get(columns) is some(accepted) and accepted.has(values)
}

pub spec fn Pattern.admits(self, row: [Value?]) -> Bool {
  every need in @needs { need.admits(row) }
}

pub spec fn Need.admits(self, row: [Value?]) -> Bool {
  any columns: List<Size> {
    any values: List<Value> { @has(columns, values) and holds(row, columns, values) }
  }
}

pub spec fn holds(row: [Value?], columns: [Size], values: [Value]) -> Bool {
  columns.size == values.size and every i, at in columns { cell(row, at) == values[i] }
}

pub spec fn cell(row: [Value?], at: Int) -> Value? {
  if 0 <= at < row.size { row[at] } else { none }
}

pub spec fn known(cells: [Value]) -> [Value?] { cells.map(value => some(value)) }

// Each value of the later row is one that its column's origin allows, given the earlier row.
pub spec fn comes_from(later: [Value?], origins: [Origin], row: [Value?]) -> Bool {
  every at, origin in origins {
    if cell(later, at) is some(value) {
      match origin {
        :column(source) => cell(row, source) == value
        :constant(written) => written == value
        :unknown => true
        :absent => false
      }
    }
  }
}

// The need is met by any row from which a later one could come to hold these values.
spec fn Need.covers(self, origins: [Origin], columns: [Size], values: [Value]) -> Bool {
  every row: Guess {
    every later: Guess {
      if comes_from(later, origins, row) and holds(later, columns, values) { @admits(row) }
    }
  }
}
