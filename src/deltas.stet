// Changes to the rows between two steps, for a run that's changed a few rows at a time.

import ./engine { Row }

// How the rows between two steps change, in no particular order. `gone` is taken away first.
pub data Delta { gone: List<Row> = [], new: List<Row> = [] }

pub fn Delta.is_empty(self) -> Bool { @gone.is_empty() and @new.is_empty() }

// No two rows that a step receives have the same place, and they come in the order of their places.
pub fn place_of(row: Row) -> List<Int> { row.sources.map(source => Int(source.record)) }

// A run of deltas, added up. A row that goes and then comes back is no change at all.
pub type Backlog { gone: Map<List<Int>, Row> = Map(), new: Map<List<Int>, Row> = Map() }

pub fn Backlog.new() -> Backlog { Backlog {} }

pub fn Backlog.add(edit self, take delta: Delta) {
  for row in take delta.gone {
    place = place_of(row)
    if @new.swap_remove(place) is none { @gone[place] = row }
  }

  for row in take delta.new {
    place = place_of(row)
    if @gone.get(place) is some(went) and went.cells == row.cells and went.sources == row.sources {
      _ = @gone.swap_remove(place)
    } else {
      @new[place] = row
    }
  }
}

pub fn Backlog.total(self) -> Delta { Delta { gone: @gone.values(), new: @new.values() } }
