// Removes duplicates from rows that come and go, so that a slightly different run needn't start
// over.

import sorted { SortedMap }
import ./engine { Row }
import ./plans { pick }
import ./steps { Keep }
import ./values { Value }

// How the rows between two steps change, in no particular order. `gone` is taken away first.
pub data Delta { gone: List<Row> = [], new: List<Row> = [] }

pub fn Delta.is_empty(self) -> Bool { @gone.is_empty() and @new.is_empty() }

// No two rows that a step receives have the same place, and they come in the order of their places.
pub fn place_of(row: Row) -> List<Int> { row.sources.map(source => Int(source.record)) }

// A run of deltas, added up. A row that goes and then comes back is no change at all.
pub type Backlog { gone: Map<List<Int>, Row> = Map(), new: Map<List<Int>, Row> = Map() }

pub fn Backlog.new() -> Backlog { Backlog {} }

pub fn Backlog.add(edit self, take delta: Delta) {
  for row in take delta.gone {
    place = place_of(row)
    if @new.swap_remove(place) is none { @gone[place] = row }
  }

  for row in take delta.new {
    place = place_of(row)
    if @gone.get(place) is some(went) and went.cells == row.cells and went.sources == row.sources {
      _ = @gone.swap_remove(place)
    } else {
      @new[place] = row
    }
  }
}

pub fn Backlog.total(self) -> Delta { Delta { gone: @gone.values(), new: @new.values() } }

// The rows that one step receives.
pub type Rivals {
  key: List<Size>,
  keep: Keep,
  groups: Map<List<Value>, Size> = Map(),   // A number for each key that's been seen.
  rows: SortedMap<(Size, List<Int>), Row>,  // By group, with the preferred row first in each.
}

pub fn Rivals.new(key: [Size], keep: Keep) -> Rivals { Rivals { key, keep, rows: SortedMap.new() } }

// Returns the row that's kept for the key of this one, which the step has to have received.
pub fn Rivals.winner(self, row: Row) -> Row {
  @first_in(@groups[pick(row.cells, @key)]) else panic("the row is in its own group")
}

// Changes the rows that the step receives, and returns the change in those that it keeps.
pub fn Rivals.update(edit self, take delta: Delta) -> Delta {
  var old_winners = Map<Size, Row?>()
  for row in delta.gone {
    entry = @entry_for(row, edit old_winners)
    _ = @rows.remove(entry) else panic("a row that's gone was received")
  }

  for row in take delta.new {
    entry = @entry_for(row, edit old_winners)
    _ = @rows.put(entry, row)
  }

  var kept = Delta {}
  for group, old_winner in old_winners {
    winner = @first_in(group)
    if winner == old_winner { continue }
    if old_winner is some(row) { kept.gone.push(row) }
    if winner is some(row) { kept.new.push(row) }
  }

  kept
}

// Returns where the row is listed, and notes its group's winner if the group is still untouched.
fn Rivals.entry_for(edit self, row: Row, edit old_winners: Map<Size, Row?>) -> (Size, List<Int>) {
  unused = @groups.size
  group = @groups.get_or_insert(pick(row.cells, @key), unused)
  if not old_winners.has(group) { old_winners[group] = @first_in(group) }
  (group, if @keep == :first { place_of(row) } else { place_of(row).map(record => -record) })
}

fn Rivals.first_in(self, group: Size) -> Row? {
  entry = try @rows.iter().at_least((group, [])).first()
  if entry.key.0 == group { entry.value } else { none }
}
