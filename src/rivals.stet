// Removes duplicates from rows that come and go, so that a slightly different run needn't start
// over.

import sorted { SortedMap }
import ./deltas { Delta, place_of }
import ./engine { Row }
import ./plans { pick }
import ./steps { Keep }
import ./values { Value }

// The rows that one step receives, of which those that share a key compete to be kept.
pub type Rivals {
  key: List<Size>,
  keep: Keep,
  groups: Map<List<Value>, Size> = Map(),   // A number for each key that's been seen.
  rows: SortedMap<(Size, List<Int>), Row>,  // By group, with the preferred row first in each.
}

pub fn Rivals.new(key: [Size], keep: Keep) -> Rivals { Rivals { key, keep, rows: SortedMap.new() } }

// Returns the row that's kept for the key of this one, which the step has to have received.
pub fn Rivals.winner(self, row: Row) -> Row {
  @first_in(@groups[pick(row.cells, @key)]) else panic("the row is in its own group")
}

// Changes the rows that the step receives, and returns the change in those that it keeps.
pub fn Rivals.update(edit self, take delta: Delta) -> Delta {
  var old_winners = Map<Size, Row?>()
  for row in delta.gone {
    entry = @entry_for(row, edit old_winners)
    _ = @rows.remove(entry) else panic("a row that's gone was received")
  }

  for row in take delta.new {
    entry = @entry_for(row, edit old_winners)
    _ = @rows.put(entry, row)
  }

  var kept = Delta {}
  for group, old_winner in old_winners {
    winner = @first_in(group)
    if winner == old_winner { continue }
    if old_winner is some(row) { kept.gone.push(row) }
    if winner is some(row) { kept.new.push(row) }
  }

  kept
}

// Returns where the row is listed, and notes its group's winner if the group is still untouched.
fn Rivals.entry_for(edit self, row: Row, edit old_winners: Map<Size, Row?>) -> (Size, List<Int>) {
  unused = @groups.size
  group = @groups.get_or_insert(pick(row.cells, @key), unused)
  if not old_winners.has(group) { old_winners[group] = @first_in(group) }
  (group, if @keep == :first { place_of(row) } else { place_of(row).map(record => -record) })
}

fn Rivals.first_in(self, group: Size) -> Row? {
  entry = try @rows.iter().at_least((group, [])).first()
  if entry.key.0 == group { entry.value } else { none }
}
