import random
import ./deltas { row_at }

test "as rows come and go, the ones that are kept are those that a fresh run keeps" (seed: u64) {
  var rng = random.new(seed)
  keep = each(Keep.all)
  var rivals = Rivals.new([0], keep), slots = List<Row?>.filled(12, none), kept = List<Row>()
  for _ in 0..10 {
    var delta = Delta {}
    for position in 0..slots.size {
      if rng.below(4) > 0 { continue }
      if slots[position].take() is some(row) { delta.gone.push(row) }
      if rng.below(3) == 0 { continue }
      row = row_at(position, rng.below(3))
      delta.new.push(row)
      slots[position] = row
    }

    rng.shuffle(edit delta.new)
    change = rivals.update(delta)
    for row in change.gone { _ = kept.remove(kept.find(row) else panic("it was kept")) }
    kept.extend(change.new)

    rows = slots.filter_map(slot => slot)
    expect kept.sorted_by(row => place_of(row))
      == engine.apply(:deduplicate([0], keep), rows).map(row => Row { ..row, parent: 0 })
    expect rows.map(row => rivals.winner(row))
      == engine.winners_of(:deduplicate([0], keep), rows).map(at => rows[at])
  }
}
