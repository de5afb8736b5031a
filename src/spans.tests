type Position = Int where 0 <= it < 20

test "spans agree with a list of counts" (ends: List<(Position, Position)>) {
  spans = ends.map(((a, b)) => Span { start: min(a, b), end: max(a, b) + 1 })
  var covered = Covered.new(), counts = List.filled(20, 0)
  for span in spans {
    var fresh = List.filled(20, 0)
    for at in span.start..span.end {
      if counts[at] == 0 { fresh[at] = 1 }
      counts[at] += 1
    }

    expect covered.overlaps(span) == (fresh.sum() < span.end - span.start)
    expect depths(covered.cover(span), 20) == fresh
  }

  expect depths(spans, 20) == counts
}
