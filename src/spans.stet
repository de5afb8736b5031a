// Sets of positions, kept as runs so that a long run costs no more than a short one.

import sorted { SortedMap }

// The positions from `start` up to, but not including, `end`.
pub data Span { start: Int, end: Int } where start < end

// Each span's start is listed under its end. None of them touch.
pub type Covered { starts: SortedMap<Int, Int> }

pub fn Covered.new() -> Covered { Covered { starts: SortedMap.new() } }

pub fn Covered.of(spans: [Span]) -> Covered {
  var covered = Covered.new()
  for span in spans { _ = covered.cover(span) }
  covered
}

// Adds a span, and returns the parts of it that weren't covered yet.
pub fn Covered.cover(edit self, span: Span) -> List<Span> {
  var fresh = List<Span>(), from = span.start, merged = span
  while @first_touching(span) is some(other) {
    if from < other.start { fresh.push(Span { start: from, end: other.start }) }
    from = other.end
    merged = Span { start: min(merged.start, other.start), end: max(merged.end, other.end) }
    _ = @starts.remove(other.end)
  }

  if from < span.end { fresh.push(Span { start: from, end: span.end }) }
  _ = @starts.put(merged.end, merged.start)
  fresh
}

pub fn Covered.overlaps(self, span: Span) -> Bool {
  @starts.iter().greater_than(span.start).first() is some(entry) and entry.value < span.end
}

fn Covered.first_touching(self, span: Span) -> Span? {
  entry = try @starts.iter().at_least(span.start).first()
  if entry.value <= span.end { Span { start: entry.value, end: entry.key } } else { none }
}

// Returns how many of the spans have each position below `size`.
pub fn depths(spans: [Span], size: Size) -> List<Int> {
  var counts = List.filled(size + 1, 0)
  for span in spans {
    counts[span.start] += 1
    counts[span.end] -= 1
  }

  for at in 1..size { counts[at] += counts[at - 1] }
  counts.truncate(size)
  counts
}
