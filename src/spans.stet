// Sets of positions, kept as runs so that a long run costs no more than a short one.

// The positions from `start` up to, but not including, `end`.
pub data Span { start: Int, end: Int } where start < end

// The spans are in order, and none of them touch.
pub type Covered { spans: List<Span> = [] }

pub fn Covered.new() -> Covered { Covered {} }

// Adds a span, and returns the parts of it that weren't covered yet.
pub fn Covered.cover(edit self, span: Span) -> List<Span> {
  first = @spans.partition_point(other => other.end < span.start)
  end = @spans.partition_point(other => other.start <= span.end)
  var fresh = List<Span>(), from = span.start, merged = span
  for other in @spans[first..end] {
    if from < other.start { fresh.push(Span { start: from, end: other.start }) }
    from = other.end
    merged = Span { start: min(merged.start, other.start), end: max(merged.end, other.end) }
  }

  if from < span.end { fresh.push(Span { start: from, end: span.end }) }
  @spans.remove_range(first, end)
  @spans.insert(first, merged)
  fresh
}

// Returns how many of the spans have each position below `size`.
pub fn depths(spans: [Span], size: Size) -> List<Int> {
  var counts = List.filled(size + 1, 0)
  for span in spans {
    counts[span.start] += 1
    counts[span.end] -= 1
  }

  for at in 1..size { counts[at] += counts[at - 1] }
  counts.truncate(size)
  counts
}
