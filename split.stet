// Lists all the stretches of a run of points in one pass, by Ruzzo and Tompa's method. They are the
// ones that would be found by taking the best, and then the best of what's left, again and again.

import masks
import ./tree/point { Point }

pub data Span<P: Point> {
  start: u16,
  end: u16,
  low: P,
  high: P,
  // The nearest span above this one that starts lower, or -1 if there's none.
  lower: i16,
}

// Returns the stretches in order of depth.
pub inline fn spans_of<P: Point>(points: [P]) -> List<Span<P>> {
  require points.size < 1 << 15

  var spans = List<Span<P>>(), start = 0
  spans.reserve_exact(points.size / 2)
  for base in 1..points.size by 64 {
    var falls = u64(0)
    for k in 0..min(64, points.size - base) {
      falls |= if points[base + k - 1].beats(points[base + k]) { u64(1) << k } else { 0 }
    }

    while falls != 0 {
      next = base + masks.first_set_bit(falls)
      falls = masks.clear_first_set_bit(falls)
      add_rise(points, start, next - 1, edit spans)
      start = next
    }
  }

  if not points.is_empty() { add_rise(points, start, points.size - 1, edit spans) }
  spans
}

// Adds a run of rich samples. It takes in each span above that starts lower and ends lower.
inline fn add_rise<P: Point>(points: [P], start: Int, end: Int, edit spans: List<Span<P>>) {
  var span = Span {
    start: u16(start),
    end: u16(end),
    low: points[start],
    high: points[end],
    lower: i16(spans.size - 1),
  }

  // allow(may-not-terminate): each span links to one above it.
  while span.lower >= 0 {
    other = copy spans[span.lower]
    if span.low.beats(other.low) {
      if other.high.beats(span.high) { break }
      spans.truncate(span.lower)
      (span.start, span.low) = (other.start, other.low)
    }

    span.lower = other.lower
  }

  spans.push(span)
}
