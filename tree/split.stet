// Lists all the stretches of a run of points in one pass, by Ruzzo and Tompa's method. They are the
// ones that would be found by taking the best, and then the best of what's left, again and again.

import masks
import ../common/point { Point }
import ../proofs/profile as profiles { Profile, are_packed, profile_of }
import ../proofs/solid { is_solid }
import ../rules { Interval }

internal data Span<P: Point> {
  start: u16,
  end: u16,
  low: P,
  high: P,
  // The nearest span above this one that starts lower, or -1 if there's none.
  lower: i16,
}

internal spec fn Span.depths(self) -> Interval {
  Interval { from: @low.mark().depth, to: @high.mark().depth }
}

internal spec fn Span.is_valid(self, profile: Profile) -> Bool {
  @start < @end < profile.marks.size
    and @low.mark() == profile.marks[@start]
    and @high.mark() == profile.marks[@end]
    and profile.has(@low)
    and profile.has(@high)
    and is_solid(profile, @depths())
}

internal spec fn are_in_order<P: Point>(spans: [Span<P>], profile: Profile) -> Bool {
  (every span in spans { span.is_valid(profile) }) and every j, deeper in spans {
    every i in 0..j { spans[i].depths().to < deeper.depths().from }
  }
}

// Whether all the rock between the span and the one that it links to is no lower than its own
// start, and no higher than that one's end.
spec fn Span.is_linked(self, spans: [Span<P>], profile: Profile) -> Bool {
  if not -1 <= @lower < spans.size { return false }
  from = @depths().from
  if @lower < 0 {
    return every depth in 0..=from { profile.height(from) <= profile.height(depth) }
  }

  to = spans[@lower].depths().to
  every depth in to..=from {
    profile.height(from) <= profile.height(depth) <= profile.height(to)
  }
}

// Whether this span can take in no more, as the one that it links to ends no lower.
spec fn is_settled<P: Point>(spans: [Span<P>], i: Int, profile: Profile) -> Bool {
  0 <= i < spans.size
    and spans[i].lower < i
    and spans[i].is_linked(spans, profile)
    and (spans[i].lower < 0
      or spans[i].high.mark().total <= spans[spans[i].lower].high.mark().total)
}

// Whether the spans have every unit that climbs above a depth.
spec fn have_climbs<P: Point>(spans: [Span<P>], profile: Profile, bottom: Int) -> Bool {
  every depth in 0..bottom {
    if profile.rises(profile.mark_above(depth)) {
      any span in spans { span.depths().from <= depth < span.depths().to }
    }
  }
}

// Whether these are the stretches of the points above a position, where a run of rich samples
// starts.
spec fn are_listed<P: Point>(spans: [Span<P>], profile: Profile, start: Int) -> Bool {
  are_in_order(spans, profile)
    and (every i in 0..spans.size { is_settled(spans, i, profile) })
    and have_climbs(spans, profile, profile.depth(max(start - 1, 0)))
    and spans.size <= start
    and if start == 0 { true } else { spans.size > 0 and spans[spans.size - 1].end == start - 1 }
}

// Returns the stretches in order of depth.
internal inline fn spans_of<P: Point>(points: [P]) -> List<Span<P>> {
  require points.size < 1 << 15

  spec profile = profile_of(points)
  proved require are_packed(points)
  claim are_in_order(result, profile)
  claim every part: Interval {
    if is_solid(profile, part) {
      any span in result { span.depths().contains(part) }
    }
  }

  var spans = List<Span<P>>(), start = 0
  spans.reserve_exact(points.size / 2)
  for group in 0..(points.size + 62) / 64 {
    invariant are_listed(spans, profile, start)
    invariant is_rising(profile, start, min(64 * group, max(points.size - 1, 0)))

    base = 64 * group
    var falls = falls_from(points, base)
    spec var passed = 0
    while falls != 0 {
      invariant 0 <= passed <= 64 and base + passed < points.size
      invariant every k in 0..64 {
        has_bit(falls, k) == (k >= passed and falls_at(profile, base + k))
      }

      invariant are_listed(spans, profile, start) and is_rising(profile, start, base + passed)

      end = base + masks.first_set_bit(falls)

      falls = masks.clear_first_set_bit(falls)
      add_rise(points, start, end, edit spans)
      start = end + 1
      spec passed = start - base
    }
  }

  if not points.is_empty() { add_rise(points, start, points.size - 1, edit spans) }
  prove every part: Interval {
    if is_solid(profile, part) {
      any span in spans { span.depths().contains(part) }
    }
  } by {
    solid_is_in_a_span(spans, profile, part)
  }

  spans
}

spec fn falls_at(profile: Profile, i: Int) -> Bool {
  i < profile.marks.size - 1 and not profile.rises(i)
}

// Whether a run of rich samples starts at one position, and goes on at least to another.
spec fn is_rising(profile: Profile, start: Int, end: Int) -> Bool {
  0 <= start <= end and not profile.rises(start - 1) and every i in start..end { profile.rises(i) }
}

// Returns a bit for each of the next 64 steps, which is set if it goes down.
inline fn falls_from<P: Point>(points: [P], base: Size) -> u64 {
  proved require are_packed(points) and base < points.size
  claim every k in 0..64 { has_bit(result, k) == falls_at(profile_of(points), base + k) }

  var falls = u64(0)
  for k in 0..min(64, points.size - base - 1) {
    invariant every i in 0..64 {
      has_bit(falls, i) == (i < k and falls_at(profile_of(points), base + i))
    }

    falls |= if points[base + k].beats(points[base + k + 1]) { u64(1) << k } else { 0 }
  }

  falls
}

// Adds a run of rich samples. It takes in each span above that starts lower and ends lower.
inline fn add_rise<P: Point>(points: [P], start: Int, end: Int, edit spans: List<Span<P>>) {
  spec profile = profile_of(points)
  proved require are_packed(points) and end < points.size < 1 << 15
  proved require is_rising(profile, start, end) and not profile.rises(end)
  proved require are_listed(spans, profile, start)
  claim are_listed(spans, profile, end + 1)

  proof {
    run_climbs(profile, start, end)
    if start > 0 { profiles.step_goes_one_way(profile, start - 1) }
  }

  var span = Span {
    start: u16(start),
    end: u16(end),
    low: points[start],
    high: points[end],
    lower: i16(spans.size - 1),
  }

  // Each span links to one above it, so the links run out before this count does.
  above = spans.size
  for links in 0..above {
    invariant span.lower < above - links
    invariant span.is_valid(profile) and span.end == end and span.is_linked(spans, profile)
    invariant are_in_order(spans, profile) and spans.size <= start
    invariant every other in spans { other.depths().to < span.depths().from }
    invariant every i in 0..spans.size { is_settled(spans, i, profile) }
    invariant have_climbs(spans, profile, span.depths().from)

    if span.lower < 0 { break }
    other = copy spans[span.lower]
    if span.low.beats(other.low) {
      if other.high.beats(span.high) { break }
      spans.truncate(span.lower)
      (span.start, span.low) = (other.start, other.low)
    }

    span.lower = other.lower
  }

  spans.push(span)
}

proof fn run_climbs(profile: Profile, start: Int, end: Int) {
  require profile.is_valid(), 0 <= start < end < profile.marks.size
  require every i in start..end { profile.rises(i) }
  claim profile.climbs(Interval { from: profile.depth(start), to: profile.depth(end) })

  profiles.step_goes_one_way(profile, end - 1)
  if start < end - 1 { run_climbs(profile, start, end - 1) }
}

// Its last unit climbs and so is in a span, and nothing that ends there can start above that span.
proof fn solid_is_in_a_span<P: Point>(spans: [Span<P>], profile: Profile, part: Interval) {
  require profile.is_valid(),
    are_listed(spans, profile, profile.marks.size),
    is_solid(profile, part)
  claim any span in spans { span.depths().contains(part) }

  solid.solid_ends_climb(profile, part)
  prove every i, span in spans {
    if span.depths().from < part.to <= span.depths().to { span.depths().contains(part) }
  } by {
    prove is_settled(spans, i, profile)
  }
}
