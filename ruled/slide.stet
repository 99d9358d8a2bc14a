// Finds the best stretch that has the least length, by sliding a window of that length down the
// hole.
//
// Any such stretch runs from the top of one window to the bottom of the same or a deeper one. While
// neither end of the window passes a bend, the totals at both change evenly. So only the windows
// that have an end at a bend, or at an end of the slide, need be tried.

import ../corestretch { Depth, max_depth }
import ../picks/pick { Pick, better }
import ../proofs/packing { is_in_reach }
import ../proofs/trail { rise, total_at }
import ../rules { Core, Interval }
import ./totals { Bend, Totals }

internal type Length = Int where 1 <= it <= max_depth

// What the window met as it slid from one depth to another.
internal data Slide {
  // Where its top last had the lowest total, and where its bottom first had the highest.
  trough: u32,
  peak: u32,
  lowest: Int,
  highest: Int,
  best: Pick,
}

internal spec data Window { core: Core, length: Int }

// Whether this is what the window meets as its top slides from `first` to `last`.
internal spec fn Slide.is_right(self, window: Window, first: Int, last: Int) -> Bool {
  opaque
  Window { core, length } = window
  range = Interval { from: first, to: last + length }
  length > 0
    and first <= @trough <= last
    and @lowest == total_at(core, @trough)
    and (every depth in first..=last { @lowest + Int(depth > @trough) <= total_at(core, depth) })
    and first + length <= @peak <= range.to
    and @highest == total_at(core, @peak)
    and (every depth in first + length..=range.to {
      total_at(core, depth) + Int(depth < @peak) <= @highest
    })
    and fits(@best.depths(), range, length)
    and @best.score == rise(core, @best.depths())
    and every part: Interval {
      if fits(part, range, length) { not @best.loses_to(part, core) }
    }
}

internal spec fn fits(part: Interval, range: Interval, least: Int) -> Bool {
  range.contains(part) and part.length() >= least
}

// Whether its totals can be subtracted from another's.
internal spec fn Slide.is_safe(self, core: Core) -> Bool {
  is_in_reach(core, @lowest, max_depth) and is_in_reach(core, @highest, max_depth)
}

internal spec fn Slide.joins(self, upper: Slide, lower: Slide) -> Bool {
  opaque
  low = if upper.lowest < lower.lowest { upper } else { lower }
  high = if lower.highest > upper.highest { lower } else { upper }
  (across, score) = (Interval { from: upper.trough, to: lower.peak }, lower.highest - upper.lowest)
  (@trough, @lowest, @peak, @highest) == (low.trough, low.lowest, high.peak, high.highest)
    and (@best == upper.best
      or @best == lower.best
      or (@best.depths() == across and @best.score == score))
    and not upper.best.is_better(@best)
    and not lower.best.is_better(@best)
    and not rules.outranks(across, score, @best.depths(), @best.score)
}

internal inline fn join(upper: Slide, lower: Slide, core: ProofOnly<Core>) -> Slide {
  proved require upper.is_safe(core) and lower.is_safe(core)
  claim result.joins(upper, lower) and result.is_safe(core)

  across = Pick { from: upper.trough, to: lower.peak, score: lower.highest - upper.lowest }
  Slide {
    trough: if upper.lowest < lower.lowest { upper.trough } else { lower.trough },
    peak: if lower.highest > upper.highest { lower.peak } else { upper.peak },
    lowest: min(upper.lowest, lower.lowest),
    highest: max(upper.highest, lower.highest),
    best: better(better(upper.best, across), lower.best),
  }
}

// Slides the window's top from one depth to another.
internal fn scan(totals: Totals, length: Length, first: Depth, last: Depth) -> Slide {
  spec window = Window { core: totals.core, length }
  proved require first <= last <= max_depth - length
  claim result.is_right(window, first, last) and result.is_safe(totals.core)

  var top = first, upper = totals.position_of(top), lower = totals.position_of(top + length)
  var slide = window_at(totals, top, top + length, upper, lower)
  while top < last {
    // The slide is right so far, and each end of the window is just below its bend.
    invariant first <= top <= last
      and slide.is_right(window, first, top)
      and slide.is_safe(totals.core)
    invariant upper < totals.bends.size and totals.depth(upper) <= top < totals.depth(upper + 1)
    invariant lower < totals.bends.size
      and totals.depth(lower) <= top + length < totals.depth(lower + 1)

    // Each step passes a bend, or is the last. An importer can see that without proving claims.
    decreases (2 * totals.bends.size - upper - lower, last - top)

    spec (before, start) = (slide, top)
    (next_upper, next_lower) = (totals.depth_of(upper + 1), totals.depth_of(lower + 1) - length)
    top = min(min(next_upper, next_lower), last)
    next = window_at(totals, top, top + length, upper, lower)
    slide = join(slide, next, totals.core)
    proof {
      step_is_steady(window, totals.bends[upper], totals.bends[lower], start, top)
      step_is_right(slide, before, next, window, first, start, top)
    }

    upper += Int(top == next_upper)
    lower += Int(top == next_lower)
  }

  slide
}

// `upper` and `lower` are the positions of the bends above the window's two ends.
inline fn window_at(totals: Totals, top: Depth, bottom: Depth, upper: Size, lower: Size) -> Slide {
  proved require top < bottom and upper < totals.bends.size and lower < totals.bends.size
  proved require totals.depth(upper) <= top <= totals.depth(upper + 1)
  proved require totals.depth(lower) <= bottom <= totals.depth(lower + 1)
  claim result.is_right(Window { core: totals.core, length: bottom - top }, top, top)
  claim result.is_safe(totals.core)

  (lowest, highest) = (totals.below(upper, top), totals.below(lower, bottom))
  window = Pick { from: u32(top), to: u32(bottom), score: highest - lowest }
  Slide { trough: window.from, peak: window.to, lowest, highest, best: window }
}

// A part that's in neither slide alone begins no lower than the upper one's trough, and ends no
// higher than the lower one's peak.
internal proof fn join_is_right(
  both: Slide,
  upper: Slide,
  lower: Slide,
  window: Window,
  first: Int,
  middle: Int,
  last: Int,
) {
  require both.joins(upper, lower),
    upper.is_right(window, first, middle),
    lower.is_right(window, middle, last)
  claim both.is_right(window, first, last)
}

// Whether a value is strictly between two others, or all three are equal.
spec fn is_on_the_way(start: Int, value: Int, end: Int) -> Bool {
  start < value < end or start == value == end or end < value < start
}

// Whether the total only rises, only falls or is level between two depths.
spec fn goes_one_way(core: Core, start: Int, end: Int) -> Bool {
  every depth in start + 1..end {
    every deeper in depth + 1..=end {
      is_on_the_way(total_at(core, start), total_at(core, depth), total_at(core, deeper))
    }
  }
}

// Whether the totals at the window's two ends, and its score, each go just one way as it slides.
spec fn Window.is_steady(self, start: Int, end: Int) -> Bool {
  opaque
  goes_one_way(@core, start, end)
    and goes_one_way(@core, start + @length, end + @length)
    and every top in start + 1..end { is_on_the_way(@score(start), @score(top), @score(end)) }
}

spec fn Window.score(self, top: Int) -> Int {
  total_at(@core, top + @length) - total_at(@core, top)
}

proof fn line_is_steady(slope: Int, at: Int, end: Int) {
  require 0 < at < end
  claim is_on_the_way(0, slope * at, slope * end)
}

proof fn bend_is_straight(core: Core, bend: Bend, start: Int, at: Int, end: Int) {
  require bend.follows(core, end), bend.depth <= start <= at <= end
  claim total_at(core, at) == total_at(core, start) + bend.slope * (at - start)
}

proof fn bend_goes_one_way(core: Core, bend: Bend, start: Int, end: Int) {
  require bend.follows(core, end), bend.depth <= start
  claim goes_one_way(core, start, end)
}

proof fn step_is_steady(window: Window, upper: Bend, lower: Bend, start: Int, end: Int) {
  spec (core, length) = (window.core, window.length)

  require upper.depth <= start, upper.follows(core, end)
  require lower.depth <= start + length, lower.follows(core, end + length)

  claim window.is_steady(start, end)

  bend_goes_one_way(core, upper, start, end)
  bend_goes_one_way(core, lower, start + length, end + length)
  prove every top in start + 1..end {
    is_on_the_way(window.score(start), window.score(top), window.score(end))
  } by {
    bend_is_straight(core, upper, start, top, end)
    line_is_steady(Int(lower.slope) - upper.slope, top - start, end - start)
  }
}

// In a steady step, the window at its end stands for all those on the way.
proof fn step_is_right(
  both: Slide,
  upper: Slide,
  next: Slide,
  window: Window,
  first: Int,
  start: Int,
  end: Int,
) {
  spec (core, length) = (window.core, window.length)

  require both.joins(upper, next),
    upper.is_right(window, first, start),
    next.is_right(window, end, end)
  require start < end, window.is_steady(start, end)

  claim both.is_right(window, first, end)

  prove every depth in first..=end {
    both.lowest + Int(depth > both.trough) <= total_at(core, depth)
  }

  prove every depth in first + length..=end + length {
    total_at(core, depth) + Int(depth < both.peak) <= both.highest
  }

  prove every part: Interval {
    if fits(part, Interval { from: first, to: end + length }, length) {
      not both.best.loses_to(part, core)
    }
  } by {
    // The part is no better than if its bottom moved to the higher end of the step. If that would
    // make it too short, it's no better than a window, which is no better than one at an end.
    if part.to <= start + length {
      prove not upper.best.loses_to(part, core)
    } else if part.to == end + length
        or total_at(core, start + length) < total_at(core, end + length) {
      prove not both.best.loses_to(Interval { ..part, to: end + length }, core)
      prove part.to == end + length or total_at(core, part.to) < total_at(core, end + length)
    } else if part.from <= start {
      prove not upper.best.loses_to(Interval { ..part, to: start + length }, core)
      prove total_at(core, part.to) <= total_at(core, start + length)
    } else {
      prove not upper.best.loses_to(Interval { from: start, to: start + length }, core)
      prove not both.best.loses_to(Interval { from: end, to: end + length }, core)
      prove is_on_the_way(window.score(start), window.score(part.from), window.score(end))
      prove total_at(core, part.to) <= total_at(core, part.from + length)
    }
  }
}
