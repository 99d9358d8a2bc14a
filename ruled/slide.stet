// Finds the best stretch that has the least length, by sliding a window of that length down the
// hole.
//
// Any such stretch runs from the top of one window to the bottom of the same or a deeper one. While
// neither end of the window passes a bend, the totals at both change evenly. So only the windows
// that have an end at a bend, or at an end of the slide, need be tried.

import ../corestretch { Depth, max_depth }
import ./pick { Pick, better }
import ./totals { Totals }

internal type Length = Int where 1 <= it <= max_depth

// What the window met as it slid from one depth to another.
internal data Slide {
  // Where its top last had the lowest total, and where its bottom first had the highest.
  trough: u32,
  peak: u32,
  lowest: Int,
  highest: Int,
  best: Pick,
}

// The lower slide has to begin where the upper one ends.
internal inline fn join(upper: Slide, lower: Slide) -> Slide {
  across = Pick { from: upper.trough, to: lower.peak, score: lower.highest - upper.lowest }
  Slide {
    trough: if upper.lowest < lower.lowest { upper.trough } else { lower.trough },
    peak: if lower.highest > upper.highest { lower.peak } else { upper.peak },
    lowest: min(upper.lowest, lower.lowest),
    highest: max(upper.highest, lower.highest),
    best: better(better(upper.best, across), lower.best),
  }
}

// Slides the window's top from one depth to another.
internal fn scan(totals: Totals, length: Length, first: Depth, last: Depth) -> Slide {
  var top = first, upper = totals.position_of(top), lower = totals.position_of(top + length)
  var slide = window_at(totals, top, top + length, upper, lower)
  while top < last {
    (next_upper, next_lower) = (totals.depth_of(upper + 1), totals.depth_of(lower + 1) - length)
    top = min(min(next_upper, next_lower), last)
    slide = join(slide, window_at(totals, top, top + length, upper, lower))
    upper += Int(top == next_upper)
    lower += Int(top == next_lower)
  }

  slide
}

// `upper` and `lower` are the positions of the bends above the window's two ends.
inline fn window_at(totals: Totals, top: Depth, bottom: Depth, upper: Size, lower: Size) -> Slide {
  (lowest, highest) = (totals.bends[upper].total_at(top), totals.bends[lower].total_at(bottom))
  window = Pick { from: u32(top), to: u32(bottom), score: highest - lowest }
  Slide { trough: window.from, peak: window.to, lowest, highest, best: window }
}
