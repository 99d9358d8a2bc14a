// Finds the best part of a stretch that a range clips, by ending inside it.
//
// A stretch starts at its lowest point and ends at its highest. So if only its bottom is clipped,
// the best of the rest is its best beginning, and if only its top is, its best ending.

import ../common/point { Point }
import ../proofs/best { is_peak, is_trough, spot }
import ../proofs/profile as profiles { Profile }
import ../proofs/solid { is_solid }
import ../rules { Interval }
import ./tree { Tree }
import ./walk { End, Part, Position, Range }

// In a stretch of more points than this, the tree is faster than reading each one.
const max_scan = 128

// Returns the part between two depths of the stretch from `start` to `end`, or none if that part
// has no rich rock.
internal inline fn best_part<P: Point>(
  tree: Tree<P>,
  start: Position,
  end: Position,
  top: Int,
  bottom: Int,
) -> Part<P>? {
  spec depths = tree.profile().between(start, end)
  spec range = Interval { from: top, to: bottom }
  proved require start < end < tree.points.size and is_solid(tree.profile(), depths)
  proved require not range.contains(depths)
  claim if result is some(part) {
    part.is_valid(tree.points) and part.whole.depths() == depths.within(range)
  }

  claim result is not none or every part: Interval {
    not (depths.within(range).contains(part) and is_solid(tree.profile(), part))
  }

  stretch = Range { first: End.stored(tree.points, start), last: End.stored(tree.points, end) }
  if max(top, stretch.first.point.depth()) >= min(bottom, stretch.last.point.depth()) {
    return none
  }

  if end - start <= max_scan {
    if top <= stretch.first.point.depth() {
      return beginning(tree, stretch.first, bottom, proof_only(end))
    }

    if stretch.last.point.depth() <= bottom {
      return ending(tree, top, stretch.last, proof_only(start))
    }
  }

  whole = try tree.part_between(stretch, top, bottom)
  Part { whole, best: try tree.best(whole) }
}

inline fn beginning<P: Point>(
  tree: Tree<P>,
  first: End<P>,
  bottom: Int,
  end: ProofOnly<Int>,
) -> Part<P> {
  spec profile = tree.profile()
  proved require first.position < end < tree.points.size and first.is_stored(tree.points)
  proved require is_solid(profile, profile.between(first.position, end))
  proved require first.depth() < bottom < profile.depth(end)
  claim result.is_valid(tree.points)
  claim result.whole.depths() == Interval { from: first.depth(), to: bottom }

  var peak = first, position = first.position + 1
  while tree.points[position].depth() < bottom {
    invariant first.position <= peak.position < position <= end and peak.is_stored(tree.points)
    invariant is_peak(profile, profile.between(first.position, position - 1), peak.depth())
    decreases tree.points.size - position

    proof peak_goes_on(profile, first.depth(), position, profile.depth(position), peak.depth())
    peak.raise_to(End.stored(tree.points, position))
    position += 1
  }

  last = End { position, point: tree.point_at(position - 1, bottom) }
  proof peak_goes_on(profile, first.depth(), position, bottom, peak.depth())
  peak.raise_to(last)
  prove profile.height(first.depth()) < profile.height(bottom) <= profile.height(peak.depth())
  Part { whole: Range { first, last }, best: Range { first, last: peak } }
}

inline fn ending<P: Point>(
  tree: Tree<P>,
  top: Int,
  last: End<P>,
  start: ProofOnly<Int>,
) -> Part<P> {
  spec profile = tree.profile()
  proved require 0 <= start < last.position and last.is_stored(tree.points)
  proved require is_solid(profile, profile.between(start, last.position))
  proved require profile.depth(start) < top < last.depth()
  claim result.is_valid(tree.points)
  claim result.whole.depths() == Interval { from: top, to: last.depth() }

  var trough = last, position = last.position - 1
  while tree.points[position].depth() > top {
    invariant start <= position < trough.position <= last.position and trough.is_stored(tree.points)
    invariant is_trough(profile, profile.between(position + 1, last.position), trough.depth())
    decreases position

    proof trough_goes_back(profile, profile.depth(position), position, last.depth(), trough.depth())
    trough.lower_to(End.stored(tree.points, position))
    position -= 1
  }

  first = End { position, point: tree.point_at(position, top) }
  proof trough_goes_back(profile, top, position, last.depth(), trough.depth())
  trough.lower_to(first)
  prove profile.height(trough.depth()) <= profile.height(top) < profile.height(last.depth())
  Part { whole: Range { first, last }, best: Range { first: trough, last } }
}

// Takes a peak on from the point above a position to a depth in the next step.
proof fn peak_goes_on(profile: Profile, top: Int, position: Int, depth: Int, peak: Int) {
  spec seen = Interval { from: top, to: profile.depth(position - 1) }

  require profile.is_valid(), 0 < position < profile.marks.size
  require seen.to < depth <= profile.depth(position), is_peak(profile, seen, peak)

  spec higher = if profile.height(depth) > profile.height(peak) { depth } else { peak }
  claim is_peak(profile, Interval { from: top, to: depth }, higher)

  best.one_step_makes_neighbors(profile, position - 1, seen, spot(depth))
}

// Takes a trough back from the point below a position to a depth in the step above.
proof fn trough_goes_back(profile: Profile, depth: Int, position: Int, bottom: Int, trough: Int) {
  spec seen = Interval { from: profile.depth(position + 1), to: bottom }

  require profile.is_valid(), 0 <= position < profile.marks.size - 1
  require profile.depth(position) <= depth < seen.from, is_trough(profile, seen, trough)

  spec lower = if profile.height(depth) < profile.height(trough) { depth } else { trough }
  claim is_trough(profile, Interval { from: depth, to: bottom }, lower)

  best.one_step_makes_neighbors(profile, position, spot(depth), seen)
}
