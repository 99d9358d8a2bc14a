// Finds the best part of a stretch that a range cuts.
//
// A stretch starts at its lowest point and ends at its highest. So if only its bottom is cut off,
// the best of the rest is its best beginning, and if only its top is, its best ending.

import ./point { Point }
import ./tree { Tree }
import ./walk { End, Part, Position, Range }

// In a stretch of more points than this, the tree is faster than reading each one.
const max_scan = 128

// Returns the part between two depths of the stretch from `start` to `end`, or none if that part
// has no rich rock. The depths mustn't take in the whole stretch.
pub inline fn best_part<P: Point>(
  tree: Tree<P>,
  start: Position,
  end: Position,
  top: Int,
  bottom: Int,
) -> Part<P>? {
  stretch = Range { first: End.stored(tree.points, start), last: End.stored(tree.points, end) }
  if max(top, stretch.first.point.depth()) >= min(bottom, stretch.last.point.depth()) {
    return none
  }

  if end - start <= max_scan {
    if top <= stretch.first.point.depth() { return beginning(tree, stretch.first, bottom) }
    if stretch.last.point.depth() <= bottom { return ending(tree, top, stretch.last) }
  }

  whole = try tree.part_between(stretch, top, bottom)
  Part { whole, best: try tree.best(whole) }
}

inline fn beginning<P: Point>(tree: Tree<P>, first: End<P>, bottom: Int) -> Part<P> {
  var peak = first, position = first.position + 1
  while tree.points[position].depth() < bottom {
    peak.raise_to(End.stored(tree.points, position))
    position += 1
  }

  last = End { position, point: tree.point_at(position - 1, bottom) }
  peak.raise_to(last)
  Part { whole: Range { first, last }, best: Range { first, last: peak } }
}

inline fn ending<P: Point>(tree: Tree<P>, top: Int, last: End<P>) -> Part<P> {
  var trough = last, position = last.position - 1
  while tree.points[position].depth() > top {
    trough.lower_to(End.stored(tree.points, position))
    position -= 1
  }

  first = End { position, point: tree.point_at(position, top) }
  trough.lower_to(first)
  Part { whole: Range { first, last }, best: Range { first: trough, last } }
}
