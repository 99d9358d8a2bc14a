// Finds the best stretch among points, by walking down them.
//
// Each point has the running total of the scores above it, so a stretch's score is the rise in the
// total from its first point to its last. The best stretch that ends at a point therefore starts at
// the lowest total so far.
//
// Which way each comparison goes is close to random, so a walk chooses values and doesn't branch.

import ./point { Point }

// A point's place in the list. Depths rise and fit in 32 bits, so positions fit as well.
pub type Position = Int where 0 <= it < 1 << 32

// One end of a range. A range may end between two stored points. Its End then has the position of
// the one outside the range, but the point at which it was cut.
pub data End<P: Point> { position: Position, point: P }

pub inline fn End.stored(points: [P], position: Position) -> End<P> {
  End { position, point: points[position] }
}

// These move to the other point if it's higher, or lower.
pub inline fn End.raise_to(edit self, other: End<P>) { @move_if(other.point.beats(@point), other) }
pub inline fn End.lower_to(edit self, other: End<P>) { @move_if(@point.beats(other.point), other) }

inline fn End.move_if(edit self, should_move: Bool, other: End<P>) {
  @position = if should_move { other.position } else { @position }
  @point = if should_move { other.point } else { @point }
}

pub data Range<P: Point> { first: End<P>, last: End<P> }

pub inline fn Range.gain(self) -> P { @last.point.gain_from(@first.point) }

// A part of a range, and the best stretch in it.
pub data Part<P: Point> { whole: Range<P>, best: Range<P> }

// All that a walk needs to know about a run of points. It has only positions, since their totals
// and depths can be read from the points.
pub data Node {
  // The best beginning ends here, at the shallowest of the highest points.
  peak: u32,
  // The best ending starts here, at the deepest of the lowest points.
  trough: u32,
  // The best middle, which is the best stretch inside the run.
  start: u32,
  end: u32,
}

pub type Walk<P: Point> {
  // The deepest of the lowest points so far, since a stretch from there is the shortest.
  trough: End<P>,
  // The best stretch so far. One that starts where it ends stands for no stretch.
  start: Position,
  end: Position,
  gain: P,
}

pub inline fn Walk.new(first: End<P>) -> Walk<P> {
  Walk { trough: first, start: first.position, end: first.position, gain: P.new(0, 0) }
}

// Walks over the stored points in start..end.
pub inline fn Walk.scan(edit self, points: [P], start: Position, end: Position) {
  require end <= points.size

  for position in start..end { @step(End.stored(points, position)) }
}

// Has the same effect as walking over each of the node's points.
pub inline fn Walk.skip(edit self, points: [P], node: Node) {
  @offer(@trough, End.stored(points, node.peak))
  @offer(End.stored(points, node.start), End.stored(points, node.end))
  @trough.lower_to(End.stored(points, node.trough))
}

// Whether walking over the node's points would find a better stretch.
pub inline fn Walk.would_gain(self, points: [P], node: Node) -> Bool {
  points[node.peak].gain_from(@trough.point).beats(@gain)
    | points[node.end].gain_from(points[node.start]).beats(@gain)
}

// Walks on to the range's last point, and returns the best stretch unless none scores above 0.
pub inline fn Walk.finish(edit self, points: [P], range: Range<P>) -> Range<P>? {
  @step(range.last)
  if @start == @end { return none }
  (top, bottom) = (points[@start], points[@end])
  Range {
    first: End {
      position: @start,
      point: if @start == range.first.position { range.first.point } else { top },
    },
    last: End {
      position: @end,
      point: if @end == range.last.position { range.last.point } else { bottom },
    },
  }
}

inline fn Walk.step(edit self, next: End<P>) {
  @offer(@trough, next)
  @trough.lower_to(next)
}

// Of two stretches with the same score and length, the shallower is offered first, and so it stays.
inline fn Walk.offer(edit self, first: End<P>, last: End<P>) {
  gain = last.point.gain_from(first.point)
  is_better = gain.beats(@gain)
  @start = if is_better { first.position } else { @start }
  @end = if is_better { last.position } else { @end }
  @gain = if is_better { gain } else { @gain }
}

// Returns the node for the points in start..end.
pub inline fn leaf<P: Point>(points: [P], start: Position, end: Size) -> Node {
  require start < end <= points.size

  var peak = End.stored(points, start), walker = Walk.new(peak)
  for position in start + 1..end {
    next = End.stored(points, position)
    walker.step(next)
    peak.raise_to(next)
  }

  walker.to_node(u32(peak.position))
}

// Returns the node for two runs of points, of which the upper ends just before the lower begins.
pub inline fn join<P: Point>(points: [P], upper: Node, lower: Node) -> Node {
  var walker = Walk {
    trough: End.stored(points, upper.trough),
    start: upper.start,
    end: upper.end,
    gain: points[upper.end].gain_from(points[upper.start]),
  }

  walker.skip(points, lower)
  walker.to_node(if points[lower.peak].beats(points[upper.peak]) { lower.peak } else { upper.peak })
}

inline fn Walk.to_node(self, peak: u32) -> Node {
  Node { peak, trough: u32(@trough.position), start: u32(@start), end: u32(@end) }
}
