// Finds the best stretch among points, by walking down them.
//
// Each point has the running total of the scores above it, so a stretch's score is the rise in the
// total from its first point to its last. The best stretch that ends at a point therefore starts at
// the lowest total so far.

import ./blocks { Blocks, Position, block_size }

data Point { position: Position, total: Int }

// One end of a range. A range may end between two stored points. Its End then has the position of
// the one outside the range, but the depth and the total of the place where it was cut.
pub data End { position: Position, depth: Int, total: Int }

pub data Range { first: End, last: End }

pub fn Range.length(self) -> Int { @last.depth - @first.depth }
pub fn Range.score(self) -> Int { @last.total - @first.total }

// A stretch and its score. One that starts where it ends scores 0, and stands for no stretch.
data Rise { start: Position, end: Position, score: Int }

// All that a walk needs to know about a run of points. It has only positions, since their totals
// and depths can be read from the blocks.
pub data Node {
  // The best beginning ends here, at the shallowest of the highest points.
  peak: u32,
  // The best ending starts here, at the deepest of the lowest points.
  trough: u32,
  // The best middle, which is the best stretch inside the run.
  start: u32,
  end: u32,
}

pub type Walk {
  blocks: read Blocks,
  // Only what lies between these depths counts toward a stretch's length.
  top: Int,
  bottom: Int,
  // The deepest of the lowest points so far, since a stretch from there is the shortest.
  trough: Point,
  best: Rise,
}

pub inline fn Walk.new(blocks: Blocks, range: Range) -> Walk {
  trough = Point { position: range.first.position, total: range.first.total }
  Walk {
    blocks,
    top: range.first.depth,
    bottom: range.last.depth,
    trough,
    best: rise(trough, trough),
  }
}

// Walks over the stored points in start..end, which is within one block.
pub inline fn Walk.scan(edit self, start: Position, end: Int) {
  @blocks.each_total(start, end, (position, total) => @step(Point { position, total }))
}

// Has the same effect as walking over each of the node's points.
pub inline fn Walk.skip(edit self, node: Node) {
  // A node covers whole blocks, so its peak and its trough are also those of their own blocks.
  @offer(rise(@trough, Point { position: node.peak, total: @blocks.highest_near(node.peak) }))
  @lower_trough(Point { position: node.trough, total: @blocks.lowest_near(node.trough) })

  // The middle is only unpacked if it could win.
  if @blocks.highest_near(node.end) - @blocks.lowest_near(node.start) >= @best.score {
    @offer(middle(@blocks, node))
  }
}

// Walks on to the range's last point, and returns the best stretch unless none scores above 0.
pub inline fn Walk.finish(edit self, range: Range) -> Range? {
  @step(Point { position: range.last.position, total: range.last.total })
  Rise { start, end, score } = @best
  if score == 0 { return none }
  Range {
    first: if start == range.first.position { range.first } else { stored_end(@blocks, start) },
    last: if end == range.last.position { range.last } else { stored_end(@blocks, end) },
  }
}

inline fn Walk.step(edit self, point: Point) {
  @offer(rise(@trough, point))
  @lower_trough(point)
}

inline fn Walk.lower_trough(edit self, point: Point) {
  if point.total <= @trough.total { @trough = point }
}

// Of two stretches with the same score and length, the shallower is offered first, and so it stays.
inline fn Walk.offer(edit self, other: Rise) {
  if other.score > @best.score {
    @best = other
  } else if other.score == @best.score and other.score > 0 {
    if length(@blocks, other, @top, @bottom) < length(@blocks, @best, @top, @bottom) {
      @best = other
    }
  }
}

fn length(blocks: Blocks, stretch: Rise, top: Int, bottom: Int) -> Int {
  min(blocks.depth(stretch.end), bottom) - max(blocks.depth(stretch.start), top)
}

// Returns the node for the block that begins at this position.
pub fn leaf(blocks: Blocks, first: Position) -> Node {
  var peak = stored_point(blocks, first), walker = Walk.uncut(blocks, peak, rise(peak, peak))
  blocks.each_total(first + 1, first + block_size, (position, total) => {
    point = Point { position, total }
    walker.step(point)
    if total > peak.total { peak = point }
  })

  walker.to_node(peak.position)
}

// Returns the node for two runs of points, of which the upper ends just before the lower begins.
pub fn join(blocks: Blocks, upper: Node, lower: Node) -> Node {
  var walker = Walk.uncut(blocks, stored_point(blocks, upper.trough), middle(blocks, upper))
  walker.skip(lower)
  is_lower_higher = blocks.highest_near(lower.peak) > blocks.highest_near(upper.peak)
  walker.to_node(if is_lower_higher { lower.peak } else { upper.peak })
}

// Returns a walk in which every sample counts whole.
inline fn Walk.uncut(blocks: Blocks, trough: Point, best: Rise) -> Walk {
  Walk { blocks, top: 0, bottom: Int.max_value(), trough, best }
}

inline fn Walk.to_node(self, peak: Position) -> Node {
  Node {
    peak: u32(peak),
    trough: u32(@trough.position),
    start: u32(@best.start),
    end: u32(@best.end),
  }
}

inline fn middle(blocks: Blocks, node: Node) -> Rise {
  rise(stored_point(blocks, node.start), stored_point(blocks, node.end))
}

inline fn rise(start: Point, end: Point) -> Rise {
  Rise { start: start.position, end: end.position, score: end.total - start.total }
}

inline fn stored_point(blocks: Blocks, position: Position) -> Point {
  Point { position, total: blocks.total(position) }
}

inline fn stored_end(blocks: Blocks, position: Position) -> End {
  End { position, depth: blocks.depth(position), total: blocks.total(position) }
}

// Returns the part of the hole between two depths, or none if the hole has no such part.
pub fn range_between(blocks: Blocks, from: Int, to: Int) -> Range? {
  if blocks.size == 0 { return none }
  top = max(from, blocks.depth(0))
  bottom = min(to, blocks.depth(blocks.size - 1))
  if top >= bottom { return none }

  above_top = blocks.locate(top)
  above_bottom = blocks.locate(bottom - 1)
  Range {
    first: End { position: above_top, depth: top, total: total_at(blocks, above_top, top) },
    last: End {
      position: above_bottom + 1,
      depth: bottom,
      total: total_at(blocks, above_bottom, bottom),
    },
  }
}

// Returns the total at a depth between the point at this position and the next one.
inline fn total_at(blocks: Blocks, position: Position, depth: Int) -> Int {
  above = stored_end(blocks, position)
  below = stored_end(blocks, position + 1)

  // In a sample this is exactly its grade less the cutoff. In missing core it's rounded toward 0,
  // so the total never rises there.
  slope = (below.total - above.total) / (below.depth - above.depth)
  above.total + slope * (depth - above.depth)
}
