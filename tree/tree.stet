// A tree over blocks of points, which lets a search pass over a whole run of them in one step.
//
// The tree has no links. With n full blocks, node n + b covers block b, and node i covers nodes 2i
// and 2i + 1. Node 0 is spare. Unless n is a power of two, a few nodes pair the deepest blocks with
// the shallowest. They mean nothing, and no search reads them.

import ./point { Point }
import ./walk { End, Node, Position, Range, Walk }

const block_size = 32

pub type Tree<P: Point> {
  pub readonly points: List<P>,
  // The depth of each full block's last point, so that a search by depth touches less memory.
  block_bottoms: List<u32>,
  nodes: List<Node>,
}

pub fn Tree.new(take points: List<P>) -> Tree<P> {
  leaf_count = points.size / block_size
  var nodes = List.filled(2 * leaf_count, Node { peak: 0, trough: 0, start: 0, end: 0 })
  for block in 0..leaf_count {
    nodes[leaf_count + block] = walk.leaf(points, block * block_size, (block + 1) * block_size)
  }

  for i in reverse 1..leaf_count { nodes[i] = walk.join(points, nodes[2 * i], nodes[2 * i + 1]) }
  block_bottoms =
    List.filled_by(leaf_count, block => u32(points[(block + 1) * block_size - 1].depth()))
  Tree { points, block_bottoms, nodes }
}

// A Node takes 16 bytes.
pub fn Tree.byte_size(self) -> Int {
  P.byte_size * @points.size + 4 * @block_bottoms.size + 16 * @nodes.size
}

// Returns the best stretch in the range, unless none scores above 0.
pub fn Tree.best(self, range: Range<P>) -> Range<P>? {
  var walker = Walk.new(range.first), start = range.first.position + 1
  end = range.last.position

  // The points strictly between a long range's ends are a few loose ones, whole blocks, and a few
  // more.
  if end - start >= 2 * block_size {
    first_block = start.ceil_div(block_size)
    end_block = end / block_size
    walker.scan(@points, start, first_block * block_size)

    // Each step takes the largest node that begins at this leaf and doesn't pass the end.
    var leaf = @nodes.size / 2 + first_block
    end_leaf = @nodes.size / 2 + end_block
    while leaf < end_leaf {
      height = min(u64(leaf).trailing_zeros(), u64(end_leaf - leaf).bit_width() - 1)
      walker.skip(@points, @nodes[leaf >> height])
      leaf += 1 << height
    }

    start = end_block * block_size

    // The rest is within one block, which seldom holds anything better.
    if end_leaf < @nodes.size and not walker.would_gain(@points, @nodes[end_leaf]) { start = end }
  }

  walker.scan(@points, start, end)
  walker.finish(@points, range)
}

// Returns the part of the points between two depths, or none if they have no such part.
pub fn Tree.range_between(self, from: Int, to: Int) -> Range<P>? {
  top = max(from, (try @points.first()).depth())
  bottom = min(to, (try @points.last()).depth())
  if top >= bottom { return none }

  count = min(block_size, @points.size - 1)
  @cut_at(top, @window_for(top, count), bottom, @window_for(bottom - 1, count), count)
}

// Returns the part of a range that's between two depths, or none if it has no such part.
pub inline fn Tree.part_between(self, whole: Range<P>, from: Int, to: Int) -> Range<P>? {
  top = max(from, whole.first.point.depth())
  bottom = min(to, whole.last.point.depth())
  if top >= bottom { return none }

  start = whole.first.position
  @cut_at(top, start, bottom, start, whole.last.position - start)
}

// Returns the position of a point that's no deeper than the depth, while the one `count` on is.
inline fn Tree.window_for(self, depth: Int, count: Size) -> Position {
  blocks_above = @block_bottoms.partition_point(bottom => bottom <= depth)
  min(max(blocks_above * block_size - 1, 0), @points.size - 1 - count)
}

// Returns the range between two depths, each of which is within `count` steps below its position.
inline fn Tree.cut_at(
  self,
  top: Int,
  near_top: Position,
  bottom: Int,
  near_bottom: Position,
  count: Size,
) -> Range<P> {
  // The two searches share a loop, so that each runs while the other waits for memory.
  var above_top = near_top, above_bottom = near_bottom, left = count
  while left > 1 {
    half = left / 2
    above_top = if @points[above_top + half].depth() <= top { above_top + half } else { above_top }
    above_bottom = if @points[above_bottom + half].depth() < bottom {
      above_bottom + half
    } else {
      above_bottom
    }

    left -= half
  }

  Range {
    first: End { position: above_top, point: @point_at(above_top, top) },
    last: End { position: above_bottom + 1, point: @point_at(above_bottom, bottom) },
  }
}

// Returns the point at a depth between the one at this position and the next.
pub inline fn Tree.point_at(self, position: Position, depth: Int) -> P {
  above = @points[position]
  step = @points[position + 1].gain_from(above)

  // In a rich sample this is exactly its grade less the cutoff. In a step down it's rounded toward
  // 0, so the total never rises there.
  slope = step.total() / step.depth()
  P.new(depth, above.total() + slope * (depth - above.depth()))
}
