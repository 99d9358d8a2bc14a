// A tree over blocks of points, which lets a search pass over a whole run of them in one step.
//
// The tree has no links. With n full blocks, node n + b covers block b, and node i covers nodes 2i
// and 2i + 1. Node 0 is spare. Unless n is a power of two, a few nodes pair the deepest blocks with
// the shallowest. They mean nothing, and no search reads them.

import ./point { Point }
import ./walk { End, Node, Position, Range, Walk }

const block_size = 32

pub type Tree<P: Point> { pub readonly points: List<P>, nodes: List<Node> }

pub fn Tree.new(take points: List<P>) -> Tree<P> {
  leaf_count = points.size / block_size
  var nodes = List.filled(2 * leaf_count, Node { peak: 0, trough: 0, start: 0, end: 0 })
  for block in 0..leaf_count {
    nodes[leaf_count + block] = walk.leaf(points, block * block_size, (block + 1) * block_size)
  }

  for i in reverse 1..leaf_count { nodes[i] = walk.join(points, nodes[2 * i], nodes[2 * i + 1]) }
  Tree { points, nodes }
}

// A Node takes 16 bytes.
pub fn Tree.byte_size(self) -> Int { P.byte_size * @points.size + 16 * @nodes.size }

// Returns the best stretch in the range, unless none scores above 0.
pub fn Tree.best(self, range: Range<P>) -> Range<P>? {
  var walker = Walk.new(range.first), start = range.first.position + 1
  end = range.last.position

  // The points strictly between a long range's ends are a few loose ones, whole blocks, and a few
  // more.
  if end - start >= 2 * block_size {
    first_block = start.ceil_div(block_size)
    end_block = end / block_size
    walker.scan(@points, start, first_block * block_size)

    // Each step takes the largest node that begins at this leaf and doesn't pass the end.
    var leaf = @nodes.size / 2 + first_block
    end_leaf = @nodes.size / 2 + end_block
    while leaf < end_leaf {
      height = min(u64(leaf).trailing_zeros(), u64(end_leaf - leaf).bit_width() - 1)
      walker.skip(@points, @nodes[leaf >> height])
      leaf += 1 << height
    }

    start = end_block * block_size
  }

  walker.scan(@points, start, end)
  walker.finish(@points, range)
}

// Returns the part of the points between two depths, or none if they have no such part.
pub fn Tree.range_between(self, from: Int, to: Int) -> Range<P>? {
  if @points.is_empty() { return none }
  whole = Range { first: End.stored(@points, 0), last: End.stored(@points, @points.size - 1) }
  @part_between(whole, from, to)
}

// Returns the part of a range that's between two depths, or none if it has no such part.
pub inline fn Tree.part_between(self, whole: Range<P>, from: Int, to: Int) -> Range<P>? {
  top = max(from, whole.first.point.depth())
  bottom = min(to, whole.last.point.depth())
  if top >= bottom { return none }

  // The two searches share a loop, so that each runs while the other waits for memory.
  var above_top = whole.first.position, above_bottom = above_top
  var count = whole.last.position - whole.first.position
  while count > 1 {
    half = count / 2
    above_top = if @points[above_top + half].depth() <= top { above_top + half } else { above_top }
    above_bottom = if @points[above_bottom + half].depth() < bottom {
      above_bottom + half
    } else {
      above_bottom
    }

    count -= half
  }

  Range {
    first: End { position: above_top, point: @point_at(above_top, top) },
    last: End { position: above_bottom + 1, point: @point_at(above_bottom, bottom) },
  }
}

// Returns the point at a depth between the one at this position and the next.
pub inline fn Tree.point_at(self, position: Position, depth: Int) -> P {
  above = @points[position]
  step = @points[position + 1].gain_from(above)

  // In a rich sample this is exactly its grade less the cutoff. In a step down it's rounded toward
  // 0, so the total never rises there.
  slope = step.total() / step.depth()
  P.new(depth, above.total() + slope * (depth - above.depth()))
}
