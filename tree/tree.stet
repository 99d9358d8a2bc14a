// A tree over blocks of points, which lets a search pass over a whole run of them in one step.
// It has a leaf for each full block, and its nodes are laid out as in common/layout.stet.

import ../common/layout { tallest_from }
import ../common/point { Point }
import ../proofs/profile as profiles { Profile, are_packed, lies_on, profile_of }
import ../proofs/query { Query }
import ../rules { Interval }
import ./walk { End, Node, Position, Range, Walk }

const block_size = 32

internal type Tree<P: Point> {
  pub readonly points: List<P>,
  // The depth of each full block's last point, so that a search by depth touches less memory.
  block_bottoms: List<u32>,
  nodes: List<Node>,
}
  claim are_packed(@points)
  claim @block_bottoms.size == @points.size / block_size and @nodes.size == 2 * @block_bottoms.size
  claim every block, bottom in @block_bottoms {
    bottom == profile_of(@points).depth((block + 1) * block_size - 1)
  }

  claim every i in 1..@nodes.size { is_built(@nodes, i, profile_of(@points)) }

internal spec fn Tree.profile(self) -> Profile { profile_of(@points) }

internal spec fn Tree.query(self, cutoff: Int, top: Int, bottom: Int, count: Int) -> Query {
  Query { profile: @profile(), cutoff, range: Interval { from: top, to: bottom }, count }
}

// Whether a node is right for its block, or joins its two children.
spec fn is_built(nodes: [Node], i: Int, profile: Profile) -> Bool {
  leaf_count = nodes.size / 2
  1 <= i < 2 * leaf_count
    and nodes[i].is_within(profile.marks.size)
    and if i < leaf_count {
      nodes[i].joins(nodes[2 * i], nodes[2 * i + 1], profile)
    } else {
      covers_blocks(nodes[i], i - leaf_count, i - leaf_count + 1, profile)
    }
}

spec fn covers_blocks(node: Node, from: Int, to: Int, profile: Profile) -> Bool {
  node.run.from == from * block_size
    and node.run.to == to * block_size - 1
    and node.is_right(profile)
}

internal fn Tree.new(take points: List<P>) -> Tree<P> {
  proved require are_packed(points)
  claim identical(result.points, points)

  spec profile = profile_of(points)
  leaf_count = points.size / block_size
  var nodes = List.filled(2 * leaf_count, Node { peak: 0, trough: 0, start: 0, end: 0 })
  for block in 0..leaf_count {
    nodes[leaf_count + block] = walk.leaf(points, block * block_size, (block + 1) * block_size)
  }

  for i in reverse 1..leaf_count {
    invariant every j in max(i, 1)..2 * leaf_count { is_built(nodes, j, profile) }

    nodes[i] = walk.join(points, nodes[2 * i], nodes[2 * i + 1])
  }

  block_bottoms =
    List.filled_by(leaf_count, block => u32(points[(block + 1) * block_size - 1].depth()))
  Tree { points, block_bottoms, nodes }
}

// A node whose leaves are all at one height covers their blocks, so it isn't one that means
// nothing.
proof fn node_covers_its_leaves(nodes: [Node], profile: Profile, i: Int, height: Int, leaf: Int) {
  spec leaf_count = nodes.size / 2

  require every j in 1..nodes.size { is_built(nodes, j, profile) }
  require 0 <= height,
    leaf == i * (1 << height),
    leaf_count <= leaf,
    leaf + (1 << height) <= 2 * leaf_count
  decreases height

  claim 1 <= i < nodes.size
  claim covers_blocks(nodes[i], leaf - leaf_count, leaf + (1 << height) - leaf_count, profile)

  if height > 0 {
    node_covers_its_leaves(nodes, profile, 2 * i, height - 1, leaf)
    node_covers_its_leaves(nodes, profile, 2 * i + 1, height - 1, leaf + (1 << (height - 1)))
  }
}

// A Node takes 16 bytes.
internal fn Tree.byte_size(self) -> Int {
  P.byte_size * @points.size + 4 * @block_bottoms.size + 16 * @nodes.size
}

// Returns the best stretch in the range, unless none scores above 0.
internal fn Tree.best(self, range: Range<P>) -> Range<P>? {
  proved require range.is_valid(@points)
  claim walk.is_found(result, range, @points)

  var walker = Walk.new(range.first), start = range.first.position + 1
  end = range.last.position

  // The points strictly between a long range's ends are a few loose ones, whole blocks, and a few
  // more.
  if end - start >= 2 * block_size {
    first_block = start.ceil_div(block_size)
    end_block = end / block_size
    walker.scan(@points, start, first_block * block_size)

    var leaf = @nodes.size / 2 + first_block
    end_leaf = @nodes.size / 2 + end_block
    while leaf < end_leaf {
      invariant walker.is_safe(@points) and walker.is_right(@points)
      invariant walker.top == range.first.depth() and @nodes.size / 2 <= leaf <= end_leaf
      invariant walker.reached + 1 == (leaf - @nodes.size / 2) * block_size
      decreases end_leaf - leaf

      height = tallest_from(leaf, end_leaf)
      proof node_covers_its_leaves(@nodes, @profile(), leaf >> height, height, leaf)
      walker.skip(@points, @nodes[leaf >> height])
      leaf += 1 << height
    }

    start = end_block * block_size

    // The rest is within one block, which seldom holds anything better.
    prove end_leaf == @nodes.size or is_built(@nodes, end_leaf, @profile())
    if end_leaf < @nodes.size and not walker.would_gain(@points, @nodes[end_leaf]) { start = end }
  }

  walker.scan(@points, start, end)
  walker.finish(@points, range)
}

// Whether the range is what `whole` has between two depths, or is none because that's nothing.
internal spec fn Tree.is_clipped(
  self,
  range: Range<P>?,
  whole: Interval,
  from: Int,
  to: Int,
) -> Bool {
  shared = Interval { from: max(from, whole.from), to: min(to, whole.to) }
  if range is some(found) { return found.is_valid(@points) and found.depths() == shared }
  shared.from >= shared.to
}

// Returns the part of the points between two depths, or none if they have no such part.
internal fn Tree.range_between(self, from: Int, to: Int) -> Range<P>? {
  claim @is_clipped(result, @profile().depths(), from, to)

  top = max(from, (try @points.first()).depth())
  bottom = min(to, (try @points.last()).depth())
  if top >= bottom { return none }

  count = min(block_size, @points.size - 1)
  @clip_at(top, @window_for(top, count), bottom, @window_for(bottom - 1, count), count)
}

// Returns the part of a range that's between two depths, or none if it has no such part.
internal inline fn Tree.part_between(self, whole: Range<P>, from: Int, to: Int) -> Range<P>? {
  proved require whole.is_valid(@points)
  claim @is_clipped(result, whole.depths(), from, to)

  top = max(from, whole.first.point.depth())
  bottom = min(to, whole.last.point.depth())
  if top >= bottom { return none }

  start = whole.first.position
  @clip_at(top, start, bottom, start, whole.last.position - start)
}

// Whether the point at this position is no deeper than the depth, while the one `count` on is.
spec fn Tree.is_near(self, position: Int, depth: Int, count: Int) -> Bool {
  0 <= position <= @profile().mark_above(depth) < position + count < @points.size
}

inline fn Tree.window_for(self, depth: Int, count: Size) -> Position {
  proved require @points.size > 0 and count == min(block_size, @points.size - 1)
  proved require @profile().depths().from <= depth < @profile().depths().to
  claim @is_near(result, depth, count)

  blocks_above = @block_bottoms.partition_point(bottom => bottom <= depth)
  min(max(blocks_above * block_size - 1, 0), @points.size - 1 - count)
}

// Returns the range between two depths, each of which is within `count` steps below its position.
inline fn Tree.clip_at(
  self,
  top: Int,
  near_top: Position,
  bottom: Int,
  near_bottom: Position,
  count: Size,
) -> Range<P> {
  proved require top < bottom and @is_near(near_top, top, count)
  proved require @is_near(near_bottom, bottom - 1, count)
  claim result.is_valid(@points) and result.depths() == Interval { from: top, to: bottom }

  // The two searches share a loop, so that each runs while the other waits for memory.
  var above_top = near_top, above_bottom = near_bottom, left = count
  while left > 1 {
    invariant @is_near(above_top, top, left) and @is_near(above_bottom, bottom - 1, left)

    half = left / 2
    above_top = if @points[above_top + half].depth() <= top { above_top + half } else { above_top }
    above_bottom = if @points[above_bottom + half].depth() < bottom {
      above_bottom + half
    } else {
      above_bottom
    }

    left -= half
  }

  Range {
    first: End { position: above_top, point: @point_at(above_top, top) },
    last: End { position: above_bottom + 1, point: @point_at(above_bottom, bottom) },
  }
}

// Returns the point at a depth between the one at this position and the next.
internal inline fn Tree.point_at(self, position: Position, depth: Int) -> P {
  proved require position + 1 < @points.size
  proved require @profile().depth(position) <= depth <= @profile().depth(position + 1)
  claim result.mark().depth == depth and lies_on(result, @points)

  proof profiles.height_in_step(@profile(), position, depth)
  (above, below) = (@points[position], @points[position + 1])
  step = below.gain_from(above)

  // In a rich sample this is exactly its grade less the cutoff. A step down is level until its end.
  slope = max(step.total(), 0) / step.depth()
  between = P.new(depth, above.total() + slope * (depth - above.depth()))
  if depth == below.depth() { below } else { between }
}
