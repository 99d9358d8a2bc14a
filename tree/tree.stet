// A tree over the blocks, which lets a search pass over a whole run of them in one step.
//
// The tree has no links. With n full blocks, node n + b covers block b, and node i covers nodes 2i
// and 2i + 1. Node 0 is spare. Unless n is a power of two, a few nodes pair the deepest blocks with
// the shallowest. They mean nothing, and no search reads them.

import ./blocks { Blocks, block_size }
import ./walk { Node, Range, Walk }

pub type Tree { blocks: Blocks, nodes: List<Node> }

pub fn Tree.new(take blocks: Blocks) -> Tree {
  leaf_count = blocks.size / block_size
  var nodes = List.filled(2 * leaf_count, Node { peak: 0, trough: 0, start: 0, end: 0 })
  for block in 0..leaf_count {
    nodes[leaf_count + block] = walk.leaf(blocks, block * block_size)
  }

  for i in reverse 1..leaf_count { nodes[i] = walk.join(blocks, nodes[2 * i], nodes[2 * i + 1]) }
  Tree { blocks, nodes }
}

// A Node takes 16 bytes.
pub fn Tree.byte_size(self) -> Int { @blocks.byte_size() + 16 * @nodes.size }

// Returns the part of the hole between two depths, or none if the hole has no such part.
pub fn Tree.range_between(self, from: Int, to: Int) -> Range? {
  walk.range_between(@blocks, from, to)
}

// Returns the best stretch in the range, unless none scores above 0.
pub fn Tree.best(self, range: Range) -> Range? {
  var walker = Walk.new(@blocks, range)

  // The points strictly between the range's ends are a few loose ones, whole blocks, and a few
  // more.
  start = range.first.position + 1
  end = range.last.position
  first_block = start.ceil_div(block_size)
  end_block = end / block_size
  if first_block > end_block {
    walker.scan(start, end)
    return walker.finish(range)
  }

  walker.scan(start, first_block * block_size)

  // Each step takes the largest node that begins at this leaf and doesn't pass the end.
  var leaf = @nodes.size / 2 + first_block
  end_leaf = @nodes.size / 2 + end_block
  while leaf < end_leaf {
    height = min(u64(leaf).trailing_zeros(), u64(end_leaf - leaf).bit_width() - 1)
    walker.skip(@nodes[leaf >> height])
    leaf += 1 << height
  }

  walker.scan(end_block * block_size, end)
  walker.finish(range)
}
