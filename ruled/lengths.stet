// A tree of slides, which finds the best stretch that has the least length between any two depths.
// It knows nothing of waste or missing core. Its nodes are laid out as in tree/tree.stet.

import ../corestretch { Depth, max_depth }
import ../tree/tree { tallest_from }
import ./pick { Pick }
import ./slide as slides { Length, Slide }
import ./totals { Totals }

// Neither end of the window passes more bends than this in one block.
const block_size = 16

internal type Lengths {
  pub readonly totals: Totals,
  pub readonly least: Length,
  // In block b, the window's top slides from edge b to edge b + 1.
  edges: List<u32>,
  nodes: List<Slide>,
}

internal fn Lengths.new(take totals: Totals, least: Length) -> Lengths {
  edges = edges_of(totals, least)
  leaf_count = edges.size - 1
  var nodes = List.filled(2 * leaf_count, slides.scan(totals, least, 0, 0))
  for block in 0..leaf_count {
    nodes[leaf_count + block] = slides.scan(totals, least, edges[block], edges[block + 1])
  }

  for i in reverse 1..leaf_count { nodes[i] = slides.join(nodes[2 * i], nodes[2 * i + 1]) }

  Lengths { totals, least, edges, nodes }
}

// Both ends count, since one may stay in a long sample while the other passes many short ones.
fn edges_of(totals: Totals, least: Length) -> List<u32> {
  var edges: List<u32> = [0], top = 0
  while top < max_depth - least {
    upper = totals.depth_of(totals.position_of(top) + block_size)
    lower = totals.depth_of(totals.position_of(top + least) + block_size)
    top = min(upper, min(lower, max_depth) - least)
    edges.push(u32(top))
  }

  edges.shrink_to_fit()
  edges
}

// A Slide takes 40 bytes.
internal fn Lengths.byte_size(self) -> Int {
  @totals.byte_size() + 4 * @edges.size + 40 * @nodes.size
}

// Returns the best stretch between two depths that has the least length, or else `pick.nothing`.
internal fn Lengths.best(self, top: Depth, bottom: Depth) -> Pick {
  if bottom - top < @least { return pick.nothing }
  pick.better(pick.nothing, @slide(top, bottom - @least).best)
}

// A long slide is a part of a block, some whole blocks, and a part of another.
fn Lengths.slide(self, first: Depth, last: Depth) -> Slide {
  first_edge = @edges.partition_point(edge => edge < first)
  last_edge = @edges.partition_point(edge => edge <= last) - 1
  if first_edge >= last_edge { return slides.scan(@totals, @least, first, last) }

  var slide = slides.scan(@totals, @least, first, @edges[first_edge])
  var leaf = @nodes.size / 2 + first_edge
  end_leaf = @nodes.size / 2 + last_edge
  while leaf < end_leaf {
    height = tallest_from(leaf, end_leaf)
    slide = slides.join(slide, @nodes[leaf >> height])
    leaf += 1 << height
  }

  slides.join(slide, slides.scan(@totals, @least, @edges[last_edge], last))
}
