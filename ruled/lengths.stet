// A tree of slides, which finds the best stretch that has the least length between any two depths.
// It knows nothing of waste or missing core. Its nodes are laid out as in common/layout.stet.

import ../common/layout { tallest_from }
import ../corestretch { Depth, max_depth }
import ../picks/pick { Pick }
import ../proofs/trail { rise }
import ../rules { Interval }
import ./slide as slides { Length, Slide, Window, fits }
import ./totals { Totals }

// Neither end of the window passes more bends than this in one block.
const block_size = 16

internal type Lengths {
  pub readonly totals: Totals,
  pub readonly least: Length,
  // In block b, the window's top slides from edge b to edge b + 1.
  edges: List<u32>,
  nodes: List<Slide>,
}
  claim are_edges(@edges, @least) and @nodes.size == 2 * (@edges.size - 1)
  claim every i in 1..@nodes.size {
    is_built(@nodes, i, @edges, Window { core: @totals.core, length: @least })
  }

internal spec fn Lengths.window(self) -> Window { Window { core: @totals.core, length: @least } }

spec fn are_edges(edges: [u32], least: Int) -> Bool {
  edges.size > 0 and every j, deeper in edges {
    deeper + least <= max_depth and every i in 0..j { edges[i] < deeper }
  }
}

// Whether a node is right for its block, or joins its two children.
spec fn is_built(nodes: [Slide], i: Int, edges: [u32], window: Window) -> Bool {
  leaf_count = edges.size - 1
  1 <= i < nodes.size == 2 * leaf_count
    and nodes[i].is_safe(window.core)
    and if i < leaf_count {
      nodes[i].joins(nodes[2 * i], nodes[2 * i + 1])
    } else {
      nodes[i].is_right(window, edges[i - leaf_count], edges[i - leaf_count + 1])
    }
}

internal fn Lengths.new(take totals: Totals, least: Length) -> Lengths {
  spec window = Window { core: (old totals).core, length: least }
  claim result.window() == window

  edges = edges_of(totals, least)
  leaf_count = edges.size - 1
  var nodes = List.filled(2 * leaf_count, slides.scan(totals, least, 0, 0))
  for block in 0..leaf_count {
    nodes[leaf_count + block] = slides.scan(totals, least, edges[block], edges[block + 1])
  }

  for i in reverse 1..leaf_count {
    invariant every j in max(i, 1)..2 * leaf_count { is_built(nodes, j, edges, window) }

    nodes[i] = slides.join(nodes[2 * i], nodes[2 * i + 1], totals.core)
  }

  Lengths { totals, least, edges, nodes }
}

// Both ends count, since one may stay in a long sample while the other passes many short ones.
fn edges_of(totals: Totals, least: Length) -> List<u32> {
  claim are_edges(result, least)

  var edges: List<u32> = [0], top = 0
  while top < max_depth - least {
    decreases max_depth - top

    upper = totals.depth_of(totals.position_of(top) + block_size)
    lower = totals.depth_of(totals.position_of(top + least) + block_size)
    next = min(upper, min(lower, max_depth) - least)

    // This lets an importer see that the loop ends, without proving claims.
    if next <= top { never }
    top = next
    edges.push(u32(top))
  }

  edges.shrink_to_fit()
  edges
}

// A Slide takes 40 bytes.
internal fn Lengths.byte_size(self) -> Int {
  @totals.byte_size() + 4 * @edges.size + 40 * @nodes.size
}

// Whether the pick is the best in the range that's as long as the window, or is nothing because no
// such part scores above 0.
internal spec fn is_best_in(best: Pick, range: Interval, window: Window) -> Bool {
  (best == pick.nothing
      or (fits(best.depths(), range, window.length)
        and best.score == rise(window.core, best.depths()) > 0))
    and every part: Interval {
      if fits(part, range, window.length) { not best.loses_to(part, window.core) }
    }
}

// Returns the best stretch between two depths that has the least length, or else `pick.nothing`.
internal fn Lengths.best(self, top: Depth, bottom: Depth) -> Pick {
  claim is_best_in(result, Interval { from: top, to: bottom }, @window())

  if bottom - top < @least { return pick.nothing }
  pick.better(pick.nothing, @slide(top, bottom - @least).best)
}

// A long slide is a part of a block, some whole blocks, and a part of another.
fn Lengths.slide(self, first: Depth, last: Depth) -> Slide {
  proved require first <= last <= max_depth - @least
  claim result.is_right(@window(), first, last)

  first_edge = @edges.partition_point(edge => edge < first)
  last_edge = @edges.partition_point(edge => edge <= last) - 1
  if first_edge >= last_edge { return slides.scan(@totals, @least, first, last) }

  var slide = slides.scan(@totals, @least, first, @edges[first_edge])
  var leaf = @nodes.size / 2 + first_edge
  end_leaf = @nodes.size / 2 + last_edge
  while leaf < end_leaf {
    spec reached = @edges[leaf - @nodes.size / 2]

    invariant @nodes.size / 2 <= leaf <= end_leaf
    invariant slide.is_right(@window(), first, reached) and slide.is_safe(@totals.core)
    decreases end_leaf - leaf

    height = tallest_from(leaf, end_leaf)
    proof node_covers_its_leaves(@nodes, @edges, @window(), leaf >> height, height, leaf)
    spec (before, next) = (slide, @edges[leaf + (1 << height) - @nodes.size / 2])
    slide = slides.join(slide, @nodes[leaf >> height], @totals.core)
    proof slides.join_is_right(
      slide,
      before,
      @nodes[leaf >> height],
      @window(),
      first,
      reached,
      next,
    )
    leaf += 1 << height
  }

  slides.join(slide, slides.scan(@totals, @least, @edges[last_edge], last), @totals.core)
}

proof fn node_covers_its_leaves(
  nodes: [Slide],
  edges: [u32],
  window: Window,
  i: Int,
  height: Int,
  leaf: Int,
) {
  spec leaf_count = edges.size - 1

  require nodes.size == 2 * leaf_count,
    every j in 1..nodes.size { is_built(nodes, j, edges, window) }
  require 0 <= height,
    leaf == i * (1 << height),
    leaf_count <= leaf,
    leaf + (1 << height) <= nodes.size
  decreases height

  claim 1 <= i < nodes.size and nodes[i].is_safe(window.core)
  claim nodes[i].is_right(
    window,
    edges[leaf - leaf_count],
    edges[leaf + (1 << height) - leaf_count],
  )

  if height > 0 {
    spec half = 1 << (height - 1)
    spec block = leaf - leaf_count
    node_covers_its_leaves(nodes, edges, window, 2 * i, height - 1, leaf)
    node_covers_its_leaves(nodes, edges, window, 2 * i + 1, height - 1, leaf + half)
    slides.join_is_right(
      nodes[i],
      nodes[2 * i],
      nodes[2 * i + 1],
      window,
      edges[block],
      edges[block + half],
      edges[block + 2 * half],
    )
  }
}
