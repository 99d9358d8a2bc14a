// A tree that finds the best of any run of picks. Its nodes are laid out as in tree/tree.stet, and
// each is the better of its two children.

import ../tree/tree { tallest_from }
import ./pick { Pick, better }

internal type Tournament { nodes: List<Pick> }

internal fn Tournament.new(picks: [Pick]) -> Tournament {
  var nodes = List.filled(2 * picks.size, pick.nothing)
  for i, one in picks { nodes[picks.size + i] = one }
  for i in reverse 1..picks.size { nodes[i] = better(nodes[2 * i], nodes[2 * i + 1]) }

  Tournament { nodes }
}

// A Pick takes 16 bytes.
internal fn Tournament.byte_size(self) -> Int { 16 * @nodes.size }

internal inline fn Tournament.at(self, index: Size) -> Pick { @nodes[@nodes.size / 2 + index] }

// Returns the best of the picks in start..end, or else `pick.nothing`.
internal fn Tournament.best(self, start: Size, end: Size) -> Pick {
  var winner = pick.nothing, leaf = @nodes.size / 2 + start
  end_leaf = @nodes.size / 2 + end
  while leaf < end_leaf {
    height = tallest_from(leaf, end_leaf)
    winner = better(winner, @nodes[leaf >> height])
    leaf += 1 << height
  }

  winner
}
