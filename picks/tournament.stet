// A tree that finds the best of any run of picks. Its nodes are laid out as in common/layout.stet,
// and each is the better of its two children.

import ../common/layout { tallest_from }
import ./pick { Pick, better }

pub type Tournament { nodes: List<Pick>, pub readonly picks: ProofOnly<List<Pick>> }
  claim @nodes.size == 2 * @picks.size
  claim every i in 1..@nodes.size { is_built(@nodes, i, @picks) }

spec fn is_built(nodes: [Pick], i: Int, picks: [Pick]) -> Bool {
  if not 1 <= i < nodes.size == 2 * picks.size { return false }
  if i >= picks.size { return nodes[i] == picks[i - picks.size] }
  nodes[i] == if nodes[2 * i + 1].is_better(nodes[2 * i]) { nodes[2 * i + 1] } else { nodes[2 * i] }
}

spec fn is_among(winner: Pick, picks: [Pick], start: Int, end: Int) -> Bool {
  any i, one in picks { start <= i < end and one == winner }
}

spec fn is_unbeaten(winner: Pick, picks: [Pick], start: Int, end: Int) -> Bool {
  every i, one in picks {
    if start <= i < end { not one.is_better(winner) }
  }
}

pub fn Tournament.new(picks: [Pick]) -> Tournament {
  claim result.picks == picks

  var nodes = List.filled(2 * picks.size, pick.nothing)
  for i, one in picks { nodes[picks.size + i] = one }
  for i in reverse 1..picks.size {
    invariant every j in max(i, 1)..2 * picks.size { is_built(nodes, j, picks) }

    nodes[i] = better(nodes[2 * i], nodes[2 * i + 1])
  }

  Tournament { nodes, picks: proof_only(picks) }
}

// A Pick takes 16 bytes.
pub fn Tournament.byte_size(self) -> Int { 16 * @nodes.size }

pub inline fn Tournament.at(self, index: Size) -> Pick {
  proved require index < @picks.size
  claim result == @picks[index]

  @nodes[@nodes.size / 2 + index]
}

// Returns the best of the picks in start..end, or else `pick.nothing`.
pub fn Tournament.best(self, start: Size, end: Size) -> Pick {
  proved require start <= @picks.size and end <= @picks.size
  claim result == pick.nothing or is_among(result, @picks, start, end)
  claim is_unbeaten(result, @picks, start, end)

  var winner = pick.nothing, leaf = @nodes.size / 2 + start
  end_leaf = @nodes.size / 2 + end
  while leaf < end_leaf {
    // The winner is the best of the leaves that have been passed.
    invariant winner == pick.nothing or is_among(winner, @picks, start, end)
    invariant is_unbeaten(winner, @picks, start, leaf - @picks.size)
    decreases end_leaf - leaf

    height = tallest_from(leaf, end_leaf)
    proof node_beats_its_leaves(@nodes, @picks, leaf >> height, height, leaf)
    winner = better(winner, @nodes[leaf >> height])
    leaf += 1 << height
  }

  winner
}

proof fn node_beats_its_leaves(nodes: [Pick], picks: [Pick], i: Int, height: Int, leaf: Int) {
  spec (start, end) = (leaf - picks.size, leaf + (1 << max(height, 0)) - picks.size)

  require nodes.size == 2 * picks.size, every j in 1..nodes.size { is_built(nodes, j, picks) }
  require 0 <= height, leaf == i * (1 << height), 0 <= start, end <= picks.size
  decreases height

  claim 1 <= i < nodes.size
  claim is_among(nodes[i], picks, start, end) and is_unbeaten(nodes[i], picks, start, end)

  if height > 0 {
    node_beats_its_leaves(nodes, picks, 2 * i, height - 1, leaf)
    node_beats_its_leaves(nodes, picks, 2 * i + 1, height - 1, leaf + (1 << (height - 1)))
  }
}
