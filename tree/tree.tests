import random
import ../common/point { Narrow, Wide }

// Returns the ends of the best stretch between two depths, where each unit of depth has a point.
fn best_ends<P: Point>(tree: Tree<P>, from: Int, to: Int) -> (Int, Int)? {
  found = try tree.best(try tree.range_between(from, to))
  (found.first.point.depth(), found.last.point.depth())
}

fn plain_ends(totals: [Int], from: Int, to: Int) -> (Int, Int)? {
  var ends: (Int, Int)? = none, best = (0, 0), start = from
  for end in from..=to {
    if totals[end] <= totals[start] { start = end }
    rank = (totals[end] - totals[start], start - end)
    if rank > best { (ends, best) = ((start, end), rank) }
  }

  ends
}

// The totals take only a few values, so stretches that are blocks apart often tie.
test "ranges that end at the edges of blocks agree with a scan, for each shape of tree" {
  var rng = random.new(1)
  for block_count in 1..=9 {
    for spare in [-1, 0, 1] {
      totals = List.filled_by(block_size * block_count + spare, _ => rng.below(12))
      narrow = Tree.new(List.filled_by(totals.size, i => Narrow.new(i, totals[i])))
      wide = Tree.new(List.filled_by(totals.size, i => Wide.new(i, totals[i])))
      edges = List.filled_by(totals.size, i => i).filter(depth => (depth + 1) % block_size <= 2)
      for i, to in edges {
        for from in edges[..i] {
          expected = plain_ends(totals, from, to)
          expect best_ends(narrow, from, to) == expected and best_ends(wide, from, to) == expected
        }
      }
    }
  }
}

test "a range is clipped between the points on each side of its ends" {
  size = each(2, 31, 32, 33, 64, 65, 100)
  tree = Tree.new(List.filled_by(size, i => Narrow.new(3 * i, 6 * i)))
  for depth in 0..3 * (size - 1) {
    Range { first, last } = tree.range_between(depth, depth + 1) else panic("it's in the hole")
    expect (first.position, first.point.total()) == (depth / 3, 2 * depth)
    expect (last.position, last.point.total()) == (depth / 3 + 1, 2 * depth + 2)
  }
}
