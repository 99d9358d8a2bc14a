import ../common/point { Narrow }

// There's a point at each unit of depth.
fn points_with(totals: [Int]) -> List<Narrow> {
  List.filled_by(totals.size, depth => Narrow.new(depth, totals[depth]))
}

fn ranked_ends(points: [Narrow], top: Depth, bottom: Depth) -> List<(Int, Int)>? {
  var ends = List<(Int, Int)>()
  ranked = try Ranking.of(points, 10)
  var cursor = ranked.near(top, bottom)
  while ranked.next(edit cursor) is some(found) { ends.push((found.from, found.to)) }

  ends
}

test "a ranking, worked by hand" {
  points = points_with([0, 4, 1, 3, 2, 9, 0, 1, 2, -5, -3, -9, -7])
  expect ranked_ends(points, 0, 12) == [(0, 5), (9, 10), (11, 12), (6, 8)]
  expect ranked_ends(points, 7, 10) == [(9, 10), (6, 8)]
}

test "equal stretches are ranked by depth, up to the most that a ranking holds" {
  points = points_with(List.filled_by(2 * max_stretches + 2, depth => depth % 2))
  expect ranked_ends(points, 0, 9999) is none
  expect ranked_ends(points[..2 * max_stretches], 0, 9999)
    == List.filled_by(max_stretches, i => (2 * i, 2 * i + 1))
}
