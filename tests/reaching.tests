// Worked examples of ranges that reach past the depths that a sample may have.

import ../corestretch { DepthRange, Hole, Rules, Sample, Stretch }

const vein = [
  Sample { from: 300, to: 400, grade: 2000 },
  Sample { from: 400, to: 600, grade: 9000 },
  Sample { from: 600, to: 700, grade: 1000 },
]

// Returns the two depths, the average and the score of each stretch.
fn figures(stretches: [Stretch]) -> List<(Int, Int, Int, Int)> {
  stretches.map(one => (one.from, one.to, one.average_grade, one.score))
}

// Returns the figures of the best five, which all three queries have to agree on.
fn report(hole: Hole, from: Int, to: Int) -> List<(Int, Int, Int, Int)> {
  stretches = hole.best_few(from, to, 5)
  expect hole.best(from, to) == stretches.first()
  expect hole.best_few_among([DepthRange { from, to }], 5) == stretches
  figures(stretches)
}

test "a range may reach above the top of the hole" {
  hole = Hole.new(vein, 500)
  expect report(hole, -400, 600) == [(300, 600, 6667, 1_850_000)]
  expect report(hole, -400, -1) == []

  ruled = Hole.with_rules(vein, 500, Rules { least_length: 200, top_cut: 5000 })
  (from, to) = each((600, -400), (-400, 600))
  expect report(ruled, from, to) == [(300, 600, 4000, 1_050_000)]
  expect ruled.best_few(from, to, 5).map(one => ruled.uncut_average(one)) == [6667]
}

test "depths above the hole don't count toward the least length" {
  samples = [Sample { from: 0, to: 50, grade: 5000 }, Sample { from: 50, to: 300, grade: 0 }]
  hole = Hole.with_rules(samples, 500, Rules { least_length: 200, top_cut: 3000 })
  expect report(hole, -150, 100) == []
  expect report(hole, -150, 200) == [(0, 200, 750, 50_000)]
}

test "a range may reach beyond the greatest depth" {
  expect report(Hole.new(vein, 500), Int.min_value(), Int.max_value())
    == [(300, 700, 5250, 1_900_000)]

  deepest = Hole.new([Sample { from: 4_294_967_195, to: 4_294_967_295, grade: 1500 }], 500)
  expect report(deepest, 4_294_967_000, 4_294_967_296)
    == [(4_294_967_195, 4_294_967_295, 1500, 100_000)]
}

test "several ranges may reach past both ends" {
  ranges = [(-400, 400), (600, 5_000_000_000)].map(((from, to)) => DepthRange { from, to })
  expect figures(Hole.new(vein, 500).best_few_among(ranges, 5))
    == [(300, 400, 2000, 150_000), (600, 700, 1000, 50_000)]
}
