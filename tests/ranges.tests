// Worked examples of asking for several ranges at once.

import ../corestretch { DepthRange, Hole, Rules, Sample, max_depth, max_grade }

const samples = [
  Sample { from: 0, to: 100, grade: 3000 },
  Sample { from: 100, to: 300, grade: 100 },
  Sample { from: 300, to: 400, grade: 2000 },
  Sample { from: 400, to: 600, grade: 9000 },
  Sample { from: 600, to: 700, grade: 1000 },
  Sample { from: 700, to: 900, grade: 0 },
  Sample { from: 900, to: 1000, grade: 4500 },
  Sample { from: 1050, to: 1150, grade: 2500 },
]

fn ranges_of(depths: [(Int, Int)]) -> List<DepthRange> {
  depths.map(((from, to)) => DepthRange { from, to })
}

// Returns the two depths, the average and the score of each stretch.
fn report(depths: [(Int, Int)], count: Size = 5) -> List<(Int, Int, Int, Int)> {
  stretches = Hole.new(samples, 500).best_few_among(ranges_of(depths), count)
  stretches.map(one => (one.from, one.to, one.average_grade, one.score))
}

test "the stretches of all the ranges come in one list, best first" {
  expect report([(0, 400), (600, 1200)]) == [
    (900, 1000, 4500, 400_000),
    (0, 400, 1300, 320_000),
    (1050, 1150, 2500, 200_000),
    (600, 700, 1000, 50_000),
  ]
}

test "ranges and their depths may be in any order, and the count is for them all" {
  expect report([(1200, 600), (400, 0)], count: 2)
    == [(900, 1000, 4500, 400_000), (0, 400, 1300, 320_000)]
  expect report([(1200, 600), (400, 0)], count: 0) == []
}

test "one range may reach past the hole" {
  expect report([(0, 5000)]) == [(0, 1000, 2870, 2_370_000), (1050, 1150, 2500, 200_000)]
}

test "no stretch crosses the depth where two ranges meet" {
  expect report([(0, 500), (500, 1000)])
    == [(500, 1000, 2900, 1_200_000), (0, 500, 2840, 1_170_000)]
}

test "a tie between ranges goes to the shorter, and then to the shallower" {
  expect report([(1050, 1150), (0, 80), (900, 950)])
    == [(900, 950, 4500, 200_000), (0, 80, 3000, 200_000), (1050, 1150, 2500, 200_000)]
  expect report([(500, 550), (400, 450)]) == [(400, 450, 9000, 425_000), (500, 550, 9000, 425_000)]
}

test "ranges with no rich rock give no stretch, and nor does an empty list" {
  expect report([(100, 300), (450, 450), (1000, 1050), (2000, 3000)]) == []
  expect report([]) == []
}

test "each range answers by the hole's rules" {
  hole = Hole.with_rules(samples, 500, Rules { least_length: 200, most_waste: 150, top_cut: 5000 })
  stretches = hole.best_few_among(ranges_of([(0, 250), (350, 650), (880, 1200)]), 5)
  expect stretches.map(one => (one.from, one.to, one.average_grade, one.score))
    == [(350, 650, 3833, 1_000_000), (0, 200, 1550, 210_000)]
  expect stretches.map(one => hole.uncut_average(one)) == [6500, 1550]
}

test "ranges that overlap aren't joined, and the poorer offers what's left of it" {
  expect report([(0, 500), (450, 1000)]) == [(450, 1000, 3455, 1_625_000), (0, 450, 2156, 745_000)]
}

test "under a least length, an overlap of one unit can leave too little of a range" {
  hole = Hole.with_rules(samples[2..5], 500, Rules { least_length: 200 })
  expect hole.best_few_among(ranges_of([(300, 500), (500, 700)]), 5).size == 2

  stretches = hole.best_few_among(ranges_of([(300, 501), (500, 700)]), 5)
  expect stretches.map(one => (one.from, one.to, one.average_grade, one.score))
    == [(300, 501, 5517, 1_008_500)]
}

test "a range that's repeated, or is inside another, adds nothing" {
  inner = each((0, 5000), (5000, 0), (0, 500), (350, 950), (1100, 5000))
  expect report([inner, (0, 5000)]) == report([(0, 5000)])
  expect report([(0, 5000), inner]) == report([(0, 5000)])
}

test "the largest depths, grades and count don't overflow" {
  hole = Hole.new([Sample { from: 0, to: max_depth, grade: max_grade }], 0)
  stretches = hole.best_few_among(ranges_of([(max_depth, 1), (0, max_depth - 1)]), 1 << 56)
  expect stretches.map(one => (one.from, one.to, one.score))
    == [(0, max_depth - 1, 9_223_372_028_264_841_218), (max_depth - 1, max_depth, max_grade)]
}
