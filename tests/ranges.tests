// Asking for several ranges at once.

import random
import ../corestretch { DepthRange, Hole, Rules, max_depth, max_grade }
import ./drawn { Ground, Pieces, Shallow, Small, any_rules, either_way, long_hole, short_hole }
import ./plain
import ./rows { hole_of, ranges_of, report_among, vein }

// --- Worked examples ---

const above_vein = [(0, 100, 3000), (100, 300, 100)]
const below_vein = [(700, 900, 0), (900, 1000, 4500), (1050, 1150, 2500)]
const layered = above_vein + vein + below_vein

test "the stretches of all the ranges come in one list, best first" {
  hole = hole_of(layered)
  expect report_among(hole, [(0, 400), (600, 1200)]) == [
    (900, 1000, 4500, 400_000),
    (0, 400, 1300, 320_000),
    (1050, 1150, 2500, 200_000),
    (600, 700, 1000, 50_000),
  ]
}

test "ranges and their depths may be in any order, and the count is for them all" {
  hole = hole_of(layered)
  expect report_among(hole, [(1200, 600), (400, 0)], count: 2)
    == [(900, 1000, 4500, 400_000), (0, 400, 1300, 320_000)]
  expect report_among(hole, [(1200, 600), (400, 0)], count: 0) == []
}

test "one range may reach past the hole" {
  hole = hole_of(layered)
  expect report_among(hole, [(0, 5000)])
    == [(0, 1000, 2870, 2_370_000), (1050, 1150, 2500, 200_000)]
}

test "no stretch crosses the depth where two ranges meet" {
  hole = hole_of(layered)
  expect report_among(hole, [(0, 500), (500, 1000)])
    == [(500, 1000, 2900, 1_200_000), (0, 500, 2840, 1_170_000)]
}

test "a tie between ranges goes to the shorter, and then to the shallower" {
  hole = hole_of(layered)
  expect report_among(hole, [(1050, 1150), (0, 80), (900, 950)])
    == [(900, 950, 4500, 200_000), (0, 80, 3000, 200_000), (1050, 1150, 2500, 200_000)]
  expect report_among(hole, [(500, 550), (400, 450)])
    == [(400, 450, 9000, 425_000), (500, 550, 9000, 425_000)]
}

test "ranges with no rich rock give no stretch, and nor does an empty list" {
  hole = hole_of(layered)
  expect report_among(hole, [(100, 300), (450, 450), (1000, 1050), (2000, 3000)]) == []
  expect report_among(hole, []) == []
}

test "each range answers by the hole's rules" {
  hole = hole_of(layered, Rules { least_length: 200, most_waste: 150, top_cut: 5000 })
  depths = [(0, 250), (350, 650), (880, 1200)]
  expect report_among(hole, depths) == [(350, 650, 3833, 1_000_000), (0, 200, 1550, 210_000)]
  expect hole.best_few_among(ranges_of(depths), 5).map(one => hole.uncut_average(one))
    == [6500, 1550]
}

test "ranges that overlap aren't joined, and the poorer offers what's left of it" {
  hole = hole_of(layered)
  expect report_among(hole, [(0, 500), (450, 1000)])
    == [(450, 1000, 3455, 1_625_000), (0, 450, 2156, 745_000)]
}

test "a range that overlaps two others can take rock from both" {
  expect report_among(hole_of(vein), [(300, 450), (420, 580), (550, 700)])
    == [(420, 580, 9000, 1_360_000), (300, 420, 3167, 320_000), (580, 700, 2333, 220_000)]
}

test "under a least length, an overlap of one unit can leave too little of a range" {
  hole = hole_of(vein, Rules { least_length: 200 })
  expect report_among(hole, [(300, 500), (500, 700)]).size == 2
  expect report_among(hole, [(300, 501), (500, 700)]) == [(300, 501, 5517, 1_008_500)]
}

test "a range that's repeated, or is inside another, adds nothing" {
  hole = hole_of(layered)
  inner = each((0, 5000), (5000, 0), (0, 500), (350, 950), (1100, 5000))
  expect report_among(hole, [inner, (0, 5000)]) == report_among(hole, [(0, 5000)])
  expect report_among(hole, [(0, 5000), inner]) == report_among(hole, [(0, 5000)])
}

test "the largest depths, grades and count don't overflow" {
  hole = hole_of([(0, max_depth, max_grade)], cutoff: 0)
  stretches = hole.best_few_among(ranges_of([(max_depth, 1), (0, max_depth - 1)]), 1 << 56)
  expect stretches.map(one => (one.from, one.to, one.score))
    == [(0, max_depth - 1, 9_223_372_028_264_841_218), (max_depth - 1, max_depth, max_grade)]
}

// --- Random holes ---

type ShortRanges = List<(Shallow, Shallow)> where it.size <= 6

test "any ranges of a short hole agree with the plain version" (
  pieces: Pieces,
  cutoff: Small,
  least_length: Small,
  most_waste: Small?,
  depths: ShortRanges,
) {
  samples = short_hole(pieces)
  ranges = depths.map(((from, to)) => DepthRange { from, to })
  for rules in [Rules {}, Rules { least_length, most_waste }] {
    expect Hole.with_rules(samples, cutoff, rules).best_few_among(ranges, 9)
      == plain.best_few_among(plain.unit_grades(samples), cutoff, ranges, 9, rules)
  }
}

test "any ranges of a long hole agree with the plain version, in any order" (
  seed: u32,
  ground: Ground,
  has_rules: Bool,
) {
  var rng = random.new(seed)
  samples = long_hole(ground, rng.below(250), edit rng)
  rules = if has_rules { any_rules(ground, edit rng) } else { Rules {} }
  hole = Hole.with_rules(samples, ground.cutoff, rules)
  grades = plain.unit_grades(samples)
  var ranges = List.filled_by(rng.below(20), _ => {
    top = rng.below(grades.size + 3)
    either_way(top, top + rng.below(1 << rng.below(8)), edit rng)
  })

  count = rng.below(40)
  expected = plain.best_few_among(grades, ground.cutoff, ranges, count, rules)
  expect hole.best_few_among(ranges, count) == expected
  rng.shuffle(edit ranges)
  expect hole.best_few_among(ranges, count) == expected
}

test "where pooling the ranges' own answers repeats no rock, the answer is that pool" (
  seed: u32,
  ground: Ground,
  has_rules: Bool,
  most_overlap: Small,
) {
  var rng = random.new(seed)
  samples = long_hole(ground, rng.below(1200), edit rng)
  rules = if has_rules { any_rules(ground, edit rng) } else { Rules {} }
  hole = Hole.with_rules(samples, ground.cutoff, rules)
  var ranges = List<DepthRange>(), bottom = 0
  for _ in 0..rng.below(30) {
    top = max(bottom - most_overlap + rng.below(6), 0)
    bottom = top + rng.below(1 << rng.below(10))
    ranges.push(either_way(top, bottom, edit rng))
  }

  rng.shuffle(edit ranges)
  var pool = ranges.flat_map(range => hole.best_few(range.from, range.to, 50))
  pool.sort_by(one => (-one.score, one.length, one.from))
  for place, one in pool.first_items(50) {
    if pool[..place].any(other => other.from < one.to and one.from < other.to) {
      expect most_overlap > 0
      return
    }

    expect hole.best_few_among(ranges, place + 1) == pool[..place + 1]
  }

  expect hole.best_few_among(ranges, 50) == pool.first_items(50)
}
