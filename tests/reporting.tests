// The reporting rules: a least length, a limit on waste and a top cut.

import random
import ../corestretch { BadTopCut, Hole, Rules, max_depth, max_grade }
import ./drawn { Ground, Pieces, Small, any_rules, long_hole, scaled, short_hole }
import ./plain
import ./rows { hole_of, report, samples_of, uncut_averages }

// --- Worked examples ---

const thin_vein = [(0, 300, 100), (300, 340, 9000), (340, 700, 300)]

test "a thin vein takes in the best rock beside it to reach the least length" {
  rules = Rules { least_length: 200 }
  expect report(hole_of(thin_vein, rules)) == [(300, 500, 2040, 308_000)]
  expect report(hole_of(thin_vein, rules), to: 400) == [(200, 400, 1940, 288_000)]
  expect report(hole_of([(0, 300, 100), (300, 340, 9000), (340, 700, 100)], rules))
    == [(140, 340, 1880, 276_000)]
  expect report(hole_of([(0, 300, 100), (300, 340, 1300), (340, 700, 300)], rules)) == []
}

test "waste at a stretch's ends is limited too" {
  for (most_waste, expected) in [
    (100, (240, 440, 1980, 296_000)),
    (80, (220, 420, 1960, 292_000)),
  ] {
    expect report(hole_of(thin_vein, Rules { least_length: 200, most_waste })) == [expected]
  }

  expect report(hole_of(thin_vein, Rules { least_length: 200, most_waste: 79 })) == []
}

test "neighboring waste samples make one run, which may be exactly the limit" {
  rows = [(0, 100, 5000), (100, 250, 100), (250, 400, 200), (400, 500, 4000)]
  expect report(hole_of(rows, Rules { most_waste: 300 })) == [(0, 500, 1890, 695_000)]
  expect report(hole_of(rows, Rules { most_waste: 299 }))
    == [(0, 100, 5000, 450_000), (400, 500, 4000, 350_000)]
}

test "rock exactly at the cutoff isn't waste" {
  rows = [(0, 100, 5000), (100, 250, 100), (250, 260, 500), (260, 400, 200), (400, 500, 4000)]
  expect report(hole_of(rows, Rules { most_waste: 150 })) == [(0, 500, 1896, 698_000)]
}

test "at a cutoff of 0, no rock is waste" {
  (rows, rules) = ([(0, 100, 10), (100, 400, 0), (400, 500, 20)], Rules { most_waste: 0 })
  expect report(hole_of(rows, rules, cutoff: 0), 0, 500) == [(0, 500, 6, 3000)]
  expect report(hole_of(rows, rules, cutoff: 1), 0, 500)
    == [(400, 500, 20, 1900), (0, 100, 10, 900)]
}

test "no stretch crosses missing core or leaves the range to reach the least length" {
  hole = hole_of([(0, 200, 0), (200, 300, 6000), (301, 600, 400)], Rules { least_length: 200 })
  expect report(hole) == [(100, 300, 3000, 500_000)]
  expect report(hole, from: 150) == []
}

test "stretches may touch in a long run of waste, but never overlap" {
  rows = [(0, 50, 9000), (50, 350, 100), (350, 400, 8000)]
  expect report(hole_of(rows, Rules { least_length: 200, most_waste: 200 }))
    == [(0, 200, 2325, 365_000), (200, 400, 2075, 315_000)]
  expect report(hole_of(rows, Rules { least_length: 210, most_waste: 200 }))
    == [(0, 210, 2219, 361_000)]
}

test "a tie that pads a vein toward its neighbor can leave too little for that one" {
  rows = [(0, 50, 5000), (50, 300, 0), (300, 350, 9000), (350, 700, 0)]
  hole = hole_of(rows, Rules { least_length: 200, most_waste: 200 })
  expect report(hole) == [(150, 350, 2250, 350_000)]
  expect report(hole, from: 300) == [(300, 500, 2250, 350_000)]
  expect report(hole, to: 300) == [(0, 200, 1250, 150_000)]
}

test "a hole whose rules are all left out is the one that Hole.new builds" {
  samples = samples_of(thin_vein)
  (usual, unruled) = (Hole.new(samples, 500), hole_of(thin_vein, Rules { least_length: 0 }))
  expect report(unruled) == report(usual) and unruled.byte_size() == usual.byte_size()
}

test "a hole that's empty, or shorter than the least length, has no stretch" {
  expect report(hole_of([], Rules { most_waste: 0 }), to: max_depth) == []
  expect report(hole_of(thin_vein, Rules { least_length: each(701, max_depth) }), to: max_depth)
    == []
}

test "one nugget can't carry a stretch past a top cut" {
  hole = hole_of([(0, 50, 90_000), (50, 150, 1000), (200, 600, 5000)], Rules { top_cut: 30_000 })
  expect report(hole) == [(200, 600, 5000, 1_800_000), (0, 150, 10_667, 1_525_000)]
  expect uncut_averages(hole) == [5000, 30_667]
}

test "with no top cut, the uncut average is the average" {
  expect uncut_averages(hole_of(thin_vein, Rules {})) == [9000]
  expect uncut_averages(hole_of(thin_vein, Rules { least_length: 200 })) == [2040]
}

test "a top cut has to be above the cutoff" {
  expect hole_of(thin_vein, Rules { top_cut: 500 }) fails BadTopCut { top_cut: 500, cutoff: 500 }
  expect hole_of([(2, 2, 5)], Rules { top_cut: 0 }) fails BadTopCut { top_cut: 0, cutoff: 500 }
  expect report(hole_of(thin_vein, Rules { top_cut: 501 })) == [(300, 340, 501, 40)]
  expect "{BadTopCut { top_cut: 30, cutoff: 500 }}"
    == "the top cut of 30 isn't above the cutoff of 500"
}

test "all three rules at once" {
  rows = [
    (1000, 1100, 200),
    (1100, 1130, 120_000),
    (1130, 1400, 50),
    (1400, 1500, 2500),
    (1500, 1850, 150),
    (1850, 1900, 7000),
    (1900, 2100, 400),
    (2150, 2250, 9000),
  ]

  hole = hole_of(rows, Rules { least_length: 200, most_waste: 300, top_cut: 30_000 })
  expect report(hole) == [(1100, 1500, 2909, 963_500), (1850, 2050, 2050, 310_000)]
  expect uncut_averages(hole) == [9659, 2050]
}

test "the largest depths, grades and rules don't overflow" {
  (top_cut, score) = each((1, 4_294_967_295), (max_grade, 9_223_372_030_412_324_865))
  rules = Rules { least_length: max_depth, most_waste: 0, top_cut }
  hole = hole_of([(0, max_depth, max_grade)], rules, cutoff: 0)
  expect report(hole, to: max_depth) == [(0, max_depth, top_cut, score)]
  expect uncut_averages(hole, to: max_depth) == [max_grade]
}

// --- Random holes ---

test "every range of a short hole with rules agrees with the plain version" (
  pieces: Pieces,
  cutoff: Small,
  lengths: (Small, Small),
  most_waste: Small?,
  headroom: Small?,
) {
  top_cut = headroom.map(extra => cutoff + 1 + extra)
  rules = Rules { least_length: lengths.0 + lengths.1, most_waste, top_cut }
  samples = short_hole(pieces)
  hole = Hole.with_rules(samples, cutoff, rules)
  grades = plain.unit_grades(samples)
  for from in 0..=grades.size {
    for to in from..=grades.size + 1 {
      expected = plain.best_few(grades, cutoff, from, to, 9, rules)
      expect hole.best(from, to) == expected.first()
      expect hole.best_few(from, to, 9) == expected
    }
  }
}

test "long holes with rules agree with the plain version" (seed: u32, ground: Ground) {
  var rng = random.new(seed)
  var samples = long_hole(ground, rng.below(250), edit rng)
  rng.shuffle(edit samples)
  rules = any_rules(ground, edit rng)
  hole = Hole.with_rules(samples, ground.cutoff, rules)
  grades = plain.unit_grades(samples)
  for _ in 0..6 {
    to = rng.below(grades.size + 3)
    (from, count) = (rng.below(to + 1), rng.below(1 << rng.below(7)))
    expected = plain.best_few(grades, ground.cutoff, from, to, count + 1, rules)
    expect hole.best(to, from) == expected.first()
    expect hole.best_few(to, from, count) == expected.first_items(count)
    for one in expected {
      expect hole.uncut_average(one) == plain.uncut_average(grades, one)
    }
  }
}

test "a change to smaller units of depth finds the same rock under rules" (
  seed: u32,
  ground: Ground,
) {
  var rng = random.new(seed)
  samples = long_hole(ground, 128 + rng.below(3000), edit rng)
  rules = any_rules(ground, edit rng)
  bottom = samples[samples.size - 1].to
  scale = max_depth / bottom
  coarse = Hole.with_rules(samples, ground.cutoff, rules)
  fine = Hole.with_rules(scaled(samples, scale), ground.cutoff, Rules {
    ..rules,
    least_length: rules.least_length * scale,
    most_waste: rules.most_waste.map(most => most * scale),
  })

  to = rng.below(bottom + 1)
  from = rng.below(to + 1)
  found = fine.best_few(from * scale, to * scale, 20).map(one => {
    uncut = fine.uncut_average(one) else panic("the hole refuses its own stretch")
    (Int(one.from), Int(one.to), one.score, one.average_grade, uncut)
  })

  expect found == coarse.best_few(from, to, 20).map(one => {
    (
      one.from * scale,
      one.to * scale,
      one.score * scale,
      one.average_grade,
      coarse.uncut_average(one) else panic("the hole refuses its own stretch"),
    )
  })
}
