// The best stretch and the best few, in one range of a hole with no rules.

import random
import ../corestretch { Hole, Rules, Sample, Stretch, max_depth, max_grade }
import ./drawn { Ground, Pieces, Small, long_hole, scaled, short_hole }
import ./plain
import ./rows { hole_of, report, report_among }

// --- Worked examples ---

fn ends(stretch: Stretch?) -> (Int, Int)? { stretch.map(found => (found.from, found.to)) }

test "a stretch takes in poor rock only if the rock beyond more than pays for it" {
  expect ends(hole_of([(0, 2, 20), (2, 3, 1), (3, 4, 20)], cutoff: 10).best(0, 4)) == (0, 4)
  expect ends(hole_of([(0, 2, 20), (2, 3, 0), (3, 4, 20)], cutoff: 10).best(0, 4)) == (0, 2)
}

test "the average is weighted by length" {
  expect hole_of([(0, 8, 20), (8, 9, 0), (9, 10, 90)], cutoff: 10).best(0, 10)
    == Stretch { from: 0, to: 10, length: 10, average_grade: 25, score: 150 }
}

test "the average is rounded to the nearest, with halves going up" {
  hole = hole_of([(0, 2, 11), (2, 4, 12)], cutoff: 10)
  expect [3, 4].map(to => hole.best(0, to)?.average_grade) == [11, 12]
}

test "a tie goes to the shorter stretch, and then to the shallower" {
  hole = hole_of(
    [(0, 4, 11), (4, 9, 0), (9, 10, 12), (10, 11, 12), (11, 20, 0), (20, 22, 12)],
    cutoff: 10,
  )
  expect ends(hole.best(0, 22)) == (9, 11)
}

test "a tie counts only the length that's inside the range" {
  hole = hole_of([(0, 4, 11), (4, 9, 0), (9, 50, 12)], cutoff: 10)
  expect ends(hole.best(0, 11)) == (9, 11)
}

test "a tie is settled in the same way between stretches that are blocks apart" {
  for shorter in 0..256 by 8 {
    for longer in 4..256 by 8 {
      rows = List.filled_by(256, i => {
        (i, i + 1, if i == shorter { 12 } else if longer <= i < longer + 2 { 11 } else { 0 })
      })

      expect ends(hole_of(rows, cutoff: 10).best(0, 256)) == (shorter, shorter + 1)
    }
  }
}

test "rock at the cutoff is left off both ends" {
  expect ends(hole_of([(0, 1, 10), (1, 2, 11), (2, 3, 10)], cutoff: 10).best(0, 3)) == (1, 2)
}

test "no stretch crosses missing core, however rich both sides are" {
  hole = hole_of([(0, 5, max_grade), (6, 12, max_grade)], cutoff: each(0, 10))
  expect ends(hole.best(0, 12)) == (6, 12)
  expect ends(hole.best(0, 11)) == (0, 5)
  expect hole.best(5, 6) is none
}

test "a range may clip samples, be given deepest first, or reach past the hole" {
  hole = hole_of([(100, 200, 30), (200, 300, 50)], cutoff: 10)
  expect hole.best(170, 210)
    == Stretch { from: 170, to: 210, length: 40, average_grade: 35, score: 1000 }
  expect ends(hole.best(130, 120)) == (120, 130)
  expect ends(hole.best(0, max_depth)) == (100, 300)
}

test "there's no stretch where there's no rock above the cutoff" {
  hole = hole_of([(5, 6, 10), (6, 7, 3), (7, 9, 20)], cutoff: 10)
  for (from, to) in [(0, 7), (0, 5), (8, 8), (9, 99)] { expect hole.best(from, to) is none }
  expect hole_of([], cutoff: 10).best(0, 99) is none
}

test "the best few come best first, with the same rule for ties" {
  hole = hole_of([(0, 4, 11), (5, 7, 12), (7, 20, 0), (20, 21, 90), (22, 24, 12)], cutoff: 10)
  all = [(20, 21), (5, 7), (22, 24), (0, 4)]
  for count in 0..=6 {
    found = hole.best_few(24, 0, count)
    expect found.filter_map(stretch => ends(stretch)) == all.first_items(count)
  }

  expect hole.best_few(0, 24, 1 << 56).size == 4
  expect hole.best_few(7, 20, 3) == [] and hole.best_few(30, 40, 3) == []
}

test "the largest depths and grades don't overflow" {
  expect hole_of([(0, max_depth, max_grade)], cutoff: 0).best(0, max_depth) == Stretch {
    from: 0,
    to: max_depth,
    length: max_depth,
    average_grade: max_grade,
    score: max_depth * max_grade,
  }

  expect hole_of([(0, max_depth, 0)], cutoff: max_grade).best(1, max_depth) is none

  split = hole_of([(0, max_depth - 2, max_grade), (max_depth - 1, max_depth, max_grade)], cutoff: 0)
  expect ends(split.best(1, max_depth)) == (1, max_depth - 2)
  expect ends(split.best(max_depth - 2, max_depth)) == (max_depth - 1, max_depth)
}

// Up to 32 stretches come from a small hole's ranking, and more from its tree.
test "equal stretches come in order of depth, however many are asked for" {
  rows = List.filled_by(40, i => (200 * i, 200 * i + 100, 1000))
  whole = List.filled_by(39, i => (200 * i + 200, 200 * i + 300, 1000, 50_000))
  hole = hole_of(rows)
  expect report(hole, 50, 8000, count: 32) == whole[..32]
  expect report(hole, 50, 8000, count: 33) == whole[..33]
  expect report(hole, 50, 8000, count: 40) == whole + [(50, 100, 1000, 25_000)]
  expect report(hole_of(rows, Rules { least_length: 100 }), 50, 8000, count: 40) == whole
}

test "a stretch may cross the depth of 2^24, where points become wide" {
  hole = hole_of([
    (16_777_300, 16_777_400, 3000),
    (16_777_000, 16_777_200, 1000),
    (16_777_200, 16_777_300, 0),
  ])

  expect report(hole, 0, 20_000_000) == [(16_777_000, 16_777_400, 1250, 300_000)]
  expect report_among(hole, [(16_777_216, 20_000_000), (-1, 16_777_216)])
    == [(16_777_300, 16_777_400, 3000, 250_000), (16_777_000, 16_777_200, 1000, 100_000)]
}

// --- Random holes ---

test "every range of a short hole agrees with the plain version" (pieces: Pieces, cutoff: Small) {
  samples = short_hole(pieces)
  hole = Hole.new(samples, cutoff)
  grades = plain.unit_grades(samples)
  for from in 0..=grades.size {
    for to in from..=grades.size + 1 {
      expected = plain.best(grades, cutoff, from, to)
      expect hole.best(from, to) == expected
      expect plain.best_in_one_pass(grades, cutoff, from, to) == expected
      expect hole.best_few(from, to, 9) == plain.best_few(grades, cutoff, from, to, 9)
    }
  }
}

test "long holes agree with the plain version" (seed: u32, ground: Ground) {
  var rng = random.new(seed)
  samples = long_hole(ground, rng.below(1200), edit rng)
  hole = Hole.new(samples, ground.cutoff)
  grades = plain.unit_grades(samples)
  for _ in 0..40 {
    to = rng.below(grades.size + 3)
    from = rng.below(to + 1)
    expect hole.best(from, to) == plain.best_in_one_pass(grades, ground.cutoff, from, to)
    count = rng.below(8)
    expect hole.best_few(from, to, count) == plain.best_few(grades, ground.cutoff, from, to, count)
  }
}

// Holes this long have too many points or stretches to rank, so the tree answers by itself.
test "very long holes agree with the plain version" {
  ground = each(Ground.all)
  var rng = random.new(Int(ground))
  samples = long_hole(ground, 9000, edit rng)
  hole = Hole.new(samples, ground.cutoff)
  grades = plain.unit_grades(samples)
  for _ in 0..60 {
    from = rng.below(grades.size)
    to = from + rng.below(1 << rng.below(16))
    expect hole.best(from, to) == plain.best_in_one_pass(grades, ground.cutoff, from, to)
    expect hole.best_few(from, to, 5) == plain.best_few(grades, ground.cutoff, from, to, 5)
  }
}

test "ranges that end near every 32nd sample agree with the plain version" {
  var rng = random.new(1)
  for block_count in 1..=9 {
    for spare in [-2, -1, 0] {
      count = 32 * block_count + spare
      samples = List.filled_by(count, i => Sample { from: i, to: i + 1, grade: rng.below(3) })
      hole = Hole.new(samples, 1)
      grades = plain.unit_grades(samples)
      edges = List.filled_by(count + 1, i => i).filter(depth => (depth + 1) % 32 <= 2)
      for i, to in edges {
        for from in edges[..i] {
          expect hole.best(from, to) == plain.best_in_one_pass(grades, 1, from, to)
        }
      }
    }
  }
}

// This asks nothing about which stretch is best, so it doesn't share a mistake in that rule.
test "no rock is invented, counted twice or left out" (seed: u32, ground: Ground) {
  var rng = random.new(seed)
  var samples = long_hole(ground, rng.below(1200), edit rng)
  var grades = plain.unit_grades(samples)
  to = rng.below(grades.size + 1)
  from = rng.below(to + 1)
  rng.shuffle(edit samples)
  for stretch in Hole.new(samples, ground.cutoff).best_few(from, to, samples.size) {
    expect from <= stretch.from and stretch.to <= to
    var metal = 0
    for depth in stretch.from..stretch.to {
      metal += grades[depth] else panic("the core at {depth} is missing, or was already reported")
      grades[depth] = none
    }

    expect stretch.length == stretch.to - stretch.from
    expect stretch.score == metal - ground.cutoff * stretch.length
    expect 2 * (stretch.average_grade * stretch.length - metal).abs() <= stretch.length
  }

  expect grades[from..to].all(left => not (left is some(grade) and grade > ground.cutoff))
}

// The plain version can't reach the deepest holes, whose points are packed at the greatest widths.
test "a change to smaller units of depth finds the same rock" (seed: u32, ground: Ground) {
  var rng = random.new(seed)
  samples = long_hole(ground, 1 + rng.below(600), edit rng)
  bottom = samples[samples.size - 1].to
  scale = max_depth / bottom
  to = rng.below(bottom + 1)
  from = rng.below(to + 1)

  found = Hole.new(scaled(samples, scale), ground.cutoff).best_few(from * scale, to * scale, 5)
  expected = plain.best_few(plain.unit_grades(samples), ground.cutoff, from, to, 5)
  expect found == expected.map(stretch => Stretch {
    from: stretch.from * scale,
    to: stretch.to * scale,
    length: stretch.length * scale,
    average_grade: stretch.average_grade,
    score: stretch.score * scale,
  })
}
