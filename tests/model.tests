import random
import ../corestretch { DepthRange, Hole, Rules, Sample, Stretch, max_depth }
import ./drawn {
  Ground, Pieces, Shallow, Small, any_rules, either_way, long_hole, scaled, short_hole,
}
import ./plain

test "every range of a short hole agrees with the plain version" (pieces: Pieces, cutoff: Small) {
  samples = short_hole(pieces)
  hole = Hole.new(samples, cutoff)
  grades = plain.unit_grades(samples)
  for from in 0..=grades.size {
    for to in from..=grades.size + 1 {
      expected = plain.best(grades, cutoff, from, to)
      expect hole.best(from, to) == expected
      expect plain.best_in_one_pass(grades, cutoff, from, to) == expected
      expect hole.best_few(from, to, 9) == plain.best_few(grades, cutoff, from, to, 9)
    }
  }
}

test "samples are refused exactly when one has no length or two overlap" (
  rows: List<(Small, Small)>,
) {
  samples = rows.map(((from, to)) => Sample { from, to, grade: 1 })
  is_sound = every i, one in samples {
    one.from < one.to
      and every other in samples[..i] { other.to <= one.from or one.to <= other.from }
  }

  if is_sound {
    expect Hole.new(samples, 0).best(0, 4) == plain.best(plain.unit_grades(samples), 0, 0, 4)
  } else {
    expect Hole.new(samples, 0) fails _
  }
}

test "long holes agree with the plain version" (seed: u32, ground: Ground) {
  var rng = random.new(seed)
  samples = long_hole(ground, rng.below(1200), edit rng)
  hole = Hole.new(samples, ground.cutoff)
  grades = plain.unit_grades(samples)
  for _ in 0..40 {
    to = rng.below(grades.size + 3)
    from = rng.below(to + 1)
    expect hole.best(from, to) == plain.best_in_one_pass(grades, ground.cutoff, from, to)
    count = rng.below(8)
    expect hole.best_few(from, to, count) == plain.best_few(grades, ground.cutoff, from, to, count)
  }
}

// This asks nothing about which stretch is best, so it doesn't share a mistake in that rule.
test "no rock is invented, counted twice or left out" (seed: u32, ground: Ground) {
  var rng = random.new(seed)
  var samples = long_hole(ground, rng.below(1200), edit rng)
  var grades = plain.unit_grades(samples)
  to = rng.below(grades.size + 1)
  from = rng.below(to + 1)
  rng.shuffle(edit samples)
  for stretch in Hole.new(samples, ground.cutoff).best_few(from, to, samples.size) {
    expect from <= stretch.from and stretch.to <= to
    var metal = 0
    for depth in stretch.from..stretch.to {
      metal += grades[depth] else panic("the core at {depth} is missing, or was already reported")
      grades[depth] = none
    }

    expect stretch.length == stretch.to - stretch.from
    expect stretch.score == metal - ground.cutoff * stretch.length
    expect 2 * (stretch.average_grade * stretch.length - metal).abs() <= stretch.length
  }

  expect grades[from..to].all(left => not (left is some(grade) and grade > ground.cutoff))
}

test "ranges that end near every 32nd sample agree with the plain version" {
  var rng = random.new(1)
  for block_count in 1..=9 {
    for spare in [-2, -1, 0] {
      count = 32 * block_count + spare
      samples = List.filled_by(count, i => Sample { from: i, to: i + 1, grade: rng.below(3) })
      hole = Hole.new(samples, 1)
      grades = plain.unit_grades(samples)
      edges = List.filled_by(count + 1, i => i).filter(depth => (depth + 1) % 32 <= 2)
      for i, to in edges {
        for from in edges[..i] {
          expect hole.best(from, to) == plain.best_in_one_pass(grades, 1, from, to)
        }
      }
    }
  }
}

// The plain version can't reach the deepest holes, whose points are packed at the greatest widths.
test "a change to smaller units of depth finds the same rock" (seed: u32, ground: Ground) {
  var rng = random.new(seed)
  samples = long_hole(ground, 1 + rng.below(600), edit rng)
  bottom = samples[samples.size - 1].to
  scale = max_depth / bottom
  to = rng.below(bottom + 1)
  from = rng.below(to + 1)

  found = Hole.new(scaled(samples, scale), ground.cutoff).best_few(from * scale, to * scale, 5)
  expected = plain.best_few(plain.unit_grades(samples), ground.cutoff, from, to, 5)
  expect found == expected.map(stretch => Stretch {
    from: stretch.from * scale,
    to: stretch.to * scale,
    length: stretch.length * scale,
    average_grade: stretch.average_grade,
    score: stretch.score * scale,
  })
}

// Holes this long have too many points or stretches to rank, so the tree answers by itself.
test "very long holes agree with the plain version" {
  ground = each(Ground.all)
  var rng = random.new(Int(ground))
  samples = long_hole(ground, 9000, edit rng)
  hole = Hole.new(samples, ground.cutoff)
  grades = plain.unit_grades(samples)
  for _ in 0..60 {
    from = rng.below(grades.size)
    to = from + rng.below(1 << rng.below(16))
    expect hole.best(from, to) == plain.best_in_one_pass(grades, ground.cutoff, from, to)
    expect hole.best_few(from, to, 5) == plain.best_few(grades, ground.cutoff, from, to, 5)
  }
}

test "every range of a short hole with rules agrees with the plain version" (
  pieces: Pieces,
  cutoff: Small,
  lengths: (Small, Small),
  most_waste: Small?,
  headroom: Small?,
) {
  top_cut = headroom.map(extra => cutoff + 1 + extra)
  rules = Rules { least_length: lengths.0 + lengths.1, most_waste, top_cut }
  samples = short_hole(pieces)
  hole = Hole.with_rules(samples, cutoff, rules)
  grades = plain.unit_grades(samples)
  for from in 0..=grades.size {
    for to in from..=grades.size + 1 {
      expected = plain.best_few(grades, cutoff, from, to, 9, rules)
      expect hole.best(from, to) == expected.first()
      expect hole.best_few(from, to, 9) == expected
    }
  }
}

test "any two depths of a short hole get their real average, or are refused" (
  pieces: Pieces,
  cutoff: Small,
  least_length: Small,
  most_waste: Small?,
  headroom: Small?,
  figures: Stretch,
) {
  samples = short_hole(pieces)
  grades = plain.unit_grades(samples)
  top_cut = headroom.map(extra => cutoff + 1 + extra)
  for rules in [Rules {}, Rules { least_length, most_waste, top_cut }] {
    hole = Hole.with_rules(samples, cutoff, rules)
    for from in 0..=grades.size + 1 {
      for to in 0..=grades.size + 1 {
        stretch = Stretch { ..figures, from, to }
        if plain.could_report(grades, cutoff, stretch, rules) {
          expect hole.uncut_average(stretch) == plain.uncut_average(grades, stretch)
        } else {
          expect hole.uncut_average(stretch) is none
        }
      }
    }
  }
}

test "long holes with rules agree with the plain version" (seed: u32, ground: Ground) {
  var rng = random.new(seed)
  var samples = long_hole(ground, rng.below(250), edit rng)
  rng.shuffle(edit samples)
  rules = any_rules(ground, edit rng)
  hole = Hole.with_rules(samples, ground.cutoff, rules)
  grades = plain.unit_grades(samples)
  for _ in 0..6 {
    to = rng.below(grades.size + 3)
    (from, count) = (rng.below(to + 1), rng.below(1 << rng.below(7)))
    expected = plain.best_few(grades, ground.cutoff, from, to, count + 1, rules)
    expect hole.best(to, from) == expected.first()
    expect hole.best_few(to, from, count) == expected.first_items(count)
    for one in expected {
      expect hole.uncut_average(one) == plain.uncut_average(grades, one)
    }
  }
}

test "a long hole answers for its own stretches, and gives no wrong average for another's" (
  seed: u32,
  ground: Ground,
  has_rules: Bool,
) {
  var rng = random.new(seed)
  samples = long_hole(ground, rng.below(1 << rng.below(14)), edit rng)
  grades = plain.unit_grades(samples)
  rules = if has_rules { any_rules(ground, edit rng) } else { Rules {} }
  hole = Hole.with_rules(samples, ground.cutoff, rules)
  ranges = List.filled_by(5, _ => {
    either_way(rng.below(grades.size + 1), rng.below(grades.size + 1), edit rng)
  })

  for own in hole.best_few_among(ranges, 40) {
    expect hole.uncut_average(own) == plain.uncut_average(grades, own)
  }

  other_samples = if rng.chance(0.5) { samples } else { long_hole(ground, samples.size, edit rng) }
  other = Hole.with_rules(other_samples, ground.cutoff, any_rules(ground, edit rng))
  for foreign in other.best_few_among(ranges, 40) {
    if hole.uncut_average(foreign) is some(average) {
      expect average == plain.uncut_average(grades, foreign)
    }
  }
}

test "a change to smaller units of depth finds the same rock under rules" (
  seed: u32,
  ground: Ground,
) {
  var rng = random.new(seed)
  samples = long_hole(ground, 128 + rng.below(3000), edit rng)
  rules = any_rules(ground, edit rng)
  bottom = samples[samples.size - 1].to
  scale = max_depth / bottom
  coarse = Hole.with_rules(samples, ground.cutoff, rules)
  fine = Hole.with_rules(scaled(samples, scale), ground.cutoff, Rules {
    ..rules,
    least_length: rules.least_length * scale,
    most_waste: rules.most_waste.map(most => most * scale),
  })

  to = rng.below(bottom + 1)
  from = rng.below(to + 1)
  found = fine.best_few(from * scale, to * scale, 20).map(one => {
    uncut = fine.uncut_average(one) else panic("the hole refuses its own stretch")
    (Int(one.from), Int(one.to), one.score, one.average_grade, uncut)
  })

  expect found == coarse.best_few(from, to, 20).map(one => {
    (
      one.from * scale,
      one.to * scale,
      one.score * scale,
      one.average_grade,
      coarse.uncut_average(one) else panic("the hole refuses its own stretch"),
    )
  })
}

type ShortRanges = List<(Shallow, Shallow)> where it.size <= 6

test "any ranges of a short hole agree with the plain version" (
  pieces: Pieces,
  cutoff: Small,
  least_length: Small,
  most_waste: Small?,
  depths: ShortRanges,
) {
  samples = short_hole(pieces)
  ranges = depths.map(((from, to)) => DepthRange { from, to })
  for rules in [Rules {}, Rules { least_length, most_waste }] {
    expect Hole.with_rules(samples, cutoff, rules).best_few_among(ranges, 9)
      == plain.best_few_among(plain.unit_grades(samples), cutoff, ranges, 9, rules)
  }
}

// A range's end is near one of these: the extremes of an Int, or where 32 bits would wrap.
const landmarks = [Int.min_value(), -(1 << 32), -12, max_depth - 12, Int.max_value() - 24]

type Landmark = Int where 0 <= it < landmarks.size
type FarRanges = List<(Landmark, Shallow, Landmark, Shallow)> where it.size <= 6

test "ranges that reach past a hole at either limit of depth agree with the plain version" (
  pieces: Pieces,
  cutoff: Small,
  least_length: Small,
  most_waste: Small?,
  ends: FarRanges,
) {
  shallow = short_hole(pieces)
  grades = plain.unit_grades(shallow)
  ranges = ends.map(((i, a, j, b)) => DepthRange { from: landmarks[i] + a, to: landmarks[j] + b })
  for shift in [0, max_depth - grades.size] {
    samples = shallow.map(one => Sample { ..one, from: one.from + shift, to: one.to + shift })

    // The plain version can't reach so deep, so it's asked about the hole before it was moved.
    unmoved = ranges.map(range => {
      DepthRange { from: range.from.saturating_sub(shift), to: range.to.saturating_sub(shift) }
    })

    for rules in [Rules {}, Rules { least_length, most_waste }] {
      hole = Hole.with_rules(samples, cutoff, rules)
      expect hole.best_few_among(ranges, 9)
        == moved(plain.best_few_among(grades, cutoff, unmoved, 9, rules), shift)
      for i, range in ranges {
        expected = moved(plain.best_few_among(grades, cutoff, [unmoved[i]], 9, rules), shift)
        expect hole.best(range.from, range.to) == expected.first()
        expect hole.best_few(range.from, range.to, 9) == expected
      }
    }
  }
}

fn moved(stretches: [Stretch], shift: Int) -> List<Stretch> {
  stretches.map(one => Stretch { ..one, from: one.from + shift, to: one.to + shift })
}

test "any ranges of a long hole agree with the plain version, in any order" (
  seed: u32,
  ground: Ground,
  has_rules: Bool,
) {
  var rng = random.new(seed)
  samples = long_hole(ground, rng.below(250), edit rng)
  rules = if has_rules { any_rules(ground, edit rng) } else { Rules {} }
  hole = Hole.with_rules(samples, ground.cutoff, rules)
  grades = plain.unit_grades(samples)
  var ranges = List.filled_by(rng.below(20), _ => {
    top = rng.below(grades.size + 3)
    either_way(top, top + rng.below(1 << rng.below(8)), edit rng)
  })

  count = rng.below(40)
  expected = plain.best_few_among(grades, ground.cutoff, ranges, count, rules)
  expect hole.best_few_among(ranges, count) == expected
  rng.shuffle(edit ranges)
  expect hole.best_few_among(ranges, count) == expected
}

test "where pooling the ranges' own answers repeats no rock, the answer is that pool" (
  seed: u32,
  ground: Ground,
  has_rules: Bool,
  most_overlap: Small,
) {
  var rng = random.new(seed)
  samples = long_hole(ground, rng.below(1200), edit rng)
  rules = if has_rules { any_rules(ground, edit rng) } else { Rules {} }
  hole = Hole.with_rules(samples, ground.cutoff, rules)
  var ranges = List<DepthRange>(), bottom = 0
  for _ in 0..rng.below(30) {
    top = max(bottom - most_overlap + rng.below(6), 0)
    bottom = top + rng.below(1 << rng.below(10))
    ranges.push(either_way(top, bottom, edit rng))
  }

  rng.shuffle(edit ranges)
  var pool = ranges.flat_map(range => hole.best_few(range.from, range.to, 50))
  pool.sort_by(one => (-one.score, one.length, one.from))
  for place, one in pool.first_items(50) {
    if pool[..place].any(other => other.from < one.to and one.from < other.to) {
      expect most_overlap > 0
      return
    }

    expect hole.best_few_among(ranges, place + 1) == pool[..place + 1]
  }

  expect hole.best_few_among(ranges, 50) == pool.first_items(50)
}
