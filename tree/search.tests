import random
import ../common/point { Narrow, Wide }
import ../tests/plain

// Samples of one to three units, which often tie, and a few of which follow missing core.
fn any_samples(count: Int, top: Int, edit rng: random.Rng) -> List<Sample> {
  var samples = List<Sample>(), depth = top
  for _ in 0..count {
    from = depth + Int(rng.below(200) == 0)
    depth = from + 1 + rng.below(3)
    samples.push(Sample { from, to: depth, grade: rng.below(7) })
  }

  samples
}

fn expect_ranking_changes_nothing<P: Point>(seed: u32, top: Int) {
  var rng = random.new(seed)
  samples = any_samples(1 + rng.below(600), top, edit rng)
  cutoff = 2 + rng.below(4)
  ranked = Search<P>.of(samples, cutoff) else panic("these totals are small")
  unranked = Search { ..ranked, ranking: none }
  expect ranked.ranking is not none
  for _ in 0..20 {
    from = top + rng.below(2 * samples.size)
    to = from + rng.below(1 << rng.below(12))
    count = rng.below(max_shortlist + 3)
    expect ranked.best(cutoff, from, to) == unranked.best(cutoff, from, to)
    expect ranked.best_few(cutoff, from, to, count) == unranked.best_few(cutoff, from, to, count)
  }
}

// The deeper a hole begins, the more stretches share a rough depth, and so only seem to be in
// range.
test "a hole gives the same answers with its ranking as by the tree alone" (seed: u32) {
  expect_ranking_changes_nothing<Narrow>(seed, 0)
  expect_ranking_changes_nothing<Narrow>(seed, 1 << 19)
  expect_ranking_changes_nothing<Wide>(seed, corestretch.max_depth - 4000)
}

test "a stretch is clipped in the right place, whether it's short enough to scan or not" {
  // Every third sample is poor, and the two after it more than pay for it.
  count = each(11, 302)
  samples = List.filled_by(count, i => Sample {
    from: 2 * i,
    to: 2 * i + 2,
    grade: if i % 3 == 2 { 0 } else { 5 },
  })

  built = Search<Narrow>.of(samples, 3) else panic("these totals are small")
  for (bottom, to) in [(3, 3), (5, 4), (9, 4), (10, 10), (2 * count - 1, 2 * count - 6)] {
    expect built.best(3, 0, bottom).map(found => (found.from, found.to)) == (0, to)
  }

  for (top, from) in [(1, 6), (5, 6), (6, 6), (2 * count - 3, 2 * count - 3)] {
    expect built.best(3, top, 999).map(found => (found.from, found.to)) == (from, 2 * count)
  }
}

// Returns samples of one unit that pack into this many points. Each run of rich ones takes 8
// points, apart from the last, which takes what's left.
fn runs_of_rich(point_count: Int, run_count: Int, poor_length: Int) -> List<Sample> {
  var rng = random.new(point_count), samples = List<Sample>(), depth = 0
  for run in 0..run_count {
    for _ in 1..if run < run_count - 1 { 8 } else { point_count - 8 * run } {
      samples.push(Sample { from: depth, to: depth + 1, grade: 11 + rng.below(3) })
      depth += 1
    }

    samples.push(Sample { from: depth, to: depth + poor_length, grade: 0 })
    depth += poor_length
  }

  samples
}

test "holes on each side of the ranking's limits agree with the plain version" {
  // A poor sample of 3 units parts the runs. With one of 1 unit, they join into a few long
  // stretches.
  (point_count, run_count, poor_length, is_ranked) = each(
    (4095, 512, 3, true),
    (4096, 512, 3, true),
    (4097, 512, 3, false),
    (4096, 512, 1, true),
    (4097, 512, 1, false),
    (4096, 1, 1, true),
  )

  samples = runs_of_rich(point_count, run_count, poor_length)
  built = Search<Narrow>.of(samples, 10) else panic("these totals are small")
  expect built.tree.points.size == point_count and (built.ranking is not none) == is_ranked

  grades = plain.unit_grades(samples)
  for from in [0, 1, 7, grades.size / 2, grades.size - 12] {
    for to in grades.size - 11..=grades.size + 1 {
      expect built.best(10, from, to) == plain.best_in_one_pass(grades, 10, from, to)
      expect built.best_few(10, from, to, 3) == plain.best_few(grades, 10, from, to, 3)
    }
  }

  for count in [max_shortlist, max_shortlist + 1] {
    expect built.best_few(10, 1, grades.size, count)
      == plain.best_few(grades, 10, 1, grades.size, count)
  }
}

// Rough depths lose one more bit each time that a hole's bottom passes a power of two.
test "no stretch is hidden by its rough depth, however deep the hole ends" {
  end = min((1 << each(14..=32)) + each(-1, 0, 1), corestretch.max_depth)
  samples = List.filled_by(4, i => Sample { from: end - 7 + 2 * i, to: end - 6 + 2 * i, grade: 9 })
  built = Search<Wide>.of(samples, 0) else panic("the samples are in order")
  for index, Sample { from, to, .. } in samples {
    expect built.best(0, from, to).map(found => (found.from, found.to)) == (from, to)
    expect built.best_few(0, from, corestretch.max_depth, 9).size == 4 - index
    expect built.best_few(0, 0, to, 9).size == index + 1
  }
}
