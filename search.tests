import random
import ./tree/point { Narrow, Wide }

// Samples of one to three units, which often tie, and a few of which follow missing core.
fn any_samples(count: Int, top: Int, edit rng: random.Rng) -> List<Sample> {
  var samples = List<Sample>(), depth = top
  for _ in 0..count {
    from = depth + Int(rng.below(200) == 0)
    depth = from + 1 + rng.below(3)
    samples.push(Sample { from, to: depth, grade: rng.below(7) })
  }

  samples
}

fn expect_ranking_changes_nothing<P: Point>(seed: u32, top: Int) {
  var rng = random.new(seed)
  samples = any_samples(1 + rng.below(600), top, edit rng)
  ranked = Search<P>.of(samples, 2 + rng.below(4)) else panic("these totals are small")
  unranked = Search { ..ranked, ranking: none }
  expect ranked.ranking is not none
  for _ in 0..20 {
    from = top + rng.below(2 * samples.size)
    to = from + rng.below(1 << rng.below(12))
    count = rng.below(max_shortlist + 3)
    expect ranked.best(from, to) == unranked.best(from, to)
    expect ranked.best_few(from, to, count) == unranked.best_few(from, to, count)
  }
}

// The deeper a hole begins, the more stretches share a rough depth, and so only seem to be in
// range.
test "a hole gives the same answers with its ranking as by the tree alone" (seed: u32) {
  expect_ranking_changes_nothing<Narrow>(seed, 0)
  expect_ranking_changes_nothing<Narrow>(seed, 1 << 19)
  expect_ranking_changes_nothing<Wide>(seed, corestretch.max_depth - 4000)
}

test "a stretch is cut in the right place, whether it's short enough to scan or not" {
  // Every third sample is poor, and the two after it more than pay for it.
  count = each(11, 302)
  samples = List.filled_by(count, i => Sample {
    from: 2 * i,
    to: 2 * i + 2,
    grade: if i % 3 == 2 { 0 } else { 5 },
  })

  built = Search<Narrow>.of(samples, 3) else panic("these totals are small")
  for (bottom, to) in [(3, 3), (5, 4), (9, 4), (10, 10), (2 * count - 1, 2 * count - 6)] {
    expect built.best(0, bottom).map(found => (found.from, found.to)) == (0, to)
  }

  for (top, from) in [(1, 6), (5, 6), (6, 6), (2 * count - 3, 2 * count - 3)] {
    expect built.best(top, 999).map(found => (found.from, found.to)) == (from, 2 * count)
  }
}
