// Made-up holes of any size, and the scan that one would write without this package.

import corestretch { DepthRange, Rules, Sample }
import random

pub const cutoff = 500

// At least 2 m long, at most 3 m of waste in a row, and about one gold sample in 70 cut.
pub const rules = Rules { least_length: 2000, most_waste: 3000, top_cut: 4500 }

// Returns samples of 0.3 to 1.5 m, in millimeters, with gold in parts per billion. Most of the rock
// is poor, with rich zones of about ten samples, and one sample in 200 follows missing core.
pub fn gold(count: Size, edit rng: random.Rng) -> List<Sample> {
  var samples = List<Sample>(), depth = 0, is_rich = false
  samples.reserve(count)
  for _ in 0..count {
    if rng.below(200) == 0 { depth += 100 + rng.below(1000) }
    if rng.below(if is_rich { 10 } else { 60 }) == 0 { is_rich = not is_rich }
    to = depth + 300 + 10 * rng.below(121)
    samples.push(Sample { from: depth, to, grade: rng.below(if is_rich { 5000 } else { 600 }) })
    depth = to
  }

  samples
}

// Returns samples of one unit each, which score -1, 0 or 1, so that ties are everywhere.
pub fn ties(count: Size, edit rng: random.Rng) -> List<Sample> {
  List.filled_by(count, i => Sample { from: i, to: i + 1, grade: cutoff - 1 + rng.below(3) })
}

// Returns the hole that packs worst: it's very deep, and every sample is above the cutoff.
pub fn all_rich(count: Size, edit rng: random.Rng) -> List<Sample> {
  gold(count, edit rng).map(sample => Sample { ..sample, grade: sample.grade + 2 * cutoff })
}

// Returns two depths in the hole, the shallower first.
pub fn any_range(samples: [Sample], edit rng: random.Rng) -> (Int, Int) {
  bottom = samples[samples.size - 1].to
  (one, other) = (rng.below(bottom + 1), rng.below(bottom + 1))
  (min(one, other), max(one, other))
}

// Splits a range into equal layers, and returns every other one.
pub fn layers(from: Int, to: Int, count: Size) -> List<DepthRange> {
  thickness = (to - from) / (2 * count)
  List.filled_by(count, i => {
    DepthRange { from: from + 2 * i * thickness, to: from + (2 * i + 1) * thickness }
  })
}

// Returns the ends of the best stretch, by reading every sample in the range.
pub fn scan(samples: [Sample], from: Int, to: Int) -> (Int, Int)? {
  var best: (Int, Int)? = none, best_score = 0, best_length = 0
  var top = from, bottom = from, score = 0
  for sample in samples[samples.partition_point(above => above.to <= from)..] {
    if sample.from >= to { break }
    start = max(sample.from, from)
    if start > bottom or score <= 0 { (top, score) = (start, 0) }
    bottom = min(sample.to, to)
    score += (bottom - start) * (sample.grade - cutoff)
    if score > best_score or (score == best_score and bottom - top < best_length) {
      (best, best_score, best_length) = ((top, bottom), score, bottom - top)
    }
  }

  best
}
