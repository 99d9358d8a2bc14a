// A large gold deposit's drilling, made up. Depths are in centimeters, and grades in parts per
// billion.

import corestretch { Depth, Grade, Sample }
import random { Rng }

pub const cutoffs = [200, 500, 1000, 2000, 3000]

// One hole's samples, and the ranges of it that a geologist asks about.
pub data Drilled { samples: List<Sample>, top: Depth, bottom: Depth, ranges: List<(Depth, Depth)> }

// Returns a hole of 200 to 2,000 samples, each 0.3 to 2 m long and most often 1 m. One hole in 20
// is out of order.
pub fn assayed(edit rng: Rng) -> Drilled {
  lengths = List.filled_by(200 + rng.below(1801), _ => {
    if rng.chance(0.7) { 100 } else { 30 + rng.below(171) }
  })

  var hole = drill(lengths, edit rng)
  if rng.below(20) == 0 { rng.shuffle(edit hole.samples) }
  hole
}

// Returns a hole of 100,000 samples of 1 cm.
pub fn scanned(edit rng: Rng) -> Drilled { drill(List.filled(100_000, 1), edit rng) }

// Most rock is poor, with rich zones of about ten samples. One sample in 100 follows missing core.
fn drill(lengths: [Int], edit rng: Rng) -> Drilled {
  var samples = List<Sample>(), depth = rng.below(3000), is_rich = false
  samples.reserve_exact(lengths.size)
  for length in lengths {
    if rng.below(100) == 0 { depth += 1 + rng.below(2 * length) }
    if rng.below(if is_rich { 10 } else { 60 }) == 0 { is_rich = not is_rich }
    samples.push(Sample { from: depth, to: depth + length, grade: any_grade(is_rich, edit rng) })
    depth += length
  }

  top = samples[0].from
  ranges = List.filled_by(200, _ => any_range(top, depth, edit rng))
  Drilled { samples, top, bottom: depth, ranges }
}

// Gold grades are close to log-normal, apart from the rare nugget.
fn any_grade(is_rich: Bool, edit rng: Rng) -> Grade {
  if rng.below(1000) == 0 { return 50_000 + rng.below(950_000) }
  median = if is_rich { 2000.0 } else { 80.0 }
  (median * (0.9 * rng.normal()).exp()).to_int_clamped(0, 1_000_000)
}

// Returns a range from 5 m to the whole hole. Half are drawn evenly, and half on a logarithmic
// scale, so that both long and short ones are common.
fn any_range(top: Depth, bottom: Depth, edit rng: Rng) -> (Depth, Depth) {
  whole = bottom - top
  length = if rng.chance(0.5) {
    500 + rng.below(whole - 499)
  } else {
    (500.0 * (F64(whole) / 500.0).pow(rng.float())).to_int_clamped(500, whole)
  }

  from = top + rng.below(whole - length + 1)
  (from, from + length)
}
