// What the random tests share. It draws holes, rules and ranges for them.

import random
import ../corestretch { DepthRange, Rules, Sample, max_grade }

// With so few lengths and grades, ties are common.
pub type Small = Int where 0 <= it <= 4
pub type Piece = sample(Small, Small) | missing(Small)
pub type Pieces = List<Piece> where it.size <= 8

// With so few depths, ranges often touch, overlap, repeat or are empty.
pub type Shallow = Int where 0 <= it <= 24

pub fn short_hole(pieces: [Piece]) -> List<Sample> {
  var samples = List<Sample>(), depth = 0
  for piece in pieces {
    match piece {
      :sample(extra, grade) => {
        samples.push(Sample { from: depth, to: depth + 1 + extra, grade })
        depth += 1 + extra
      }
      :missing(extra) => depth += 1 + extra
    }
  }

  samples
}

// Generated lists are too short to fill a tree, so long holes are drawn from a seed. Each kind of
// ground stresses something else: ties far apart, long flat runs, gaps, or the widest totals.
pub table Ground | cutoff: Int | grades: List<Int>              | missing_percent: Int {
  balanced       | 1           | [0, 1, 2]                      | 0
  poor           | 3           | [0, 0, 1, 4, 5]                | 1
  flat           | 1           | [0, 1, 1, 1, 1, 1, 1, 1, 1, 2] | 0
  rich           | 1           | [0, 2, 3]                      | 2
  broken         | 0           | [0, 1, 2]                      | 40
  extreme        | 1 << 30     | [0, 1 << 30, max_grade]        | 1
}

pub fn long_hole(ground: Ground, count: Int, edit rng: random.Rng) -> List<Sample> {
  var samples = List<Sample>(), depth = rng.below(3)
  for _ in 0..count {
    if rng.below(100) < ground.missing_percent { depth += 1 + rng.below(3) }
    to = depth + 1 + rng.below(3)
    samples.push(Sample { from: depth, to, grade: ground.grades[rng.below(ground.grades.size)] })
    depth = to
  }

  samples
}

// Returns the same hole in a unit of depth that's this many times smaller.
pub fn scaled(samples: [Sample], scale: Int) -> List<Sample> {
  samples.map(sample => Sample { ..sample, from: sample.from * scale, to: sample.to * scale })
}

pub fn any_rules(ground: Ground, edit rng: random.Rng) -> Rules {
  richest = ground.grades[ground.grades.size - 1]
  Rules {
    least_length: rng.below(1 << rng.below(8)),
    most_waste: if rng.chance(0.7) { rng.below(1 << rng.below(5)) } else { none },
    top_cut: if rng.chance(0.7) { richest - rng.below(richest - ground.cutoff) } else { none },
  }
}

pub fn either_way(top: Int, bottom: Int, edit rng: random.Rng) -> DepthRange {
  (from, to) = if rng.chance(0.5) { (top, bottom) } else { (bottom, top) }
  DepthRange { from, to }
}
