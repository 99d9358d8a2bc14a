// Turns two points into the Stretch that a caller sees.

import ./corestretch { Grade, Stretch }
import ./tree/point { Point }

pub inline fn stretch_between<P: Point>(first: P, last: P, cutoff: Grade) -> Stretch {
  (from, to) = (first.depth(), last.depth())
  score = last.gain_from(first).total()
  Stretch { from, to, length: to - from, average_grade: average(score, to - from, cutoff), score }
}

fn average(score: Int, length: Int, cutoff: Grade) -> Int {
  require score > 0, length > 0

  // The sum of each length times its grade is `metal`, and the result is nearest to metal / length.
  spec metal = score + cutoff * length
  claim (2 * result - 1) * length <= 2 * metal < (2 * result + 1) * length

  cutoff + (score + length / 2) / length
}
