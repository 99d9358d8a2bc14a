// Turns two points into the Stretch that a caller sees.

import ../corestretch { Grade, Stretch, max_depth, max_grade }
import ../proofs/profile as profiles { Profile }
import ../proofs/query
import ../rules { Interval }
import ./point { Point }

internal inline fn stretch_between<P: Point>(
  first: P,
  last: P,
  cutoff: Grade,
  profile: ProofOnly<Profile>,
) -> Stretch {
  spec part = Interval { from: first.mark().depth, to: last.mark().depth }
  proved require profile.is_valid() and profile.has(first) and profile.has(last)
  proved require part.from < part.to and profile.rise(part) > 0
  claim rules.depths_of(result) == part and query.is_measured(result, profile, cutoff)
  claim 0 <= result.average_grade <= 2 * max_grade

  proof profiles.rise_is_limited(profile, part.from, part.to)

  (from, to) = (first.depth(), last.depth())
  score = last.gain_from(first).total()
  Stretch { from, to, length: to - from, average_grade: average(score, to - from, cutoff), score }
}

pub fn average(score: Int, length: Int, cutoff: Grade) -> Int {
  require score > 0, length > 0
  proved require length <= max_depth and score <= max_grade * length

  // The sum of each length times its grade is `metal`, and the result is nearest to metal / length.
  spec metal = score + cutoff * length
  claim rules.is_average(result, metal, length)
  claim cutoff <= result <= cutoff + max_grade

  cutoff + (score + length / 2) / length
}
