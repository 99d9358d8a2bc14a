// Turns two points into the Stretch that a caller sees.

import ../common/average
import ../common/point { Point }
import ../corestretch { Grade, Stretch, max_grade }
import ../proofs/profile as profiles { Profile }
import ../proofs/query
import ../rules { Interval }
import ./tree { Tree }
import ./walk { Range }

internal inline fn stretch_of<P: Point>(range: Range<P>, tree: Tree<P>, cutoff: Grade) -> Stretch {
  proved require range.is_valid(tree.points) and tree.profile().rise(range.depths()) > 0
  claim rules.depths_of(result) == range.depths()
    and query.is_measured(result, tree.profile(), cutoff)

  stretch_between(range.first.point, range.last.point, cutoff, proof_only(tree.profile()))
}

internal inline fn stretch_between<P: Point>(
  first: P,
  last: P,
  cutoff: Grade,
  profile: ProofOnly<Profile>,
) -> Stretch {
  spec part = Interval { from: first.mark().depth, to: last.mark().depth }
  proved require profile.is_valid() and profile.has(first) and profile.has(last)
  proved require part.from < part.to and profile.rise(part) > 0
  claim rules.depths_of(result) == part and query.is_measured(result, profile, cutoff)
  claim 0 <= result.average_grade <= 2 * max_grade

  proof profiles.rise_is_limited(profile, part.from, part.to)

  (from, to) = (first.depth(), last.depth())
  score = last.gain_from(first).total()
  average_grade = average.of(score, to - from, cutoff)
  Stretch { from, to, length: to - from, average_grade, score }
}
