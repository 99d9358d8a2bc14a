// Packs samples into points.
//
// There's a point at each end of each sample that's above the cutoff. No stretch begins or ends in
// any other rock, so all that lies between two such samples is packed into a single step down.
//
// Across missing core, the total falls to the lowest that it has ever been. A stretch that crossed
// it would then score no more than its own part below, which is shorter. So no such stretch ever
// wins, and the search needn't know where core is missing.

import ../corestretch { Grade, Sample }
import ./point { Point }

// Returns none if P has no room for the points. The samples have to be in order.
//
// Totals can't overflow an Int. They fall by at most the cutoff for each unit of depth, and rise by
// at most max_grade less the cutoff, so any two are within max_depth * max_grade of each other.
pub fn points_of<P: Point>(samples: [Sample], cutoff: Grade) -> List<P>? {
  var points = List<P>(), depth = 0, total = 0, lowest = 0, was_rich = false
  for sample in samples {
    if sample.from > depth { (total, was_rich) = (lowest, false) }
    is_rich = sample.grade > cutoff
    above = total
    depth = sample.to
    total += (sample.to - sample.from) * (sample.grade - cutoff)
    lowest = min(lowest, total)
    if not P.holds(depth, total) { return none }
    if is_rich {
      if not was_rich { points.push(P.new(sample.from, above)) }
      points.push(P.new(depth, total))
    }

    was_rich = is_rich
  }

  points.shrink_to_fit()
  points
}
