// Works out a stretch's average grade, for every kind of hole.

import ../corestretch { Grade, max_depth, max_grade }
import ../rules

pub fn of(score: Int, length: Int, cutoff: Grade) -> Int {
  require score > 0, length > 0
  proved require length <= max_depth and score <= max_grade * length

  // The sum of each length times its grade is `metal`, and the result is nearest to metal / length.
  spec metal = score + cutoff * length
  claim rules.is_average(result, metal, length)
  claim cutoff <= result <= cutoff + max_grade

  cutoff + (score + length / 2) / length
}
