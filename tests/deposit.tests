// The holes that bench/load.stet times.

import random
import ../bench/deposit
import ../corestretch { Hole }
import ./plain

test "the benchmark's holes agree with the plain version" {
  cutoff = each(deposit.cutoffs)
  var rng = random.new(cutoff)
  drilled = if each(true, false) { deposit.assayed(edit rng) } else { deposit.scanned(edit rng) }
  hole = Hole.new(drilled.samples, cutoff)
  grades = plain.unit_grades(drilled.samples)
  for from in drilled.top..drilled.bottom by 1000 {
    expect hole.best(from, from + 1000) == plain.best_in_one_pass(grades, cutoff, from, from + 1000)
  }

  for (from, to) in drilled.ranges.first_items(20) {
    expected = plain.best_few(grades, cutoff, from, to, 5)
    expect hole.best_few(from, to, 5) == expected
    expect hole.best(from, to) == expected.first()
  }
}
