// Runs each law on generated holes, beside the plain version.

import ./tests/plain
import ./tests/rows { ranges_of }

// Generated samples nearly always overlap, so these are laid end to end, with some core missing.
fn end_to_end(pieces: [(u8, Grade, Bool)]) -> List<Sample> {
  var samples = List<Sample>(), depth = 0
  for (extra, grade, follows_gap) in pieces {
    depth += Int(follows_gap)
    samples.push(Sample { from: depth, to: depth + 1 + extra, grade })
    depth += 1 + extra
  }

  samples
}

test "samples of any grade agree with the plain version" (
  pieces: List<(u8, Grade, Bool)>,
  cutoff: Grade,
  from: u8,
  to: u16,
) {
  samples = end_to_end(pieces)
  (top, bottom) = (min(Int(from), to), max(Int(from), to))
  expected = plain.best_few(plain.unit_grades(samples), cutoff, top, bottom, 5)
  expect stretches_are_true_to_the_samples(samples, cutoff, from, to, 5) == expected
  expect best_is_first_of_best_few(Hole.new(samples, cutoff), from, to, 5)
    == (expected.first(), expected)
}

test "any grades under any top cut agree with the plain version" (
  pieces: List<(u8, Grade, Bool)>,
  cutoff: Grade,
  least_length: u8,
  most_waste: u8?,
  top_cut: Grade?,
  from: u8,
) {
  samples = end_to_end(pieces)
  limits = Rules { least_length, most_waste: most_waste.map(most => Int(most)), top_cut }
  if top_cut is some(grade) and grade <= cutoff {
    expect Hole.with_rules(samples, cutoff, limits) fails corestretch.BadTopCut { .. }
    return
  }

  grades = plain.unit_grades(samples)
  expected = plain.best_few(grades, cutoff, from, 900, 3, limits)
  expect no_rock_is_reported_twice(Hole.with_rules(samples, cutoff, limits), from, 900, 3)
    == expected
  for place, one in expected {
    expect published_stretch_meets_the_rules(samples, cutoff, limits, from, 900, 3, place) == one
    expect published_uncut_average_is_real(samples, cutoff, limits, from, 900, 3, place)
      == (one, plain.uncut_average(grades, one))
    expect uncut_average_is_never_made_up(samples, cutoff, limits, one)
      == plain.uncut_average(grades, one)
  }
}

test "several ranges of any grades agree with the plain version" (
  pieces: List<(u8, Grade, Bool)>,
  cutoff: Grade,
  depths: List<(u8, u8)>,
) {
  samples = end_to_end(pieces)
  hole = Hole.new(samples, cutoff)
  grades = plain.unit_grades(samples)
  ranges = depths.map(((from, to)) => DepthRange { from: 3 * Int(from), to: 3 * Int(to) })
  expected = plain.best_few_among(grades, cutoff, ranges, 5, Rules {})
  expect ranges_report_no_rock_twice(hole, ranges, 5) == expected
  expect order_of_ranges_changes_nothing(hole, ranges, ranges.reversed(), 5) == (expected, expected)
  for place in 0..5 { expect own_stretch_is_never_refused(hole, ranges, 5, place) }
  for index, range in ranges {
    alone = plain.best_few_among(grades, cutoff, [range], 5, Rules {})
    expect list_of_one_gives_best_few(hole, range, 5) == (alone, alone)
    expect each_range_keeps_its_own(hole, ranges, index, 5) == (expected, alone)
  }
}

test "ranges of any whole numbers agree with the plain version" (
  pieces: List<(u8, Grade, Bool)>,
  cutoff: Grade,
  depths: List<(Int, Int)>,
) {
  samples = end_to_end(pieces)
  ranges = ranges_of(depths)
  expected = plain.best_few_among(plain.unit_grades(samples), cutoff, ranges, 5, Rules {})
  (top, bottom) = (samples.first()?.from else 0, samples.last()?.to else 0)
  expect reaching_past_changes_nothing(samples, cutoff, Rules {}, depths, top, bottom, 5)
    == (expected, expected)
}
