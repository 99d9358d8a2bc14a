import ./tests/plain
import ./tests/rows { ranges_of }

// Generated samples nearly always overlap, so these are laid end to end, with some core missing.
fn end_to_end(pieces: [(u8, Grade, Bool)]) -> List<Sample> {
  var samples = List<Sample>(), depth = 0
  for (extra, grade, follows_gap) in pieces {
    depth += Int(follows_gap)
    samples.push(Sample { from: depth, to: depth + 1 + extra, grade })
    depth += 1 + extra
  }

  samples
}

test "samples of any grade agree with the plain version" (
  pieces: List<(u8, Grade, Bool)>,
  cutoff: Grade,
  from: u8,
  to: u16,
) {
  samples = end_to_end(pieces)
  (top, bottom) = (min(Int(from), to), max(Int(from), to))
  expected = plain.best_few(plain.unit_grades(samples), cutoff, top, bottom, 5)
  expect build_and_query(samples, cutoff, from, to, 5) == expected
  expect ask_both_ways(Hole.new(samples, cutoff), from, to, 5) == (expected.first(), expected)
}

test "any grades under any top cut agree with the plain version" (
  pieces: List<(u8, Grade, Bool)>,
  cutoff: Grade,
  least_length: u8,
  most_waste: u8?,
  top_cut: Grade?,
  from: u8,
) {
  samples = end_to_end(pieces)
  limits = Rules { least_length, most_waste: most_waste.map(most => Int(most)), top_cut }
  if top_cut is some(grade) and grade <= cutoff {
    expect Hole.with_rules(samples, cutoff, limits) fails corestretch.BadTopCut { .. }
    return
  }

  grades = plain.unit_grades(samples)
  expected = plain.best_few(grades, cutoff, from, 900, 3, limits)
  expect list_in_order(Hole.with_rules(samples, cutoff, limits), from, 900, 3) == expected
  for place, one in expected {
    expect publish(samples, cutoff, limits, from, 900, 3, place)
      == (one, plain.uncut_average(grades, one))
    expect ask_about_any_stretch(samples, cutoff, limits, one) == plain.uncut_average(grades, one)
  }
}

test "several ranges of any grades agree with the plain version" (
  pieces: List<(u8, Grade, Bool)>,
  cutoff: Grade,
  depths: List<(u8, u8)>,
) {
  samples = end_to_end(pieces)
  hole = Hole.new(samples, cutoff)
  grades = plain.unit_grades(samples)
  ranges = depths.map(((from, to)) => DepthRange { from: 3 * Int(from), to: 3 * Int(to) })
  expected = plain.best_few_among(grades, cutoff, ranges, 5, Rules {})
  expect list_among(hole, ranges, 5) == expected
  expect ask_in_two_orders(hole, ranges, ranges.reversed(), 5) == (expected, expected)
  for place in 0..5 { expect ask_about_own_stretch(hole, ranges, 5, place) }
  for index, range in ranges {
    alone = plain.best_few_among(grades, cutoff, [range], 5, Rules {})
    expect ask_for_one_range(hole, range, 5) == (alone, alone)
    expect ask_together_and_alone(hole, ranges, index, 5) == (expected, alone)
  }
}

test "ranges of any whole numbers agree with the plain version" (
  pieces: List<(u8, Grade, Bool)>,
  cutoff: Grade,
  depths: List<(Int, Int)>,
) {
  samples = end_to_end(pieces)
  ranges = ranges_of(depths)
  expected = plain.best_few_among(plain.unit_grades(samples), cutoff, ranges, 5, Rules {})
  (top, bottom) = (samples.first()?.from else 0, samples.last()?.to else 0)
  expect ask_past_the_hole(samples, cutoff, Rules {}, depths, top, bottom, 5)
    == (expected, expected)
}
