import ./tests/plain

// Generated samples nearly always overlap, so these are laid end to end, with some core missing.
test "samples of any grade agree with the plain version" (
  pieces: List<(u8, Grade, Bool)>,
  cutoff: Grade,
  from: u8,
  to: u16,
) {
  var samples = List<Sample>(), depth = 0
  for (extra, grade, follows_gap) in pieces {
    depth += Int(follows_gap)
    samples.push(Sample { from: depth, to: depth + 1 + extra, grade })
    depth += 1 + extra
  }

  (top, bottom) = (min(Int(from), to), max(Int(from), to))
  expected = plain.best_few(plain.unit_grades(samples), cutoff, top, bottom, 5)
  expect build_and_query(samples, cutoff, from, to, 5) == expected
  expect ask_both_ways(Hole.new(samples, cutoff), from, to, 5) == (expected.first(), expected)
}
