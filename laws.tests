// Generated samples nearly always overlap, so these are laid end to end, with some core missing.
test "the laws hold of sound samples" (
  pieces: List<(u8, Grade, Bool)>,
  cutoff: Grade,
  from: u8,
  to: u16,
) {
  var samples = List<Sample>(), depth = 0
  for (extra, grade, follows_gap) in pieces {
    depth += Int(follows_gap)
    samples.push(Sample { from: depth, to: depth + 1 + extra, grade })
    depth += 1 + extra
  }

  expect build_and_query(samples, cutoff, from, to, 5) succeeds
}
