type NarrowDepth = Int where 0 <= it < depth_limit
type NarrowTotal = Int where -total_limit < it < total_limit

// Each point is given as its depth and its total.
fn acts_as_pairs_do<P: Point>(one: (Int, Int), other: (Int, Int)) -> Bool {
  (upper, lower) = (min(one, other), max(one, other))
  (above, below) = (P.new(upper.0, upper.1), P.new(lower.0, lower.1))
  gain = below.gain_from(above)
  (above.depth(), above.total()) == upper
    and (gain.depth(), gain.total()) == (lower.0 - upper.0, lower.1 - upper.1)
    and above.beats(below) == ((upper.1, -upper.0) > (lower.1, -lower.0))
    and below.beats(above) == (lower.1 > upper.1)
}

test "both sizes of point act as plain pairs do" (
  one: (NarrowDepth, NarrowTotal),
  other: (NarrowDepth, NarrowTotal),
) {
  expect acts_as_pairs_do<Narrow>(one, other) and acts_as_pairs_do<Wide>(one, other)
}

test "narrow points work right up to their limits" {
  one = (each(0, depth_limit - 1), each(1 - total_limit, 0, total_limit - 1))
  other = (each(0, depth_limit - 1), each(1 - total_limit, 1, total_limit - 1))
  expect Narrow.holds(one.0, one.1) and acts_as_pairs_do<Narrow>(one, other)
  expect not Narrow.holds(depth_limit, 0)
  expect not Narrow.holds(0, total_limit) and not Narrow.holds(0, -total_limit)
}
