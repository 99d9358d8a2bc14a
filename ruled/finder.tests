import random

test "the best in a range is the best that any zone has there" (seed: u32) {
  var rng = random.new(seed)
  samples = List.filled_by(rng.below(300), i => {
    Sample { from: 3 * i + Int(rng.chance(0.05)), to: 3 * i + 3, grade: rng.below(5) }
  })

  most_waste = rng.below(8)
  finder = Finder.new(samples, 2, 1 + rng.below(12), most_waste)
  all_zones = zones_of(samples, 2, most_waste)
  for _ in 0..20 {
    bottom = rng.below(3 * samples.size + 3)
    top = rng.below(bottom + 1)
    var expected = pick.nothing
    for zone in all_zones {
      found = finder.lengths.best(max(top, zone.from), min(bottom, zone.to))
      expected = pick.better(expected, found)
    }

    expect finder.best(top, bottom) == expected
  }
}
