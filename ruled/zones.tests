import ../tests/rows { Row, samples_of }

// The cutoff is 5.
fn ends_of_zones(rows: [Row], most_waste: Int) -> List<(Int, Int)> {
  zones_of(samples_of(rows), 5, most_waste).map(zone => (Int(zone.from), Int(zone.to)))
}

test "neighboring waste samples make one run, and zones reach into it from both sides" {
  rows = [(0, 10, 9), (10, 20, 1), (20, 30, 2), (30, 40, 9)]
  expect ends_of_zones(rows, 20) == [(0, 40)]
  expect ends_of_zones(rows, 19) == [(0, 29), (11, 40)]
  expect ends_of_zones(rows, 3) == [(0, 13), (27, 40)]
  expect ends_of_zones(rows, 0) == [(0, 10), (30, 40)]
}

test "rock at the cutoff breaks a run of waste" {
  expect ends_of_zones([(0, 10, 1), (10, 11, 5), (11, 21, 1)], 10) == [(0, 21)]
}

test "missing core ends a zone, and waste alone makes none" {
  rows = [(2, 4, 9), (4, 6, 1), (7, 9, 1), (10, 11, 1), (11, 12, 9)]
  expect ends_of_zones(rows, 99) == [(2, 6), (10, 12)]
  expect ends_of_zones([], 99) == []
}
