// Worked examples of ranges that reach past the depths that a sample may have.

import ../corestretch { Rules }
import ./rows { hole_of, report, report_among, uncut_averages, vein }

test "a range may reach above the top of the hole" {
  hole = hole_of(vein)
  expect report(hole, -400, 600) == [(300, 600, 6667, 1_850_000)]
  expect report(hole, -400, -1) == []

  ruled = hole_of(vein, Rules { least_length: 200, top_cut: 5000 })
  (from, to) = each((600, -400), (-400, 600))
  expect report(ruled, from, to) == [(300, 600, 4000, 1_050_000)]
  expect uncut_averages(ruled, from, to) == [6667]
}

test "depths above the hole don't count toward the least length" {
  hole = hole_of([(0, 50, 5000), (50, 300, 0)], Rules { least_length: 200, top_cut: 3000 })
  expect report(hole, -150, 100) == []
  expect report(hole, -150, 200) == [(0, 200, 750, 50_000)]
}

test "a range may reach beyond the greatest depth" {
  expect report(hole_of(vein), Int.min_value(), Int.max_value()) == [(300, 700, 5250, 1_900_000)]

  deepest = hole_of([(4_294_967_195, 4_294_967_295, 1500)])
  expect report(deepest, 4_294_967_000, 4_294_967_296)
    == [(4_294_967_195, 4_294_967_295, 1500, 100_000)]
}

test "several ranges may reach past both ends" {
  expect report_among(hole_of(vein), [(-400, 400), (600, 5_000_000_000)])
    == [(300, 400, 2000, 150_000), (600, 700, 1000, 50_000)]
}
