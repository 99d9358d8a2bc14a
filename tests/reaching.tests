// Ranges that reach past the depths that a sample may have.

import ../corestretch { DepthRange, Hole, Rules, Sample, Stretch, max_depth }
import ./drawn { Pieces, Shallow, Small, short_hole }
import ./plain
import ./rows { hole_of, report, report_among, uncut_averages, vein }

// --- Worked examples ---

test "a range may reach above the top of the hole" {
  hole = hole_of(vein)
  expect report(hole, -400, 600) == [(300, 600, 6667, 1_850_000)]
  expect report(hole, -400, -1) == []

  ruled = hole_of(vein, Rules { least_length: 200, top_cut: 5000 })
  (from, to) = each((600, -400), (-400, 600))
  expect report(ruled, from, to) == [(300, 600, 4000, 1_050_000)]
  expect uncut_averages(ruled, from, to) == [6667]
}

test "depths above the hole don't count toward the least length" {
  hole = hole_of([(0, 50, 5000), (50, 300, 0)], Rules { least_length: 200, top_cut: 3000 })
  expect report(hole, -150, 100) == []
  expect report(hole, -150, 200) == [(0, 200, 750, 50_000)]
}

test "a range may reach beyond the greatest depth" {
  expect report(hole_of(vein), Int.min_value(), Int.max_value()) == [(300, 700, 5250, 1_900_000)]

  deepest = hole_of([(4_294_967_195, 4_294_967_295, 1500)])
  expect report(deepest, 4_294_967_000, 4_294_967_296)
    == [(4_294_967_195, 4_294_967_295, 1500, 100_000)]
}

test "several ranges may reach past both ends" {
  expect report_among(hole_of(vein), [(-400, 400), (600, 5_000_000_000)])
    == [(300, 400, 2000, 150_000), (600, 700, 1000, 50_000)]
}

// --- Random holes ---

// A range's end is near one of these: the extremes of an Int, or where 32 bits would wrap.
const landmarks = [Int.min_value(), -(1 << 32), -12, max_depth - 12, Int.max_value() - 24]

type Landmark = Int where 0 <= it < landmarks.size
type FarRanges = List<(Landmark, Shallow, Landmark, Shallow)> where it.size <= 6

test "ranges that reach past a hole at either limit of depth agree with the plain version" (
  pieces: Pieces,
  cutoff: Small,
  least_length: Small,
  most_waste: Small?,
  ends: FarRanges,
) {
  shallow = short_hole(pieces)
  grades = plain.unit_grades(shallow)
  ranges = ends.map(((i, a, j, b)) => DepthRange { from: landmarks[i] + a, to: landmarks[j] + b })
  for shift in [0, max_depth - grades.size] {
    samples = shallow.map(one => Sample { ..one, from: one.from + shift, to: one.to + shift })

    // The plain version can't reach so deep, so it's asked about the hole before it was moved.
    unmoved = ranges.map(range => {
      DepthRange { from: range.from.saturating_sub(shift), to: range.to.saturating_sub(shift) }
    })

    for rules in [Rules {}, Rules { least_length, most_waste }] {
      hole = Hole.with_rules(samples, cutoff, rules)
      expect hole.best_few_among(ranges, 9)
        == moved(plain.best_few_among(grades, cutoff, unmoved, 9, rules), shift)
      for i, range in ranges {
        expected = moved(plain.best_few_among(grades, cutoff, [unmoved[i]], 9, rules), shift)
        expect hole.best(range.from, range.to) == expected.first()
        expect hole.best_few(range.from, range.to, 9) == expected
      }
    }
  }
}

fn moved(stretches: [Stretch], shift: Int) -> List<Stretch> {
  stretches.map(one => Stretch { ..one, from: one.from + shift, to: one.to + shift })
}
