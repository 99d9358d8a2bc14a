// Which samples a hole takes, and how it refuses the others.

import ../corestretch { BadSample, Hole, Rules, Sample }
import ./drawn { Small }
import ./plain
import ./rows { hole_of, report, samples_of }

// --- Worked examples ---

test "samples may come in any order" {
  expect report(hole_of([(4, 6, 20), (0, 2, 20), (2, 4, 9)], cutoff: 10), 0, 6) == [(0, 6, 16, 38)]
}

test "a sample with no length is refused" {
  samples = samples_of([(0, 2, 5), (2, 2, 5)])
  expect Hole.new(samples, 10) fails :no_length(Sample { from: 2, to: 2, grade: 5 })
  expect Hole.new(samples_of([(3, 1, 5)]), 10) fails :no_length(_)
}

test "samples that overlap are refused" {
  expect Hole.new(samples_of([(0, 2, 5), (0, 2, 5)]), 10) fails :overlap(_, _)
  expect Hole.new(samples_of([(4, 5, 1), (10, 12, 1), (0, 9, 1)]), 10) fails :overlap(
    Sample { from: 0, .. },
    Sample { from: 4, .. },
  )
}

test "a refusal names the samples" {
  samples = samples_of([(0, 9, 1), (4, 5, 1), (7, 7, 1)])
  expect "{BadSample.overlap(samples[0], samples[1])}"
    == "the samples from 0 to 9 and from 4 to 5 overlap"
  expect "{BadSample.no_length(samples[2])}" == "the sample from 7 to 7 doesn't end below its start"
}

test "bad samples are refused under rules too" {
  rules = Rules { least_length: 2 }
  expect hole_of([(0, 2, 5), (2, 2, 5)], rules) fails :no_length(Sample { from: 2, .. })
  expect hole_of([(4, 5, 1), (0, 9, 1)], rules) fails :overlap(_, _)
}

// --- Random holes ---

test "samples are refused exactly when one has no length or two overlap" (
  rows: List<(Small, Small)>,
) {
  samples = rows.map(((from, to)) => Sample { from, to, grade: 1 })
  is_sound = every i, one in samples {
    one.from < one.to
      and every other in samples[..i] { other.to <= one.from or one.to <= other.from }
  }

  if is_sound {
    expect Hole.new(samples, 0).best(0, 4) == plain.best(plain.unit_grades(samples), 0, 0, 4)
  } else {
    expect Hole.new(samples, 0) fails _
  }
}
