import ../corestretch { BadSample, Sample, Stretch, max_depth, max_grade }
import ./rows { hole_of, samples_of }

fn ends(stretch: Stretch?) -> (Int, Int)? { stretch.map(found => (found.from, found.to)) }

test "a stretch takes in poor rock only if the rock beyond more than pays for it" {
  expect ends(hole_of([(0, 2, 20), (2, 3, 1), (3, 4, 20)], cutoff: 10).best(0, 4)) == (0, 4)
  expect ends(hole_of([(0, 2, 20), (2, 3, 0), (3, 4, 20)], cutoff: 10).best(0, 4)) == (0, 2)
}

test "the average is weighted by length" {
  expect hole_of([(0, 8, 20), (8, 9, 0), (9, 10, 90)], cutoff: 10).best(0, 10)
    == Stretch { from: 0, to: 10, length: 10, average_grade: 25, score: 150 }
}

test "the average is rounded to the nearest, with halves going up" {
  hole = hole_of([(0, 2, 11), (2, 4, 12)], cutoff: 10)
  expect [3, 4].map(to => hole.best(0, to)?.average_grade) == [11, 12]
}

test "a tie goes to the shorter stretch, and then to the shallower" {
  hole = hole_of(
    [(0, 4, 11), (4, 9, 0), (9, 10, 12), (10, 11, 12), (11, 20, 0), (20, 22, 12)],
    cutoff: 10,
  )
  expect ends(hole.best(0, 22)) == (9, 11)
}

test "a tie counts only the length that's inside the range" {
  hole = hole_of([(0, 4, 11), (4, 9, 0), (9, 50, 12)], cutoff: 10)
  expect ends(hole.best(0, 11)) == (9, 11)
}

test "a tie is settled in the same way between stretches that are blocks apart" {
  for shorter in 0..256 by 8 {
    for longer in 4..256 by 8 {
      rows = List.filled_by(256, i => {
        (i, i + 1, if i == shorter { 12 } else if longer <= i < longer + 2 { 11 } else { 0 })
      })

      expect ends(hole_of(rows, cutoff: 10).best(0, 256)) == (shorter, shorter + 1)
    }
  }
}

test "rock at the cutoff is left off both ends" {
  expect ends(hole_of([(0, 1, 10), (1, 2, 11), (2, 3, 10)], cutoff: 10).best(0, 3)) == (1, 2)
}

test "no stretch crosses missing core, however rich both sides are" {
  hole = hole_of([(0, 5, max_grade), (6, 12, max_grade)], cutoff: each(0, 10))
  expect ends(hole.best(0, 12)) == (6, 12)
  expect ends(hole.best(0, 11)) == (0, 5)
  expect hole.best(5, 6) is none
}

test "a range may cut samples, be given deepest first, or reach past the hole" {
  hole = hole_of([(100, 200, 30), (200, 300, 50)], cutoff: 10)
  expect hole.best(170, 210)
    == Stretch { from: 170, to: 210, length: 40, average_grade: 35, score: 1000 }
  expect ends(hole.best(130, 120)) == (120, 130)
  expect ends(hole.best(0, max_depth)) == (100, 300)
}

test "there's no stretch where there's no rock above the cutoff" {
  hole = hole_of([(5, 6, 10), (6, 7, 3), (7, 9, 20)], cutoff: 10)
  for (from, to) in [(0, 7), (0, 5), (8, 8), (9, 99)] { expect hole.best(from, to) is none }
  expect hole_of([], cutoff: 10).best(0, 99) is none
}

test "the best few come best first, with the same rule for ties" {
  hole = hole_of([(0, 4, 11), (5, 7, 12), (7, 20, 0), (20, 21, 90), (22, 24, 12)], cutoff: 10)
  all = [(20, 21), (5, 7), (22, 24), (0, 4)]
  for count in 0..=6 {
    found = hole.best_few(24, 0, count)
    expect found.filter_map(stretch => ends(stretch)) == all.first_items(count)
  }

  expect hole.best_few(0, 24, 1 << 56).size == 4
  expect hole.best_few(7, 20, 3) == [] and hole.best_few(30, 40, 3) == []
}

test "the largest depths and grades don't overflow" {
  expect hole_of([(0, max_depth, max_grade)], cutoff: 0).best(0, max_depth) == Stretch {
    from: 0,
    to: max_depth,
    length: max_depth,
    average_grade: max_grade,
    score: max_depth * max_grade,
  }

  expect hole_of([(0, max_depth, 0)], cutoff: max_grade).best(1, max_depth) is none

  split = hole_of([(0, max_depth - 2, max_grade), (max_depth - 1, max_depth, max_grade)], cutoff: 0)
  expect ends(split.best(1, max_depth)) == (1, max_depth - 2)
  expect ends(split.best(max_depth - 2, max_depth)) == (max_depth - 1, max_depth)
}

test "samples may come in any order" {
  expect ends(hole_of([(4, 6, 20), (0, 2, 20), (2, 4, 9)], cutoff: 10).best(0, 6)) == (0, 6)
}

test "a sample with no length is refused" {
  expect hole_of([(0, 2, 5), (2, 2, 5)], cutoff: 10) fails :no_length(Sample {
    from: 2,
    to: 2,
    grade: 5,
  })

  expect hole_of([(3, 1, 5)], cutoff: 10) fails :no_length(_)
}

test "samples that overlap are refused" {
  expect hole_of([(0, 2, 5), (0, 2, 5)], cutoff: 10) fails :overlap(_, _)
  expect hole_of([(4, 5, 1), (10, 12, 1), (0, 9, 1)], cutoff: 10) fails :overlap(
    Sample { from: 0, .. },
    Sample { from: 4, .. },
  )
}

test "a refusal names the samples" {
  samples = samples_of([(0, 9, 1), (4, 5, 1), (7, 7, 1)])
  expect "{BadSample.overlap(samples[0], samples[1])}"
    == "the samples from 0 to 9 and from 4 to 5 overlap"
  expect "{BadSample.no_length(samples[2])}" == "the sample from 7 to 7 doesn't end below its start"
}
