test "the total follows poor rock as well as rich, and is level where core is missing" {
  samples = [
    Sample { from: 1, to: 3, grade: 15 },
    Sample { from: 3, to: 5, grade: 8 },
    Sample { from: 7, to: 8, grade: 11 },
  ]

  totals = Totals.of(samples, 10)
  expect List.filled_by(10, depth => totals.at(depth)) == [0, 0, 5, 10, 8, 6, 6, 6, 7, 7]
  expect Totals.of([], 10).score(0, max_depth) == 0
}

test "the largest totals fit" {
  richest = Totals.of([Sample { from: 0, to: max_depth, grade: max_grade }], 0)
  poorest = Totals.of([Sample { from: 0, to: max_depth, grade: 0 }], max_grade)
  expect richest.score(0, max_depth) == max_depth * max_grade
  expect poorest.score(0, max_depth) == -max_depth * max_grade
}
