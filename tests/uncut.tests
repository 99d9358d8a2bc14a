// Worked examples of asking one hole for the uncut average of a stretch that another gave.

import ../corestretch { Rules, Stretch }
import ./rows { hole_of, vein }

// The middle of the vein, under a top cut of 5000.
const cut_stretch = Stretch { from: 400, to: 600, length: 200, average_grade: 5000, score: 900_000 }

test "holes of the same samples give the same uncut average, whatever their rules" {
  expect hole_of(vein, Rules { top_cut: 5000 }).best(400, 600) == cut_stretch

  (rules, cutoff) = each(
    (Rules { top_cut: 5000 }, 500),
    (Rules {}, 500),
    (Rules { least_length: 100 }, 500),
    (Rules { top_cut: 3000 }, 500),
    (Rules { top_cut: 5000 }, 1500),
  )

  expect hole_of(vein, rules, cutoff).uncut_average(cut_stretch) == 9000
}

test "a hole of other samples gives the average of its own" {
  rules = each(Rules {}, Rules { top_cut: 5000 })
  expect hole_of([(0, 1000, 700)], rules).uncut_average(cut_stretch) == 700
}

test "a stretch is refused if any of its core is missing" {
  rules = each(Rules {}, Rules { top_cut: 5000 })
  expect hole_of([(0, 500, 7000)], rules).uncut_average(cut_stretch) is none
  expect hole_of([(0, 100, 700)], rules).uncut_average(cut_stretch) is none
  expect hole_of([(300, 499, 9000), (500, 700, 9000)], rules).uncut_average(cut_stretch) is none
  expect hole_of([], rules).uncut_average(cut_stretch) is none
}

test "a stretch is refused if it doesn't end below its start" {
  hole = hole_of(vein, each(Rules {}, Rules { top_cut: 5000 }))
  expect hole.uncut_average(Stretch { ..cut_stretch, from: 600, to: each(400, 600) }) is none
}

test "a padded stretch is refused by a hole that wouldn't pad it" {
  rows = [(0, 50, 5000), (50, 300, 0)]
  ruled = hole_of(rows, Rules { least_length: 200, top_cut: 3000 })
  padded = Stretch { from: 0, to: 200, length: 200, average_grade: 750, score: 50_000 }
  expect ruled.best(0, 300) == padded
  expect ruled.uncut_average(padded) == 1250
  expect hole_of(rows).uncut_average(padded) is none
}
