// Uncut averages, of a hole's own stretches and of those that another gave.

import random
import ../corestretch { Hole, Rules, Stretch }
import ./drawn { Ground, Pieces, Small, any_rules, either_way, long_hole, short_hole }
import ./plain
import ./rows { hole_of, report, uncut_averages, vein }

// --- Worked examples ---

// The middle of the vein, under a top cut of 5000.
const cut_stretch = Stretch { from: 400, to: 600, length: 200, average_grade: 5000, score: 900_000 }

test "holes of the same samples give the same uncut average, whatever their rules" {
  expect hole_of(vein, Rules { top_cut: 5000 }).best(400, 600) == cut_stretch

  (rules, cutoff) = each(
    (Rules { top_cut: 5000 }, 500),
    (Rules {}, 500),
    (Rules { least_length: 100 }, 500),
    (Rules { top_cut: 3000 }, 500),
    (Rules { top_cut: 5000 }, 1500),
  )

  expect hole_of(vein, rules, cutoff).uncut_average(cut_stretch) == 9000
}

test "a hole of other samples gives the average of its own" {
  rules = each(Rules {}, Rules { top_cut: 5000 })
  expect hole_of([(0, 1000, 700)], rules).uncut_average(cut_stretch) == 700
}

test "a stretch is refused if any of its core is missing" {
  rules = each(Rules {}, Rules { top_cut: 5000 })
  expect hole_of([(0, 500, 7000)], rules).uncut_average(cut_stretch) is none
  expect hole_of([(0, 100, 700)], rules).uncut_average(cut_stretch) is none
  expect hole_of([(300, 499, 9000), (500, 700, 9000)], rules).uncut_average(cut_stretch) is none
  expect hole_of([], rules).uncut_average(cut_stretch) is none
}

test "a stretch is refused if it doesn't end below its start" {
  hole = hole_of(vein, each(Rules {}, Rules { top_cut: 5000 }))
  expect hole.uncut_average(Stretch { ..cut_stretch, from: 600, to: each(400, 600) }) is none
}

test "a padded stretch is refused by a hole that wouldn't pad it" {
  rows = [(0, 50, 5000), (50, 300, 0)]
  ruled = hole_of(rows, Rules { least_length: 200, top_cut: 3000 })
  padded = Stretch { from: 0, to: 200, length: 200, average_grade: 750, score: 50_000 }
  expect ruled.best(0, 300) == padded
  expect ruled.uncut_average(padded) == 1250
  expect hole_of(rows).uncut_average(padded) is none
}

test "a hole answers only for depths that meet its least length and score at its cutoff" {
  expect hole_of(vein, Rules { least_length: 200 }).uncut_average(cut_stretch) == 9000

  longer = hole_of(vein, Rules { least_length: 201 })
  expect longer.uncut_average(cut_stretch) is none
  expect longer.uncut_average(Stretch { ..cut_stretch, from: 399 }) == 8965

  expect hole_of(vein, cutoff: 8999).uncut_average(cut_stretch) == 9000
  expect hole_of(vein, cutoff: 9000).uncut_average(cut_stretch) is none
}

test "a stretch is refused if it holds too much waste" {
  rows = [(0, 100, 5000), (100, 400, 100), (400, 500, 4000)]
  lenient = hole_of(rows, Rules { most_waste: 300, top_cut: 3000 })
  expect report(lenient, 0, 500) == [(0, 500, 1260, 380_000)]
  expect uncut_averages(lenient, 0, 500) == [1860]

  strict = hole_of(rows, Rules { most_waste: 299, top_cut: 3000 })
  expect strict.uncut_average(Stretch { ..cut_stretch, from: 0, to: 500 }) is none
  expect report(strict, 0, 500) == [(0, 100, 3000, 250_000), (400, 500, 3000, 250_000)]
  expect uncut_averages(strict, 0, 500) == [5000, 4000]
}

test "an uncut average's half goes up" {
  hole = hole_of([(400, 600, 9001), (300, 400, 2000)], Rules { top_cut: 5000 })
  expect report(hole, 399, 401) == [(399, 401, 3500, 6000)]
  expect uncut_averages(hole, 399, 401) == [5501]
}

// --- Random holes ---

test "any two depths of a short hole get their real average, or are refused" (
  pieces: Pieces,
  cutoff: Small,
  least_length: Small,
  most_waste: Small?,
  headroom: Small?,
  figures: Stretch,
) {
  samples = short_hole(pieces)
  grades = plain.unit_grades(samples)
  top_cut = headroom.map(extra => cutoff + 1 + extra)
  for rules in [Rules {}, Rules { least_length, most_waste, top_cut }] {
    hole = Hole.with_rules(samples, cutoff, rules)
    for from in 0..=grades.size + 1 {
      for to in 0..=grades.size + 1 {
        stretch = Stretch { ..figures, from, to }
        if plain.could_report(grades, cutoff, stretch, rules) {
          expect hole.uncut_average(stretch) == plain.uncut_average(grades, stretch)
        } else {
          expect hole.uncut_average(stretch) is none
        }
      }
    }
  }
}

test "a long hole answers for its own stretches, and gives no wrong average for another's" (
  seed: u32,
  ground: Ground,
  has_rules: Bool,
) {
  var rng = random.new(seed)
  samples = long_hole(ground, rng.below(1 << rng.below(14)), edit rng)
  grades = plain.unit_grades(samples)
  rules = if has_rules { any_rules(ground, edit rng) } else { Rules {} }
  hole = Hole.with_rules(samples, ground.cutoff, rules)
  ranges = List.filled_by(5, _ => {
    either_way(rng.below(grades.size + 1), rng.below(grades.size + 1), edit rng)
  })

  for own in hole.best_few_among(ranges, 40) {
    expect hole.uncut_average(own) == plain.uncut_average(grades, own)
  }

  other_samples = if rng.chance(0.5) { samples } else { long_hole(ground, samples.size, edit rng) }
  other = Hole.with_rules(other_samples, ground.cutoff, any_rules(ground, edit rng))
  for foreign in other.best_few_among(ranges, 40) {
    if hole.uncut_average(foreign) is some(average) {
      expect average == plain.uncut_average(grades, foreign)
    }
  }
}
