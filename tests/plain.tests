// A slow version of the package, written from the spec. It shares no code with the real one.

import ../corestretch { DepthRange, Rules, Sample, Stretch }

// Returns the grade of each unit of depth, which is none where core is missing.
pub fn unit_grades(samples: [Sample]) -> List<Int?> {
  var grades = List<Int?>()
  for sample in samples {
    grades.grow_to(sample.to, none)
    for depth in sample.from..sample.to { grades[depth] = sample.grade }
  }

  grades
}

// Tries every pair of depths in the range.
pub fn best(grades: [Int?], cutoff: Int, from: Int, to: Int, rules: Rules = Rules {}) -> Stretch? {
  var winner: Stretch? = none
  for top in max(from, 0)..min(to, grades.size) {
    var metal = 0, waste = 0
    for bottom in top + 1..=min(to, grades.size) {
      grade = grades[bottom - 1] else break
      waste = if grade < cutoff { waste + 1 } else { 0 }
      if rules.most_waste is some(most) and waste > most { break }
      metal += if rules.top_cut is some(top_cut) and grade > top_cut { top_cut } else { grade }
      length = bottom - top
      score = metal - cutoff * length
      if score > 0 and length >= rules.least_length and beats(score, length, top, winner) {
        average_grade = (2 * metal + length) / (2 * length)
        winner = Stretch { from: top, to: bottom, length, average_grade, score }
      }
    }
  }

  winner
}

// Gives the same answer as `best` in one pass, for holes that are too long to try every pair. It
// keeps the best stretch that ends at each depth, and starts afresh when that's worth nothing.
pub fn best_in_one_pass(grades: [Int?], cutoff: Int, from: Int, to: Int) -> Stretch? {
  var winner: Stretch? = none, top = from.clamp(0, grades.size), score = 0
  for bottom in top + 1..=min(to, grades.size) {
    score = if grades[bottom - 1] is some(grade) { score + grade - cutoff } else { 0 }
    length = bottom - top
    if score <= 0 {
      (top, score) = (bottom, 0)
    } else if beats(score, length, top, winner) {
      average_grade = (2 * (score + cutoff * length) + length) / (2 * length)
      winner = Stretch { from: top, to: bottom, length, average_grade, score }
    }
  }

  winner
}

// Takes the best stretch, treats its rock as missing, and looks again.
pub fn best_few(
  take grades: List<Int?>,
  cutoff: Int,
  from: Int,
  to: Int,
  count: Int,
  rules: Rules = Rules {},
) -> List<Stretch> {
  var stretches = List<Stretch>()
  for _ in 0..count {
    found = if rules == Rules {} {
      best_in_one_pass(grades, cutoff, from, to)
    } else {
      best(grades, cutoff, from, to, rules)
    }

    stretch = found else break
    for depth in stretch.from..stretch.to { grades[depth] = none }
    stretches.push(stretch)
  }

  stretches
}

// Takes the best stretch that any range has, treats its rock as missing, and looks again.
pub fn best_few_among(
  take grades: List<Int?>,
  cutoff: Int,
  ranges: [DepthRange],
  count: Int,
  rules: Rules,
) -> List<Stretch> {
  var stretches = List<Stretch>()
  for _ in 0..count {
    var winner: Stretch? = none
    for DepthRange { from, to } in ranges {
      for one in best_few(grades, cutoff, min(from, to), max(from, to), 1, rules) {
        if beats(one.score, one.length, one.from, winner) { winner = one }
      }
    }

    stretch = winner else break
    for depth in stretch.from..stretch.to { grades[depth] = none }
    stretches.push(stretch)
  }

  stretches
}

// Whether a hole gives a stretch with just these depths, when it's asked for the best between them.
pub fn could_report(grades: [Int?], cutoff: Int, stretch: Stretch, rules: Rules) -> Bool {
  best(grades, cutoff, stretch.from, stretch.to, rules) is some(found)
    and (found.from, found.to) == (stretch.from, stretch.to)
}

pub fn uncut_average(grades: [Int?], stretch: Stretch) -> Int {
  metal = grades[stretch.from..stretch.to].sum(grade => grade else panic("the core is missing"))
  length = stretch.to - stretch.from
  (2 * metal + length) / (2 * length)
}

fn beats(score: Int, length: Int, top: Int, winner: Stretch?) -> Bool {
  other = winner else return true
  (-score, length, top) < (-other.score, other.length, other.from)
}
