// What must never go wrong, from building a hole to reading its stretches. Each law is a function
// that makes some calls, and claims something of what they return. To judge one, read its `require`
// and `claim` lines and its calls, and skip any line that begins with `proof`.
//
// The claims are worded from the samples, with the few terms at the end of this file. They don't
// use the words of rules.stet, so a slip there can't hide one. Their proofs do use those words, and
// are in proofs/laws.stet.
//
// This file has no "pub module" line, so the package's users can't import it.

part proofs/laws

import ./corestretch { Depth, DepthRange, Grade, Hole, Rules, Sample, Stretch, max_grade }

// --- One range ---

// With no rules, the best few are real rock, rightly measured, and leave out none that pays.
pub fn stretches_are_true_to_the_samples(
  samples: [Sample],
  cutoff: Grade,
  from: Int,
  to: Int,
  count: Size,
) -> List<Stretch> {
  // Stretches stay in the range.
  claim if succeeds {
    every one in result { min(from, to) <= one.from < one.to <= max(from, to) }
  }

  // No two overlap, or even touch.
  claim if succeeds {
    every i, one in result {
      every other in result[..i] { one.to < other.from or other.to < one.from }
    }
  }

  // Samples cover the whole length of each, so none crosses missing core.
  claim if succeeds {
    every one in result {
      samples.sum(sample => shared_length(sample, one)) == one.to - one.from
    }
  }

  // Each average is within a half of the exact one, weighted by length.
  claim if succeeds {
    every one in result {
      2 * (metal_in(samples, one) - one.average_grade * one.length).abs() <= one.length
    }
  }

  // Each length and score is that of the samples, and pays for mining at the cutoff.
  claim if succeeds {
    every one in result {
      one.length == one.to - one.from
        and one.score == metal_in(samples, one) - cutoff * one.length > 0
    }
  }

  // A better stretch never comes after a worse one.
  claim if succeeds {
    every i, one in result {
      every other in result[..i] {
        other.score > one.score
          or (other.score == one.score and other.length < one.length)
          or (other.score == one.score and other.length == one.length and other.from < one.from)
      }
    }
  }

  // Unless the list is full, it leaves out no rock in the range that's above the cutoff.
  claim if succeeds and result.size < count {
    every sample in samples {
      every depth in max(sample.from, min(from, to))..min(sample.to, max(from, to)) {
        sample.grade <= cutoff or any one in result { one.from <= depth < one.to }
      }
    }
  }

  stretches = Hole.new(samples, cutoff).best_few(from, to, count)
  proof few_are_true(samples, cutoff, from, to, count, stretches)
  stretches
}

// Each stretch meets the rules that a company publishes by. Returns the one at a place in the list.
pub fn published_stretch_meets_the_rules(
  samples: [Sample],
  cutoff: Grade,
  rules: Rules,
  from: Int,
  to: Int,
  count: Size,
  place: Size,
) -> Stretch? {
  // It's in the range, is long enough, and crosses no missing core.
  claim if succeeds and result is some(one) {
    min(from, to) <= one.from < one.to <= max(from, to)
      and samples.sum(sample => shared_length(sample, one))
        == one.to - one.from
        >= rules.least_length
  }

  // Wherever you start in it, you reach rock that isn't waste before you pass the limit.
  claim if succeeds and result is some(one) and rules.most_waste is some(limit) {
    every depth in one.from..one.to - limit { has_ore(samples, cutoff, depth, depth + limit) }
  }

  // It pays even when its nuggets are cut, and its average is that of the cut grades.
  claim if succeeds and result is some(one) {
    is_paid_by(one, cut_metal_in(samples, one, rules.top_cut else max_grade), cutoff)
  }

  hole = Hole.with_rules(samples, cutoff, rules)
  stretches = hole.best_few(from, to, count)
  stretch = try stretches.get(place)
  proof stretch_is_publishable(hole, from, to, stretches[..place], stretch)
  stretch
}

// Under any rules, no rock is reported twice, and a higher score never comes after a lower one.
pub fn no_rock_is_reported_twice(hole: Hole, from: Int, to: Int, count: Size) -> List<Stretch> {
  claim every i, one in result {
    every other in result[..i] {
      (one.to <= other.from or other.to <= one.from) and other.score >= one.score
    }
  }

  hole.best_few(from, to, count)
}

// The two queries never disagree, though they take different paths, and no range makes them panic.
pub fn best_is_first_of_best_few(
  hole: Hole,
  from: Int,
  to: Int,
  count: Size,
) -> (Stretch?, List<Stretch>) {
  require count > 0
  claim never panics except ["deep recursion"]  // `best_few` recurses at most 64 calls deep.
  claim result.0 == result.1.first()

  (one, few) = (hole.best(from, to), hole.best_few(to, from, count))
  proof if one is some(best) and few.size > 0 { best_is_unique(hole, from, to, best, few[0]) }
  (one, few)
}

// --- Several ranges ---

// Even if the ranges overlap, each stretch is inside one of them, no rock is reported twice, and a
// better stretch never comes after a worse one.
pub fn ranges_report_no_rock_twice(hole: Hole, ranges: [DepthRange], count: Size) -> List<Stretch> {
  claim every one in result {
    any range in ranges { is_inside(one, range) }
  }

  claim every i, one in result {
    every other in result[..i] {
      (one.to <= other.from or other.to <= one.from) and comes_before(other, one)
    }
  }

  hole.best_few_among(ranges, count)
}

// Asking for ranges together loses none of a range's own stretches, unless another overlaps it or
// the list is full. Returns the stretches of all the ranges, and those that one gives by itself.
pub fn each_range_keeps_its_own(
  hole: Hole,
  ranges: [DepthRange],
  index: Size,
  count: Size,
) -> (List<Stretch>, List<Stretch>) {
  require index < ranges.size

  // None that a range offers scores more than the first.
  claim every one in result.1 { result.0.first() is some(first) and one.score <= first.score }

  // A range that overlaps no other adds only stretches of its own to the list, and one of those is
  // only left out if the list is full of better ones.
  claim if every i, other in ranges { i == index or not overlap(other, ranges[index]) } {
    (every one in result.0 {
      if is_inside(one, ranges[index]) { result.1.has(one) }
    })
      and every one in result.1 {
        result.0.has(one)
          or (result.0.size == count and every other in result.0 { comes_before(other, one) })
      }
  }

  DepthRange { from, to } = ranges[index]
  (together, alone) = (hole.best_few_among(ranges, count), hole.best_few(from, to, count))
  proof lone_range_keeps_its_own(hole, ranges, index, together, alone, count)
  (together, alone)
}

// A list of one range gives just the best few of that range.
pub fn list_of_one_gives_best_few(
  hole: Hole,
  range: DepthRange,
  count: Size,
) -> (List<Stretch>, List<Stretch>) {
  claim result.0 == result.1

  (listed, alone) =
    (hole.best_few_among([range], count), hole.best_few(range.from, range.to, count))
  proof same_rock_has_one_answer(hole, [range], [range], listed, alone, count)
  (listed, alone)
}

// The order in which the ranges are listed never changes the answer, and nor does repeating one.
pub fn order_of_ranges_changes_nothing(
  hole: Hole,
  ranges: [DepthRange],
  reordered: [DepthRange],
  count: Size,
) -> (List<Stretch>, List<Stretch>) {
  require every range in ranges { reordered.has(range) }
  require every range in reordered { ranges.has(range) }
  claim result.0 == result.1

  (one, other) = (hole.best_few_among(ranges, count), hole.best_few_among(reordered, count))
  proof same_rock_has_one_answer(hole, ranges, reordered, one, other, count)
  (one, other)
}

// No ranges make the query panic, and reaching past the hole never changes the answer. Returns the
// stretches of the ranges as they are, and as trimmed to two depths that have all of the samples.
pub fn reaching_past_changes_nothing(
  samples: [Sample],
  cutoff: Grade,
  rules: Rules,
  depths: [(Int, Int)],
  top: Depth,
  bottom: Depth,
  count: Size,
) -> (List<Stretch>, List<Stretch>) {
  require top <= bottom
  require every sample in samples { top <= sample.from and sample.to <= bottom }
  claim never panics
  claim if succeeds { result.0 == result.1 }

  hole = Hole.with_rules(samples, cutoff, rules)
  ranges = depths.map(((from, to)) => DepthRange { from, to })
  trimmed = ranges.map(range => {
    DepthRange { from: range.from.clamp(top, bottom), to: range.to.clamp(top, bottom) }
  })

  (one, other) = (hole.best_few_among(ranges, count), hole.best_few_among(trimmed, count))
  proof trimming_loses_nothing(hole, ranges, trimmed, top, bottom)
  proof same_rock_has_one_answer(hole, ranges, trimmed, one, other, count)
  (one, other)
}

// --- Uncut averages ---

// Each stretch from `best_few`, and so from `best`, has an uncut average that's within a half of
// the real one. Returns the stretch at a place in the list, and that average.
pub fn published_uncut_average_is_real(
  samples: [Sample],
  cutoff: Grade,
  rules: Rules,
  from: Int,
  to: Int,
  count: Size,
  place: Size,
) -> (Stretch, Int?)? {
  claim if succeeds and result is some((one, answer)) {
    answer is some(uncut) and 2 * (metal_in(samples, one) - uncut * one.length).abs() <= one.length
  }

  hole = Hole.with_rules(samples, cutoff, rules)
  stretches = hole.best_few(from, to, count)
  stretch = try stretches.get(place)
  proof stretch_is_publishable(hole, from, to, stretches[..place], stretch)
  (stretch, hole.uncut_average(stretch))
}

// Nor does a hole refuse a stretch that it gave for several ranges.
pub fn own_stretch_is_never_refused(
  hole: Hole,
  ranges: [DepthRange],
  count: Size,
  place: Size,
) -> Bool {
  claim result

  stretch = hole.best_few_among(ranges, count).get(place) else return true
  hole.uncut_average(stretch) is not none
}

// Wherever a stretch came from, and whatever its figures say, its uncut average is never made up.
pub fn uncut_average_is_never_made_up(
  samples: [Sample],
  cutoff: Grade,
  rules: Rules,
  one: Stretch,
) -> Int? {
  spec length = one.to - one.from

  // This hole's samples cover all of it, and the answer is within a half of their real average.
  claim if succeeds and result is some(uncut) {
    samples.sum(sample => shared_length(sample, one)) == length > 0
      and 2 * (metal_in(samples, one) - uncut * length).abs() <= length
  }

  hole = Hole.with_rules(samples, cutoff, rules)
  uncut = try hole.uncut_average(one)
  proof uncut_is_real(hole, one, uncut)
  uncut
}

// --- The laws' own terms ---

spec fn is_inside(one: Stretch, range: DepthRange) -> Bool {
  min(range.from, range.to) <= one.from < one.to <= max(range.from, range.to)
}

spec fn overlap(one: DepthRange, other: DepthRange) -> Bool {
  max(min(one.from, one.to), min(other.from, other.to))
    < min(max(one.from, one.to), max(other.from, other.to))
}

spec fn comes_before(one: Stretch, other: Stretch) -> Bool {
  (other.score, one.length, one.from) < (one.score, other.length, other.from)
}

spec fn shared_length(sample: Sample, stretch: Stretch) -> Int {
  max(min(sample.to, stretch.to) - max(sample.from, stretch.from), 0)
}

spec fn metal_in(samples: [Sample], stretch: Stretch) -> Int {
  samples.sum(sample => shared_length(sample, stretch) * sample.grade)
}

spec fn cut_metal_in(samples: [Sample], stretch: Stretch, top_cut: Int) -> Int {
  samples.sum(sample => shared_length(sample, stretch) * min(sample.grade, top_cut))
}

spec fn is_paid_by(one: Stretch, metal: Int, cutoff: Int) -> Bool {
  one.length == one.to - one.from
    and one.score == metal - cutoff * one.length > 0
    and 2 * (metal - one.average_grade * one.length).abs() <= one.length
}

// Whether a sample that isn't below the cutoff has any of the units from `first` to `last`.
spec fn has_ore(samples: [Sample], cutoff: Int, first: Int, last: Int) -> Bool {
  any sample in samples {
    sample.grade >= cutoff and sample.from <= last and first < sample.to
  }
}
