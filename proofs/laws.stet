// The proofs of laws.stet, which get from the words of rules.stet to the laws' own.

part of laws

import ../rules { Core, Interval, Source, between, depths_of, intervals_of, is_in_any }
import ./answers
import ./cutting
import ./mirror
import ./pooling
import ./trail

// --- One range ---

proof fn few_are_true(
  samples: [Sample],
  cutoff: Grade,
  from: Int,
  to: Int,
  count: Int,
  stretches: [Stretch],
) {
  spec (source, range) = (Source { samples, cutoff, rules: Rules {} }, between(from, to))

  require rules.are_sound(samples), answers.are_best_few(stretches, source, range, count)

  claim every i, one in stretches { is_accurate(source.cut(), one) } by {
    best_is_accurate(source, range, stretches[..i], one)
  }

  claim if stretches.size < count {
    every sample in samples {
      every depth in max(sample.from, range.from)..min(sample.to, range.to) {
        sample.grade <= cutoff or any one in stretches { one.from <= depth < one.to }
      }
    }
  } by {
    nothing_rich_is_left(source, range, stretches)
  }
}

proof fn stretch_is_publishable(hole: Hole, from: Int, to: Int, taken: [Stretch], one: Stretch) {
  spec (source, range) = (hole.source, between(from, to))

  require rules.are_sound(source.samples), source.is_best(one, [range], taken)

  claim is_accurate(source.cut(), one) and source.could_report(depths_of(one))
  claim source.uncut().metal(depths_of(one)) == metal_in(source.samples, one)
  claim metal_in(source.cut().samples, one)
    == cut_metal_in(source.samples, one, source.rules.top_cut else max_grade)

  claim if source.rules.most_waste is some(limit) {
    every depth in one.from..one.to - limit {
      has_ore(source.samples, source.cutoff, depth, depth + limit)
    }
  }

  best_is_accurate(source, range, taken, one)
  metals_are_sums(source, one)
  if source.rules.most_waste is some(limit) { ore_is_never_far(source.uncut(), one, limit) }
}

proof fn best_is_unique(hole: Hole, from: Int, to: Int, one: Stretch, other: Stretch) {
  spec (source, range) = (hole.source, between(from, to))

  require source.is_best(one, [range], []), source.is_best(other, [range], [])

  claim one == other
}

spec fn is_accurate(core: Core, one: Stretch) -> Bool {
  one.from < one.to
    and core.samples.sum(sample => shared_length(sample, one)) == one.to - one.from
    and 2 * (metal_in(core.samples, one) - one.average_grade * one.length).abs() <= one.length
    and one.score == metal_in(core.samples, one) - core.cutoff * one.length
}

proof fn best_is_accurate(source: Source, range: Interval, taken: [Stretch], one: Stretch) {
  spec core = source.cut()

  require rules.are_sound(source.samples), source.is_best(one, [range], taken)

  claim is_accurate(core, one)

  cutting.rock_is_unchanged(source)
  answers.samples_fill_unbroken_core(core, depths_of(one))
  answers.metal_is_score_plus_cutoff(core, depths_of(one))
  prove core.metal(depths_of(one)) == metal_in(core.samples, one)
}

proof fn metals_are_sums(source: Source, one: Stretch) {
  claim source.uncut().metal(depths_of(one)) == metal_in(source.samples, one)
  claim metal_in(source.cut().samples, one)
    == cut_metal_in(source.samples, one, source.rules.top_cut else max_grade)
}

proof fn ore_is_never_far(core: Core, one: Stretch, limit: Int) {
  require 0 <= limit, core.covers(depths_of(one)), core.limits_waste(depths_of(one), limit)
  claim every depth in one.from..one.to - limit {
    has_ore(core.samples, core.cutoff, depth, depth + limit)
  } by {
    prove not core.is_all_waste(Interval { from: depth, to: depth + limit + 1 })
  }
}

proof fn nothing_rich_is_left(source: Source, range: Interval, taken: [Stretch]) {
  spec core = source.uncut()

  require rules.are_sound(core.samples),
    source.rules == Rules {},
    source.offers_nothing([range], taken)

  claim every i, sample in core.samples {
    every depth in max(sample.from, range.from)..min(sample.to, range.to) {
      sample.grade <= core.cutoff or any one in taken { one.from <= depth < one.to }
    }
  } by {
    spec unit = Interval { from: depth, to: depth + 1 }
    trail.unit_in_sample(core, i, depth)
    mirror.score_is_a_difference(core, unit)
  }
}

// --- Several ranges ---

// Whether the two lists of ranges hold the same parts that the hole could report.
spec fn hold_the_same(hole: Hole, ranges: [DepthRange], others: [DepthRange]) -> Bool {
  every part: Interval {
    if hole.source.allows(part) {
      is_in_any(intervals_of(ranges), part) == is_in_any(intervals_of(others), part)
    }
  }
}

proof fn same_rock_has_one_answer(
  hole: Hole,
  ranges: [DepthRange],
  others: [DepthRange],
  one: [Stretch],
  other: [Stretch],
  count: Int,
) {
  require hold_the_same(hole, ranges, others)
  require pooling.is_answer(one, hole.source, intervals_of(ranges), count)
  require pooling.is_answer(other, hole.source, intervals_of(others), count)
  claim one == other

  pooling.answer_is_unique(hole.source, intervals_of(ranges), one, other, count)
}

proof fn trimming_loses_nothing(
  hole: Hole,
  ranges: [DepthRange],
  trimmed: [DepthRange],
  top: Int,
  bottom: Int,
) {
  require top <= bottom, trimmed.size == ranges.size
  require every sample in hole.source.samples { top <= sample.from and sample.to <= bottom }
  require every i, range in ranges {
    trimmed[i].from == min(max(range.from, top), bottom)
      and trimmed[i].to == min(max(range.to, top), bottom)
  }

  claim hold_the_same(hole, ranges, trimmed)

  prove every part: Interval {
    if hole.source.allows(part) { top <= part.from < part.to <= bottom }
  }
}

proof fn lone_range_keeps_its_own(
  hole: Hole,
  ranges: [DepthRange],
  index: Int,
  together: [Stretch],
  alone: [Stretch],
  count: Int,
) {
  require 0 <= index < ranges.size

  spec range = between(ranges[index].from, ranges[index].to)

  require pooling.is_answer(together, hole.source, intervals_of(ranges), count)
  require answers.are_best_few(alone, hole.source, range, count)

  claim if every i, other in ranges { i == index or not overlap(other, ranges[index]) } {
    pooling.keeps_its_own(range, together, alone, count)
  } by {
    pooling.range_keeps_its_own(hole.source, intervals_of(ranges), range, together, alone, count)
  }
}

// --- Uncut averages ---

proof fn uncut_is_real(hole: Hole, one: Stretch, uncut: Int) {
  spec core = hole.source.uncut()

  require rules.are_sound(core.samples), core.has_average(depths_of(one), uncut)

  claim core.samples.sum(sample => shared_length(sample, one)) == one.to - one.from
  claim core.metal(depths_of(one)) == metal_in(core.samples, one)

  answers.samples_fill_unbroken_core(core, depths_of(one))
}
