// The spec's words, for claims to use. They speak only of samples and depths, and share nothing
// with the code.

import ./corestretch { DepthRange, Grade, Rules, Sample, Stretch }

// The rock between two depths.
pub spec data Interval { from: Int, to: Int }

pub spec fn between(one: Int, other: Int) -> Interval {
  Interval { from: min(one, other), to: max(one, other) }
}

pub spec fn intervals_of(ranges: [DepthRange]) -> [Interval] {
  claim every part: Interval {
    is_in_any(result, part) == any range in ranges { between(range.from, range.to).contains(part) }
  }

  ranges.map(range => between(range.from, range.to))
}

pub spec fn Interval.length(self) -> Int { @to - @from }

pub spec fn Interval.contains(self, other: Interval) -> Bool {
  @from <= other.from <= other.to <= @to
}

pub spec fn Interval.within(self, other: Interval) -> Interval {
  Interval { from: max(@from, other.from), to: min(@to, other.to) }
}

pub spec fn Interval.is_apart(self, other: Interval) -> Bool {
  @to <= other.from or other.to <= @from
}

// The higher score wins, and a tie goes to the shorter and then to the shallower.
pub spec fn outranks(one: Interval, one_score: Int, other: Interval, other_score: Int) -> Bool {
  if one_score != other_score { return one_score > other_score }
  if one.length() != other.length() { return one.length() < other.length() }
  one.from < other.from
}

// Some samples, and the cutoff that they're scored against.
pub spec data Core { samples: [Sample], cutoff: Int }

// Whether each sample has some length, and no two share any depth.
pub spec fn are_sound(samples: [Sample]) -> Bool {
  (every sample in samples { sample.from < sample.to }) and every i, one in samples {
    every j, other in samples { i == j or one.to <= other.from or other.to <= one.from }
  }
}

pub spec fn shared_length(sample: Sample, part: Interval) -> Int {
  max(min(sample.to, part.to) - max(sample.from, part.from), 0)
}

// Each sample scores the length that it has in the part, times its grade above the cutoff.
pub spec fn Core.score(self, part: Interval) -> Int {
  opaque
  @samples.sum(sample => shared_length(sample, part) * (sample.grade - @cutoff))
}

// The sum of each sample's length in the part times its grade.
pub spec fn Core.metal(self, part: Interval) -> Int {
  opaque
  @samples.sum(sample => shared_length(sample, part) * sample.grade)
}

// Whether a sample has the unit of rock just below this depth.
pub spec fn Core.has_rock_at(self, depth: Int) -> Bool {
  opaque
  any sample in @samples { sample.from <= depth < sample.to }
}

// Whether none of the part is missing core.
pub spec fn Core.covers(self, part: Interval) -> Bool {
  every depth in part.from..part.to { @has_rock_at(depth) }
}

// Whether the unit of rock just below this depth is below the cutoff.
pub spec fn Core.has_waste_at(self, depth: Int) -> Bool {
  opaque
  any sample in @samples { sample.from <= depth < sample.to and sample.grade < @cutoff }
}

pub spec fn Core.is_all_waste(self, run: Interval) -> Bool {
  opaque
  every depth in run.from..run.to { @has_waste_at(depth) }
}

// Whether no unbroken run of waste inside the part is longer than the limit.
pub spec fn Core.limits_waste(self, part: Interval, limit: Int) -> Bool {
  opaque
  every run: Interval {
    if part.contains(run) and @is_all_waste(run) { run.length() <= limit }
  }
}

pub spec fn depths_of(stretch: Stretch) -> Interval {
  Interval { from: stretch.from, to: stretch.to }
}

// Whether the average is the whole number nearest to metal / length, with halves going up.
pub spec fn is_average(average: Int, metal: Int, length: Int) -> Bool {
  opaque
  (2 * average - 1) * length <= 2 * metal < (2 * average + 1) * length
}

// Whether the stretch's length, score and average are those of the samples between its depths.
pub spec fn Core.agrees_with(self, stretch: Stretch) -> Bool {
  stretch.length == stretch.to - stretch.from
    and stretch.score == @score(depths_of(stretch))
    and is_average(stretch.average_grade, @metal(depths_of(stretch)), stretch.length)
}

// Whether the part has some length and no missing core, and this is its average.
pub spec fn Core.has_average(self, part: Interval, average: Int) -> Bool {
  part.from < part.to and @covers(part) and is_average(average, @metal(part), part.length())
}

// What a hole was built from.
pub spec data Source { samples: [Sample], cutoff: Int, rules: Rules }

pub spec fn Source.uncut(self) -> Core { Core { samples: @samples, cutoff: @cutoff } }

// A grade above the top cut counts as the top cut.
pub spec fn Source.cut(self) -> Core {
  top_cut = @rules.top_cut else return @uncut()
  Core { samples: cut_to(@samples, top_cut), cutoff: @cutoff }
}

pub spec fn cut_to(samples: [Sample], top_cut: Grade) -> [Sample] {
  samples.map(sample => Sample { ..sample, grade: min(sample.grade, top_cut) })
}

pub spec fn Source.has_too_much_waste(self, part: Interval) -> Bool {
  @rules.most_waste is some(limit) and not @uncut().limits_waste(part, limit)
}

// Whether a part crosses no missing core, scores above 0, and meets the rules.
pub spec fn Source.allows(self, part: Interval) -> Bool {
  @uncut().covers(part)
    and @cut().score(part) > 0
    and part.length() >= @rules.least_length
    and not @has_too_much_waste(part)
}

// Whether one of the ranges has all of the part.
pub spec fn is_in_any(ranges: [Interval], part: Interval) -> Bool {
  any range in ranges { range.contains(part) }
}

// Whether a part could be reported next. It also has to be in one of the ranges, and share no rock
// with the stretches that were already taken. A query of one range has a list of one.
pub spec fn Source.offers(self, part: Interval, ranges: [Interval], taken: [Stretch]) -> Bool {
  is_in_any(ranges, part)
    and @allows(part)
    and every stretch in taken { depths_of(stretch).is_apart(part) }
}

pub spec fn Source.offers_nothing(self, ranges: [Interval], taken: [Stretch]) -> Bool {
  every part: Interval { not @offers(part, ranges, taken) }
}

// Whether the chosen part is on offer, and no other that's on offer outranks it.
pub spec fn Source.prefers(self, chosen: Interval, ranges: [Interval], taken: [Stretch]) -> Bool {
  @offers(chosen, ranges, taken) and every part: Interval {
    if @offers(part, ranges, taken) {
      not outranks(part, @cut().score(part), chosen, @cut().score(chosen))
    }
  }
}

// Whether this is the best stretch that's left, and its figures are right.
pub spec fn Source.is_best(self, stretch: Stretch, ranges: [Interval], taken: [Stretch]) -> Bool {
  @cut().agrees_with(stretch) and @prefers(depths_of(stretch), ranges, taken)
}

// Whether some query reports just this part. That's so if it's the best between its own two depths.
pub spec fn Source.could_report(self, part: Interval) -> Bool { @prefers(part, [part], []) }

// Whether two stretches don't even touch, unless joining them would hold too much waste.
pub spec fn Source.separates(self, one: Stretch, other: Stretch) -> Bool {
  joined = Interval { from: min(one.from, other.from), to: max(one.to, other.to) }
  one.to < other.from
    or other.to < one.from
    or (depths_of(one).is_apart(depths_of(other)) and @has_too_much_waste(joined))
}
