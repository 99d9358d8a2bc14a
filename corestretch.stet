// Finds the richest continuous stretches of a drill hole between any two depths.
//
// A sample scores its length times its grade above the cutoff, so poor rock scores below 0 and a
// stretch only takes it in if the rock beyond more than pays for it. All numbers are whole, in
// units that you choose, such as millimeters and parts per billion.

pub module

must not panic
must terminate
must be proved

import ./proofs/cutting
import ./proofs/packing
import ./ranges as several
import ./ruled/ruled { Ruled }
import ./rules { Core, Source, are_sound }
import ./tree/packed as packs { Packed }

// These limits are what lets any length times any grade fit in an Int.
pub const max_depth = (1 << 32) - 1
pub const max_grade = (1 << 31) - 1

pub type Depth = Int where 0 <= it <= max_depth
pub type Grade = Int where 0 <= it <= max_grade

// A piece of core whose grade was measured. Any depth that no sample covers is missing core.
pub data Sample { from: Depth, to: Depth, grade: Grade }

// The rock between two depths, which may be any whole numbers, in either order.
pub data DepthRange { from: Int, to: Int }

// Under a top cut, its average and score are of the cut grades. `Hole.uncut_average` has the other.
pub data Stretch {
  from: Depth,
  to: Depth,
  length: Int,
  // The average weighted by length, rounded to the nearest whole number, with halves going up.
  // The exact average is the cutoff plus score / length.
  average_grade: Int,
  // The sum of each sample's length times its grade above the cutoff. It's always above 0.
  score: Int,
}

// What a company asks of the stretches that it reports. Each rule may be left out.
pub data Rules {
  // No stretch is shorter than this. To reach it, one may begin or end at any depth.
  least_length: Depth = 0,
  // No stretch holds a longer unbroken run of rock that's below the cutoff, even at an end.
  most_waste: Depth? = none,
  // A grade above this counts as this, in the score and the average.
  top_cut: Grade? = none,
}

// A top cut that isn't above the cutoff, and so would let no rock score.
pub data BadTopCut { top_cut: Grade, cutoff: Grade }

BadTopCut is Shown {
  fn text(self) -> Text {
    "the top cut of {@top_cut} isn't above the cutoff of {@cutoff}"
  }
}

pub type BadSample = no_length(Sample) | overlap(Sample, Sample)

BadSample is Shown {
  fn text(self) -> Text {
    match self {
      :no_length(sample) => "the sample {depths_of(sample)} doesn't end below its start"
      :overlap(upper, lower) => "the samples {depths_of(upper)} and {depths_of(lower)} overlap"
    }
  }
}

// Whether it names samples from the list, and they have that fault. A sample only overlaps itself
// if it's listed twice.
spec fn BadSample.is_in(self, samples: [Sample]) -> Bool {
  match self {
    :no_length(sample) => samples.has(sample) and sample.from >= sample.to
    :overlap(upper, lower) => samples.has(upper)
      and samples.has(lower)
      and upper.from <= lower.from < min(upper.to, lower.to)
      and (upper != lower or samples.count(sample => sample == upper) > 1)
  }
}

fn depths_of(sample: Sample) -> Text { "from {sample.from} to {sample.to}" }

// One hole's samples, scored against one cutoff. It doesn't change once it's built.
pub type Hole {
  pub readonly cutoff: Grade,
  stored: Stored,
  // What it was built from, for claims to speak of. A build keeps none of it.
  internal readonly source: ProofOnly<Source>,
}
  claim @source.cutoff == @cutoff and @stored.is_of(@source)

// A hole with rules is boxed, so that it doesn't make every other Hole larger.
type Stored = packed(Packed) | ruled(Box<Ruled>)

spec fn Stored.is_of(self, source: Source) -> Bool {
  match self {
    :packed(packed) => packed.answers_for(source)
    :ruled(ruled) => ruled.source == source
  }
}

// The samples may be in any order, but are only copied if they aren't in order of depth.
pub fn Hole.new(samples: [Sample], cutoff: Grade) -> Hole fails BadSample {
  spec source = Source { samples, cutoff, rules: Rules {} }
  claim succeeds == are_sound(samples)
  claim if fails problem { problem.is_in(samples) }
  claim if succeeds { result.source == source and result.cutoff == cutoff }

  if Packed.of(samples, cutoff) is some(packed) {
    return Hole { cutoff, stored: :packed(packed), source: proof_only(source) }
  }

  sorted = in_order(samples)
  packed = Packed.of(sorted, cutoff) else never
  proof packs.order_is_ignored(packed, Core { samples: sorted, cutoff }, source.uncut())
  Hole { cutoff, stored: :packed(packed), source: proof_only(source) }
}

// Builds a hole whose queries only report stretches that meet the rules.
pub fn Hole.with_rules(samples: [Sample], cutoff: Grade, rules: Rules) -> Hole
    fails BadSample | BadTopCut {
  spec source = Source { samples, cutoff, rules }
  spec is_cut_too_low = rules.top_cut is some(grade) and grade <= cutoff
  claim succeeds == (are_sound(samples) and not is_cut_too_low)
  claim if fails BadSample(problem) { problem.is_in(samples) }
  claim if fails BadTopCut(problem) {
    is_cut_too_low and problem.top_cut == rules.top_cut and problem.cutoff == cutoff
  }

  claim if succeeds { result.source == source and result.cutoff == cutoff }

  if rules.top_cut is some(top_cut) and top_cut <= cutoff { fail BadTopCut { top_cut, cutoff } }
  if rules == Rules {} { return Hole.new(samples, cutoff) }

  ruled = Ruled.new(in_order(samples), cutoff, rules, proof_only(source))
  Hole { cutoff, stored: :ruled(Box.of(ruled)), source: proof_only(source) }
}

// Returns how many bytes of heap the hole holds.
pub fn Hole.byte_size(self) -> Int {
  match @stored {
    :packed(packed) => packed.byte_size()
    :ruled(ruled) => ruled.byte_size()
  }
}

// Returns the stretch with the highest score between two depths, which may be any whole numbers, in
// either order. A tie goes to the shorter stretch, and then to the shallower. A sample that's
// partly in the range counts for that part. Only stretches that meet the hole's rules count, and it
// returns none if none of those scores above 0.
pub fn Hole.best(self, from: Int, to: Int) -> Stretch? {
  spec range = rules.between(from, to)
  claim if result is some(stretch) {
    @source.is_best(stretch, [range], [])
  } else {
    @source.offers_nothing([range], [])
  }

  proof cutting.allowed_parts_are_in_limits(@source)
  (top, bottom) = within_limits(from, to)
  match @stored {
    :packed(packed) => packed.best(@cutoff, top, bottom, @source)
    :ruled(ruled) => ruled.best(top, bottom)
  }
}

// Returns up to `count` separate stretches between two depths, best first. The first is the one
// that `best` returns, and each of the others is the best in what the earlier ones left. There are
// fewer only if nothing that's left meets the rules and scores above 0.
pub fn Hole.best_few(self, from: Int, to: Int, count: Size) -> List<Stretch> {
  spec range = rules.between(from, to)
  claim result.size <= count
  claim every i, stretch in result { @source.is_best(stretch, [range], result[..i]) }
  claim result.size == count or @source.offers_nothing([range], result)

  // No two stretches even touch, unless joining them would hold too much waste.
  claim every i, one in result {
    every other in result[..i] { @source.separates(one, other) }
  }

  proof cutting.allowed_parts_are_in_limits(@source)
  (top, bottom) = within_limits(from, to)
  match @stored {
    :packed(packed) => packed.best_few(@cutoff, top, bottom, count, @source)
    :ruled(ruled) => ruled.best_few(top, bottom, count)
  }
}

// Returns up to `count` separate stretches, best first, each of which is inside one of the ranges.
// These are the best of those that `best_few` gives for each range by itself, so no stretch crosses
// from one range into the next. Ranges that overlap still report no rock twice: each stretch is the
// best that any of them has in what the earlier ones left.
pub fn Hole.best_few_among(self, ranges: [DepthRange], count: Size) -> List<Stretch> {
  spec intervals = rules.intervals_of(ranges)
  claim result.size <= count
  claim every i, stretch in result { @source.is_best(stretch, intervals, result[..i]) }
  claim result.size == count or @source.offers_nothing(intervals, result)

  several.best_few(self, ranges, count)
}

// Returns the average of this hole's real grades between the stretch's two depths, weighted and
// rounded as an `average_grade` is. The stretch's other figures don't count, so it may come from
// any hole. Returns none unless this hole could itself report a stretch with those depths.
pub fn Hole.uncut_average(self, stretch: Stretch) -> Int? {
  spec part = rules.depths_of(stretch)
  claim (result is not none) == @source.could_report(part)
  claim if result is some(average) { @source.uncut().has_average(part, average) }

  // A hole doesn't keep enough to measure just any depths, but a search measures what it finds.
  own = try @best(stretch.from, stretch.to)
  if own.from != stretch.from or own.to != stretch.to { return none }
  match @stored {
    :packed(_) => own.average_grade  // With no rules, nothing was cut.
    :ruled(ruled) => ruled.uncut_average(own)
  }
}

// Returns the top and bottom of the part of a range where a sample could be. The rest has no core.
inline fn within_limits(from: Int, to: Int) -> (Depth, Depth) {
  (min(from, to).clamp(0, max_depth), max(from, to).clamp(0, max_depth))
}

fn in_order(samples: [Sample]) -> List<Sample> fails BadSample {
  claim succeeds == are_sound(samples)
  claim if fails problem { problem.is_in(samples) }
  claim if succeeds {
    is_permutation(result, samples) and packing.are_in_order(result, result.size)
  }

  var sorted = copy samples
  sorted.sort_by_int(sample => sample.from)
  check_sorted(sorted)
  sorted
}

fn check_sorted(samples: [Sample]) fails BadSample {
  proved require every i in 1..samples.size { samples[i - 1].from <= samples[i].from }
  claim succeeds == are_sound(samples)
  claim if fails problem { problem.is_in(samples) }
  claim if succeeds { packing.are_in_order(samples, samples.size) }

  for index, sample in samples {
    if sample.from >= sample.to { fail :no_length(sample) }
    if index > 0 and samples[index - 1].to > sample.from {
      fail :overlap(samples[index - 1], sample)
    }
  }
}
