// Finds the richest continuous stretches of a drill hole between any two depths.
//
// A sample scores its length times its grade above the cutoff, so poor rock scores below 0 and a
// stretch only takes it in if the rock beyond more than pays for it. All numbers are whole, in
// units that you choose, such as millimeters and parts per billion.

pub module

import ./tree/blocks { Blocks, Packer }
import ./tree/tree { Tree }
import ./tree/walk { Range }

// These limits are what lets any length times any grade fit in an Int.
pub const max_depth = (1 << 32) - 1
pub const max_grade = (1 << 31) - 1

pub type Depth = Int where 0 <= it <= max_depth
pub type Grade = Int where 0 <= it <= max_grade

// A piece of core whose grade was measured. Any depth that no sample covers is missing core.
pub data Sample { from: Depth, to: Depth, grade: Grade }

pub data Stretch {
  from: Depth,
  to: Depth,
  length: Int,
  // The average weighted by length, rounded to the nearest whole number, with halves going up.
  // The exact average is the cutoff plus score / length.
  average_grade: Int,
  // The sum of each sample's length times its grade above the cutoff. It's always above 0.
  score: Int,
}

pub type BadSample = no_length(Sample) | overlap(Sample, Sample)

BadSample is Shown {
  fn text(self) -> Text {
    match self {
      :no_length(sample) => "the sample {depths_of(sample)} doesn't end below its start"
      :overlap(upper, lower) => "the samples {depths_of(upper)} and {depths_of(lower)} overlap"
    }
  }
}

fn depths_of(sample: Sample) -> Text { "from {sample.from} to {sample.to}" }

// One hole's samples, scored against one cutoff. It doesn't change once it's built.
pub type Hole { pub readonly cutoff: Grade, tree: Tree }

// The samples may be in any order, but are only copied if they aren't in order of depth.
pub fn Hole.new(samples: [Sample], cutoff: Grade) -> Hole fails BadSample {
  claim succeeds == are_sound(samples)

  blocks = if is_in_order(samples) {
    pack(samples, cutoff)
  } else {
    var sorted = copy samples
    sorted.sort_by_int(sample => sample.from)
    check_sorted(sorted)
    pack(sorted, cutoff)
  }

  Hole { cutoff, tree: Tree.new(blocks) }
}

// Returns how many bytes of heap the hole holds.
pub fn Hole.byte_size(self) -> Int { @tree.byte_size() }

// Returns the stretch with the highest score between two depths, which may be in either order. A
// tie goes to the shorter stretch, and then to the shallower. A sample that's partly in the range
// counts for that part. Returns none if no rock in the range is above the cutoff.
pub fn Hole.best(self, from: Depth, to: Depth) -> Stretch? {
  range = try @tree.range_between(min(from, to), max(from, to))
  to_stretch(try @tree.best(range), @cutoff)
}

// Returns up to `count` separate stretches between two depths, best first. The first is the one
// that `best` returns, and each of the others is the best in what the earlier ones left. There are
// fewer only if no rock above the cutoff is left.
pub fn Hole.best_few(self, from: Depth, to: Depth, count: Size) -> List<Stretch> {
  claim result.size <= count

  var stretches = List<Stretch>(), remainders = Heap<Remainder>()
  range = @tree.range_between(min(from, to), max(from, to)) else return []
  @add_remainder(range, edit remainders)
  while stretches.size < count {
    Remainder { whole, best } = remainders.pop(has_better) else break
    stretches.push(to_stretch(best, @cutoff))
    if stretches.size < count {
      @add_remainder(Range { first: whole.first, last: best.first }, edit remainders)
      @add_remainder(Range { first: best.last, last: whole.last }, edit remainders)
    }
  }

  stretches
}

// A part of the range in which nothing has been reported yet, and the best stretch in it.
type Remainder { whole: Range, best: Range }

fn Hole.add_remainder(self, whole: Range, edit remainders: Heap<Remainder>) {
  if whole.length() > 0 and @tree.best(whole) is some(best) {
    remainders.push(Remainder { whole, best }, has_better)
  }
}

fn has_better(a: Remainder, b: Remainder) -> Bool {
  if a.best.score() != b.best.score() { return a.best.score() > b.best.score() }
  (a.best.length(), a.best.first.depth) < (b.best.length(), b.best.first.depth)
}

// Whether each sample has some length, and no two share any depth.
spec fn are_sound(samples: [Sample]) -> Bool {
  (every sample in samples { sample.from < sample.to }) and every i, one in samples {
    every j, other in samples { i == j or one.to <= other.from or other.to <= one.from }
  }
}

// Whether each sample has some length, and ends before the next one begins.
fn is_in_order(samples: [Sample]) -> Bool {
  claim if result { are_sound(samples) }

  var depth = 0
  for sample in samples {
    if not (depth <= sample.from < sample.to) { return false }
    depth = sample.to
  }

  true
}

fn check_sorted(samples: [Sample]) fails BadSample {
  proved require every i in 1..samples.size { samples[i - 1].from <= samples[i].from }
  claim succeeds == are_sound(samples)

  for index, sample in samples {
    if sample.from >= sample.to { fail :no_length(sample) }
    if index > 0 and samples[index - 1].to > sample.from {
      fail :overlap(samples[index - 1], sample)
    }
  }
}

// Stores a point at each end of each sample, with the running total of the scores above it.
//
// Across missing core, the total falls to the lowest that it has ever been. A stretch that crossed
// it would then score no more than its own part below, which is shorter. So no such stretch ever
// wins, and the search needn't know where core is missing.
//
// Totals can't overflow. They fall by at most the cutoff for each unit of depth, and rise by at
// most max_grade less the cutoff, so any two are within max_depth * max_grade of each other.
fn pack(samples: [Sample], cutoff: Grade) -> Blocks {
  var packer = Packer.new(), total = 0, lowest_total = 0
  for index, sample in samples {
    if index == 0 or sample.from > samples[index - 1].to {
      total = lowest_total
      packer.push(u32(sample.from), total)
    }

    total += (sample.to - sample.from) * (sample.grade - cutoff)
    lowest_total = min(lowest_total, total)
    packer.push(u32(sample.to), total)
  }

  packer.finish()
}

fn to_stretch(range: Range, cutoff: Grade) -> Stretch {
  length = range.length()
  score = range.score()
  average_grade = average(score, length, cutoff)
  Stretch { from: range.first.depth, to: range.last.depth, length, average_grade, score }
}

fn average(score: Int, length: Int, cutoff: Grade) -> Int {
  require score > 0, length > 0

  // The sum of each length times its grade is `metal`, and the result is nearest to metal / length.
  spec metal = score + cutoff * length
  claim (2 * result - 1) * length <= 2 * metal < (2 * result + 1) * length

  cutoff + (score + length / 2) / length
}
