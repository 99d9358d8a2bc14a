// Packs samples into points.
//
// There's a point at each end of each sample that's above the cutoff. No stretch begins or ends in
// any other rock, so all that lies between two such samples is packed into a single step down.
//
// Across missing core, the total falls to the lowest that it has ever been. A stretch that crossed
// it would then score no more than its own part below, which is shorter. So no such stretch ever
// wins, and the search needn't know where core is missing.

import masks
import ../common/point { Mark, Point, fits }
import ../corestretch { Grade, Sample }
import ../proofs/packing { packing_after }
import ../proofs/profile { profile_of }
import ../proofs/trail
import ../rules { Core }

// Samples are read this many at a time, so that a mask has a bit for each.
const batch_size = 64

// Packing mostly waits for memory, so it asks for the samples this far ahead.
const lookahead = 2 * batch_size

// A batch's samples as columns, which vector instructions can work on.
type Batch {
  tops: [u32; batch_size] = [u32(0); batch_size],
  // Where the sample before each one ends, and lastly where the batch does.
  ends_above: [u32; batch_size + 1] = [u32(0); batch_size + 1],
  scores: [Int; batch_size] = [0; batch_size],
}

// Whether the batch has the samples from `start` on.
spec fn Batch.shows(self, core: Core, start: Int) -> Bool {
  (every k in 0..=batch_size { @ends_above[k] == packing.end_above(core.samples, start + k) })
    and (every k in 0..batch_size { @tops[k] == packing.top_of(core.samples, start + k) })
    and every k in 0..batch_size { @scores[k] == packing.score_of(core, start + k) }
}

// Moves on to the samples from `start`, and returns whether they are sound and in order. A short
// batch is filled up with empty samples.
inline fn Batch.load(edit self, samples: [Sample], start: Size, cutoff: Grade) -> Bool {
  require start <= samples.size

  spec core = Core { samples, cutoff }
  proved require @ends_above[batch_size] == packing.end_above(samples, start)
  claim @shows(core, start)
  claim result == every i in start..min(start + batch_size, samples.size) {
    packing.is_in_order_at(samples, i)
  }

  next = samples[start..start + min(batch_size, samples.size - start)]
  var shortest = 1
  @ends_above[0] = @ends_above[batch_size]
  for k, sample in next {
    invariant (shortest > 0) == every i in start..start + k { samples[i].from < samples[i].to }
    invariant every i in 0..=k { @ends_above[i] == packing.end_above(samples, start + i) }
    invariant every i in 0..k { @tops[i] == packing.top_of(samples, start + i) }

    @tops[k] = u32(sample.from)
    @ends_above[k + 1] = u32(sample.to)
    @scores[k] = (sample.to - sample.from) * (sample.grade - cutoff)
    shortest = min(shortest, sample.to - sample.from)
  }

  bottom = @ends_above[next.size]
  for k in next.size..batch_size {
    (@tops[k], @ends_above[k + 1], @scores[k]) = (bottom, bottom, 0)
  }

  overlaps = masks.bitmask_x64(k => @tops[k] < @ends_above[k])
  prove every i in start..start + batch_size {
    has_bit(overlaps, i - start) == (packing.top_of(samples, i) < packing.end_above(samples, i))
  }

  shortest > 0 and overlaps == 0
}

// Returns none unless each sample has some length and ends before the next one begins, and P has
// room for the points.
internal simd fn points_of<P: Point>(samples: [Sample], cutoff: Grade) -> List<P>? {
  spec core = Core { samples, cutoff }
  claim if result is some(points) {
    rules.are_sound(samples)
      and profile.are_packed(points)
      and trail.traces(profile_of(points), core)
  }

  claim if point.fits_any_hole<P>() and packing.are_in_order(samples, samples.size) {
    result is not none
  }

  var points = List<P>(), batch = Batch {}
  var sums = [0; batch_size], buffer = [P.new(0, 0); 2 * batch_size]

  // The total is the sum of the scores, less all that it has fallen across missing core.
  var sum = 0, fallen = 0, lowest = 0, last_was_rich = u64(0)
  points.reserve_exact(samples.size + 1)

  // The last batch is always short, so that an empty sample follows the hole's last one.
  for index in 0..samples.size / batch_size + 1 {
    spec passed = index * batch_size

    invariant packing.are_in_order(samples, min(passed, samples.size))
    invariant batch.ends_above[batch_size] == packing.end_above(samples, passed)
    invariant passed > samples.size or sum == packing.sum_above(core, passed)
    invariant last_was_rich == u64(Int(packing.score_of(core, passed - 1) > 0))
    invariant are_points_of(points, packing_after(core, passed).marks)
    invariant fallen == packing_after(core, passed).fallen
    invariant lowest == packing_after(core, passed).lowest
      and fits<P>(Mark { depth: 0, total: lowest })

    start = index * batch_size
    if not batch.load(samples, start, cutoff) { return none }
    batch.add_up(samples, start, cutoff, edit sum, edit sums)

    rich = masks.bitmask_x64(k => batch.scores[k] > 0)
    after_rich = (rich <<% 1) | last_was_rich
    prove every k in 0..64 {
      has_bit(after_rich, k) == if k == 0 { last_was_rich == 1 } else { has_bit(rich, k - 1) }
    } by bits

    last_was_rich = rich >> 63

    // Only the top of a sample that's rich, or follows rich rock or missing core, needs any work.
    var left = rich | after_rich | masks.bitmask_x64(k => batch.tops[k] != batch.ends_above[k])
    var kept = 0
    spec var next = 0
    while left != 0 {
      spec state = packing_after(core, start + next)

      invariant 0 <= next <= batch_size and 0 <= kept <= 2 * next
      invariant every k in 0..64 {
        has_bit(left, k) == (k >= next and packing.is_turn(core, start + k))
      }

      invariant are_points_of(points + buffer[..kept], state.marks)
      invariant fallen == state.fallen and lowest == state.lowest
      invariant fits<P>(Mark { depth: 0, total: lowest })

      k = masks.first_set_bit(left)
      proof {
        pass_over_quiet(core, start, next, k)
        packing.totals_fit(core, start + k)
        packing.totals_fit(core, start + k + 1)
        prove start + k <= samples.size
        prove packing_after(core, start + k + 1) == packing.after_turn(core, start + k, state)
      }

      left = masks.clear_first_set_bit(left)
      total = sums[k] - fallen
      if not P.holds(batch.tops[k], total) { return none }
      lowest = min(lowest, total)
      buffer[kept] = P.new(batch.ends_above[k], total)
      if batch.tops[k] == batch.ends_above[k] {
        kept += 1
      } else {
        // Each side of missing core keeps its point only if the sample on that side is rich.
        kept += Int((after_rich >> k) & 1)
        buffer[kept] = P.new(batch.tops[k], lowest)
        kept += Int((rich >> k) & 1)
        fallen += total - lowest
      }

      spec next = k + 1
    }

    proof pass_over_quiet(core, start, next, batch_size)
    points.extend(buffer[..kept])
  }

  proof {
    packing.nothing_happens_between_turns(
      core,
      samples.size + 1,
      (samples.size / batch_size + 1) * batch_size,
    )
    packing.ordered_samples_are_sound(core)
    packing.packing_traces_samples(core)
    packing.packing_is_valid(core)
    prove profile_of(points) == packing.packed(core)
  }

  points.shrink_to_fit()
  points
}

spec fn are_points_of<P: Point>(points: [P], marks: [Mark]) -> Bool {
  points.size == marks.size
    and every i, mark in marks { points[i].mark() == mark and fits<P>(mark) }
}

proof fn pass_over_quiet(core: Core, start: Int, from: Int, to: Int) {
  require 0 <= start, 0 <= from <= to <= batch_size
  require every k in from..to { not packing.is_turn(core, start + k) }
  claim packing_after(core, start + to) == packing_after(core, start + from)
  decreases to - from

  if from < to { pass_over_quiet(core, start, from, to - 1) }
}

// Adds the batch's scores to the sum, and notes what it was at the top of each sample.
inline fn Batch.add_up(
  self,
  samples: [Sample],
  start: Size,
  cutoff: Grade,
  edit sum: Int,
  edit sums: [Int; batch_size],
) {
  require start <= samples.size

  spec core = Core { samples, cutoff }
  proved require @shows(core, start) and sum == packing.sum_above(core, start)
  proved require packing.are_in_order(samples, min(start + batch_size, samples.size))
  claim start + batch_size > samples.size or sum == packing.sum_above(core, start + batch_size)
  claim every k in 0..min(samples.size - start + 1, batch_size) {
    sums[k] == packing.sum_above(core, start + k)
  }

  for quarter in 0..min(samples.size - start + 1, batch_size).ceil_div(4) {
    invariant sum == packing.sum_above(core, start + 4 * quarter)
    invariant every k in 0..4 * quarter { sums[k] == packing.sum_above(core, start + k) }

    samples.prefetch(start + 4 * quarter + lookahead)
    samples.prefetch(start + 4 * quarter + lookahead + 2)
    for i in 0..4 {
      invariant sum == packing.sum_above(core, start + 4 * quarter + i)
      invariant every k in 0..4 * quarter + i { sums[k] == packing.sum_above(core, start + k) }

      proof packing.totals_fit(core, start + 4 * quarter + i + 1)
      sums[4 * quarter + i] = sum
      sum += @scores[4 * quarter + i]
    }
  }
}
