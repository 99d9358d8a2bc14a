// Packs samples into points.
//
// There's a point at each end of each sample that's above the cutoff. No stretch begins or ends in
// any other rock, so all that lies between two such samples is packed into a single step down.
//
// Across missing core, the total falls to the lowest that it has ever been. A stretch that crossed
// it would then score no more than its own part below, which is shorter. So no such stretch ever
// wins, and the search needn't know where core is missing.

import masks
import ../corestretch { Depth, Grade, Sample }
import ./point { Point }

// Samples are read this many at a time, so that a mask has a bit for each.
const batch_size = 64

// Packing mostly waits for memory, so it asks for the samples this far ahead.
const lookahead = 2 * batch_size

// A batch's samples as columns, which vector instructions can work on.
type Batch {
  tops: [u32; batch_size] = [u32(0); batch_size],
  // Where the sample before each one ends, and lastly where the batch does.
  ends_above: [u32; batch_size + 1] = [u32(0); batch_size + 1],
  scores: [Int; batch_size] = [0; batch_size],
}

// Whether each sample has some length, and ends before the next one begins.
pub spec fn are_in_order(samples: [Sample]) -> Bool {
  every i in 0..samples.size { is_in_order_at(samples, i) }
}

spec fn is_in_order_at(samples: [Sample], i: Int) -> Bool {
  samples[i].from < samples[i].to and (i == 0 or samples[i - 1].to <= samples[i].from)
}

// Moves on to the next samples, and returns whether they are sound and in order. A short batch is
// filled up with empty samples.
inline fn Batch.load(edit self, samples: [Sample], cutoff: Grade) -> Bool {
  require samples.size <= batch_size

  spec above = old @ends_above[batch_size]
  claim if result and samples.size > 0 {
    are_in_order(samples)
      and above <= samples[0].from
      and @ends_above[batch_size] == samples[samples.size - 1].to
  }

  var shortest = 1
  @ends_above[0] = @ends_above[batch_size]
  for k, sample in samples {
    invariant every i in 0..k { shortest <= samples[i].to - samples[i].from }

    @tops[k] = u32(sample.from)
    @ends_above[k + 1] = u32(sample.to)
    @scores[k] = (sample.to - sample.from) * (sample.grade - cutoff)
    shortest = min(shortest, sample.to - sample.from)
  }

  bottom = @ends_above[samples.size]
  for k in samples.size..batch_size {
    invariant @ends_above[0] == above and @ends_above[k] == bottom

    (@tops[k], @ends_above[k + 1], @scores[k]) = (bottom, bottom, 0)
  }

  shortest > 0 and masks.bitmask_x64(k => @tops[k] < @ends_above[k]) == 0
}

// Returns none unless each sample has some length and ends before the next one begins, and P has
// room for the points.
//
// Totals can't overflow an Int. They fall by at most the cutoff for each unit of depth, and rise by
// at most max_grade less the cutoff, so any two are within max_depth * max_grade of each other.
pub simd fn points_of<P: Point>(samples: [Sample], cutoff: Grade) -> List<P>? {
  claim if result is not none { are_in_order(samples) }

  var points = List<P>(), batch = Batch {}
  var sums = [0; batch_size], buffer = [P.new(0, 0); 2 * batch_size]

  // The total is the sum of the scores, less all that it has fallen across missing core.
  var sum = 0, fallen = 0, lowest = 0, last_was_rich = u64(0)
  points.reserve_exact(samples.size + 1)

  // The last batch is always short, so that an empty sample follows the hole's last one.
  for start in 0..=samples.size by batch_size {
    invariant every i in 0..min(start, samples.size) { is_in_order_at(samples, i) }
    invariant if 0 < start <= samples.size { batch.ends_above[batch_size] == samples[start - 1].to }

    count = min(batch_size, samples.size - start)
    if not batch.load(samples[start..start + count], cutoff) { return none }
    for k in 0..min(count + 1, batch_size) by 4 {
      samples.prefetch(start + k + lookahead)
      samples.prefetch(start + k + lookahead + 2)
      for i in 0..4 {
        sums[k + i] = sum
        sum += batch.scores[k + i]
      }
    }

    rich = masks.bitmask_x64(k => batch.scores[k] > 0)
    after_rich = (rich <<% 1) | last_was_rich
    last_was_rich = rich >> 63

    // Only the top of a sample that's rich, or follows rich rock or missing core, needs any work.
    var left = rich | after_rich | masks.bitmask_x64(k => batch.tops[k] != batch.ends_above[k])
    var kept = 0
    while left != 0 {
      k = masks.first_set_bit(left)
      left = masks.clear_first_set_bit(left)
      total = sums[k] - fallen
      if not P.holds(batch.tops[k], total) { return none }
      lowest = min(lowest, total)
      buffer[kept] = P.new(batch.ends_above[k], total)
      if batch.tops[k] == batch.ends_above[k] {
        kept += 1
      } else {
        // Each side of missing core keeps its point only if the sample on that side is rich.
        kept += Int((after_rich >> k) & 1)
        buffer[kept] = P.new(batch.tops[k], lowest)
        kept += Int((rich >> k) & 1)
        fallen += total - lowest
      }
    }

    points.extend(buffer[..kept])
  }

  points.shrink_to_fit()
  points
}
