// The running total of the scores, at every depth. Under rules a stretch may end in poor rock, so
// this keeps every sample, where tree/pack.stet keeps only the rich ones.

import ../corestretch { Depth, Grade, Sample, max_depth, max_grade }
import ../proofs/packing { is_in_reach }
import ../proofs/trail { rise, total_at }
import ../rules { Core, Interval }

// From this depth down to the next bend, the total changes by `slope` for each unit.
internal data Bend { depth: u32, slope: i32, total: Int }

internal spec fn Bend.follows(self, core: Core, bottom: Int) -> Bool {
  opaque
  every depth in Int(@depth)..=bottom {
    total_at(core, depth) == @total + @slope * (depth - @depth)
  }
}

// Whether the bends follow the core from depth 0 to this one.
spec fn follow(bends: [Bend], core: Core, bottom: Int) -> Bool {
  depth_or(bends, 0, bottom) == 0
    and (every j, deeper in bends {
      deeper.depth < bottom and every i in 0..j { bends[i].depth < deeper.depth }
    })
    and every i, bend in bends { bend.follows(core, depth_or(bends, i + 1, bottom)) }
}

spec fn depth_or(bends: [Bend], position: Int, bottom: Int) -> Int {
  if 0 <= position < bends.size { bends[position].depth } else { bottom }
}

// There's a bend at depth 0, and at each end of each sample. The total is level in missing core.
internal type Totals { pub readonly bends: List<Bend>, pub readonly core: ProofOnly<Core> }
  claim rules.are_sound(@core.samples) and 0 <= @core.cutoff <= max_grade
  claim follow(@bends, @core, max_depth + 1)

internal spec fn Totals.depth(self, position: Int) -> Int {
  depth_or(@bends, position, max_depth + 1)
}

internal fn Totals.of(samples: [Sample], cutoff: Grade) -> Totals {
  spec core = Core { samples, cutoff }
  proved require packing.are_in_order(samples, samples.size)
  claim result.core == core

  proof packing.ordered_samples_are_sound(core)
  var bends = List<Bend>(), bottom = 0, total = 0
  bends.reserve_exact(samples.size + 1)
  for index, sample in samples {
    invariant bottom == packing.end_above(samples, index) and total == total_at(core, bottom)
    invariant follow(bends, core, bottom)

    proof gap_is_level(core, Bend { depth: u32(bottom), slope: 0, total }, sample.from)
    if bottom < sample.from { bends.push(Bend { depth: u32(bottom), slope: 0, total }) }
    bend = Bend { depth: u32(sample.from), slope: i32(sample.grade - cutoff), total }
    proof {
      sample_is_even(core, index, bend)
      total_is_in_reach(core, sample.to)
    }

    bends.push(bend)
    (bottom, total) = (sample.to, total + bend.slope * (sample.to - sample.from))
  }

  proof gap_is_level(core, Bend { depth: u32(bottom), slope: 0, total }, max_depth + 1)
  bends.push(Bend { depth: u32(bottom), slope: 0, total })
  bends.shrink_to_fit()
  Totals { bends, core: proof_only(core) }
}

// A Bend takes 16 bytes.
internal fn Totals.byte_size(self) -> Int { 16 * @bends.size }

// Returns the depth of the bend at this position. Past the last one, that's below any Depth.
internal inline fn Totals.depth_of(self, position: Size) -> Int {
  claim result == @depth(position)

  if position < @bends.size { @bends[position].depth } else { max_depth + 1 }
}

// Returns the position of the last bend that's no deeper than this.
internal fn Totals.position_of(self, depth: Depth) -> Size {
  claim result < @bends.size and @depth(result) <= depth < @depth(result + 1)

  @bends.partition_point(bend => bend.depth <= depth) - 1
}

// Returns the total at a depth between the bend at this position and the next.
internal inline fn Totals.below(self, position: Size, depth: Depth) -> Int {
  proved require position < @bends.size and @depth(position) <= depth <= @depth(position + 1)
  claim result == total_at(@core, depth) and is_in_reach(@core, result, max_depth)

  proof total_is_in_reach(@core, depth)
  bend = @bends[position]
  bend.total + bend.slope * (depth - bend.depth)
}

internal fn Totals.at(self, depth: Depth) -> Int {
  claim result == total_at(@core, depth) and is_in_reach(@core, result, max_depth)

  @below(@position_of(depth), depth)
}

internal fn Totals.score(self, from: Depth, to: Depth) -> Int {
  claim result == rise(@core, Interval { from, to })

  @at(to) - @at(from)
}

proof fn sample_is_even(core: Core, index: Int, bend: Bend) {
  require rules.are_sound(core.samples), 0 <= index < core.samples.size

  spec sample = core.samples[index]

  require bend.depth == sample.from, bend.slope == sample.grade - core.cutoff
  require bend.total == total_at(core, sample.from)

  claim bend.follows(core, sample.to)
  claim total_at(core, sample.to) == bend.total + bend.slope * (sample.to - sample.from)

  prove every depth in Int(bend.depth)..=sample.to {
    total_at(core, depth) == bend.total + bend.slope * (depth - bend.depth)
  } by {
    trail.total_in_sample(core, index, depth)
  }
}

proof fn gap_is_level(core: Core, bend: Bend, bottom: Int) {
  require bend.slope == 0, bend.total == total_at(core, bend.depth), bend.depth <= bottom
  require every sample in core.samples { sample.to <= bend.depth or bottom <= sample.from }
  decreases bottom
  claim bend.follows(core, bottom) and total_at(core, bottom) == bend.total

  if bend.depth < bottom { gap_is_level(core, bend, bottom - 1) }
}

proof fn total_is_in_reach(core: Core, depth: Int) {
  require rules.are_sound(core.samples), 0 <= core.cutoff <= max_grade, 0 <= depth <= max_depth
  claim is_in_reach(core, total_at(core, depth), max_depth)

  trail.rise_is_in_reach(core, Interval { from: 0, to: depth })
}
