// The running total of the scores, at every depth. Under rules a stretch may end in poor rock, so
// this keeps every sample, where tree/pack.stet keeps only the rich ones.

import ../corestretch { Depth, Grade, Sample, max_depth }

// From this depth down to the next bend, the total changes by `slope` for each unit.
internal data Bend { depth: u32, slope: i32, total: Int }

// There's a bend at depth 0, and at each end of each sample. The total is level in missing core.
internal type Totals { pub readonly bends: List<Bend> }

// The samples have to be sound, and in order.
internal fn Totals.of(samples: [Sample], cutoff: Grade) -> Totals {
  var bends = List<Bend>(), bottom = 0, total = 0
  bends.reserve_exact(samples.size + 1)
  for sample in samples {
    if bottom < sample.from { bends.push(Bend { depth: u32(bottom), slope: 0, total }) }
    bend = Bend { depth: u32(sample.from), slope: i32(sample.grade - cutoff), total }
    bends.push(bend)
    (bottom, total) = (sample.to, bend.total_at(sample.to))
  }

  bends.push(Bend { depth: u32(bottom), slope: 0, total })
  bends.shrink_to_fit()
  Totals { bends }
}

internal inline fn Bend.total_at(self, depth: Depth) -> Int { @total + @slope * (depth - @depth) }

// A Bend takes 16 bytes.
internal fn Totals.byte_size(self) -> Int { 16 * @bends.size }

// Returns the depth of the bend at this position. Past the last one, that's below any Depth.
internal inline fn Totals.depth_of(self, position: Size) -> Int {
  if position < @bends.size { @bends[position].depth } else { max_depth + 1 }
}

// Returns the position of the last bend that's no deeper than this.
internal fn Totals.position_of(self, depth: Depth) -> Size {
  @bends.partition_point(bend => bend.depth <= depth) - 1
}

internal fn Totals.at(self, depth: Depth) -> Int { @bends[@position_of(depth)].total_at(depth) }

internal fn Totals.score(self, from: Depth, to: Depth) -> Int { @at(to) - @at(from) }
