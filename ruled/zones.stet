// Splits a hole into zones, which cross no missing core and hold no more waste in a row than is
// allowed. Every stretch lies in one of them.
//
// A zone reaches as far into a long run of waste as the limit allows. So the zones on the two sides
// of that run may overlap, but no depth is in more than two.

import ../corestretch { Depth, Grade, Sample }
import ../proofs/packing
import ../proofs/trail { rise }
import ../rules { Core, Interval }

internal data Zone { from: u32, to: u32 }

internal spec fn Zone.depths(self) -> Interval { Interval { from: @from, to: @to } }

internal spec fn is_clean(core: Core, part: Interval, most_waste: Int) -> Bool {
  opaque
  core.covers(part) and core.limits_waste(part, most_waste)
}

// Whether the zones are clean, and both of their ends are in order of depth.
internal spec fn are_zones(zones: [Zone], core: Core, most_waste: Int) -> Bool {
  (every zone in zones {
    zone.from < zone.to and is_clean(core, zone.depths(), most_waste)
  })
    and every j, deeper in zones {
      every i in 0..j { zones[i].from <= deeper.from and zones[i].to <= deeper.to }
    }
}

internal spec fn is_in_one_of(zones: [Zone], part: Interval) -> Bool {
  any zone in zones { zone.depths().contains(part) }
}

internal spec fn needs_zone(core: Core, part: Interval, most_waste: Int) -> Bool {
  is_clean(core, part, most_waste) and not core.is_all_waste(part)
}

// Returns the zones in order of depth, leaving out any that is all waste.
internal fn zones_of(samples: [Sample], cutoff: Grade, most_waste: Depth) -> List<Zone> {
  spec core = Core { samples, cutoff }
  proved require packing.are_in_order(samples, samples.size)
  claim are_zones(result, core, most_waste)
  claim every part: Interval {
    if 0 <= part.from and needs_zone(core, part, most_waste) { is_in_one_of(result, part) }
  }

  proof packing.ordered_samples_are_sound(core)

  // The open zone is from top to bottom, and it's all waste from waste_top on.
  var zones = List<Zone>(), top = 0, waste_top = 0, bottom = 0
  for index, sample in samples {
    spec above = Open { core, most_waste, top, waste_top, bottom }

    invariant bottom == packing.end_above(samples, index) and 0 <= top <= waste_top <= bottom
    invariant above.is_valid() and above.follows(zones)

    if bottom < sample.from {
      spec before = zones
      if top < waste_top { zones.push(Zone { from: u32(top), to: u32(bottom) }) }
      (top, waste_top) = (sample.from, sample.from)
      proof gap_closes(above, sample.from, before, zones)
    }

    spec open = Open { core, most_waste, top, waste_top, bottom: sample.from }
    bottom = sample.to
    if sample.grade >= cutoff {
      waste_top = bottom
    } else if bottom - waste_top > most_waste {
      spec before = zones
      if top < waste_top {
        zones.push(Zone { from: u32(top), to: u32(waste_top + most_waste) })
      }

      (top, waste_top) = (bottom - most_waste, bottom - most_waste)
      proof long_run_closes(open, bottom, before, zones)
    }
  }

  if top < waste_top { zones.push(Zone { from: u32(top), to: u32(bottom) }) }
  zones
}

// The zone that `zones_of` has yet to close.
spec data Open { core: Core, most_waste: Int, top: Int, waste_top: Int, bottom: Int }

spec fn Open.is_valid(self) -> Bool {
  0 <= @top <= @waste_top <= @bottom <= @waste_top + @most_waste
    and is_clean(@core, Interval { from: @top, to: @bottom }, @most_waste)
    and @core.is_all_waste(Interval { from: @waste_top, to: @bottom })
    and (@top == @waste_top or not @core.has_waste_at(@waste_top - 1))
}

// Whether these are all the zones that begin above the open one.
spec fn Open.follows(self, zones: [Zone]) -> Bool {
  opaque
  are_zones(zones, @core, @most_waste)
    and (every zone in zones { zone.from <= @top and zone.to <= @bottom })
    and every part: Interval {
      if 0 <= part.from < @top and needs_zone(@core, part, @most_waste) {
        is_in_one_of(zones, part)
      }
    }
}

// Whether the open zone was added with this end, unless it's all waste.
spec fn Open.is_added(self, end: Int, before: [Zone], after: [Zone]) -> Bool {
  if @top == @waste_top { return after == before }
  after.last() is some(zone)
    and after == before + [zone]
    and zone.depths() == Interval { from: @top, to: end }
}

proof fn gap_closes(open: Open, depth: Int, before: [Zone], after: [Zone]) {
  spec next = Open { ..open, top: depth, waste_top: depth, bottom: depth }

  require open.is_valid(), open.follows(before), open.is_added(open.bottom, before, after)
  require open.bottom < depth
  require every sample in open.core.samples { sample.to <= open.bottom or depth <= sample.from }

  claim next.is_valid() and next.follows(after)

  prove every part: Interval {
    if part.from < depth and needs_zone(open.core, part, open.most_waste) {
      part.from < open.waste_top and part.from < part.to <= open.bottom
    }
  }
}

proof fn long_run_closes(open: Open, depth: Int, before: [Zone], after: [Zone]) {
  spec (end, top) = (open.waste_top + open.most_waste, depth - open.most_waste)
  spec next = Open { ..open, top, waste_top: top, bottom: depth }

  require open.is_valid(), open.follows(before), open.is_added(end, before, after)
  require end < depth, open.core.is_all_waste(Interval { from: open.waste_top, to: depth })

  claim next.is_valid() and next.follows(after)

  prove every part: Interval {
    if part.from < top and needs_zone(open.core, part, open.most_waste) {
      part.from < open.waste_top and part.from < part.to <= end
    }
  } by {
    // If it went any deeper, it would hold this run.
    spec from = max(part.from, open.waste_top)
    prove open.core.is_all_waste(Interval { from, to: from + open.most_waste + 1 })
  }
}

internal proof fn waste_never_scores(core: Core, run: Interval) {
  require rules.are_sound(core.samples), run.from <= run.to, core.is_all_waste(run)
  decreases run.length()
  claim rise(core, run) <= 0

  if run.from == run.to { return }
  spec last = run.to - 1
  waste_never_scores(core, Interval { ..run, to: last })
  prove core.has_waste_at(last)
  if core.samples.find_where(one => one.from <= last < one.to and one.grade < core.cutoff)
      is some(index) {
    trail.unit_in_sample(core, index, last)
  }
}
