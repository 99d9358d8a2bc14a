// Splits a hole into zones, which cross no missing core and hold no more waste in a row than is
// allowed. Every stretch lies in one of them.
//
// A zone reaches as far into a long run of waste as the limit allows. So the zones on the two sides
// of that run may overlap, but no depth is in more than two.

import ../corestretch { Depth, Grade, Sample }

internal data Zone { from: u32, to: u32 }

// Returns the zones in order of depth, leaving out any that is all waste. The samples have to be
// sound, and in order.
internal fn zones_of(samples: [Sample], cutoff: Grade, most_waste: Depth) -> List<Zone> {
  // The open zone is from top to bottom, and it's all waste from waste_top on.
  var zones = List<Zone>(), top = 0, waste_top = 0, bottom = 0
  for sample in samples {
    if bottom < sample.from {
      if top < waste_top { zones.push(Zone { from: u32(top), to: u32(bottom) }) }
      (top, waste_top) = (sample.from, sample.from)
    }

    bottom = sample.to
    if sample.grade >= cutoff {
      waste_top = bottom
    } else if bottom - waste_top > most_waste {
      if top < waste_top {
        zones.push(Zone { from: u32(top), to: u32(waste_top + most_waste) })
      }

      (top, waste_top) = (bottom - most_waste, bottom - most_waste)
    }
  }

  if top < waste_top { zones.push(Zone { from: u32(top), to: u32(bottom) }) }
  zones
}
