// Finds the best stretch that has the least length and lies in one zone.
//
// Each zone's own best is worked out beforehand. So only a zone that an end of the range cuts can
// need a search, and only if its own best is both cut and better than all the rest.

import ../corestretch { Depth, Grade, Sample }
import ./lengths { Lengths }
import ./pick { Pick }
import ./slide { Length }
import ./totals { Totals }
import ./tournament { Tournament }
import ./zones { Zone, zones_of }

// It keeps just the zones that have a stretch, and `bests` has each one's best.
internal type Finder { pub readonly lengths: Lengths, zones: List<Zone>, bests: Tournament }

// The samples have to be sound, and in order.
internal fn Finder.new(
  samples: [Sample],
  cutoff: Grade,
  least: Length,
  most_waste: Depth,
) -> Finder {
  lengths = Lengths.new(Totals.of(samples, cutoff), least)
  var zones = List<Zone>(), bests = List<Pick>()
  for zone in zones_of(samples, cutoff, most_waste) {
    best = lengths.best(zone.from, zone.to)
    if best.score > 0 {
      zones.push(zone)
      bests.push(best)
    }
  }

  zones.shrink_to_fit()
  Finder { lengths, zones, bests: Tournament.new(bests) }
}

// A Zone takes 8 bytes.
internal fn Finder.byte_size(self) -> Int {
  @lengths.byte_size() + 8 * @zones.size + @bests.byte_size()
}

// Returns the best stretch between two depths, or else `pick.nothing`.
internal fn Finder.best(self, top: Depth, bottom: Depth) -> Pick {
  // The zones in start..end share rock with the range, and the inner ones are wholly in it.
  start = @zones.partition_point(zone => zone.to <= top)
  end = @zones.partition_point(zone => zone.from < bottom)
  var inner_start = start, inner_end = end
  while inner_start < end and @zones[inner_start].from < top { inner_start += 1 }
  while inner_start < inner_end and @zones[inner_end - 1].to > bottom { inner_end -= 1 }

  var winner = @bests.best(inner_start, inner_end)
  for index in start..inner_start { winner = @challenge(winner, index, top, bottom) }
  for index in inner_end..end { winner = @challenge(winner, index, top, bottom) }
  winner
}

// Returns the better of the leader, and the best that one zone has between two depths.
inline fn Finder.challenge(self, leader: Pick, index: Size, top: Depth, bottom: Depth) -> Pick {
  (zone, own) = (@zones[index], @bests.at(index))
  if not own.beats(leader) { return leader }
  if own.is_between(top, bottom) { return own }
  pick.better(leader, @lengths.best(max(top, zone.from), min(bottom, zone.to)))
}
