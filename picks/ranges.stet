// Finds the best stretch that lies inside any one of several ranges.
//
// Each range's own best is worked out first. After that, a search between two depths only has to
// ask the hole about one range at each end, however many there are.

import ../corestretch { Depth, DepthRange, Hole, Stretch, max_depth }
import ../rules { Source }
import ./few { Picker }
import ./pick { Pick, better }
import ./tournament { Tournament }

pub fn best_few(hole: Hole, listed: [DepthRange], count: Size) -> List<Stretch> {
  ranges = in_order(listed)
  bests = Tournament.new(ranges.map(range => best_between(hole, range.from, range.to)))
  few.best_few(Ranges { hole, ranges, bests }, hole.cutoff, 0, max_depth, count)
}

type Ranges { hole: read Hole, ranges: List<DepthRange>, bests: Tournament }

Ranges is Picker {
  spec fn origin(self) -> Source { @hole.source }

  fn find(self, top: Depth, bottom: Depth) -> Pick {
    // The ranges in start..end are wholly between the two depths.
    start = @ranges.partition_point(range => range.from < top)
    end = @ranges.partition_point(range => range.to <= bottom)
    var winner = @bests.best(start, end)

    // Of the others, the nearest on each side reaches furthest in.
    if start > 0 { winner = better(winner, @best_of(start - 1, top, bottom)) }
    if end < @ranges.size { winner = better(winner, @best_of(end, top, bottom)) }
    winner
  }
}

// Returns the best that one range has between two depths.
fn Ranges.best_of(self, index: Size, top: Depth, bottom: Depth) -> Pick {
  require index < @ranges.size

  best_between(@hole, max(top, @ranges[index].from), min(bottom, @ranges[index].to))
}

fn best_between(hole: Hole, top: Depth, bottom: Depth) -> Pick {
  if top >= bottom { return pick.nothing }
  best = hole.best(top, bottom) else return pick.nothing
  Pick { from: u32(best.from), to: u32(best.to), score: best.score }
}

// Returns the ranges with their shallower depths first, and in order of both depths. That leaves
// out some that are inside others, and so have nothing to add.
fn in_order(listed: [DepthRange]) -> List<DepthRange> {
  var sorted =
    listed.map(one => DepthRange { from: min(one.from, one.to), to: max(one.from, one.to) })
  sorted.sort_by_int(range => range.from)

  var kept = List<DepthRange>()
  for range in sorted {
    if kept.last() is some(last) and range.to <= last.to { continue }
    kept.push(range)
  }

  kept
}
