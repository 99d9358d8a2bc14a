// Finds the best stretch that lies inside any one of several ranges.
//
// Each range's own best is worked out first. After that, a search between two depths only has to
// ask the hole about one range at each end, however many there are.

import ./corestretch { Depth, DepthRange, Hole, Stretch, max_depth }
import ./picks/few { Picker, Scope, is_real }
import ./picks/pick { Pick, better }
import ./picks/tournament { Tournament }
import ./proofs/cutting
import ./rules { Interval, Source, intervals_of, is_in_any, outranks }

pub fn best_few(hole: Hole, listed: [DepthRange], count: Size) -> List<Stretch> {
  claim result.size <= count
  claim every i, stretch in result {
    hole.source.is_best(stretch, intervals_of(listed), result[..i])
  }

  claim result.size == count or hole.source.offers_nothing(intervals_of(listed), result)

  proof cutting.allowed_parts_are_in_limits(hole.source)
  ranges = in_order(listed)
  bests = Tournament.new(ranges.map(range => best_between(hole, range.from, range.to)))
  few.best_few(Ranges { hole, ranges, bests }, hole.cutoff, 0, max_depth, count)
}

type Ranges { hole: read Hole, ranges: List<DepthRange>, bests: Tournament }
  claim are_in_order(@ranges) and @bests.picks.size == @ranges.size
  claim every i, range in @ranges { is_found(@bests.picks[i], span_of(range), @hole.source) }

spec fn span_of(range: DepthRange) -> Interval { Interval { from: range.from, to: range.to } }

spec fn are_in_order(ranges: [DepthRange]) -> Bool {
  every j, deeper in ranges {
    deeper.from <= deeper.to
      and every i in 0..j { ranges[i].from <= deeper.from and ranges[i].to < deeper.to }
  }
}

// Whether the pick is the best in the range, or is nothing because the range has no stretch.
spec fn is_found(best: Pick, range: Interval, source: Source) -> Bool {
  if best == pick.nothing { return source.offers_nothing([range], []) }
  is_real(best, source) and source.prefers(best.depths(), [range], [])
}

Ranges is Picker {
  spec fn scope(self) -> Scope {
    Scope { source: @hole.source, ranges: intervals_of(@ranges) }
  }

  fn find(self, top: Depth, bottom: Depth) -> Pick {
    // The ranges in start..end are wholly between the two depths.
    start = @ranges.partition_point(range => range.from < top)
    end = @ranges.partition_point(range => range.to <= bottom)
    var winner = @bests.best(start, end)

    // Of the others, the nearest on each side reaches furthest in.
    if start > 0 { winner = better(winner, @best_of(start - 1, top, bottom)) }
    if end < @ranges.size { winner = better(winner, @best_of(end, top, bottom)) }
    proof {
      spec asked = Interval { from: top, to: bottom }
      prove every part: Interval {
        every i, range in @ranges {
          if @hole.source.offers(part, [span_of(range).within(asked)], []) {
            not outranks(part, @hole.source.cut().score(part), winner.depths(), winner.score)
          }
        }
      }
    }

    winner
  }
}

// Returns the best that one range has between two depths.
fn Ranges.best_of(self, index: Size, top: Depth, bottom: Depth) -> Pick {
  require index < @ranges.size
  claim is_found(
    result,
    span_of(@ranges[index]).within(Interval { from: top, to: bottom }),
    @hole.source,
  )

  best_between(@hole, max(top, @ranges[index].from), min(bottom, @ranges[index].to))
}

fn best_between(hole: Hole, top: Int, bottom: Int) -> Pick {
  claim is_found(result, Interval { from: top, to: bottom }, hole.source)

  if top >= bottom { return pick.nothing }
  best = hole.best(top, bottom) else return pick.nothing
  Pick { from: u32(best.from), to: u32(best.to), score: best.score }
}

// Returns the ranges with their shallower depths first, and in order of both depths. That leaves
// out some that are inside others, and so have nothing to add.
fn in_order(listed: [DepthRange]) -> List<DepthRange> {
  claim are_in_order(result)
  claim every part: Interval {
    is_in_any(intervals_of(result), part) == is_in_any(intervals_of(listed), part)
  }

  var sorted =
    listed.map(one => DepthRange { from: min(one.from, one.to), to: max(one.from, one.to) })
  sorted.sort_by_int(range => range.from)

  var kept = List<DepthRange>()
  for index, range in sorted {
    invariant are_in_order(kept) and every one in kept { sorted[..index].has(one) }
    invariant every part: Interval {
      is_in_any(intervals_of(kept), part) == is_in_any(intervals_of(sorted[..index]), part)
    }

    if kept.last() is some(last) and range.to <= last.to { continue }
    kept.push(range)
  }

  kept
}
