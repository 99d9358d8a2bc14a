// All the stretches of a whole hole, best first.
//
// Each of these that lies inside a range is also one of that range's stretches, and the range's
// others all lie inside the one or two that its ends cut. So only those need a search of the tree.

import masks
import ./split { Span }
import ./tree/point { Point }
import ./tree/walk { End, Range }

// Ranking compares every pair of stretches, and a query may read them all. So a hole with more
// points or stretches than these is left to the tree alone.
const max_points = 4096
const max_stretches = 512

const group_size = 32

// Each stretch has its depths roughly, in 15 bits, so that a few vector instructions can compare a
// whole group with a range.
type Group {
  rough_tops: [i16; group_size],
  rough_bottoms: [i16; group_size],
  starts: [u16; group_size],
  ends: [u16; group_size],
}

// No range reaches up to a bottom of -1.
const empty_group = Group {
  rough_tops: [i16(0); group_size],
  rough_bottoms: [i16(-1); group_size],
  starts: [u16(0); group_size],
  ends: [u16(0); group_size],
}

// How many low bits a rough depth leaves out.
type Shift = u8 where it <= 17

pub type Ranking { groups: List<Group>, shift: Shift }

// Returns none if there's too much to rank.
pub simd fn Ranking.of<P: Point>(points: [P]) -> Ranking? {
  if points.size > max_points { return none }
  spans = split.spans_of(points)
  if spans.size > max_stretches { return none }

  deepest = points.last()?.depth() else 0
  shift: Shift = u8(max(u64(deepest).bit_width() - 15, 0))
  var groups = List.filled(spans.size.ceil_div(group_size), empty_group)
  each_rank(spans, (span, rank) => {
    edit group = groups[rank / group_size]
    lane = rank % group_size
    group.rough_tops[lane] = rough(span.low.depth(), shift)
    group.rough_bottoms[lane] = rough(span.high.depth(), shift)
    (group.starts[lane], group.ends[lane]) = (span.start, span.end)
  })

  Ranking { groups, shift }
}

// A span's rank is how many beat it, and how many above it tie with it. Counting those for 16 at
// once has no branches to mispredict, which makes it faster than a sort.
inline fn each_rank<P: Point>(spans: [Span<P>], visit: fn(Span<P>, Size)) {
  var gains = List.filled(spans.size.round_up(16), P.new(0, 0)), ties = [u16(0); max_stretches]
  for index, span in spans { gains[index] = span.high.gain_from(span.low) }
  for base in 0..spans.size by 16 {
    row = gains[base..base + 16]
    var beaten_by = [u64(0); 16]
    for other in gains[..spans.size] {
      for k in 0..16 {
        beaten_by[k] += if other.beats(row[k]) { 1 } else { 0 }
      }
    }

    for k in 0..min(16, spans.size - base) {
      rank = Int(beaten_by[k])
      visit(spans[base + k], rank + ties[rank])
      ties[rank] += 1
    }
  }
}

pub fn Ranking.byte_size(self) -> Int { 8 * group_size * @groups.size }

// Visits the stretches that share rock with a range, best first, until `visit` returns false. It
// may also visit some that only come close.
pub inline fn Ranking.each_near<P: Point>(
  self,
  points: [P],
  top: Size,
  bottom: Size,
  visit: fn(Range<P>) -> Bool,
) {
  (rough_top, rough_bottom) = (rough(top, @shift), rough(bottom, @shift))
  for group in @groups {
    var near = u64(~masks.bitmask_x32(lane => {
      (group.rough_tops[lane] > rough_bottom) | (group.rough_bottoms[lane] < rough_top)
    }))

    while near != 0 {
      lane = masks.first_set_bit(near)
      near = masks.clear_first_set_bit(near)
      first = End.stored(points, group.starts[lane])
      if not visit(Range { first, last: End.stored(points, group.ends[lane]) }) { return }
    }
  }
}

// A range may reach below the hole, where every depth is as good as the deepest.
inline fn rough(depth: Size, shift: Shift) -> i16 { i16(min(depth >> shift, 0x7fff)) }
