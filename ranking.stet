// All the stretches of a whole hole, best first.
//
// Each of these that lies inside a range is also one of that range's stretches, and the range's
// others all lie inside the one or two that its ends cut. So only those need a search of the tree.

import masks
import ./tree/point { Point }
import ./tree/walk { End, Range }

// A query may read the whole ranking, so with more points than this the tree alone is faster.
pub const max_points = 4096

const group_size = 32

// Each stretch has its depths roughly, in 15 bits, so that a few vector instructions can compare a
// whole group with a range.
type Group {
  rough_tops: [i16; group_size],
  rough_bottoms: [i16; group_size],
  starts: [u16; group_size],
  ends: [u16; group_size],
}

// No range reaches up to a bottom of -1.
const empty_group = Group {
  rough_tops: [i16(0); group_size],
  rough_bottoms: [i16(-1); group_size],
  starts: [u16(0); group_size],
  ends: [u16(0); group_size],
}

// How many low bits a rough depth leaves out.
type Shift = u8 where it <= 17

pub type Ranking { groups: List<Group>, shift: Shift }

pub fn Ranking.new<P: Point>(points: [P], stretches: [Range<P>]) -> Ranking {
  deepest = points.last()?.depth() else 0
  shift: Shift = u8(max(u64(deepest).bit_width() - 15, 0))
  var groups = List.filled(stretches.size.ceil_div(group_size), empty_group)
  for rank, stretch in stretches {
    edit group = groups[rank / group_size]
    lane = rank % group_size
    group.rough_tops[lane] = rough(stretch.first.point.depth(), shift)
    group.rough_bottoms[lane] = rough(stretch.last.point.depth(), shift)
    group.starts[lane] = u16(stretch.first.position)
    group.ends[lane] = u16(stretch.last.position)
  }

  Ranking { groups, shift }
}

pub fn Ranking.byte_size(self) -> Int { 8 * group_size * @groups.size }

// Visits the stretches that share rock with a range, best first, until `visit` returns false. It
// may also visit some that only come close.
pub inline fn Ranking.each_near<P: Point>(
  self,
  points: [P],
  top: Size,
  bottom: Size,
  visit: fn(Range<P>) -> Bool,
) {
  (rough_top, rough_bottom) = (rough(top, @shift), rough(bottom, @shift))
  for group in @groups {
    var near = u64(~masks.bitmask_x32(lane => {
      (group.rough_tops[lane] > rough_bottom) | (group.rough_bottoms[lane] < rough_top)
    }))

    while near != 0 {
      lane = masks.first_set_bit(near)
      near = masks.clear_first_set_bit(near)
      first = End.stored(points, group.starts[lane])
      if not visit(Range { first, last: End.stored(points, group.ends[lane]) }) { return }
    }
  }
}

// A range may reach below the hole, where every depth is as good as the deepest.
inline fn rough(depth: Size, shift: Shift) -> i16 { i16(min(depth >> shift, 0x7fff)) }
