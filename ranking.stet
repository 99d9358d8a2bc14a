// All the stretches of a whole hole, best first.
//
// Each of these that lies inside a range is also one of that range's stretches, and the range's
// others all lie inside the one or two that its ends cut. So only those need a search of the tree.

import masks
import ./corestretch { Depth, Grade, Stretch }
import ./proofs/profile as profiles { Profile, profile_of }
import ./report
import ./split { Span }
import ./tree/point { Point }

// Ranking compares every pair of stretches, and a query may read them all. So a hole with more
// points or stretches than these is left to the tree alone.
const max_points = 4096
const max_stretches = 512

const group_size = 64

// Each stretch has its depths roughly, in 15 bits, so that a few vector instructions can compare a
// whole group with a range.
type Group { rough_tops: [i16; group_size], rough_bottoms: [i16; group_size] }

// No range reaches up to a bottom of -1.
const empty_group = Group { rough_tops: [i16(0); group_size], rough_bottoms: [i16(-1); group_size] }

// How many low bits a rough depth leaves out.
type Shift = u8 where it <= 17

// A stretch that's ready to report, and the positions of its ends.
pub data Entry { score: Int, from: u32, to: u32, average_grade: u32, start: u16, end: u16 }

const empty_entry = Entry { score: 0, from: 0, to: 0, average_grade: 0, start: 0, end: 0 }

pub inline fn Entry.stretch(self) -> Stretch {
  Stretch {
    from: @from,
    to: @to,
    length: Int(@to) - @from,
    average_grade: @average_grade,
    score: @score,
  }
}

pub type Ranking { groups: List<Group>, entries: List<Entry>, shift: Shift }

// Returns none if there's too much to rank.
pub simd fn Ranking.of<P: Point>(points: [P], cutoff: Grade) -> Ranking? {
  proved require profiles.are_packed(points)

  if points.size > max_points { return none }
  spans = split.spans_of(points)
  if spans.size > max_stretches { return none }

  profile: ProofOnly<Profile> = proof_only(profile_of(points))
  deepest = points.last()?.depth() else 0
  shift: Shift = u8(max(u64(deepest).bit_width() - 15, 0))
  var groups = List.filled(spans.size.ceil_div(group_size), empty_group)
  var entries = List.filled(spans.size, empty_entry)
  each_rank(spans, (span, rank) => {
    Stretch { from, to, average_grade, score, .. } =
      report.stretch_between(span.low, span.high, cutoff, profile)
    edit group = groups[rank / group_size]
    group.rough_tops[rank % group_size] = rough(from, shift)
    group.rough_bottoms[rank % group_size] = rough(to, shift)
    entries[rank] = Entry {
      score,
      from: u32(from),
      to: u32(to),
      average_grade: u32(average_grade),
      start: span.start,
      end: span.end,
    }
  })

  Ranking { groups, entries, shift }
}

// A span's rank is how many beat it, and how many above it tie with it. Counting those for 16 at
// once has no branches to mispredict, which makes it faster than a sort.
inline fn each_rank<P: Point>(spans: [Span<P>], visit: fn(Span<P>, Size)) {
  var gains = List.filled(spans.size.round_up(16), P.new(0, 0)), ties = [u16(0); max_stretches]
  for index, span in spans { gains[index] = span.high.gain_from(span.low) }
  for base in 0..spans.size by 16 {
    row = gains[base..base + 16]
    var beaten_by = [u64(0); 16]
    for other in gains[..spans.size] {
      for k in 0..16 {
        beaten_by[k] += if other.beats(row[k]) { 1 } else { 0 }
      }
    }

    for k in 0..min(16, spans.size - base) {
      rank = Int(beaten_by[k])
      visit(spans[base + k], rank + ties[rank])
      ties[rank] += 1
    }
  }
}

// An Entry takes 24 bytes.
pub fn Ranking.byte_size(self) -> Int { 4 * group_size * @groups.size + 24 * @entries.size }

// Visits the stretches that share rock with a range, best first, until `visit` returns false. It
// may also visit some that only come close.
pub inline fn Ranking.each_near(self, top: Depth, bottom: Depth, visit: fn(Entry) -> Bool) {
  (rough_top, rough_bottom) = (rough(top, @shift), rough(bottom, @shift))
  for index, group in @groups {
    var near = masks.bitmask_x64(lane => {
      (group.rough_tops[lane] <= rough_bottom) & (group.rough_bottoms[lane] >= rough_top)
    })

    while near != 0 {
      rank = index * group_size + masks.first_set_bit(near)
      near = masks.clear_first_set_bit(near)
      if not visit(@entries[rank]) { return }
    }
  }
}

// A range may reach below the hole, where every depth is as good as the deepest.
inline fn rough(depth: Depth, shift: Shift) -> i16 { i16(min(depth >> shift, 0x7fff)) }
