// All the stretches of a whole hole, best first.
//
// Each of these that lies inside a range is also one of that range's stretches, and the range's
// others all lie inside the one or two that its ends clip. So only those need a search of the
// tree.

import masks
import ../common/point { Mark, Point }
import ../corestretch { Depth, Grade, Stretch }
import ../proofs/best { is_better }
import ../proofs/profile as profiles { Profile, profile_of }
import ../proofs/ranks { rank_of }
import ../proofs/solid { is_solid }
import ../rules { Interval }
import ./report
import ./split { Span }

// Ranking compares every pair of stretches, and a query may read them all. So a hole with more
// points or stretches than these is left to the tree alone.
const max_points = 4096
const max_stretches = 512

const group_size = 64

// Ranks are counted for this many stretches at once.
const row_size = 16

// Each stretch has its depths roughly, in 15 bits, so that a few vector instructions can compare a
// whole group with a range.
type Group { rough_tops: [i16; group_size], rough_bottoms: [i16; group_size] }

// No range reaches up to a bottom of -1.
const empty_group = Group { rough_tops: [i16(0); group_size], rough_bottoms: [i16(-1); group_size] }

// How many low bits a rough depth leaves out.
type Shift = u8 where it <= 17

// A stretch that's ready to report, and the positions of its ends.
internal data Entry { score: Int, from: u32, to: u32, average_grade: u32, start: u16, end: u16 }

const empty_entry = Entry { score: 0, from: 0, to: 0, average_grade: 0, start: 0, end: 0 }

internal inline fn Entry.stretch(self) -> Stretch {
  Stretch {
    from: @from,
    to: @to,
    length: Int(@to) - @from,
    average_grade: @average_grade,
    score: @score,
  }
}

internal spec fn Entry.depths(self) -> Interval { Interval { from: @from, to: @to } }

internal spec fn Entry.is_right(self, profile: Profile, cutoff: Int) -> Bool {
  length = @depths().length()
  @start < @end < profile.marks.size
    and @from == profile.depth(@start)
    and @to == profile.depth(@end)
    and is_solid(profile, @depths())
    and @score == profile.rise(@depths())
    and rules.is_average(@average_grade, @score + cutoff * length, length)
}

// Whether these are all of the hole's stretches, best first.
internal spec fn are_ranked(entries: [Entry], profile: Profile, cutoff: Int) -> Bool {
  (every entry in entries { entry.is_right(profile, cutoff) })
    and (every j, worse in entries {
      every i in 0..j {
        is_better(profile, entries[i].depths(), worse.depths())
          and entries[i].depths().is_apart(worse.depths())
      }
    })
    and every part: Interval {
      if is_solid(profile, part) {
        any entry in entries { entry.depths().contains(part) }
      }
    }
}

// Whether the part is inside a stretch of this rank or a worse one.
internal spec fn has_from(entries: [Entry], rank: Int, part: Interval) -> Bool {
  any i in max(rank, 0)..entries.size { entries[i].depths().contains(part) }
}

// A part of a stretch is worse than the whole, so nothing from this rank on beats its stretch.
internal proof fn rest_are_worse(entries: [Entry], profile: Profile, cutoff: Int, rank: Int) {
  require are_ranked(entries, profile, cutoff), 0 <= rank < entries.size
  claim entries[rank].is_right(profile, cutoff)
  claim every part: Interval {
    if has_from(entries, rank, part) { not is_better(profile, part, entries[rank].depths()) }
  }

  // The part is no better than the stretch that it's in, which is no better than this one.
  prove every part: Interval {
    every i in rank..entries.size {
      if entries[i].depths().contains(part) { not is_better(profile, part, entries[rank].depths()) }
    }
  } by {
    // That stretch is solid, so taking anything off it lowers its score.
    solid.part_is_worse_than_whole(profile, entries[i].depths(), part)
  }
}

// What a range has of a ranked stretch can be searched by itself. If that's all of it, then it's
// one of the range's stretches.
internal proof fn entry_is_closed(
  entries: [Entry],
  profile: Profile,
  cutoff: Int,
  rank: Int,
  range: Interval,
) {
  require are_ranked(entries, profile, cutoff), 0 <= rank < entries.size

  spec shared = entries[rank].depths().within(range)
  claim if shared.from < shared.to { solid.is_closed(profile, range, shared) }
}

internal type Ranking { groups: List<Group>, pub readonly entries: List<Entry>, shift: Shift }
  claim @entries.size <= max_stretches and @groups.size == @entries.size.ceil_div(group_size)
  claim every rank in 0..@entries.size {
    is_in_group(@groups, rank, @entries[rank].depths(), @shift)
  }
  claim every rank in @entries.size..@groups.size * group_size { rough_at(@groups, rank).to == -1 }

spec fn rough_at(groups: [Group], rank: Int) -> Interval {
  group = groups.get(rank / group_size) else empty_group
  lane = rank.floor_mod(group_size)
  Interval { from: group.rough_tops[lane], to: group.rough_bottoms[lane] }
}

spec fn is_in_group(groups: [Group], rank: Int, depths: Interval, shift: Shift) -> Bool {
  rough_at(groups, rank)
    == Interval { from: roughly(depths.from, shift), to: roughly(depths.to, shift) }
}

// Returns none if there's too much to rank.
internal simd fn Ranking.of<P: Point>(points: [P], cutoff: Grade) -> Ranking? {
  spec profile = profile_of(points)
  proved require profiles.are_packed(points)
  claim if result is some(ranking) { are_ranked(ranking.entries, profile, cutoff) }

  if points.size > max_points { return none }
  spans = split.spans_of(points)
  if spans.size > max_stretches { return none }

  deepest: Depth = points.last()?.depth() else 0
  shift: Shift = u8(max(u64(deepest).bit_width() - 15, 0))
  var groups = List.filled(spans.size.ceil_div(group_size), empty_group)
  var entries = List.filled(spans.size, empty_entry)

  // A span's rank is how many beat it, and how many above it tie with it.
  gains = gains_of(spans, proof_only(profile))
  var ties = [u16(0); max_stretches]
  spec marks = marks_of(spans, profile)
  proof ranks.ranks_are_an_order(marks)
  for row in 0..spans.size.ceil_div(row_size) {
    spec placed = min(row * row_size, spans.size)

    invariant every beaten in 0..max_stretches {
      ties[beaten] == ranks.ties_among(marks, placed, beaten)
    }

    invariant every i in 0..placed {
      is_placed(spans[i], rank_of(marks, i), entries, groups, shift, profile, cutoff)
    }

    invariant every rank in spans.size..groups.size * group_size { rough_at(groups, rank).to == -1 }

    base = row * row_size
    beaten_by = count_better(gains, base, spans.size, proof_only(marks))
    for index in base..min(base + row_size, spans.size) {
      invariant every beaten in 0..max_stretches {
        ties[beaten] == ranks.ties_among(marks, index, beaten)
      }

      invariant every i in 0..index {
        is_placed(spans[i], rank_of(marks, i), entries, groups, shift, profile, cutoff)
      }

      prove rank_of(marks, index) >= beaten_by[index - base]
      beaten = Int(beaten_by[index - base])
      rank = beaten + ties[beaten]
      entry = entry_for(spans[index], cutoff, proof_only(profile))
      add_to_group(edit groups, rank, entry, shift)
      entries[rank] = entry
      ties[beaten] += 1
    }
  }

  proof placed_spans_are_ranked(spans, entries, groups, shift, profile, cutoff)
  Ranking { groups, entries, shift }
}

spec fn marks_of<P: Point>(spans: [Span<P>], profile: Profile) -> [Mark] {
  opaque

  claim result.size == spans.size
  claim every i in 0..spans.size {
    result[i] == Mark { depth: spans[i].depths().length(), total: profile.rise(spans[i].depths()) }
  }

  spans.map(span => Mark { depth: span.depths().length(), total: profile.rise(span.depths()) })
}

spec fn is_placed<P: Point>(
  span: Span<P>,
  rank: Int,
  entries: [Entry],
  groups: [Group],
  shift: Shift,
  profile: Profile,
  cutoff: Int,
) -> Bool {
  0 <= rank < entries.size
    and entries[rank].depths() == span.depths()
    and entries[rank].is_right(profile, cutoff)
    and is_in_group(groups, rank, span.depths(), shift)
}

proof fn placed_spans_are_ranked<P: Point>(
  spans: [Span<P>],
  entries: [Entry],
  groups: [Group],
  shift: Shift,
  profile: Profile,
  cutoff: Int,
) {
  spec marks = marks_of(spans, profile)

  require split.are_in_order(spans, profile), entries.size == spans.size
  require every part: Interval {
    if is_solid(profile, part) {
      any span in spans { span.depths().contains(part) }
    }
  }

  require every i in 0..spans.size {
    is_placed(spans[i], rank_of(marks, i), entries, groups, shift, profile, cutoff)
  }

  claim are_ranked(entries, profile, cutoff)
  claim every rank in 0..entries.size { is_in_group(groups, rank, entries[rank].depths(), shift) }

  ranks.ranks_are_an_order(marks)
}

// Returns each span's gain, and then empty ones to fill the last row.
inline fn gains_of<P: Point>(spans: [Span<P>], profile: ProofOnly<Profile>) -> List<P> {
  proved require profile.is_valid()
    and split.are_in_order(spans, profile)
    and spans.size <= max_stretches
  claim result.size == spans.size.ceil_div(row_size) * row_size
  claim every i, mark in marks_of(spans, profile) { result[i].mark() == mark }

  var gains = List.filled(spans.size.ceil_div(row_size) * row_size, P.new(0, 0))
  for index, span in spans { gains[index] = span.high.gain_from(span.low) }

  gains
}

// Counts how many gains beat each of a row of them. That has no branches to mispredict, which makes
// it faster than a sort.
inline fn count_better<P: Point>(
  gains: [P],
  base: Size,
  count: Size,
  marks: ProofOnly<[Mark]>,
) -> [u64; row_size] {
  proved require base + row_size <= gains.size and marks.size == count <= gains.size
  proved require every i, mark in marks { gains[i].mark() == mark }
  claim every k in 0..row_size { result[k] == ranks.beaten_by(marks, gains[base + k].mark()) }

  row = gains[base..base + row_size]
  var beaten_by = [u64(0); row_size]
  for other in gains[..count] {
    for k in 0..row_size {
      beaten_by[k] += if other.beats(row[k]) { 1 } else { 0 }
    }
  }

  beaten_by
}

inline fn entry_for<P: Point>(span: Span<P>, cutoff: Grade, profile: ProofOnly<Profile>) -> Entry {
  proved require profile.is_valid() and span.is_valid(profile)
  claim result.depths() == span.depths() and result.is_right(profile, cutoff)

  Stretch { from, to, average_grade, score, .. } =
    report.stretch_between(span.low, span.high, cutoff, profile)
  Entry {
    score,
    from: u32(from),
    to: u32(to),
    average_grade: u32(average_grade),
    start: span.start,
    end: span.end,
  }
}

inline fn add_to_group(edit groups: List<Group>, rank: Size, entry: Entry, shift: Shift) {
  proved require rank < groups.size * group_size
  claim groups.size == old groups.size and is_in_group(groups, rank, entry.depths(), shift)
  claim every other in 0..groups.size * group_size {
    other == rank or rough_at(groups, other) == rough_at(old groups, other)
  }

  edit group = groups[rank / group_size]
  group.rough_tops[rank % group_size] = rough(entry.from, shift)
  group.rough_bottoms[rank % group_size] = rough(entry.to, shift)
}

// An Entry takes 24 bytes.
internal fn Ranking.byte_size(self) -> Int { 4 * group_size * @groups.size + 24 * @entries.size }

// A place in the list of the stretches that are near a range.
internal type Cursor {
  rough_top: i16,
  rough_bottom: i16,
  groups_read: Size = 0,
  // A bit for each stretch of the last group that's near the range, and is yet to be given.
  lanes: u64 = 0,
  pub readonly range: ProofOnly<Interval>,
  // How many entries have been given or passed over.
  pub readonly passed: ProofOnly<Int> = proof_only(0),
}

spec fn Cursor.is_near(self, groups: [Group], rank: Int) -> Bool {
  rough_at(groups, rank).from <= @rough_bottom and rough_at(groups, rank).to >= @rough_top
}

internal spec fn Cursor.is_for(self, ranking: Ranking, range: Interval) -> Bool {
  base = (@groups_read - 1) * group_size
  @range == range
    and @rough_top == roughly(range.from, ranking.shift)
    and @rough_bottom == roughly(range.to, ranking.shift)
    and @groups_read <= ranking.groups.size
    and 0 <= @passed <= ranking.entries.size
    and base <= @passed <= base + group_size
    and every lane in 0..64 {
      has_bit(@lanes, lane) == (base + lane >= @passed and @is_near(ranking.groups, base + lane))
    }
}

internal inline fn Ranking.near(self, top: Depth, bottom: Depth) -> Cursor {
  claim result.is_for(self, Interval { from: top, to: bottom }) and result.passed == 0

  Cursor {
    rough_top: rough(top, @shift),
    rough_bottom: rough(bottom, @shift),
    range: proof_only(Interval { from: top, to: bottom }),
  }
}

// Returns the next best of the stretches that share rock with the cursor's range. It may also
// return some that only come close.
internal inline fn Ranking.next(self, edit cursor: Cursor) -> Entry? {
  spec range = old cursor.range
  proved require cursor.is_for(self, range)
  claim if result is some(entry) {
    cursor.is_for(self, range)
      and old cursor.passed < cursor.passed
      and entry == @entries[cursor.passed - 1]
  }

  // Rough depths hide nothing: what's passed over has no rock in the range.
  claim every rank in old cursor.passed..if result is none {
    @entries.size
  } else {
    cursor.passed - 1
  } {
    @entries[rank].depths().is_apart(range)
  }

  spec first = cursor.passed

  // Rounding keeps depths in order, so a stretch that shares rock with the range is near it.
  prove every rank in 0..@entries.size {
    cursor.is_near(@groups, rank) or @entries[rank].depths().is_apart(range)
  }

  while cursor.lanes == 0 {
    invariant cursor.is_for(self, range) and first <= cursor.passed
    invariant every rank in first..cursor.passed { @entries[rank].depths().is_apart(range) }
    decreases @groups.size - cursor.groups_read

    if cursor.groups_read == @groups.size { return none }
    cursor.lanes = @groups[cursor.groups_read].near(cursor.rough_top, cursor.rough_bottom)
    cursor.passed = proof_only(cursor.groups_read * group_size)
    cursor.groups_read += 1
  }

  base = (cursor.groups_read - 1) * group_size
  rank = base + masks.first_set_bit(cursor.lanes)
  prove every other in cursor.passed..rank { @entries[other].depths().is_apart(range) }

  cursor.lanes = masks.clear_first_set_bit(cursor.lanes)
  cursor.passed = proof_only(rank + 1)
  @entries[rank]
}

inline fn Group.near(self, rough_top: i16, rough_bottom: i16) -> u64 {
  claim every lane in 0..64 {
    has_bit(result, lane)
      == (@rough_tops[lane] <= rough_bottom and @rough_bottoms[lane] >= rough_top)
  }

  masks.bitmask_x64(
    lane => (@rough_tops[lane] <= rough_bottom) & (@rough_bottoms[lane] >= rough_top)
  )
}

// A range may reach below the hole, where every depth is as good as the deepest.
inline fn rough(depth: Depth, shift: Shift) -> i16 {
  claim result == roughly(depth, shift)

  i16(min(depth >> shift, 0x7fff))
}

spec fn roughly(depth: Int, shift: Shift) -> Int {
  opaque

  claim result >= 0

  min(max(depth, 0) >> shift, 0x7fff)
}
