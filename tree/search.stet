// Answers a hole's queries, for either size of point.

import ../common/point { Point }
import ../corestretch { Depth, Grade, Sample, Stretch }
import ../proofs/best
import ../proofs/mirror
import ../proofs/packing
import ../proofs/profile as profiles { Profile }
import ../proofs/query as queries { Query }
import ../proofs/shortlist
import ../proofs/solid { is_solid }
import ../rules { Core, Interval, depths_of }
import ./by_tree
import ./clip
import ./pack
import ./ranking { Ranking }
import ./report
import ./tree { Tree }
import ./walk { Part, Range }

internal type Search<P: Point> { cutoff: Grade, tree: Tree<P>, ranking: Ranking? }
  claim if @ranking is some(ranked) { ranking.are_ranked(ranked.entries, @tree.profile(), @cutoff) }

internal spec fn Search.query(self, top: Int, bottom: Int, count: Int) -> Query {
  Query {
    profile: @tree.profile(),
    cutoff: @cutoff,
    range: Interval { from: top, to: bottom },
    count,
  }
}

internal spec fn Search.is_of(self, core: Core) -> Bool {
  rules.are_sound(core.samples) and @cutoff == core.cutoff and mirror.mirrors(@tree.profile(), core)
}

// Returns none if the samples aren't sound and in order, or P has no room for their points.
internal fn Search.of(samples: [Sample], cutoff: Grade) -> Search<P>? {
  claim if result is some(built) { built.is_of(Core { samples, cutoff }) }

  claim if point.fits_any_hole<P>() and packing.are_in_order(samples, samples.size) {
    result is not none
  }

  points = try pack.points_of<P>(samples, cutoff)
  proof mirror.trace_mirrors(profiles.profile_of(points), Core { samples, cutoff })
  Search { cutoff, ranking: Ranking.of(points, cutoff), tree: Tree.new(points) }
}

internal fn Search.byte_size(self) -> Int { @tree.byte_size() + (@ranking?.byte_size() else 0) }

internal simd fn Search.best(self, top: Depth, bottom: Depth) -> Stretch? {
  spec query = @query(top, bottom, 1)
  claim query.is_won_by(result)

  ranked = @ranking else return @best_by_tree(top, bottom)
  var winner: Stretch? = none
  var cursor = ranked.near(top, bottom)
  for given in 0..ranked.entries.size {
    invariant given <= cursor.passed and cursor.is_for(ranked, query.range)
    invariant if winner is some(leader) { query.could_lead(leader) }
    invariant every part: Interval {
      if query.would_lead(part, winner) { ranking.has_from(ranked.entries, cursor.passed, part) }
    }

    entry = ranked.next(edit cursor) else break
    whole = entry.stretch()
    proof ranking.rest_are_worse(ranked.entries, query.profile, @cutoff, cursor.passed - 1)

    // A part of a stretch is worse than the whole, so none from here on could win.
    if winner is some(leader) and is_better(leader, whole) { break }
    if is_inside(whole, top, bottom) {
      winner = whole
      break
    }

    part = clip.best_part(@tree, entry.start, entry.end, top, bottom) else continue
    proof solid.best_is_solid(query.profile, part.whole.depths(), part.best.depths())
    stretch = @to_stretch(part.best)
    if not (winner is some(leader) and is_better(leader, stretch)) { winner = stretch }
  }

  winner
}

fn Search.best_by_tree(self, top: Depth, bottom: Depth) -> Stretch? {
  claim @query(top, bottom, 1).is_won_by(result)

  proof solid.solids_are_in_the_hole(@tree.profile())
  range = try @tree.range_between(top, bottom)
  found = try @tree.best(range)
  proof solid.best_is_solid(@tree.profile(), range.depths(), found.depths())
  @to_stretch(found)
}

// Up to this many stretches are kept in order by moving the worse ones down. More take a heap.
const max_shortlist = 32

type Place = Int where 0 <= it <= max_shortlist

internal simd fn Search.best_few(self, top: Depth, bottom: Depth, count: Size) -> List<Stretch> {
  claim @query(top, bottom, count).is_answered(result)

  var stretches = List<Stretch>()
  stretches.reserve_exact(min(count, max_shortlist))
  if @ranking is some(ranked) and 0 < count <= max_shortlist {
    @add_ranked(ranked, top, bottom, count, edit stretches)
  } else {
    by_tree.add_best(@tree, @cutoff, top, bottom, count, edit stretches)
  }

  stretches
}

// The positions of the stretches that a range clips, one for each end at most.
type Clips { ends: [(u16, u16); 2] = [(u16(0), u16(0)); 2], count: Size = 0 }

spec fn Clips.depths(self, i: Int, profile: Profile) -> Interval {
  (start, end) = @ends[if i == 0 { 0 } else { 1 }]
  profile.between(start, end)
}

spec fn Clips.is_clipped(self, i: Int, query: Query) -> Bool {
  (start, end) = @ends[if i == 0 { 0 } else { 1 }]
  whole = @depths(i, query.profile)
  shared = whole.within(query.range)
  start < end < query.profile.marks.size
    and is_solid(query.profile, whole)
    and shared != whole
    and shared.from < shared.to
    and solid.is_closed(query.profile, query.range, shared)
}

// Whether the clips from this one on are separate, and the list has nothing of them yet.
spec fn Clips.are_waiting(self, from: Int, query: Query, stretches: [Stretch]) -> Bool {
  @count <= 2
    and (@count < 2 or @depths(0, query.profile).is_apart(@depths(1, query.profile)))
    and every i in from..@count {
      @is_clipped(i, query) and shortlist.avoid(stretches, @depths(i, query.profile))
    }
}

spec fn Clips.have(self, from: Int, profile: Profile, part: Interval) -> Bool {
  (from <= 0 < @count and @depths(0, profile).contains(part))
    or (from <= 1 < @count and @depths(1, profile).contains(part))
}

// Adds the best ranked stretches that are inside the range, and then any better parts of clipped
// ones.
inline fn Search.add_ranked(
  self,
  ranked: Ranking,
  top: Depth,
  bottom: Depth,
  count: Size,
  edit stretches: List<Stretch>,
) {
  spec query = @query(top, bottom, count)
  proved require stretches.size == 0 < count <= max_shortlist
  proved require ranking.are_ranked(ranked.entries, query.profile, @cutoff)
  claim query.is_answered(stretches)

  clips = add_inside(ranked, top, bottom, count, edit stretches, proof_only(query))
  for index in 0..clips.count {
    invariant query.is_shortlist(stretches) and clips.are_waiting(index, query, stretches)
    invariant every part: Interval {
      if query.has_stretch(part) {
        query.accounts_for(stretches, part) or clips.have(index, query.profile, part)
      }
    }

    prove clips.is_clipped(index, query)
    (start, end) = clips.ends[index]
    if clip.best_part(@tree, start, end, top, bottom) is some(part) {
      @add_part(part, count, edit stretches, proof_only(query), 0)
    }
  }
}

// Adds the best ranked stretches that are inside the range, and returns the better ones that it
// clips.
inline fn add_inside(
  ranked: Ranking,
  top: Depth,
  bottom: Depth,
  count: Size,
  edit stretches: List<Stretch>,
  query: ProofOnly<Query>,
) -> Clips {
  proved require query.range == Interval { from: top, to: bottom } and query.count == count
  proved require stretches.size == 0 < count
  proved require ranking.are_ranked(ranked.entries, query.profile, query.cutoff)
  claim query.is_shortlist(stretches) and result.are_waiting(0, query, stretches)
  claim every part: Interval {
    if query.has_stretch(part) {
      query.accounts_for(stretches, part) or result.have(0, query.profile, part)
    }
  }

  var clips = Clips {}, cursor = ranked.near(top, bottom)
  for given in 0..ranked.entries.size {
    invariant given <= cursor.passed
      and cursor.is_for(ranked, query.range)
      and stretches.size < count
    invariant query.is_shortlist(stretches) and clips.are_waiting(0, query, stretches)
    invariant every rank in cursor.passed..ranked.entries.size {
      is_new(ranked.entries[rank].depths(), stretches, clips, query)
    }

    invariant every part: Interval {
      if query.has_stretch(part) {
        queries.lists(stretches, part)
          or clips.have(0, query.profile, part)
          or ranking.has_from(ranked.entries, cursor.passed, part)
      }
    }

    entry = ranked.next(edit cursor) else break
    proof {
      ranking.rest_are_worse(ranked.entries, query.profile, query.cutoff, cursor.passed - 1)
      ranking.entry_is_closed(
        ranked.entries,
        query.profile,
        query.cutoff,
        cursor.passed - 1,
        query.range,
      )
      prove is_new(entry.depths(), stretches, clips, query)
    }

    whole = entry.stretch()
    if is_inside(whole, top, bottom) {
      prove query.admits(whole) and depths_of(whole) == entry.depths()
      prove every part: Interval {
        if query.has_stretch(part) and entry.depths().contains(part) { part == entry.depths() }
      }

      stretches.push(whole)
      if stretches.size == count { break }
    } else if max(top, whole.from) < min(whole.to, bottom) {
      // Each clipped stretch has an end of the range inside it, and they're separate.
      prove clips.count < 2

      clips.ends[clips.count] = (entry.start, entry.end)
      clips.count += 1
    }
  }

  clips
}

// Whether a ranked stretch is separate from all that came before it, and worse than those listed.
spec fn is_new(whole: Interval, stretches: [Stretch], clips: Clips, query: Query) -> Bool {
  query.all_beat(stretches, whole)
    and shortlist.avoid(stretches, whole)
    and (clips.count < 1 or clips.depths(0, query.profile).is_apart(whole))
    and (clips.count < 2 or clips.depths(1, query.profile).is_apart(whole))
}

// Whether a part of the range is ready to be added to the list, below its first `safe` stretches.
spec fn Search.can_add(
  self,
  whole: Interval,
  count: Int,
  stretches: [Stretch],
  query: Query,
  safe: Int,
) -> Bool {
  query == @query(query.range.from, query.range.to, count)
    and safe < count <= max_shortlist
    and shortlist.is_ready_for(query, stretches, safe, whole)
}

// Adds those of a part's stretches that are among the best `count` so far.
inline fn Search.add_part(
  self,
  part: Part<P>,
  count: Size,
  edit stretches: List<Stretch>,
  query: ProofOnly<Query>,
  safe: Place,
) {
  proved require part.is_valid(@tree.points)
    and @can_add(part.whole.depths(), count, stretches, query, safe)
  claim shortlist.took_in(query, part.whole.depths(), old stretches, stretches)
  claim safe <= stretches.size and stretches[..safe] == (old stretches)[..safe]

  // Each level adds a stretch further down the list.
  decreases 2 * (max_shortlist - safe)

  Part { whole, best } = part
  proof solid.best_splits(query.profile, query.range, whole.depths(), best.depths())
  stretch = @to_stretch(best)
  at = insert(stretch, safe, count, edit stretches, query)
  spec inserted = stretches
  proof shortlist.best_is_inserted(query, whole.depths(), stretch, at, old stretches, inserted)
  if at >= count - 1 { return }

  // The step on each side of the best stretch is a step down, so it takes two to hold another.
  above = Range { first: whole.first, last: best.first }
  below = Range { first: best.last, last: whole.last }
  proof {
    walk.sides_start_down(part, @tree.points)
    shortlist.nothing_to_take(query, above.depths(), stretches)
  }

  if above.steps() > 1 { @add_range(above, count, edit stretches, query, at + 1) }
  spec halfway = stretches
  proof {
    shortlist.other_side_still_waits(
      query,
      above.depths(),
      below.depths(),
      at + 1,
      inserted,
      halfway,
    )

    // As above, a side that's passed over has no stretches.
    shortlist.nothing_to_take(query, below.depths(), stretches)
  }

  if below.steps() > 1 { @add_range(below, count, edit stretches, query, at + 1) }
  proof shortlist.both_sides_are_taken(
    query,
    whole.depths(),
    stretch,
    at,
    old stretches,
    inserted,
    halfway,
    stretches,
  )
}

fn Search.add_range(
  self,
  whole: Range<P>,
  count: Size,
  edit stretches: List<Stretch>,
  query: ProofOnly<Query>,
  safe: Place,
) {
  proved require whole.is_valid(@tree.points)
    and @can_add(whole.depths(), count, stretches, query, safe)
  claim shortlist.took_in(query, whole.depths(), old stretches, stretches)
  claim safe <= stretches.size and stretches[..safe] == (old stretches)[..safe]
  decreases 2 * (max_shortlist - safe) + 1

  if @tree.best(whole) is some(best) {
    @add_part(Part { whole, best }, count, edit stretches, query, safe)
  }
}

// Keeps the stretch if it's among the best `count`, and returns how many are better. The first
// `safe` are known to be.
inline fn insert(
  stretch: Stretch,
  safe: Place,
  count: Size,
  edit stretches: List<Stretch>,
  query: ProofOnly<Query>,
) -> Size {
  require safe <= stretches.size and safe < count

  spec before = old stretches
  proved require query.count == count and query.is_shortlist(before)
  proved require query.admits(stretch) and query.all_beat(before[..safe], depths_of(stretch))
  proved require shortlist.avoid(before, depths_of(stretch))
  claim safe <= result
  claim shortlist.is_inserted(query, stretch, result, before, stretches)

  if stretches.size < count {
    stretches.push(stretch)
  } else if is_better(stretches[count - 1], stretch) {
    return count
  }

  var at = stretches.size - 1
  while at > safe and is_better(stretch, stretches[at - 1]) {
    invariant safe <= at < stretches.size and stretches.size == min(before.size + 1, count)
    invariant every i, one in stretches {
      i == at or one == before[if i < at { i } else { i - 1 }]
    }

    invariant every i in at..before.size {
      not best.is_better(query.profile, depths_of(before[i]), depths_of(stretch))
    }

    stretches[at] = stretches[at - 1]
    at -= 1
  }

  stretches[at] = stretch
  at
}

fn is_inside(stretch: Stretch, top: Depth, bottom: Depth) -> Bool {
  (top <= stretch.from) & (stretch.to <= bottom)
}

fn is_better(a: Stretch, b: Stretch) -> Bool {
  if a.score != b.score { return a.score > b.score }
  (a.length, a.from) < (b.length, b.from)
}

inline fn Search.to_stretch(self, range: Range<P>) -> Stretch {
  proved require range.is_valid(@tree.points) and @tree.profile().rise(range.depths()) > 0
  claim depths_of(result) == range.depths()
    and queries.is_measured(result, @tree.profile(), @cutoff)

  report.stretch_between(range.first.point, range.last.point, @cutoff, proof_only(@tree.profile()))
}
