// Answers a query from a small hole's ranking. It takes the ranked stretches that are inside the
// range as they are, and only searches the tree for the one or two that the range's ends clip.

import ../common/point { Point }
import ../corestretch { Depth, Grade, Stretch }
import ../proofs/profile { Profile }
import ../proofs/query as queries { Query }
import ../proofs/shortlist as shortlists
import ../proofs/solid { is_solid }
import ../rules { Interval, depths_of }
import ./clip
import ./ranking { Ranking }
import ./report
import ./shortlist { is_better, max_shortlist }
import ./tree { Tree }

internal inline fn find_best<P: Point>(
  ranked: Ranking,
  tree: Tree<P>,
  cutoff: Grade,
  top: Depth,
  bottom: Depth,
) -> Stretch? {
  spec query = tree.query(cutoff, top, bottom, 1)
  proved require ranking.are_ranked(ranked.entries, query.profile, cutoff)
  claim query.is_won_by(result)

  var winner: Stretch? = none
  var cursor = ranked.near(top, bottom)
  for given in 0..ranked.entries.size {
    invariant given <= cursor.passed and cursor.is_for(ranked, query.range)
    invariant if winner is some(leader) { query.could_lead(leader) }
    invariant every part: Interval {
      if query.would_lead(part, winner) { ranking.has_from(ranked.entries, cursor.passed, part) }
    }

    entry = ranked.next(edit cursor) else break
    whole = entry.stretch()
    proof ranking.rest_are_worse(ranked.entries, query.profile, cutoff, cursor.passed - 1)

    // A part of a stretch is worse than the whole, so none from here on could win.
    if winner is some(leader) and is_better(leader, whole) { break }
    if is_inside(whole, top, bottom) {
      winner = whole
      break
    }

    part = clip.best_part(tree, entry.start, entry.end, top, bottom) else continue
    proof solid.best_is_solid(query.profile, part.whole.depths(), part.best.depths())
    stretch = report.stretch_of(part.best, tree, cutoff)
    if not (winner is some(leader) and is_better(leader, stretch)) { winner = stretch }
  }

  winner
}

// The positions of the stretches that a range clips, one for each end at most.
type Clips { ends: [(u16, u16); 2] = [(u16(0), u16(0)); 2], count: Size = 0 }

spec fn Clips.depths(self, i: Int, profile: Profile) -> Interval {
  (start, end) = @ends[if i == 0 { 0 } else { 1 }]
  profile.between(start, end)
}

spec fn Clips.is_clipped(self, i: Int, query: Query) -> Bool {
  (start, end) = @ends[if i == 0 { 0 } else { 1 }]
  whole = @depths(i, query.profile)
  shared = whole.within(query.range)
  start < end < query.profile.marks.size
    and is_solid(query.profile, whole)
    and shared != whole
    and shared.from < shared.to
    and solid.is_closed(query.profile, query.range, shared)
}

// Whether the clips from this one on are separate, and the list has nothing of them yet.
spec fn Clips.are_waiting(self, from: Int, query: Query, stretches: [Stretch]) -> Bool {
  @count <= 2
    and (@count < 2 or @depths(0, query.profile).is_apart(@depths(1, query.profile)))
    and every i in from..@count {
      @is_clipped(i, query) and shortlists.avoid(stretches, @depths(i, query.profile))
    }
}

spec fn Clips.have(self, from: Int, profile: Profile, part: Interval) -> Bool {
  (from <= 0 < @count and @depths(0, profile).contains(part))
    or (from <= 1 < @count and @depths(1, profile).contains(part))
}

// Adds the best ranked stretches that are inside the range, and then any better parts of clipped
// ones.
internal inline fn add_best<P: Point>(
  ranked: Ranking,
  tree: Tree<P>,
  cutoff: Grade,
  top: Depth,
  bottom: Depth,
  count: Size,
  edit stretches: List<Stretch>,
) {
  spec query = tree.query(cutoff, top, bottom, count)
  proved require stretches.size == 0 < count <= max_shortlist
  proved require ranking.are_ranked(ranked.entries, query.profile, cutoff)
  claim query.is_answered(stretches)

  clips = add_inside(ranked, top, bottom, count, edit stretches, proof_only(query))
  for index in 0..clips.count {
    invariant query.is_shortlist(stretches) and clips.are_waiting(index, query, stretches)
    invariant every part: Interval {
      if query.has_stretch(part) {
        query.accounts_for(stretches, part) or clips.have(index, query.profile, part)
      }
    }

    prove clips.is_clipped(index, query)
    (start, end) = clips.ends[index]
    if clip.best_part(tree, start, end, top, bottom) is some(part) {
      shortlist.add_part(tree, cutoff, part, count, edit stretches, proof_only(query), 0)
    }
  }
}

// Adds the best ranked stretches that are inside the range, and returns the better ones that it
// clips.
inline fn add_inside(
  ranked: Ranking,
  top: Depth,
  bottom: Depth,
  count: Size,
  edit stretches: List<Stretch>,
  query: ProofOnly<Query>,
) -> Clips {
  proved require query.range == Interval { from: top, to: bottom } and query.count == count
  proved require stretches.size == 0 < count
  proved require ranking.are_ranked(ranked.entries, query.profile, query.cutoff)
  claim query.is_shortlist(stretches) and result.are_waiting(0, query, stretches)
  claim every part: Interval {
    if query.has_stretch(part) {
      query.accounts_for(stretches, part) or result.have(0, query.profile, part)
    }
  }

  var clips = Clips {}, cursor = ranked.near(top, bottom)
  for given in 0..ranked.entries.size {
    invariant given <= cursor.passed
      and cursor.is_for(ranked, query.range)
      and stretches.size < count
    invariant query.is_shortlist(stretches) and clips.are_waiting(0, query, stretches)
    invariant every rank in cursor.passed..ranked.entries.size {
      is_new(ranked.entries[rank].depths(), stretches, clips, query)
    }

    invariant every part: Interval {
      if query.has_stretch(part) {
        queries.lists(stretches, part)
          or clips.have(0, query.profile, part)
          or ranking.has_from(ranked.entries, cursor.passed, part)
      }
    }

    entry = ranked.next(edit cursor) else break
    proof {
      ranking.rest_are_worse(ranked.entries, query.profile, query.cutoff, cursor.passed - 1)
      ranking.entry_is_closed(
        ranked.entries,
        query.profile,
        query.cutoff,
        cursor.passed - 1,
        query.range,
      )
      prove is_new(entry.depths(), stretches, clips, query)
    }

    whole = entry.stretch()
    if is_inside(whole, top, bottom) {
      prove query.admits(whole) and depths_of(whole) == entry.depths()
      prove every part: Interval {
        if query.has_stretch(part) and entry.depths().contains(part) { part == entry.depths() }
      }

      stretches.push(whole)
      if stretches.size == count { break }
    } else if max(top, whole.from) < min(whole.to, bottom) {
      // Each clipped stretch has an end of the range inside it, and they're separate.
      prove clips.count < 2

      clips.ends[clips.count] = (entry.start, entry.end)
      clips.count += 1
    }
  }

  clips
}

// Whether a ranked stretch is separate from all that came before it, and worse than those listed.
spec fn is_new(whole: Interval, stretches: [Stretch], clips: Clips, query: Query) -> Bool {
  query.all_beat(stretches, whole)
    and shortlists.avoid(stretches, whole)
    and (clips.count < 1 or clips.depths(0, query.profile).is_apart(whole))
    and (clips.count < 2 or clips.depths(1, query.profile).is_apart(whole))
}

fn is_inside(stretch: Stretch, top: Depth, bottom: Depth) -> Bool {
  (top <= stretch.from) & (stretch.to <= bottom)
}
