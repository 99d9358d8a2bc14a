// Answers a hole's queries, for either size of point.

import ./corestretch { Depth, Grade, Sample, Stretch }
import ./proofs/best
import ./proofs/packing
import ./proofs/profile as profiles { Profile }
import ./proofs/query as queries { Query }
import ./proofs/solid { is_solid }
import ./proofs/trail
import ./ranking { Entry, Ranking }
import ./report
import ./rules { Core, Interval, depths_of }
import ./tree/cut
import ./tree/few
import ./tree/pack
import ./tree/point { Point }
import ./tree/tree { Tree }
import ./tree/walk { Part, Range }

pub type Search<P: Point> { cutoff: Grade, tree: Tree<P>, ranking: Ranking? }
  claim if @ranking is some(ranked) { ranking.are_ranked(ranked.entries, @tree.profile(), @cutoff) }

pub spec fn Search.query(self, top: Int, bottom: Int, count: Int) -> Query {
  Query {
    profile: @tree.profile(),
    cutoff: @cutoff,
    range: Interval { from: top, to: bottom },
    count,
  }
}

// Whether this searches the samples of that core.
pub spec fn Search.is_of(self, core: Core) -> Bool {
  @cutoff == core.cutoff and @tree.profile().is_valid() and trail.traces(@tree.profile(), core)
}

// Returns none if the samples aren't sound and in order, or P has no room for their points.
pub fn Search.of(samples: [Sample], cutoff: Grade) -> Search<P>? {
  claim if result is some(built) {
    rules.are_sound(samples) and built.is_of(Core { samples, cutoff })
  }

  claim if point.fits_any_hole<P>() and packing.are_in_order(samples, samples.size) {
    result is not none
  }

  points = try pack.points_of<P>(samples, cutoff)
  Search { cutoff, ranking: Ranking.of(points, cutoff), tree: Tree.new(points) }
}

pub fn Search.byte_size(self) -> Int { @tree.byte_size() + (@ranking?.byte_size() else 0) }

pub simd fn Search.best(self, top: Depth, bottom: Depth) -> Stretch? {
  spec query = @query(top, bottom, 1)
  claim query.is_won_by(result)

  ranked = @ranking else return @best_by_tree(top, bottom)
  var winner: Stretch? = none
  var cursor = ranked.near(top, bottom)
  loop {
    invariant cursor.is_for(ranked, query.range)
    invariant if winner is some(leader) { query.could_lead(leader) }
    invariant every part: Interval {
      if query.would_lead(part, winner) { ranking.has_from(ranked.entries, cursor.passed, part) }
    }

    spec left = ranked.entries.size - cursor.passed

    decreases left

    entry = ranked.next(edit cursor) else break
    whole = entry.stretch()
    proof ranking.rest_are_worse(ranked.entries, query.profile, @cutoff, cursor.passed - 1)

    // A part of a stretch is worse than the whole, so none from here on could win.
    if winner is some(leader) and is_better(leader, whole) { break }
    if is_inside(whole, top, bottom) {
      winner = whole
      break
    }

    part = cut.best_part(@tree, entry.start, entry.end, top, bottom) else continue
    proof solid.best_is_solid(query.profile, part.whole.depths(), part.best.depths())
    stretch = @to_stretch(part.best)
    if not (winner is some(leader) and is_better(leader, stretch)) { winner = stretch }
  }

  winner
}

fn Search.best_by_tree(self, top: Depth, bottom: Depth) -> Stretch? {
  claim @query(top, bottom, 1).is_won_by(result)

  proof solid.solids_are_in_the_hole(@tree.profile())
  range = try @tree.range_between(top, bottom)
  found = try @tree.best(range)
  proof solid.best_is_solid(@tree.profile(), range.depths(), found.depths())
  @to_stretch(found)
}

// Up to this many stretches are kept in order by moving the worse ones down. More take a heap.
const max_shortlist = 32

pub simd fn Search.best_few(self, top: Depth, bottom: Depth, count: Size) -> List<Stretch> {
  claim result.size <= count

  var stretches = List<Stretch>()
  stretches.reserve_exact(min(count, max_shortlist))
  if @ranking is some(ranked) and 0 < count <= max_shortlist {
    @add_ranked(ranked, top, bottom, count, edit stretches)
  } else {
    few.add_best(@tree, @cutoff, top, bottom, count, edit stretches)
  }

  stretches
}

// Adds the best ranked stretches that are inside the range, and then any better parts of cut ones.
inline fn Search.add_ranked(
  self,
  ranked: Ranking,
  top: Depth,
  bottom: Depth,
  count: Size,
  edit stretches: List<Stretch>,
) {
  require stretches.size < count
  claim stretches.size <= count

  // These are the positions of the stretches that the range cuts, one for each end at most.
  var cuts = [(0, 0); 2], cut_count = 0
  var cursor = ranked.near(top, bottom)
  while ranked.next(edit cursor) is some(entry) {
    whole = entry.stretch()
    if is_inside(whole, top, bottom) {
      stretches.push(whole)
    } else if max(top, whole.from) < min(whole.to, bottom) {
      cuts[cut_count] = (entry.start, entry.end)
      cut_count += 1
    }

    if stretches.size == count { break }
  }

  for (start, end) in cuts[..cut_count] {
    if cut.best_part(@tree, start, end, top, bottom) is some(part) {
      @add_part(part, count, edit stretches)
    }
  }
}

// Adds those of a part's stretches that are among the best `count` so far.
// allow(may-not-terminate): each level adds a stretch further down a list of at most `count`.
inline fn Search.add_part(self, part: Part<P>, count: Size, edit stretches: List<Stretch>) {
  claim stretches.size <= max(count, old stretches.size)

  Part { whole, best } = part
  if not insert(@to_stretch(best), count, edit stretches) { return }

  // The step on each side of the best stretch is a step down, so it takes two to hold another.
  if best.first.position - whole.first.position > 1 {
    @add_range(Range { first: whole.first, last: best.first }, count, edit stretches)
  }

  if whole.last.position - best.last.position > 1 {
    @add_range(Range { first: best.last, last: whole.last }, count, edit stretches)
  }
}

fn Search.add_range(self, whole: Range<P>, count: Size, edit stretches: List<Stretch>) {
  claim stretches.size <= max(count, old stretches.size)

  if @tree.best(whole) is some(best) { @add_part(Part { whole, best }, count, edit stretches) }
}

// Keeps the stretch if it's among the best `count`. Returns whether a worse one could still be.
inline fn insert(stretch: Stretch, count: Size, edit stretches: List<Stretch>) -> Bool {
  claim stretches.size <= max(count, old stretches.size)

  if stretches.size < count {
    stretches.push(stretch)
  } else if is_better(stretches[count - 1], stretch) {
    return false
  }

  var at = stretches.size - 1
  while at > 0 and is_better(stretch, stretches[at - 1]) {
    stretches[at] = stretches[at - 1]
    at -= 1
  }

  stretches[at] = stretch
  at < count - 1
}

fn is_inside(stretch: Stretch, top: Depth, bottom: Depth) -> Bool {
  (top <= stretch.from) & (stretch.to <= bottom)
}

fn is_better(a: Stretch, b: Stretch) -> Bool {
  if a.score != b.score { return a.score > b.score }
  (a.length, a.from) < (b.length, b.from)
}

inline fn Search.to_stretch(self, range: Range<P>) -> Stretch {
  proved require range.is_valid(@tree.points) and @tree.profile().rise(range.depths()) > 0
  claim depths_of(result) == range.depths()
    and queries.is_measured(result, @tree.profile(), @cutoff)

  report.stretch_between(range.first.point, range.last.point, @cutoff, proof_only(@tree.profile()))
}
