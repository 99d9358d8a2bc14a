// Answers a query by the tree alone, for any hole and any count.
//
// It finds the best few by searching what's left on each side of each one. picks/few.stet does that
// too, but knows only depths. Here what's left is a pair of positions in the tree, so no later
// search has to look its depths up again.

import ../common/point { Mark, Point }
import ../corestretch { Depth, Grade, Stretch }
import ../proofs/best { is_better }
import ../proofs/query { Query, lists }
import ../proofs/solid
import ../rules { Interval }
import ./report
import ./tree { Tree }
import ./walk { Part, Range }

internal fn find_best<P: Point>(
  tree: Tree<P>,
  cutoff: Grade,
  top: Depth,
  bottom: Depth,
) -> Stretch? {
  claim tree.query(cutoff, top, bottom, 1).is_won_by(result)

  proof solid.solids_are_in_the_hole(tree.profile())
  range = try tree.range_between(top, bottom)
  found = try tree.best(range)
  proof solid.best_is_solid(tree.profile(), range.depths(), found.depths())
  report.stretch_of(found, tree, cutoff)
}

// A part of the range in which nothing has been reported yet, and the gain of its best stretch.
type Remainder<P: Point> { part: Part<P>, gain: P }

spec fn Remainder.whole(self) -> Interval { @part.whole.depths() }
spec fn Remainder.winner(self) -> Interval { @part.best.depths() }

spec fn Remainder.is_valid(self, query: Query, points: [P]) -> Bool {
  @part.is_valid(points)
    and solid.is_closed(query.profile, query.range, @whole())
    and @gain.mark() == Mark { depth: @winner().length(), total: query.profile.rise(@winner()) }
}

// Whether the remainders are a heap of separate parts, whose stretches are worse than those found.
spec fn are_waiting<P: Point>(
  remainders: [Remainder<P>],
  found: [Stretch],
  query: Query,
  points: [P],
) -> Bool {
  is_heap(remainders, comes_first)
    and (every one in remainders {
      one.is_valid(query, points) and query.all_beat(found, one.winner())
    })
    and every i, one in remainders {
      every j, other in remainders { i == j or one.whole().is_apart(other.whole()) }
    }
}

spec fn is_in_one_of<P: Point>(remainders: [Remainder<P>], part: Interval) -> Bool {
  any one in remainders { one.whole().contains(part) }
}

// Adds up to `count` separate stretches between two depths to an empty list, best first.
internal fn add_best<P: Point>(
  tree: Tree<P>,
  cutoff: Grade,
  top: Depth,
  bottom: Depth,
  count: Size,
  edit stretches: List<Stretch>,
) {
  spec query = tree.query(cutoff, top, bottom, count)
  proved require stretches.size == 0
  claim query.is_answered(stretches)

  proof solid.solids_are_in_the_hole(tree.profile())
  var remainders = Heap<Remainder<P>>()
  range = tree.range_between(top, bottom) else return
  add_remainder(tree, range, edit remainders, proof_only(stretches), proof_only(query))
  while stretches.size < count {
    invariant query.is_shortlist(stretches)

    // So the first in the heap has the best stretch that's left.
    invariant are_waiting(remainders.items(), stretches, query, tree.points)
    invariant every part: Interval {
      if query.has_stretch(part) and not lists(stretches, part) {
        query.all_beat(stretches, part)
          and (stretches.size == count or is_in_one_of(remainders.items(), part))
      }
    }

    decreases count - stretches.size

    Part { whole, best } =
      take_best(tree, edit remainders, proof_only(stretches), proof_only(query)) else break
    proof solid.best_splits(query.profile, query.range, whole.depths(), best.depths())
    stretches.push(report.stretch_of(best, tree, cutoff))
    if stretches.size < count {
      proof walk.sides_are_ranges(Part { whole, best }, tree.points)
      add_remainder(
        tree,
        Range { first: whole.first, last: best.first },
        edit remainders,
        proof_only(stretches),
        proof_only(query),
      )
      add_remainder(
        tree,
        Range { first: best.last, last: whole.last },
        edit remainders,
        proof_only(stretches),
        proof_only(query),
      )
    }
  }
}

// Removes the remainder that has the best stretch.
inline fn take_best<P: Point>(
  tree: Tree<P>,
  edit remainders: Heap<Remainder<P>>,
  found: ProofOnly<[Stretch]>,
  query: ProofOnly<Query>,
) -> Part<P>? {
  spec before = (old remainders).items()
  proved require query.profile == tree.profile() and are_waiting(before, found, query, tree.points)
  claim are_waiting(remainders.items(), found, query, tree.points)
  claim result is not none or before.size == 0
  claim if result is some(taken) {
    taken.is_valid(tree.points)
      and solid.is_closed(query.profile, query.range, taken.whole.depths())
      and query.all_beat(found, taken.best.depths())
      and every one in remainders.items() {
        one.whole().is_apart(taken.whole.depths())
          and is_better(query.profile, taken.best.depths(), one.winner())
      }
  }

  claim if result is some(taken) {
    every part: Interval {
      if is_in_one_of(before, part) and not taken.whole.depths().contains(part) {
        is_in_one_of(remainders.items(), part)
          and is_better(query.profile, taken.best.depths(), part)
      }
    }
  }

  proof gains_are_ordered(before)
  first = try remainders.pop(has_better)
  spec all = remainders.items() + [first]
  prove every i, one in all {
    every j, other in all { i == j or one.whole().is_apart(other.whole()) }
  }

  prove every i, one in remainders.items() {
    all[i] == one and one.whole().is_apart(all[all.size - 1].whole())
  }

  prove every one in remainders.items() { is_better(query.profile, first.winner(), one.winner()) }
  first.part
}

fn add_remainder<P: Point>(
  tree: Tree<P>,
  whole: Range<P>,
  edit remainders: Heap<Remainder<P>>,
  found: ProofOnly<[Stretch]>,
  query: ProofOnly<Query>,
) {
  spec before = (old remainders).items()
  proved require query.profile == tree.profile() and are_waiting(before, found, query, tree.points)
  proved require whole.is_valid_or_empty(tree.points)
  proved require solid.is_closed(query.profile, query.range, whole.depths())
  proved require every one in before { one.whole().is_apart(whole.depths()) }
  proved require every part: Interval {
    if query.has_stretch(part) and whole.depths().contains(part) { query.all_beat(found, part) }
  }

  claim are_waiting(remainders.items(), found, query, tree.points)
  claim every one in remainders.items() { before.has(one) or one.whole() == whole.depths() }
  claim every part: Interval {
    if is_in_one_of(before, part) or (query.has_stretch(part) and whole.depths().contains(part)) {
      is_in_one_of(remainders.items(), part)
    }
  }

  if whole.first.position == whole.last.position { return }
  best = tree.best(whole) else {
    proof solid.nothing_is_solid(query.profile, whole.depths())
    return
  }

  proof solid.best_splits(query.profile, query.range, whole.depths(), best.depths())
  remainder = Remainder {
    part: Part { whole, best },
    gain: best.last.point.gain_from(best.first.point),
  }

  spec all = before + [remainder]
  proof gains_are_ordered(all)
  prove every one in all {
    one.is_valid(query, tree.points) and query.all_beat(found, one.winner())
  }

  prove every i, one in all {
    every j, other in all { i == j or one.whole().is_apart(other.whole()) }
  }

  remainders.push(remainder, has_better)
  prove every one in all { remainders.items().has(one) }
  prove remainders.items().has(all[before.size])
}

// The heap's order, for proofs. If a `proved require` named has_better, which runs, an importer
// would have to repeat the proofs, and couldn't use them to show that no call panics.
spec fn comes_first<P: Point>(a: Remainder<P>, b: Remainder<P>) -> Bool {
  a.gain.mark().beats(b.gain.mark())
    or (a.gain.mark() == b.gain.mark() and a.winner().from < b.winner().from)
}

fn has_better<P: Point>(a: Remainder<P>, b: Remainder<P>) -> Bool {
  claim result == comes_first(a, b)

  if b.gain.beats(a.gain) { return false }
  a.gain.beats(b.gain) or a.part.best.first.point.depth() < b.part.best.first.point.depth()
}

proof fn gains_are_ordered<P: Point>(remainders: [Remainder<P>]) {
  claim is_strict_weak_order(remainders, comes_first)
}
