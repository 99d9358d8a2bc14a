// Keeps the best few stretches so far in a short list, best first, and takes in those of one more
// part of the range.

import ../common/point { Point }
import ../corestretch { Grade, Stretch }
import ../proofs/best
import ../proofs/query { Query }
import ../proofs/shortlist as shortlists
import ../proofs/solid
import ../rules { Interval, depths_of }
import ./report
import ./tree { Tree }
import ./walk { Part, Range }

// Up to this many stretches are kept in order by moving the worse ones down. More take a heap.
internal const max_shortlist = 32

internal type Place = Int where 0 <= it <= max_shortlist

// Whether a part of the range is ready to be added to the list, below its first `safe` stretches.
internal spec fn can_add<P: Point>(
  tree: Tree<P>,
  cutoff: Int,
  whole: Interval,
  count: Int,
  stretches: [Stretch],
  query: Query,
  safe: Int,
) -> Bool {
  query == tree.query(cutoff, query.range.from, query.range.to, count)
    and safe < count <= max_shortlist
    and shortlists.is_ready_for(query, stretches, safe, whole)
}

// Adds those of a part's stretches that are among the best `count` so far.
internal inline fn add_part<P: Point>(
  tree: Tree<P>,
  cutoff: Grade,
  part: Part<P>,
  count: Size,
  edit stretches: List<Stretch>,
  query: ProofOnly<Query>,
  safe: Place,
) {
  proved require part.is_valid(tree.points)
    and can_add(tree, cutoff, part.whole.depths(), count, stretches, query, safe)
  claim shortlists.took_in(query, part.whole.depths(), old stretches, stretches)
  claim safe <= stretches.size and stretches[..safe] == (old stretches)[..safe]

  // Each level adds a stretch further down the list.
  decreases 2 * (max_shortlist - safe)

  Part { whole, best } = part
  proof solid.best_splits(query.profile, query.range, whole.depths(), best.depths())
  stretch = report.stretch_of(best, tree, cutoff)
  at = insert(stretch, safe, count, edit stretches, query)
  spec inserted = stretches
  proof shortlists.best_is_inserted(query, whole.depths(), stretch, at, old stretches, inserted)
  if at >= count - 1 { return }

  // The step on each side of the best stretch is a step down, so it takes two to hold another.
  above = Range { first: whole.first, last: best.first }
  below = Range { first: best.last, last: whole.last }
  proof {
    walk.sides_start_down(part, tree.points)

    // A side that's passed over has no stretches.
    shortlists.nothing_to_take(query, above.depths(), stretches)
  }

  if above.steps() > 1 {
    add_range(tree, cutoff, above, count, edit stretches, query, at + 1)
  }

  spec halfway = stretches
  proof {
    shortlists.other_side_still_waits(
      query,
      above.depths(),
      below.depths(),
      at + 1,
      inserted,
      halfway,
    )

    // As above, a side that's passed over has no stretches.
    shortlists.nothing_to_take(query, below.depths(), stretches)
  }

  if below.steps() > 1 {
    add_range(tree, cutoff, below, count, edit stretches, query, at + 1)
  }

  proof shortlists.both_sides_are_taken(
    query,
    whole.depths(),
    stretch,
    at,
    old stretches,
    inserted,
    halfway,
    stretches,
  )
}

fn add_range<P: Point>(
  tree: Tree<P>,
  cutoff: Grade,
  whole: Range<P>,
  count: Size,
  edit stretches: List<Stretch>,
  query: ProofOnly<Query>,
  safe: Place,
) {
  proved require whole.is_valid(tree.points)
    and can_add(tree, cutoff, whole.depths(), count, stretches, query, safe)
  claim shortlists.took_in(query, whole.depths(), old stretches, stretches)
  claim safe <= stretches.size and stretches[..safe] == (old stretches)[..safe]
  decreases 2 * (max_shortlist - safe) + 1

  if tree.best(whole) is some(best) {
    add_part(tree, cutoff, Part { whole, best }, count, edit stretches, query, safe)
  }
}

// Keeps the stretch if it's among the best `count`, and returns how many are better. The first
// `safe` are known to be.
inline fn insert(
  stretch: Stretch,
  safe: Place,
  count: Size,
  edit stretches: List<Stretch>,
  query: ProofOnly<Query>,
) -> Size {
  require safe <= stretches.size and safe < count

  spec before = old stretches
  proved require query.count == count and query.is_shortlist(before)
  proved require query.admits(stretch) and query.all_beat(before[..safe], depths_of(stretch))
  proved require shortlists.avoid(before, depths_of(stretch))
  claim safe <= result
  claim shortlists.is_inserted(query, stretch, result, before, stretches)

  if stretches.size < count {
    stretches.push(stretch)
  } else if is_better(stretches[count - 1], stretch) {
    return count
  }

  var at = stretches.size - 1
  while at > safe and is_better(stretch, stretches[at - 1]) {
    invariant safe <= at < stretches.size and stretches.size == min(before.size + 1, count)
    invariant every i, one in stretches {
      i == at or one == before[if i < at { i } else { i - 1 }]
    }

    invariant every i in at..before.size {
      not best.is_better(query.profile, depths_of(before[i]), depths_of(stretch))
    }

    stretches[at] = stretches[at - 1]
    at -= 1
  }

  stretches[at] = stretch
  at
}

internal fn is_better(a: Stretch, b: Stretch) -> Bool {
  if a.score != b.score { return a.score > b.score }
  (a.length, a.from) < (b.length, b.from)
}
