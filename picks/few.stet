// Finds the best few stretches with any picker, which is anything that can find the best one
// between two depths. That's a hole with rules, or several ranges of any hole.
//
// It searches what's left on each side of each stretch, as tree/by_tree.stet does. That one is
// faster, since it keeps positions in its tree. A picker may have no such tree, so here what's left
// is just two depths.

import ../common/average
import ../corestretch { Depth, Grade, Stretch }
import ../proofs/answers
import ../proofs/mirror
import ../proofs/trail
import ../rules { Interval, Source, are_sound, depths_of, is_in_any, outranks }
import ./pick { Pick }

// A hole's source, and the ranges of it that a picker keeps to, if it has any of its own.
pub spec data Scope { source: Source, ranges: [Interval]? }

// The ranges that a picker looks in when it's asked about this one.
pub spec fn Scope.within(self, asked: Interval) -> [Interval] {
  claim every part: Interval {
    is_in_any(result, part) == (asked.contains(part) and is_in_any(@ranges else [asked], part))
  }

  if @ranges is some(own) { own.map(range => range.within(asked)) } else { [asked] }
}

pub trait Picker {
  spec scope(self) -> Scope

  // Returns the best stretch between two depths, or else a pick that doesn't score above 0.
  find(self, top: Depth, bottom: Depth) -> Pick
    claim if result.score > 0 {
      wins(result, Interval { from: top, to: bottom }, @scope())
    } else {
      @scope().source.offers_nothing(@scope().within(Interval { from: top, to: bottom }), [])
    }
}

// Whether the pick is the best part of the range that's allowed.
pub spec fn wins(best: Pick, range: Interval, scope: Scope) -> Bool {
  opaque
  is_real(best, scope.source) and scope.source.prefers(best.depths(), scope.within(range), [])
}

pub spec fn is_real(best: Pick, source: Source) -> Bool {
  best.from < best.to
    and source.allows(best.depths())
    and best.score == source.cut().score(best.depths())
}

pub fn to_stretch(best: Pick, cutoff: Grade, source: ProofOnly<Source>) -> Stretch {
  proved require are_sound(source.samples) and cutoff == source.cutoff and is_real(best, source)
  claim depths_of(result) == best.depths() and source.cut().agrees_with(result)

  proof {
    answers.metal_follows_score(source, best.depths())
    trail.rise_is_in_reach(source.cut(), best.depths())
    mirror.score_is_a_difference(source.cut(), best.depths())
  }

  average_grade = average.of(best.score, best.length(), cutoff)
  Stretch { from: best.from, to: best.to, length: best.length(), average_grade, score: best.score }
}

// A part of the range in which nothing has been reported yet, and its best stretch.
type Remainder { top: Depth, bottom: Depth, best: Pick }

spec fn Remainder.whole(self) -> Interval { Interval { from: @top, to: @bottom } }

// Whether the remainders are separate parts of the range, which have none of the stretches found.
spec fn are_waiting(
  remainders: [Remainder],
  found: [Stretch],
  range: Interval,
  scope: Scope,
) -> Bool {
  (every one in remainders {
    wins(one.best, one.whole(), scope)
      and range.contains(one.whole())
      and every stretch in found { depths_of(stretch).is_apart(one.whole()) }
  })
    and every i, one in remainders {
      every j, other in remainders { i == j or one.whole().is_apart(other.whole()) }
    }
}

spec fn is_in_one_of(remainders: [Remainder], part: Interval) -> Bool {
  any one in remainders { one.whole().contains(part) }
}

spec fn have_the_rest(
  remainders: [Remainder],
  found: [Stretch],
  range: Interval,
  scope: Scope,
) -> Bool {
  every part: Interval {
    if scope.source.offers(part, scope.within(range), found) { is_in_one_of(remainders, part) }
  }
}

pub spec fn are_best(found: [Stretch], range: Interval, scope: Scope) -> Bool {
  opaque
  every i, stretch in found {
    scope.source.is_best(stretch, scope.within(range), found[..i])
  }
}

pub fn best_few<P: Picker>(
  picker: P,
  cutoff: Grade,
  top: Depth,
  bottom: Depth,
  count: Size,
) -> List<Stretch> {
  spec range = Interval { from: top, to: bottom }
  spec scope = picker.scope()
  proved require top <= bottom and are_sound(scope.source.samples) and cutoff == scope.source.cutoff
  claim result.size <= count and are_best(result, range, scope)
  claim result.size == count or scope.source.offers_nothing(scope.within(range), result)

  var stretches = List<Stretch>(), remainders = Heap<Remainder>()
  add_remainder(picker, top, bottom, edit remainders, proof_only(stretches), proof_only(range))
  while stretches.size < count {
    // Each stretch so far was the best of what the earlier ones left.
    invariant stretches.size <= count and are_best(stretches, range, scope)
    invariant is_heap(remainders.items(), comes_first)
    invariant are_waiting(remainders.items(), stretches, range, scope)
    invariant have_the_rest(remainders.items(), stretches, range, scope)
    decreases count - stretches.size

    spec (waiting, found) = (remainders.items(), stretches)
    proof remainders_are_ordered(waiting)
    first = remainders.pop(has_better) else break
    stretch = to_stretch(first.best, cutoff, proof_only(scope.source))
    proof first_is_next(first, stretch, waiting, remainders.items(), found, range, scope)
    stretches.push(stretch)
    if stretches.size == count { break }
    add_remainder(
      picker,
      first.top,
      stretch.from,
      edit remainders,
      proof_only(stretches),
      proof_only(range),
    )
    add_remainder(
      picker,
      stretch.to,
      first.bottom,
      edit remainders,
      proof_only(stretches),
      proof_only(range),
    )
  }

  stretches
}

fn add_remainder<P: Picker>(
  picker: P,
  top: Depth,
  bottom: Depth,
  edit remainders: Heap<Remainder>,
  found: ProofOnly<[Stretch]>,
  range: ProofOnly<Interval>,
) {
  spec before = (old remainders).items()
  spec scope = picker.scope()
  spec whole = Interval { from: top, to: bottom }
  proved require is_heap(before, comes_first) and are_waiting(before, found, range, scope)
  proved require range.contains(whole) and every one in before { one.whole().is_apart(whole) }
  proved require every stretch in found { depths_of(stretch).is_apart(whole) }
  claim is_heap(remainders.items(), comes_first)
    and are_waiting(remainders.items(), found, range, scope)
  claim every one in remainders.items() { before.has(one) or one.whole() == whole }
  claim every part: Interval {
    if is_in_one_of(before, part) or scope.source.offers(part, scope.within(whole), []) {
      is_in_one_of(remainders.items(), part)
    }
  }

  best = picker.find(top, bottom)
  if best.score <= 0 { return }
  remainder = Remainder { top, bottom, best }
  spec all = before + [remainder]
  proof remainders_are_ordered(all)
  remainders.push(remainder, has_better)
}

// As in tree/by_tree.stet, a `proved require` can't name has_better, or importers would repeat the
// proofs.
spec fn comes_first(one: Remainder, other: Remainder) -> Bool { one.best.is_better(other.best) }

fn has_better(one: Remainder, other: Remainder) -> Bool {
  claim result == comes_first(one, other)

  one.best.beats(other.best)
}

proof fn remainders_are_ordered(remainders: [Remainder]) {
  claim is_strict_weak_order(remainders, comes_first)
}

// Any part that's left is in some remainder, so the first remainder's best is the best of all.
proof fn first_is_next(
  first: Remainder,
  stretch: Stretch,
  before: [Remainder],
  after: [Remainder],
  found: [Stretch],
  range: Interval,
  scope: Scope,
) {
  require are_best(found, range, scope), are_waiting(before, found, range, scope)
  require have_the_rest(before, found, range, scope)
  require is_permutation(after + [first], before),
    every one in before { not comes_first(one, first) }
  require depths_of(stretch) == first.best.depths(), scope.source.cut().agrees_with(stretch)
  claim are_best(found + [stretch], range, scope)
  claim are_waiting(after, found + [stretch], range, scope)
  claim every one in after { one.whole().is_apart(first.whole()) }
  claim range.contains(first.whole()) and first.whole().contains(depths_of(stretch))
  claim every other in found { depths_of(other).is_apart(first.whole()) }
  claim every part: Interval {
    if scope.source.offers(part, scope.within(range), found + [stretch]) {
      is_in_one_of(after, part)
        or (first.whole().contains(part) and depths_of(stretch).is_apart(part))
    }
  }

  spec all = after + [first]
  prove are_waiting(all, found, range, scope)
  prove all[after.size] == first and wins(first.best, first.whole(), scope)

  prove every part: Interval {
    every one in before {
      if scope.source.offers(part, scope.within(one.whole()), []) {
        not outranks(part, scope.source.cut().score(part), first.best.depths(), first.best.score)
      }
    }
  }
}
