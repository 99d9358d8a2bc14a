// Several ranges have only one right answer, and it's the pool of their own if they don't overlap.

import ../corestretch { Stretch }
import ../rules { Interval, Source, depths_of, is_in_any, outranks }
import ./answers

// All that `Hole.best_few_among` claims.
pub spec fn is_answer(
  stretches: [Stretch],
  source: Source,
  ranges: [Interval],
  count: Int,
) -> Bool {
  stretches.size <= count
    and (every i, stretch in stretches { source.is_best(stretch, ranges, stretches[..i]) })
    and (stretches.size == count or source.offers_nothing(ranges, stretches))
}

proof fn depths_settle_a_stretch(source: Source, one: Stretch, other: Stretch) {
  require source.cut().agrees_with(one), source.cut().agrees_with(other)
  require depths_of(one) == depths_of(other)
  claim one == other
}

pub proof fn answer_is_unique(
  source: Source,
  ranges: [Interval],
  one: [Stretch],
  other: [Stretch],
  count: Int,
) {
  require is_answer(one, source, ranges, count), is_answer(other, source, ranges, count)
  decreases count
  claim one == other

  if count == 0 { return }
  spec last = count - 1
  answer_is_unique(source, ranges, one[..min(last, one.size)], other[..min(last, other.size)], last)
}

// Whether the range is one of these, and overlaps no other.
spec fn stands_alone(range: Interval, ranges: [Interval]) -> Bool {
  every part: Interval {
    if range.contains(part) {
      is_in_any(ranges, part)
    } else {
      if part.from < part.to and is_in_any(ranges, part) { part.within(range).length() <= 0 }
    }
  }
}

spec fn inside(stretches: [Stretch], range: Interval) -> [Stretch] {
  stretches.filter(stretch => range.contains(depths_of(stretch)))
}

// Stretches elsewhere take none of a range's rock, so each one inside it is the next of its own.
proof fn own_come_in_order(
  source: Source,
  ranges: [Interval],
  range: Interval,
  together: [Stretch],
  alone: [Stretch],
  count: Int,
  done: Int,
) {
  require stands_alone(range, ranges), is_answer(together, source, ranges, count)
  require answers.are_best_few(alone, source, range, count), 0 <= done <= together.size

  spec used = inside(together[..done], range)

  decreases done

  claim used.size <= alone.size and used == alone[..used.size]

  if done == 0 { return }
  spec (earlier, next) = (together[..done - 1], together[done - 1])
  own_come_in_order(source, ranges, range, together, alone, count, done - 1)
  if range.contains(depths_of(next)) {
    spec place = inside(earlier, range).size
    only_its_own_matter(source, ranges, range, earlier)
    depths_settle_a_stretch(source, next, alone[place])
  }
}

proof fn only_its_own_matter(
  source: Source,
  ranges: [Interval],
  range: Interval,
  taken: [Stretch],
) {
  require stands_alone(range, ranges)
  require every one in taken { one.from < one.to and is_in_any(ranges, depths_of(one)) }
  claim every part: Interval {
    source.offers(part, [range], inside(taken, range))
      == (range.contains(part) and source.offers(part, ranges, taken))
  }
}

// Whether the list has only the range's own stretches in it, and all that it has room for.
pub spec fn keeps_its_own(
  range: Interval,
  together: [Stretch],
  alone: [Stretch],
  count: Int,
) -> Bool {
  (every one in together {
    if range.contains(depths_of(one)) { alone.has(one) }
  })
    and every one in alone {
      together.has(one)
        or (together.size == count and every other in together {
          outranks(depths_of(other), other.score, depths_of(one), one.score)
        })
    }
}

pub proof fn range_keeps_its_own(
  source: Source,
  ranges: [Interval],
  range: Interval,
  together: [Stretch],
  alone: [Stretch],
  count: Int,
) {
  require stands_alone(range, ranges), is_answer(together, source, ranges, count)
  require answers.are_best_few(alone, source, range, count)
  claim keeps_its_own(range, together, alone, count)

  own_come_in_order(source, ranges, range, together, alone, count, together.size)
  only_its_own_matter(source, ranges, range, together)

  // Those that weren't used are still on offer, and so lost to each one that was.
  spec used = inside(together, range).size
  prove every i in used..alone.size {
    every j in 0..=together.size { source.offers(depths_of(alone[i]), ranges, together[..j]) }
  }
}
