// How a shortlist takes in the stretches of one part of the range: its best, and then each side's.

import ../corestretch { Stretch }
import ../rules { Interval, depths_of }
import ./best { is_best, is_better }
import ./query as queries { Query }
import ./solid { above, below }

pub spec fn avoid(stretches: [Stretch], part: Interval) -> Bool {
  every stretch in stretches { depths_of(stretch).is_apart(part) }
}

// Whether a shortlist has only taken in stretches of one part of the range, and accounts for them
// all.
pub spec fn took_in(query: Query, whole: Interval, before: [Stretch], after: [Stretch]) -> Bool {
  query.is_shortlist(after)
    and (every stretch in after { whole.contains(depths_of(stretch)) or before.has(stretch) })
    and every part: Interval {
      if query.accounts_for(before, part) or (query.has_stretch(part) and whole.contains(part)) {
        query.accounts_for(after, part)
      }
    }
}

// Whether the first stretches on the list beat all of those in one part of the range.
pub spec fn are_safe(query: Query, stretches: [Stretch], safe: Int, whole: Interval) -> Bool {
  0 <= safe <= stretches.size and every part: Interval {
    if query.has_stretch(part) and whole.contains(part) { query.all_beat(stretches[..safe], part) }
  }
}

// Whether a stretch was put in at this place, and any that no longer fits was dropped.
pub spec fn is_inserted(
  query: Query,
  stretch: Stretch,
  at: Int,
  before: [Stretch],
  after: [Stretch],
) -> Bool {
  0 <= at <= before.size
    and after.size == min(before.size + 1, query.count)
    and (every i, one in before {
      (i < at) == is_better(query.profile, depths_of(one), depths_of(stretch))
    })
    and every i, one in after {
      one == if i < at { before[i] } else if i == at { stretch } else { before[i - 1] }
    }
}

proof fn insertion_keeps_order(
  query: Query,
  stretch: Stretch,
  at: Int,
  before: [Stretch],
  after: [Stretch],
) {
  require query.is_shortlist(before), query.admits(stretch), avoid(before, depths_of(stretch))
  require is_inserted(query, stretch, at, before, after)
  claim query.is_shortlist(after)
  claim every one in after { one == stretch or before.has(one) }
  claim query.accounts_for(after, depths_of(stretch))
  claim every part: Interval {
    if query.accounts_for(before, part) { query.accounts_for(after, part) }
  }

  prove at >= after.size or after[at] == stretch
}

// Whether the list has nothing of a part yet, and its first `safe` stretches beat all of the
// part's.
pub spec fn is_ready_for(query: Query, stretches: [Stretch], safe: Int, whole: Interval) -> Bool {
  query.is_shortlist(stretches)
    and solid.is_closed(query.profile, query.range, whole)
    and avoid(stretches, whole)
    and are_safe(query, stretches, safe, whole)
}

// Whether the part's best stretch was put in at this place.
pub spec fn took_best(
  query: Query,
  whole: Interval,
  stretch: Stretch,
  at: Int,
  before: [Stretch],
  after: [Stretch],
) -> Bool {
  query.is_shortlist(before)
    and solid.is_closed(query.profile, query.range, whole)
    and avoid(before, whole)
    and query.admits(stretch)
    and is_best(query.profile, whole, depths_of(stretch))
    and is_inserted(query, stretch, at, before, after)
}

// If the best takes the last place or none, the others are too poor. Otherwise its sides come next.
pub proof fn best_is_inserted(
  query: Query,
  whole: Interval,
  stretch: Stretch,
  at: Int,
  before: [Stretch],
  after: [Stretch],
) {
  require took_best(query, whole, stretch, at, before, after)

  spec winner = depths_of(stretch)
  claim at <= after.size and after[..at] == before[..at]
  claim if at >= query.count - 1 { took_in(query, whole, before, after) }
  claim if at < query.count - 1 { is_ready_for(query, after, at + 1, above(whole, winner)) }
  claim if at < query.count - 1 { is_ready_for(query, after, at + 1, below(whole, winner)) }

  insertion_keeps_order(query, stretch, at, before, after)

  // Each of those down to it beats whatever it beats.
  prove every i in 0..min(at + 1, after.size) {
    not is_better(query.profile, winner, depths_of(after[i]))
  }
}

pub proof fn nothing_to_take(query: Query, whole: Interval, stretches: [Stretch]) {
  require query.is_shortlist(stretches)
  claim if query.profile.never_climbs(whole) { took_in(query, whole, stretches, stretches) }
}

pub proof fn other_side_still_waits(
  query: Query,
  upper: Interval,
  lower: Interval,
  safe: Int,
  before: [Stretch],
  after: [Stretch],
) {
  require is_ready_for(query, before, safe, lower), took_in(query, upper, before, after)
  require upper.to <= lower.from, safe <= after.size, after[..safe] == before[..safe]
  claim is_ready_for(query, after, safe, lower)
}

pub proof fn both_sides_are_taken(
  query: Query,
  whole: Interval,
  stretch: Stretch,
  at: Int,
  before: [Stretch],
  inserted: [Stretch],
  halfway: [Stretch],
  after: [Stretch],
) {
  require took_best(query, whole, stretch, at, before, inserted)
  require took_in(query, above(whole, depths_of(stretch)), inserted, halfway)
  require took_in(query, below(whole, depths_of(stretch)), halfway, after)
  claim took_in(query, whole, before, after)

  insertion_keeps_order(query, stretch, at, before, inserted)
}
