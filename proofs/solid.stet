// The shape of the stretches that are reported.
//
// A part of a profile is solid if it starts below all the rest of it and ends above, so that
// taking anything off lowers its score. A range's stretches are its maximal solid parts.

import ../rules { Interval }
import ./best { is_best, is_better }
import ./profile as profiles { Profile }

pub spec fn is_solid(profile: Profile, part: Interval) -> Bool {
  part.from < part.to and every depth in part.from..=part.to {
    (depth == part.from or profile.height(part.from) < profile.height(depth))
      and (depth == part.to or profile.height(depth) < profile.height(part.to))
  }
}

// Whether no solid part of the range crosses this depth.
pub spec fn is_break(profile: Profile, range: Interval, depth: Int) -> Bool {
  every part: Interval {
    not (range.contains(part) and part.from < depth < part.to and is_solid(profile, part))
  }
}

// Whether a part of the range can be searched by itself.
pub spec fn is_closed(profile: Profile, range: Interval, part: Interval) -> Bool {
  range.contains(part) and is_break(profile, range, part.from) and is_break(profile, range, part.to)
}

pub spec fn is_maximal(profile: Profile, range: Interval, part: Interval) -> Bool {
  is_closed(profile, range, part) and is_solid(profile, part)
}

pub spec fn above(whole: Interval, part: Interval) -> Interval {
  Interval { from: whole.from, to: part.from }
}

pub spec fn below(whole: Interval, part: Interval) -> Interval {
  Interval { from: part.to, to: whole.to }
}

pub proof fn part_is_worse_than_whole(profile: Profile, whole: Interval, part: Interval) {
  require is_solid(profile, whole), whole.contains(part)
  claim part == whole or profile.rise(part) < profile.rise(whole)
  claim profile.rise(whole) > 0
}

pub proof fn best_is_solid(profile: Profile, range: Interval, part: Interval) {
  require is_best(profile, range, part), profile.rise(part) > 0
  claim is_solid(profile, part)

  prove every depth in part.from..=part.to {
    (depth == part.from or profile.height(part.from) < profile.height(depth))
      and (depth == part.to or profile.height(depth) < profile.height(part.to))
  } by {
    prove not is_better(profile, Interval { from: part.from, to: depth }, part)
    prove not is_better(profile, Interval { from: depth, to: part.to }, part)
  }
}

// The best of a closed part is a stretch of the range. Its others are worse, and to one side.
pub proof fn best_splits(profile: Profile, range: Interval, whole: Interval, winner: Interval) {
  require is_closed(profile, range, whole),
    is_best(profile, whole, winner),
    profile.rise(winner) > 0
  claim is_maximal(profile, range, winner)
  claim is_closed(profile, range, above(whole, winner))
  claim is_closed(profile, range, below(whole, winner))
  claim every part: Interval {
    if is_maximal(profile, range, part) and whole.contains(part) and part != winner {
      is_better(profile, winner, part)
        and (above(whole, winner).contains(part) or below(whole, winner).contains(part))
    }
  }

  best_is_solid(profile, whole, winner)
  prove every part: Interval {
    if range.contains(part) and is_solid(profile, part) {
      not part.from < winner.from < part.to and not part.from < winner.to < part.to
    }
  } by {
    spec joined = Interval { from: min(part.from, winner.from), to: max(part.to, winner.to) }
    prove if whole.contains(joined) { not is_better(profile, joined, winner) }
  }
}

pub proof fn nothing_is_solid(profile: Profile, whole: Interval) {
  require is_best(profile, whole, best.spot(whole.from))
  claim every part: Interval { not (whole.contains(part) and is_solid(profile, part)) }
}

// A solid part starts and ends in steps up, so it's between the first mark and the last.
pub proof fn solid_ends_climb(profile: Profile, part: Interval) {
  require profile.is_valid(), is_solid(profile, part)
  claim profile.rises(profile.mark_above(part.from))
    and profile.rises(profile.mark_above(part.to - 1))
  claim profile.depths().contains(part)

  profiles.unit_climbs(profile, part.from)
  profiles.unit_climbs(profile, part.to - 1)
}

pub proof fn solids_are_in_the_hole(profile: Profile) {
  require profile.is_valid()
  claim every part: Interval {
    if is_solid(profile, part) { profile.depths().contains(part) }
  } by {
    solid_ends_climb(profile, part)
  }
}

// Any part that rises has a solid part in it that's at least as good.
pub proof fn solid_part_exists(profile: Profile, whole: Interval) {
  require whole.from <= whole.to, profile.rise(whole) > 0
  decreases whole.length()
  claim any part: Interval {
    whole.contains(part) and is_solid(profile, part) and not is_better(profile, whole, part)
  }

  if is_solid(profile, whole) { return }
  prove every depth in whole.from + 1..whole.to {
    if profile.height(depth) <= profile.height(whole.from)
        or profile.height(whole.to) <= profile.height(depth) {
      any part: Interval {
        whole.contains(part) and is_solid(profile, part) and not is_better(profile, whole, part)
      }
    }
  } by {
    if profile.height(depth) <= profile.height(whole.from) {
      solid_part_exists(profile, Interval { from: depth, to: whole.to })
    } else {
      solid_part_exists(profile, Interval { from: whole.from, to: depth })
    }
  }
}

// Two solid parts that cross make a longer one, so each is inside one of the range's stretches.
pub proof fn maximal_part_exists(profile: Profile, range: Interval, part: Interval) {
  require range.contains(part), is_solid(profile, part)
  decreases range.length() - part.length()
  claim any whole: Interval { whole.contains(part) and is_maximal(profile, range, whole) }

  if is_maximal(profile, range, part) { return }
  prove every other: Interval {
    if range.contains(other)
        and is_solid(profile, other)
        and (other.from < part.from < other.to or other.from < part.to < other.to) {
      any whole: Interval { whole.contains(part) and is_maximal(profile, range, whole) }
    }
  } by {
    spec joined = Interval { from: min(part.from, other.from), to: max(part.to, other.to) }
    maximal_part_exists(profile, range, joined)
  }
}

// If two stretches of a range so much as touched, they would be one.
pub proof fn maximal_parts_never_touch(
  profile: Profile,
  range: Interval,
  one: Interval,
  other: Interval,
) {
  require is_maximal(profile, range, one), is_maximal(profile, range, other), one != other
  claim one.to < other.from or other.to < one.from

  spec joined = Interval { from: min(one.from, other.from), to: max(one.to, other.to) }
  prove if one.to == other.from or other.to == one.from { is_solid(profile, joined) }
}
