// What it means to be the best part of a profile, and how the bests of two neighbors combine.

import ../rules { Interval }
import ./profile as profiles { Profile }

pub spec fn is_better(profile: Profile, one: Interval, other: Interval) -> Bool {
  rules.outranks(one, profile.rise(one), other, profile.rise(other))
}

// If nothing in the range rises, its best part is the empty one at its top.
pub spec fn is_best(profile: Profile, range: Interval, part: Interval) -> Bool {
  range.contains(part) and every other: Interval {
    if range.contains(other) { not is_better(profile, other, part) }
  }
}

// The deepest of the lowest.
pub spec fn is_trough(profile: Profile, range: Interval, trough: Int) -> Bool {
  range.from <= trough <= range.to and every depth in range.from..=range.to {
    profile.height(trough) + Int(depth > trough) <= profile.height(depth)
  }
}

// The shallowest of the highest.
pub spec fn is_peak(profile: Profile, range: Interval, peak: Int) -> Bool {
  range.from <= peak <= range.to and every depth in range.from..=range.to {
    profile.height(depth) + Int(depth < peak) <= profile.height(peak)
  }
}

// Whether the profile goes only one way between the two, as it does within a step.
pub spec fn are_neighbors(profile: Profile, upper: Interval, lower: Interval) -> Bool {
  gap = Interval { from: upper.to, to: lower.from }
  gap.from < gap.to and (profile.climbs(gap) or profile.never_climbs(gap))
}

pub spec fn better_of(profile: Profile, one: Interval, other: Interval) -> Interval {
  if is_better(profile, other, one) { other } else { one }
}

pub spec fn spot(depth: Int) -> Interval { Interval { from: depth, to: depth } }

pub spec fn both(upper: Interval, lower: Interval) -> Interval {
  Interval { from: upper.from, to: lower.to }
}

pub proof fn one_step_makes_neighbors(profile: Profile, i: Int, upper: Interval, lower: Interval) {
  require profile.is_valid(), 0 <= i < profile.marks.size - 1
  require profile.depth(i) <= upper.to < lower.from <= profile.depth(i + 1)
  claim are_neighbors(profile, upper, lower)

  profiles.step_goes_one_way(profile, i)
}

pub proof fn troughs_combine(profile: Profile, upper: Interval, lower: Interval, a: Int, b: Int) {
  require are_neighbors(profile, upper, lower)
  require is_trough(profile, upper, a), is_trough(profile, lower, b)
  claim is_trough(
    profile,
    both(upper, lower),
    if profile.height(a) >= profile.height(b) { b } else { a },
  )
}

pub proof fn peaks_combine(profile: Profile, upper: Interval, lower: Interval, a: Int, b: Int) {
  require are_neighbors(profile, upper, lower)
  require is_peak(profile, upper, a), is_peak(profile, lower, b)
  claim is_peak(
    profile,
    both(upper, lower),
    if profile.height(b) > profile.height(a) { b } else { a },
  )
}

// The best is the upper one's, or the lower one's, or goes from the upper trough to the lower peak.
pub proof fn bests_combine(
  profile: Profile,
  upper: Interval,
  lower: Interval,
  upper_best: Interval,
  across: Interval,
  lower_best: Interval,
) {
  require are_neighbors(profile, upper, lower)
  require is_best(profile, upper, upper_best), is_best(profile, lower, lower_best)
  require is_trough(profile, upper, across.from), is_peak(profile, lower, across.to)

  spec winner = better_of(profile, better_of(profile, upper_best, across), lower_best)
  claim is_best(profile, both(upper, lower), winner)

  prove not is_better(profile, spot(upper.from), upper_best)
  prove every other: Interval {
    if both(upper, lower).contains(other) { not is_better(profile, other, winner) }
  } by {
    // An end that's between the two does at least as well at one side.
    spec is_up = profile.climbs(Interval { from: upper.to, to: lower.from })
    spec from = if not upper.to < other.from < lower.from {
      other.from
    } else if is_up {
      upper.to
    } else {
      lower.from
    }

    spec to = if not upper.to < other.to < lower.from {
      other.to
    } else if is_up {
      lower.from
    } else {
      upper.to
    }

    spec moved = Interval { from, to }
    if from <= to and profile.rise(other) > 0 { prove not is_better(profile, other, moved) }
  }
}
