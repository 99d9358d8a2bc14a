// A profile that traces the samples has their stretches and their scores. This is why the searches
// needn't know where core is missing, or what's inside a step down.

import ../rules { Core, Interval, shared_length }
import ./profile as profiles { Profile }
import ./solid { is_solid }
import ./trail { can_follow, is_rich, total_at, traces }

// Whether each solid part is rock with that score, and any rock that scores above 0 has a solid
// part that's at least as good.
pub spec fn mirrors(profile: Profile, core: Core) -> Bool {
  opaque
  (every part: Interval {
    if is_solid(profile, part) { core.covers(part) and core.score(part) == profile.rise(part) }
  })
    and every whole: Interval {
      if core.covers(whole) and core.score(whole) > 0 {
        has_solid_part(profile, whole, core.score(whole))
      }
    }
}

pub spec fn has_solid_part(profile: Profile, whole: Interval, score: Int) -> Bool {
  any part: Interval {
    whole.contains(part)
      and is_solid(profile, part)
      and not rules.outranks(whole, score, part, profile.rise(part))
  }
}

spec fn follows(profile: Profile, core: Core) -> Bool {
  rules.are_sound(core.samples)
    and 0 <= core.cutoff
    and profile.is_valid()
    and traces(profile, core)
}

// How far the profile has fallen across missing core, above this depth.
spec fn fallen(profile: Profile, core: Core, depth: Int) -> Int {
  total_at(core, depth) - profile.height(depth)
}

pub proof fn score_is_a_difference(core: Core, part: Interval) {
  require 0 <= part.from <= part.to
  decreases core.samples.size
  claim core.score(part) == total_at(core, part.to) - total_at(core, part.from)

  // The prover can find this induction by itself, but only after a long search, which an importer's
  // `stet prove` may give up on.
  if core.samples.last() is some(last) {
    score_is_a_difference(Core { ..core, samples: core.samples[..core.samples.size - 1] }, part)
    spec (upper, both) = (Interval { from: 0, to: part.from }, Interval { from: 0, to: part.to })
    last_sample_adds(core, part)
    last_sample_adds(core, upper)
    last_sample_adds(core, both)
    prove shared_length(last, both) == shared_length(last, upper) + shared_length(last, part)
    products_add(
      shared_length(last, upper),
      shared_length(last, part),
      shared_length(last, both),
      last.grade - core.cutoff,
    )
  }
}

proof fn products_add(one: Int, other: Int, sum: Int, factor: Int) {
  require sum == one + other
  claim sum * factor == one * factor + other * factor
}

proof fn last_sample_adds(core: Core, part: Interval) {
  require core.samples.size > 0

  spec last = core.samples[core.samples.size - 1]
  spec rest = Core { ..core, samples: core.samples[..core.samples.size - 1] }
  claim core.score(part)
    == rest.score(part) + shared_length(last, part) * (last.grade - core.cutoff)
}

proof fn step_up_is_rich(profile: Profile, core: Core, i: Int, depth: Int) {
  require follows(profile, core),
    profile.rises(i),
    profile.depth(i) <= depth <= profile.depth(i + 1)
  claim fallen(profile, core, depth) == fallen(profile, core, profile.depth(i))
  claim depth == profile.depth(i + 1) or (core.has_rock_at(depth) and is_rich(core, depth))

  spec (above, below) = (profile.marks[i], profile.marks[i + 1])
  prove trail.is_rich_step(core, above, below)
  profiles.height_in_step(profile, i, depth)
  prove every j, sample in core.samples {
    if sample.from == above.depth
        and sample.to == below.depth
        and below.total - above.total == (sample.to - sample.from) * (sample.grade - core.cutoff) {
      fallen(profile, core, depth) == fallen(profile, core, above.depth)
        and (depth == below.depth or (core.has_rock_at(depth) and is_rich(core, depth)))
    }
  } by {
    prove profiles.slope(above, below) == sample.grade - core.cutoff
    trail.total_in_sample(core, j, depth)
    if depth < below.depth { trail.unit_in_sample(core, j, depth) }
  }
}

proof fn step_is_traced(profile: Profile, core: Core, i: Int) {
  require follows(profile, core), 0 <= i < profile.marks.size - 1

  spec step = profile.between(i, i + 1)
  claim if core.covers(step) {
    fallen(profile, core, step.to) == fallen(profile, core, step.from)
  } else {
    every j in 0..=i { profile.marks[i + 1].total <= profile.marks[j].total }
  }

  claim if profile.rises(i) { core.covers(step) } else { trail.is_barren(core, step.from, step.to) }

  prove can_follow(core, profile.marks[..i + 1], profile.marks[i + 1])
  if profile.rises(i) { step_up_is_rich(profile, core, i, step.to) }
}

proof fn rich_rock_climbs(profile: Profile, core: Core, depth: Int) {
  require follows(profile, core), core.has_rock_at(depth), is_rich(core, depth)
  claim profile.rises(profile.mark_above(depth))

  spec i = profile.mark_above(depth)
  if 0 <= i < profile.marks.size - 1 { step_is_traced(profile, core, i) }
  if i < 0 and profile.marks.size > 0 {
    prove can_follow(core, profile.marks[..0], profile.marks[0])
  }
}

proof fn nothing_falls_in_unbroken_core(profile: Profile, core: Core, i: Int, j: Int) {
  require follows(profile, core),
    0 <= i <= j < profile.marks.size,
    core.covers(profile.between(i, j))
  claim fallen(profile, core, profile.depth(i)) == fallen(profile, core, profile.depth(j))

  if i < j {
    nothing_falls_in_unbroken_core(profile, core, i, j - 1)
    step_is_traced(profile, core, j - 1)
  }
}

// Missing core would have brought the total down to where it was, or lower.
proof fn core_is_unbroken_while_higher(profile: Profile, core: Core, i: Int, j: Int) {
  require follows(profile, core), 0 <= i <= j < profile.marks.size
  require every k in i + 1..=j { profile.marks[i].total < profile.marks[k].total }
  claim core.covers(profile.between(i, j))

  if i < j {
    core_is_unbroken_while_higher(profile, core, i, j - 1)
    step_is_traced(profile, core, j - 1)
  }
}

proof fn score_is_rise(profile: Profile, core: Core, part: Interval) {
  spec (i, j) = (profile.mark_above(part.from), profile.mark_above(part.to - 1))

  require follows(profile, core), part.from < part.to, core.covers(part)
  require profile.rises(i), profile.rises(j)

  claim core.score(part) == profile.rise(part)

  step_is_traced(profile, core, i)
  nothing_falls_in_unbroken_core(profile, core, i, j)
  step_up_is_rich(profile, core, i, part.from)
  step_up_is_rich(profile, core, j, part.to)
  score_is_a_difference(core, part)
}

proof fn solid_part_is_rock(profile: Profile, core: Core, part: Interval) {
  require follows(profile, core), is_solid(profile, part)
  claim core.covers(part) and core.score(part) == profile.rise(part)

  spec (i, j) = (profile.mark_above(part.from), profile.mark_above(part.to - 1))
  solid.solid_ends_climb(profile, part)

  core_is_unbroken_while_higher(profile, core, i, j)
  step_is_traced(profile, core, j)
  score_is_rise(profile, core, part)
}

// Trimming poor rock off either end loses nothing, and then the score is the rise.
proof fn rock_has_solid_part(profile: Profile, core: Core, whole: Interval) {
  require follows(profile, core), core.covers(whole), core.score(whole) > 0
  decreases whole.length()
  claim has_solid_part(profile, whole, core.score(whole))

  if whole.from >= whole.to { return }

  score_is_a_difference(core, whole)
  if is_rich(core, whole.from) and is_rich(core, whole.to - 1) {
    // Both ends are in steps up.
    rich_rock_climbs(profile, core, whole.from)
    rich_rock_climbs(profile, core, whole.to - 1)
    score_is_rise(profile, core, whole)
    solid.solid_part_exists(profile, whole)
  } else {
    spec trimmed = if is_rich(core, whole.from) {
      Interval { ..whole, to: whole.to - 1 }
    } else {
      Interval { ..whole, from: whole.from + 1 }
    }

    score_is_a_difference(core, trimmed)
    rock_has_solid_part(profile, core, trimmed)
  }
}

pub proof fn trace_mirrors(profile: Profile, core: Core) {
  require rules.are_sound(core.samples), 0 <= core.cutoff, profile.is_valid(), traces(profile, core)
  claim mirrors(profile, core)

  prove every part: Interval {
    if is_solid(profile, part) { core.covers(part) and core.score(part) == profile.rise(part) }
  } by {
    solid_part_is_rock(profile, core, part)
  }

  prove every whole: Interval {
    if core.covers(whole) and core.score(whole) > 0 {
      has_solid_part(profile, whole, core.score(whole))
    }
  } by {
    rock_has_solid_part(profile, core, whole)
  }
}

pub proof fn order_of_samples_is_ignored(profile: Profile, core: Core, other: Core) {
  require mirrors(profile, core),
    is_permutation(core.samples, other.samples),
    core.cutoff == other.cutoff
  claim mirrors(profile, other)

  prove every part: Interval { core.covers(part) == other.covers(part) }
}
