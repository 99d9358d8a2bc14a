// What sorting the samples and cutting their grades leave alone, and what a top cut takes away.

import ../corestretch { Grade, Sample, max_depth, max_grade }
import ../rules { Core, Interval, Source, are_sound, cut_to }

pub proof fn rock_is_unchanged(source: Source) {
  require are_sound(source.samples)
  claim are_sound(source.cut().samples)
  claim every part: Interval { source.cut().covers(part) == source.uncut().covers(part) }
}

// Whether the core has the source's samples in some order, with their grades cut.
pub spec fn is_cut_from(core: Core, sorted: [Sample], source: Source) -> Bool {
  top_cut = source.rules.top_cut else max_grade
  is_permutation(sorted, source.samples)
    and core == Core { samples: cut_to(sorted, top_cut), cutoff: source.cutoff }
    and source.cutoff <= top_cut
}

pub proof fn waste_is_unchanged(
  core: Core,
  sorted: [Sample],
  source: Source,
  part: Interval,
  limit: Int,
) {
  require is_cut_from(core, sorted, source)
  claim core.covers(part) == source.uncut().covers(part)
  claim core.limits_waste(part, limit) == source.uncut().limits_waste(part, limit)

  prove every depth in part.from..part.to {
    core.has_rock_at(depth) == source.uncut().has_rock_at(depth)
      and core.has_waste_at(depth) == source.uncut().has_waste_at(depth)
  }
}

pub proof fn score_is_unchanged(core: Core, sorted: [Sample], source: Source, part: Interval) {
  require is_cut_from(core, sorted, source)
  claim core.score(part) == source.cut().score(part)
}

// The samples above the top cut, scored against it.
pub spec fn excess_of(samples: [Sample], top_cut: Int) -> Core {
  Core { samples: samples.filter(sample => sample.grade > top_cut), cutoff: top_cut }
}

pub proof fn excess_is_what_was_cut(core: Core, top_cut: Grade, part: Interval) {
  spec cut = Core { ..core, samples: cut_to(core.samples, top_cut) }

  decreases core.samples.size

  claim core.score(part) == cut.score(part) + excess_of(core.samples, top_cut).score(part)
  claim excess_of(core.samples, top_cut).score(part) >= 0

  if core.samples.size > 0 {
    excess_is_what_was_cut(
      Core { ..core, samples: core.samples[..core.samples.size - 1] },
      top_cut,
      part,
    )
  }
}

pub proof fn allowed_parts_are_in_limits(source: Source) {
  claim every part: Interval {
    if source.allows(part) { 0 <= part.from < part.to <= max_depth }
  }
}
