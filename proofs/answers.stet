// Turns what the searches promise about the profile into what the spec asks about the samples.

import ../corestretch { Rules, Sample, Stretch }
import ../rules { Core, Interval, Source, depths_of, outranks, shared_length }
import ./best { is_better }
import ./mirror { mirrors }
import ./query as queries { Query }
import ./solid { is_solid }

pub spec fn is_about(query: Query, source: Source) -> Bool {
  core = source.uncut()
  source.rules == Rules {}
    and rules.are_sound(core.samples)
    and query.cutoff == core.cutoff
    and mirrors(query.profile, core)
}

// All that `Hole.best_few` claims.
pub spec fn are_best_few(
  stretches: [Stretch],
  source: Source,
  range: Interval,
  count: Int,
) -> Bool {
  stretches.size <= count
    and (every i, stretch in stretches { source.is_best(stretch, [range], stretches[..i]) })
    and (stretches.size == count or source.offers_nothing([range], stretches))
    and every i, one in stretches {
      every other in stretches[..i] { source.separates(one, other) }
    }
}

pub spec fn length_in(samples: [Sample], part: Interval) -> Int {
  samples.sum(sample => shared_length(sample, part))
}

pub proof fn samples_fill_unbroken_core(core: Core, part: Interval) {
  require rules.are_sound(core.samples), part.from <= part.to, core.covers(part)
  decreases part.length()
  claim core.samples.sum(sample => shared_length(sample, part)) == part.length()

  if part.from == part.to { return }
  spec shorter = Interval { ..part, to: part.to - 1 }
  samples_fill_unbroken_core(core, shorter)
}

pub proof fn metal_is_score_plus_cutoff(core: Core, part: Interval) {
  decreases core.samples.size
  claim core.metal(part) == core.score(part) + core.cutoff * length_in(core.samples, part)

  if core.samples.size > 0 {
    metal_is_score_plus_cutoff(
      Core { ..core, samples: core.samples[..core.samples.size - 1] },
      part,
    )
  }
}

pub proof fn metal_follows_score(source: Source, part: Interval) {
  require rules.are_sound(source.samples), source.allows(part)
  claim 0 <= part.from < part.to
  claim source.cut().metal(part) == source.cut().score(part) + source.cutoff * part.length()
  claim source.uncut().metal(part) == source.uncut().score(part) + source.cutoff * part.length()

  samples_fill_unbroken_core(source.cut(), part)
  metal_is_score_plus_cutoff(source.cut(), part)
}

proof fn stretch_is_real(query: Query, source: Source, stretch: Stretch) {
  require is_about(query, source), query.could_lead(stretch)
  claim source.cut().agrees_with(stretch)
    and source.uncut().covers(depths_of(stretch))
    and stretch.score > 0

  samples_fill_unbroken_core(source.uncut(), depths_of(stretch))
  metal_is_score_plus_cutoff(source.uncut(), depths_of(stretch))
}

pub proof fn winner_is_best(query: Query, source: Source, winner: Stretch?) {
  require is_about(query, source), query.is_won_by(winner)
  claim if winner is some(stretch) {
    source.is_best(stretch, [query.range], [])
  } else {
    source.offers_nothing([query.range], [])
  }

  if winner is some(stretch) { stretch_is_real(query, source, stretch) }
}

// A rival to the stretch at this place is no better than one of its solid parts. That's inside a
// stretch of the range, which can't be an earlier one since the rival shares rock with it.
proof fn rival_loses(query: Query, source: Source, stretches: [Stretch], at: Int, rival: Interval) {
  require is_about(query, source), query.is_answered(stretches)
  require 0 <= at <= stretches.size,
    at < query.count,
    source.offers(rival, [query.range], stretches[..at])
  claim at < stretches.size
    and not outranks(
      rival,
      source.cut().score(rival),
      depths_of(stretches[at]),
      stretches[at].score,
    )

  prove every part: Interval {
    if rival.contains(part) and is_solid(query.profile, part) {
      at < stretches.size and not is_better(query.profile, part, depths_of(stretches[at]))
    }
  } by {
    solid.maximal_part_exists(query.profile, query.range, part)
    prove every whole: Interval {
      if whole.contains(part) and query.has_stretch(whole) {
        at < stretches.size and not is_better(query.profile, part, depths_of(stretches[at]))
      }
    }
  }
}

pub proof fn each_is_best_of_the_rest(query: Query, source: Source, stretches: [Stretch]) {
  require is_about(query, source), query.is_answered(stretches)
  claim every i, stretch in stretches { source.is_best(stretch, [query.range], stretches[..i]) }
  claim stretches.size == query.count or source.offers_nothing([query.range], stretches)
  claim every i, one in stretches {
    every other in stretches[..i] { one.to < other.from or other.to < one.from }
  }

  prove every i, one in stretches {
    every j in 0..i { one.to < stretches[j].from or stretches[j].to < one.from }
  } by {
    solid.maximal_parts_never_touch(
      query.profile,
      query.range,
      depths_of(one),
      depths_of(stretches[j]),
    )
  }

  prove every i, stretch in stretches {
    source.is_best(stretch, [query.range], stretches[..i])
  } by {
    stretch_is_real(query, source, stretch)
  }

  if stretches.size < query.count {
    prove every rival: Interval {
      if source.offers(rival, [query.range], stretches) { false }
    } by {
      rival_loses(query, source, stretches, stretches.size, rival)
    }
  }
}
