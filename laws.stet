// What must never go wrong, from building a hole to reading its stretches. These don't use the
// words of rules.stet, so a slip there can't hide one. This file has no "pub module" line, so the
// package's users can't import it.

import ./corestretch { Depth, Grade, Hole, Rules, Sample, Stretch }
import ./proofs/answers
import ./proofs/cutting
import ./proofs/mirror
import ./proofs/trail
import ./rules { Core, Interval, Source, depths_of }

pub fn build_and_query(
  samples: [Sample],
  cutoff: Grade,
  from: Depth,
  to: Depth,
  count: Size,
) -> List<Stretch> {
  // Stretches stay in the range.
  claim if succeeds {
    every one in result { min(from, to) <= one.from < one.to <= max(from, to) }
  }

  // No two overlap, or even touch.
  claim if succeeds {
    every i, one in result {
      every other in result[..i] { one.to < other.from or other.to < one.from }
    }
  }

  // Samples cover the whole length of each, so none crosses missing core.
  claim if succeeds {
    every one in result {
      samples.sum(sample => shared_length(sample, one)) == one.to - one.from
    }
  }

  // Each average is within a half of the exact one, weighted by length.
  claim if succeeds {
    every one in result {
      2 * (metal_in(samples, one) - one.average_grade * one.length).abs() <= one.length
    }
  }

  // Each length and score is that of the samples, and pays for mining at the cutoff.
  claim if succeeds {
    every one in result {
      one.length == one.to - one.from
        and one.score == metal_in(samples, one) - cutoff * one.length > 0
    }
  }

  // A better stretch never comes after a worse one.
  claim if succeeds {
    every i, one in result {
      every other in result[..i] {
        other.score > one.score
          or (other.score == one.score and other.length < one.length)
          or (other.score == one.score and other.length == one.length and other.from < one.from)
      }
    }
  }

  // Unless the list is full, it leaves out no rock in the range that's above the cutoff.
  claim if succeeds and result.size < count {
    every sample in samples {
      every depth in max(sample.from, min(from, to))..min(sample.to, max(from, to)) {
        sample.grade <= cutoff or any one in result { one.from <= depth < one.to }
      }
    }
  }

  stretches = Hole.new(samples, cutoff).best_few(from, to, count)
  proof {
    spec (source, range) = (Source { samples, cutoff, rules: Rules {} }, rules.between(from, to))
    prove every i, one in stretches { is_accurate(source.cut(), one) } by {
      best_is_accurate(source, range, stretches[..i], one)
    }

    prove every i, one in stretches {
      every j in 0..i { source.offers(depths_of(one), range, stretches[..j]) }
    }

    prove if stretches.size < count {
      every i, sample in samples {
        every depth in max(sample.from, range.from)..min(sample.to, range.to) {
          sample.grade <= cutoff or any one in stretches { one.from <= depth < one.to }
        }
      }
    } by {
      nothing_rich_is_left(source, range, stretches)
    }
  }

  stretches
}

// The two queries never disagree, though they take different paths.
pub fn ask_both_ways(hole: Hole, from: Depth, to: Depth, count: Size) -> (Stretch?, List<Stretch>) {
  require count > 0
  claim result.0 == result.1.first()

  (one, few) = (hole.best(from, to), hole.best_few(to, from, count))
  proof if one is some(a) and few.size > 0 {
    average_is_unique(
      a.average_grade,
      few[0].average_grade,
      hole.source.cut().metal(depths_of(a)),
      a.length,
    )
  }

  (one, few)
}

spec fn shared_length(sample: Sample, stretch: Stretch) -> Int {
  max(min(sample.to, stretch.to) - max(sample.from, stretch.from), 0)
}

spec fn metal_in(samples: [Sample], stretch: Stretch) -> Int {
  samples.sum(sample => shared_length(sample, stretch) * sample.grade)
}

spec fn is_accurate(core: Core, one: Stretch) -> Bool {
  one.from < one.to
    and core.samples.sum(sample => shared_length(sample, one)) == one.to - one.from
    and 2 * (metal_in(core.samples, one) - one.average_grade * one.length).abs() <= one.length
    and one.score == metal_in(core.samples, one) - core.cutoff * one.length
}

proof fn best_is_accurate(source: Source, range: Interval, taken: [Stretch], one: Stretch) {
  spec core = source.cut()

  require rules.are_sound(source.samples), source.is_best(one, range, taken)

  claim is_accurate(core, one)

  cutting.rock_is_unchanged(source)
  answers.samples_fill_unbroken_core(core, depths_of(one))
  answers.metal_is_score_plus_cutoff(core, depths_of(one))
  prove core.metal(depths_of(one)) == metal_in(core.samples, one)
}

proof fn nothing_rich_is_left(source: Source, range: Interval, taken: [Stretch]) {
  spec core = source.uncut()

  require rules.are_sound(core.samples),
    source.rules == Rules {},
    source.offers_nothing(range, taken)

  claim every i, sample in core.samples {
    every depth in max(sample.from, range.from)..min(sample.to, range.to) {
      sample.grade <= core.cutoff or any one in taken { one.from <= depth < one.to }
    }
  } by {
    spec unit = Interval { from: depth, to: depth + 1 }
    trail.unit_in_sample(core, i, depth)
    mirror.score_is_a_difference(core, unit)
  }
}

proof fn average_is_unique(one: Int, other: Int, metal: Int, length: Int) {
  require rules.is_average(one, metal, length), rules.is_average(other, metal, length)
  claim one == other
}
