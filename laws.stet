// What a query promises, in terms of the samples that its hole was built from. This file has no
// "pub module" line, so the package's users can't import it.

import ./corestretch { Depth, Grade, Hole, Sample, Stretch }

pub fn build_and_query(
  samples: [Sample],
  cutoff: Grade,
  from: Depth,
  to: Depth,
  count: Size,
) -> List<Stretch> {
  // Stretches stay in the range.
  tested claim if succeeds {
    every one in result { min(from, to) <= one.from < one.to <= max(from, to) }
  }

  // No two overlap, or even touch.
  tested claim if succeeds {
    every i, one in result {
      every other in result[..i] { one.to < other.from or other.to < one.from }
    }
  }

  // Samples cover the whole length of each, so none crosses missing core.
  tested claim if succeeds {
    every one in result {
      samples.sum(sample => shared_length(sample, one)) == one.to - one.from
    }
  }

  // Each average is within a half of the exact one, weighted by length.
  tested claim if succeeds {
    every one in result {
      2 * (metal_in(samples, one) - one.average_grade * one.length).abs() <= one.length
    }
  }

  Hole.new(samples, cutoff).best_few(from, to, count)
}

spec fn shared_length(sample: Sample, stretch: Stretch) -> Int {
  max(min(sample.to, stretch.to) - max(sample.from, stretch.from), 0)
}

spec fn metal_in(samples: [Sample], stretch: Stretch) -> Int {
  samples.sum(sample => shared_length(sample, stretch) * sample.grade)
}
