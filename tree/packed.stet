// The way into this folder, which answers the queries of a hole that has no rules.
//
// It chooses the size of point, so that all the generic code can stay internal. Only then can that
// code's claims show that its guards never fail.

import ../common/point { Narrow, Wide }
import ../corestretch { Depth, Grade, Rules, Sample, Stretch }
import ../proofs/answers
import ../proofs/mirror
import ../proofs/packing
import ../proofs/query { Query }
import ../rules { Core, Interval, Source }
import ./search { Search }

// Narrow points take half the memory and less time, and have room for nearly any real hole.
pub type Packed = narrow(Search<Narrow>) | wide(Search<Wide>)

pub spec fn Packed.is_of(self, core: Core) -> Bool {
  match self {
    :narrow(narrow) => narrow.is_of(core)
    :wide(wide) => wide.is_of(core)
  }
}

pub spec fn Packed.answers_for(self, source: Source) -> Bool {
  source.rules == Rules {} and @is_of(source.uncut())
}

spec fn Packed.query(self, cutoff: Int, range: Interval, count: Int) -> Query {
  match self {
    :narrow(narrow) => narrow.query(cutoff, range.from, range.to, count)
    :wide(wide) => wide.query(cutoff, range.from, range.to, count)
  }
}

// Returns none unless each sample has some length, and ends before the next one begins.
pub fn Packed.of(samples: [Sample], cutoff: Grade) -> Packed? {
  claim if result is some(packed) { packed.is_of(Core { samples, cutoff }) }
  claim if packing.are_in_order(samples, samples.size) { result is not none }

  if Search<Narrow>.of(samples, cutoff) is some(narrow) { return :narrow(narrow) }
  :wide(try Search<Wide>.of(samples, cutoff))
}

pub proof fn order_is_ignored(packed: Packed, core: Core, other: Core) {
  require packed.is_of(core),
    is_permutation(core.samples, other.samples),
    core.cutoff == other.cutoff
  claim packed.is_of(other)

  spec profile = packed.query(core.cutoff, Interval { from: 0, to: 0 }, 0).profile
  mirror.order_of_samples_is_ignored(profile, core, other)
}

pub inline fn Packed.byte_size(self) -> Int {
  match self {
    :narrow(narrow) => narrow.byte_size()
    :wide(wide) => wide.byte_size()
  }
}

pub inline fn Packed.best(
  self,
  cutoff: Grade,
  top: Depth,
  bottom: Depth,
  source: ProofOnly<Source>,
) -> Stretch? {
  spec range = Interval { from: top, to: bottom }
  proved require @answers_for(source) and source.cutoff == cutoff
  claim if result is some(stretch) {
    source.is_best(stretch, [range], [])
  } else {
    source.offers_nothing([range], [])
  }

  winner = match self {
    :narrow(narrow) => narrow.best(cutoff, top, bottom)
    :wide(wide) => wide.best(cutoff, top, bottom)
  }

  proof answers.winner_is_best(@query(cutoff, range, 1), source, winner)
  winner
}

pub inline fn Packed.best_few(
  self,
  cutoff: Grade,
  top: Depth,
  bottom: Depth,
  count: Size,
  source: ProofOnly<Source>,
) -> List<Stretch> {
  spec range = Interval { from: top, to: bottom }
  proved require @answers_for(source) and source.cutoff == cutoff and top <= bottom
  claim answers.are_best_few(result, source, range, count)

  stretches = match self {
    :narrow(narrow) => narrow.best_few(cutoff, top, bottom, count)
    :wide(wide) => wide.best_few(cutoff, top, bottom, count)
  }

  proof answers.each_is_best_of_the_rest(@query(cutoff, range, count), source, stretches)
  stretches
}
