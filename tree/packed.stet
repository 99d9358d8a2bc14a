// The way into this folder. It chooses the size of point, so that all the generic code can stay
// internal. Only then can that code's claims show that its guards never fail.

import ../common/point { Narrow, Wide }
import ../corestretch { Depth, Grade, Rules, Sample, Stretch }
import ../proofs/answers
import ../proofs/mirror
import ../proofs/packing
import ../proofs/query { Query }
import ../ruled/ruled { Ruled }
import ../rules { Core, Interval, Source }
import ./search { Search }

// Narrow points take half the memory and less time, and have room for nearly any real hole. A hole
// with rules is a boxed case here, so that it doesn't make every other Hole larger.
pub type Packed = narrow(Search<Narrow>) | wide(Search<Wide>) | ruled(Box<Ruled>)

pub spec fn Packed.is_of(self, source: Source) -> Bool {
  if self is :ruled(ruled) { return ruled.source == source }
  source.rules == Rules {} and @is_plain(source.uncut())
}

pub spec fn Packed.is_plain(self, core: Core) -> Bool {
  match self {
    :narrow(narrow) => narrow.is_of(core)
    :wide(wide) => wide.is_of(core)
    :ruled(_) => false
  }
}

spec fn Packed.query(self, range: Interval, count: Int) -> Query? {
  match self {
    :narrow(narrow) => narrow.query(range.from, range.to, count)
    :wide(wide) => wide.query(range.from, range.to, count)
    :ruled(_) => none
  }
}

// Returns none unless each sample has some length, and ends before the next one begins.
pub fn Packed.of(samples: [Sample], cutoff: Grade) -> Packed? {
  claim if result is some(packed) { packed.is_plain(Core { samples, cutoff }) }
  claim if packing.are_in_order(samples, samples.size) { result is not none }

  if Search<Narrow>.of(samples, cutoff) is some(narrow) { return :narrow(narrow) }
  :wide(try Search<Wide>.of(samples, cutoff))
}

pub proof fn order_is_ignored(packed: Packed, core: Core, other: Core) {
  require packed.is_plain(core),
    is_permutation(core.samples, other.samples),
    core.cutoff == other.cutoff
  claim packed.is_plain(other)

  if packed.query(Interval { from: 0, to: 0 }, 0) is some(query) {
    mirror.order_of_samples_is_ignored(query.profile, core, other)
  }
}

pub inline fn Packed.byte_size(self) -> Int {
  match self {
    :narrow(narrow) => narrow.byte_size()
    :wide(wide) => wide.byte_size()
    :ruled(ruled) => ruled.byte_size()
  }
}

pub inline fn Packed.best(self, top: Depth, bottom: Depth, source: ProofOnly<Source>) -> Stretch? {
  spec range = Interval { from: top, to: bottom }
  proved require @is_of(source)
  claim if result is some(stretch) {
    source.is_best(stretch, range, [])
  } else {
    source.offers_nothing(range, [])
  }

  winner = match self {
    :narrow(narrow) => narrow.best(top, bottom)
    :wide(wide) => wide.best(top, bottom)
    :ruled(ruled) => ruled.best(top, bottom)
  }

  proof if @query(range, 1) is some(query) { answers.winner_is_best(query, source, winner) }
  winner
}

pub inline fn Packed.best_few(
  self,
  top: Depth,
  bottom: Depth,
  count: Size,
  source: ProofOnly<Source>,
) -> List<Stretch> {
  spec range = Interval { from: top, to: bottom }
  proved require @is_of(source) and top <= bottom
  claim answers.are_best_few(result, source, range, count)

  stretches = match self {
    :narrow(narrow) => narrow.best_few(top, bottom, count)
    :wide(wide) => wide.best_few(top, bottom, count)
    :ruled(ruled) => ruled.best_few(top, bottom, count)
  }

  proof if @query(range, count) is some(query) {
    answers.each_is_best_of_the_rest(query, source, stretches)
  }

  stretches
}
