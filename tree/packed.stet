// The way into this folder. It chooses the size of point, so that all the generic code can stay
// internal. Only then can that code's claims show that its guards never fail.

import ../corestretch { Depth, Grade, Sample, Stretch }
import ../proofs/mirror
import ../proofs/packing
import ../proofs/profile { Profile }
import ../proofs/query { Query }
import ../ruled/ruled { Ruled }
import ../rules { Core, Interval }
import ./point { Narrow, Wide }
import ./search { Search }

// Narrow points take half the memory and less time, and have room for nearly any real hole. A hole
// with rules is a boxed case here, so that it doesn't make every other Hole larger.
pub type Packed = narrow(Search<Narrow>) | wide(Search<Wide>) | ruled(Box<Ruled>)

pub spec fn Packed.is_of(self, core: Core) -> Bool {
  match self {
    :narrow(narrow) => narrow.is_of(core)
    :wide(wide) => wide.is_of(core)
    :ruled(_) => false
  }
}

pub spec fn Packed.query(self, range: Interval, count: Int) -> Query {
  match self {
    :narrow(narrow) => narrow.query(range.from, range.to, count)
    :wide(wide) => wide.query(range.from, range.to, count)
    :ruled(_) => Query { profile: Profile { marks: [] }, cutoff: 0, range, count }
  }
}

// Returns none unless each sample has some length, and ends before the next one begins.
pub fn Packed.of(samples: [Sample], cutoff: Grade) -> Packed? {
  claim if result is some(packed) { packed.is_of(Core { samples, cutoff }) }
  claim if packing.are_in_order(samples, samples.size) { result is not none }

  if Search<Narrow>.of(samples, cutoff) is some(narrow) { return :narrow(narrow) }
  :wide(try Search<Wide>.of(samples, cutoff))
}

pub proof fn order_is_ignored(packed: Packed, core: Core, other: Core) {
  require packed.is_of(core),
    is_permutation(core.samples, other.samples),
    core.cutoff == other.cutoff
  claim packed.is_of(other)

  mirror.order_of_samples_is_ignored(
    packed.query(Interval { from: 0, to: 0 }, 0).profile,
    core,
    other,
  )
}

pub inline fn Packed.byte_size(self) -> Int {
  match self {
    :narrow(narrow) => narrow.byte_size()
    :wide(wide) => wide.byte_size()
    :ruled(ruled) => ruled.value.byte_size()
  }
}

pub inline fn Packed.best(self, top: Depth, bottom: Depth) -> Stretch? {
  claim @query(Interval { from: top, to: bottom }, 1).is_won_by(result)

  match self {
    :narrow(narrow) => narrow.best(top, bottom)
    :wide(wide) => wide.best(top, bottom)
    :ruled(ruled) => ruled.value.best(top, bottom)
  }
}

pub inline fn Packed.best_few(self, top: Depth, bottom: Depth, count: Size) -> List<Stretch> {
  claim @query(Interval { from: top, to: bottom }, count).is_answered(result)

  match self {
    :narrow(narrow) => narrow.best_few(top, bottom, count)
    :wide(wide) => wide.best_few(top, bottom, count)
    :ruled(ruled) => ruled.value.best_few(top, bottom, count)
  }
}
