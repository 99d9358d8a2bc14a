// A stretch as the searches pass it around.

import ../corestretch { Depth }
import ../proofs/trail { rise }
import ../rules { Core, Interval, outranks }

pub data Pick { from: u32, to: u32, score: Int }

// Picking no rock scores 0 and is shorter than any stretch, so only one that scores above 0 beats
// it.
pub const nothing = Pick { from: 0, to: 0, score: 0 }

pub spec fn Pick.depths(self) -> Interval { Interval { from: @from, to: @to } }

pub spec fn Pick.is_better(self, other: Pick) -> Bool {
  outranks(@depths(), @score, other.depths(), other.score)
}

pub spec fn Pick.loses_to(self, part: Interval, core: Core) -> Bool {
  outranks(part, rise(core, part), @depths(), @score)
}

pub inline fn Pick.length(self) -> Int { Int(@to) - @from }

pub inline fn Pick.is_between(self, top: Depth, bottom: Depth) -> Bool {
  top <= @from and @to <= bottom
}

pub inline fn Pick.beats(self, other: Pick) -> Bool {
  claim result == @is_better(other)

  if @score != other.score { return @score > other.score }
  (@length(), @from) < (other.length(), other.from)
}

pub inline fn better(one: Pick, other: Pick) -> Pick {
  claim result == if other.is_better(one) { other } else { one }

  if other.beats(one) { other } else { one }
}
