// Answers a hole's queries, for either size of point.

import ./corestretch { Depth, Grade, Sample, Stretch }
import ./tree/pack
import ./tree/point { Point }
import ./tree/tree { Tree }
import ./tree/walk { Range }

pub type Search<P: Point> { cutoff: Grade, tree: Tree<P> }

// Returns none if P has no room for the hole's points. The samples have to be in order.
pub fn Search.of(samples: [Sample], cutoff: Grade) -> Search<P>? {
  Search { cutoff, tree: Tree.new(try pack.points_of<P>(samples, cutoff)) }
}

pub fn Search.byte_size(self) -> Int { @tree.byte_size() }

pub fn Search.best(self, top: Depth, bottom: Depth) -> Stretch? {
  @to_stretch(try @tree.best(try @tree.range_between(top, bottom)))
}

pub fn Search.best_few(self, top: Depth, bottom: Depth, count: Size) -> List<Stretch> {
  tested claim result.size <= count

  var stretches = List<Stretch>(), remainders = Heap<Remainder<P>>()
  range = @tree.range_between(top, bottom) else return []
  @add_remainder(range, edit remainders)
  while stretches.size < count {
    Remainder { whole, best } = remainders.pop(has_better) else break
    stretches.push(@to_stretch(best))
    if stretches.size < count {
      @add_remainder(Range { first: whole.first, last: best.first }, edit remainders)
      @add_remainder(Range { first: best.last, last: whole.last }, edit remainders)
    }
  }

  stretches
}

// A part of the range in which nothing has been reported yet, and the best stretch in it.
type Remainder<P: Point> { whole: Range<P>, best: Range<P> }

fn Search.add_remainder(self, whole: Range<P>, edit remainders: Heap<Remainder<P>>) {
  if whole.first.position < whole.last.position and @tree.best(whole) is some(best) {
    remainders.push(Remainder { whole, best }, has_better)
  }
}

fn has_better<P: Point>(a: Remainder<P>, b: Remainder<P>) -> Bool {
  if b.best.gain().beats(a.best.gain()) { return false }
  a.best.gain().beats(b.best.gain()) or a.best.first.position < b.best.first.position
}

fn Search.to_stretch(self, range: Range<P>) -> Stretch {
  (from, to) = (range.first.point.depth(), range.last.point.depth())
  score = range.gain().total()
  Stretch { from, to, length: to - from, average_grade: average(score, to - from, @cutoff), score }
}

fn average(score: Int, length: Int, cutoff: Grade) -> Int {
  require score > 0, length > 0

  // The sum of each length times its grade is `metal`, and the result is nearest to metal / length.
  spec metal = score + cutoff * length
  claim (2 * result - 1) * length <= 2 * metal < (2 * result + 1) * length

  cutoff + (score + length / 2) / length
}
