// Finds the best few stretches of a range, by searching what's left on each side of each one.

import ./point { Point }
import ./tree { Tree }
import ./walk { Part, Range }

// Visits up to `count` separate stretches between two depths, best first.
pub fn each_best<P: Point>(tree: Tree<P>, top: Int, bottom: Int, count: Size, visit: fn(Range<P>)) {
  var remainders = Heap<Part<P>>()
  add_remainder(tree, tree.range_between(top, bottom) else return, edit remainders)
  for left in reverse 0..count {
    Part { whole, best } = remainders.pop(has_better) else break
    visit(best)
    if left > 0 {
      add_remainder(tree, Range { first: whole.first, last: best.first }, edit remainders)
      add_remainder(tree, Range { first: best.last, last: whole.last }, edit remainders)
    }
  }
}

// A remainder is a part of the range in which nothing has been reported yet.
fn add_remainder<P: Point>(tree: Tree<P>, whole: Range<P>, edit remainders: Heap<Part<P>>) {
  if whole.first.position < whole.last.position and tree.best(whole) is some(best) {
    remainders.push(Part { whole, best }, has_better)
  }
}

fn has_better<P: Point>(a: Part<P>, b: Part<P>) -> Bool {
  if b.best.gain().beats(a.best.gain()) { return false }
  a.best.gain().beats(b.best.gain()) or a.best.first.position < b.best.first.position
}
