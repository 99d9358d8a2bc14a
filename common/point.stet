// A point is a depth, and the running total of the scores above it.
//
// One point less a shallower one is the gain between them: its total is that stretch's score, and
// its depth is the stretch's length. Points and gains are put in the same order, by the higher
// total and then by the lesser depth. So one comparison also settles a tie for the shorter stretch.

import ../corestretch { max_depth, max_grade }

// No total is further than this from 0, or from another total of the same hole.
pub const max_score = max_depth * max_grade

// The two numbers that a point stands for.
pub spec data Mark { depth: Int, total: Int }

pub type PointSize = Int where 1 <= it <= 16

pub trait Point: Plain {
  const byte_size: PointSize
  const depth_limit: Int
  const total_limit: Int

  spec mark(self) -> Mark

  // Whether this type has room for a point of a hole, and for the gain between any two such points.
  holds(depth: Int, total: Int) -> Bool
    claim if 0 <= depth <= max_depth and -max_score <= total <= max_score {
      result == fits<Self>(Mark { depth, total })
    }

  new(depth: Int, total: Int) -> Self
    proved require fits<Self>(Mark { depth, total })
    claim result.mark() == Mark { depth, total }

  depth(self) -> Int
    claim result == @mark().depth

  total(self) -> Int
    claim result == @mark().total

  gain_from(self, shallower: Self) -> Self
    proved require can_subtract(self, shallower)
    claim if shallower.mark().depth <= @mark().depth {
      result.mark().depth == @mark().depth - shallower.mark().depth
        and result.mark().total == @mark().total - shallower.mark().total
    }

  beats(self, other: Self) -> Bool
    claim result == @mark().beats(other.mark())
}

pub spec fn Mark.beats(self, other: Mark) -> Bool {
  @total > other.total or (@total == other.total and @depth < other.depth)
}

pub spec fn fits<P: Point>(mark: Mark) -> Bool {
  0 <= mark.depth < P.depth_limit and -P.total_limit < mark.total < P.total_limit
}

pub spec fn can_subtract<P: Point>(one: P, other: P) -> Bool {
  fits<P>(one.mark())
    and fits<P>(other.mark())
    and (one.mark().total - other.mark().total).abs() <= max_score
}

pub spec fn fits_any_hole<P: Point>() -> Bool {
  P.depth_limit > max_depth and P.total_limit > max_score
}

const depth_bits = 24
const depth_limit = 1 << depth_bits
const total_limit = 1 << (62 - depth_bits)

// A point in one word, which is depth - total * 2^24. That has room for 16 km in millimeters.
pub type Narrow { word: Int }

pub Narrow is Point {
  byte_size = 8
  depth_limit = depth_limit
  total_limit = total_limit

  spec fn mark(self) -> Mark {
    opaque
    Mark { depth: @word.floor_mod(depth_limit), total: -@word.floor_div(depth_limit) }
  }

  fn holds(depth: Int, total: Int) -> Bool {
    depth < depth_limit and -total_limit < total < total_limit
  }

  fn new(depth: Int, total: Int) -> Narrow { Narrow { word: depth - total * depth_limit } }
  fn depth(self) -> Int { @word & (depth_limit - 1) }
  fn total(self) -> Int { -(@word >> depth_bits) }
  fn gain_from(self, shallower: Narrow) -> Narrow { Narrow { word: @word - shallower.word } }
  fn beats(self, other: Narrow) -> Bool { @word < other.word }
}

// A point of any hole.
pub type Wide { sum: Int, distance: Int }
  claim @sum <= max_score

pub Wide is Point {
  byte_size = 16
  depth_limit = max_depth + 1
  total_limit = max_score + 1

  spec fn mark(self) -> Mark {
    opaque
    Mark { depth: @distance, total: @sum }
  }

  fn holds(_depth: Int, _total: Int) -> Bool { true }
  fn new(depth: Int, total: Int) -> Wide { Wide { sum: total, distance: depth } }
  fn depth(self) -> Int { @distance }
  fn total(self) -> Int { @sum }

  fn gain_from(self, shallower: Wide) -> Wide {
    Wide { sum: @sum - shallower.sum, distance: @distance - shallower.distance }
  }

  fn beats(self, other: Wide) -> Bool { @sum + Int(@distance < other.distance) > other.sum }
}
