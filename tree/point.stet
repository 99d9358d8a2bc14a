// A point is a depth, and the running total of the scores above it.
//
// One point less a shallower one is the gain between them: its total is that stretch's score, and
// its depth is the stretch's length. Points and gains are put in the same order, by the higher
// total and then by the lesser depth. So one comparison also settles a tie for the shorter stretch.

pub trait Point: Plain {
  const byte_size: Int

  // Whether this type has room for the two numbers, and for the gain between any two such points.
  holds(depth: Int, total: Int) -> Bool
  new(depth: Int, total: Int) -> Self
  depth(self) -> Int
  total(self) -> Int
  gain_from(self, shallower: Self) -> Self
  beats(self, other: Self) -> Bool
}

const depth_bits = 24
const depth_limit = 1 << depth_bits
const total_limit = 1 << (62 - depth_bits)

// A point in one word, which is depth - total * 2^24. That has room for 16 km in millimeters.
pub type Narrow { word: Int }

pub Narrow is Point {
  byte_size = 8

  fn holds(depth: Int, total: Int) -> Bool {
    depth < depth_limit and -total_limit < total < total_limit
  }

  fn new(depth: Int, total: Int) -> Narrow { Narrow { word: depth - total * depth_limit } }
  fn depth(self) -> Int { @word & (depth_limit - 1) }
  fn total(self) -> Int { -(@word >> depth_bits) }
  fn gain_from(self, shallower: Narrow) -> Narrow { Narrow { word: @word - shallower.word } }
  fn beats(self, other: Narrow) -> Bool { @word < other.word }
}

// A point of any hole.
pub type Wide { sum: Int, distance: Int }

pub Wide is Point {
  byte_size = 16

  fn holds(_depth: Int, _total: Int) -> Bool { true }
  fn new(depth: Int, total: Int) -> Wide { Wide { sum: total, distance: depth } }
  fn depth(self) -> Int { @distance }
  fn total(self) -> Int { @sum }

  fn gain_from(self, shallower: Wide) -> Wide {
    Wide { sum: @sum - shallower.sum, distance: @distance - shallower.distance }
  }

  fn beats(self, other: Wide) -> Bool { @sum + Int(@distance < other.distance) > other.sum }
}
