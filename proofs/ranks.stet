// Ranking by counting puts each gain in a place of its own, best first.

import ../common/point { Mark }

pub spec fn beaten_by(gains: [Mark], gain: Mark) -> Int {
  claim 0 <= result <= gains.size

  last = gains.last() else return 0
  beaten_by(gains[..gains.size - 1], gain) + Int(last.beats(gain))
}

// How many of the first gains are beaten by exactly this many.
pub spec fn ties_among(gains: [Mark], count: Int, beaten: Int) -> Int {
  claim 0 <= result <= max(count, 0)

  if not 0 < count <= gains.size { return 0 }
  ties_among(gains, count - 1, beaten) + Int(beaten_by(gains, gains[count - 1]) == beaten)
}

pub spec fn rank_of(gains: [Mark], i: Int) -> Int {
  opaque
  if not 0 <= i < gains.size { return 0 }
  beaten_by(gains, gains[i]) + ties_among(gains, i, beaten_by(gains, gains[i]))
}

spec fn copies_of(gains: [Mark], gain: Mark) -> Int {
  claim result >= 0

  last = gains.last() else return 0
  copies_of(gains[..gains.size - 1], gain) + Int(last == gain)
}

proof fn copies_grow(gains: [Mark], i: Int, count: Int) {
  require 0 <= i < count <= gains.size
  claim copies_of(gains[..i], gains[i]) < copies_of(gains[..count], gains[i])

  if i < count - 1 { copies_grow(gains, i, count - 1) }
}

proof fn ties_are_copies(gains: [Mark], i: Int, count: Int) {
  require 0 <= i < gains.size, 0 <= count <= gains.size
  claim ties_among(gains, count, beaten_by(gains, gains[i])) == copies_of(gains[..count], gains[i])

  if count > 0 { ties_are_copies(gains, i, count - 1) }
}

proof fn rank_fits(gains: [Mark], i: Int) {
  require 0 <= i < gains.size
  claim 0 <= rank_of(gains, i) < gains.size

  ties_are_copies(gains, i, i)
}

pub spec fn comes_first(gains: [Mark], i: Int, j: Int) -> Bool {
  require 0 <= i < gains.size, 0 <= j < gains.size

  gains[i].beats(gains[j]) or (gains[i] == gains[j] and i < j)
}

proof fn first_ranks_higher(gains: [Mark], i: Int, j: Int) {
  require 0 <= i < gains.size, 0 <= j < gains.size, comes_first(gains, i, j)
  claim rank_of(gains, i) < rank_of(gains, j)

  ties_are_copies(gains, i, i)
  copies_grow(gains, i, if gains[i] == gains[j] { j } else { gains.size })
}

pub proof fn ranks_are_an_order(gains: [Mark]) {
  spec count = gains.size
  claim every i in 0..count { 0 <= rank_of(gains, i) < count }
  claim every i in 0..count {
    every j in 0..count {
      (rank_of(gains, i) < rank_of(gains, j)) == comes_first(gains, i, j)
    }
  }

  claim every rank in 0..count {
    any i in 0..count { rank_of(gains, i) == rank }
  }

  prove every i in 0..count { 0 <= rank_of(gains, i) < count } by { rank_fits(gains, i) }
  prove every i in 0..count {
    every j in 0..count {
      (rank_of(gains, i) < rank_of(gains, j)) == comes_first(gains, i, j)
    }
  } by {
    if comes_first(gains, i, j) { first_ranks_higher(gains, i, j) }
    if comes_first(gains, j, i) { first_ranks_higher(gains, j, i) }
  }

  pigeonhole_in_range(range_list(0, count), i => rank_of(gains, i), 0, count)
}
