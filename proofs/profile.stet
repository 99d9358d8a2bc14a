// A hole's profile is its running total at every depth, drawn through its points. The proofs of the
// searches speak only of this, and proofs/trail.stet ties it to the samples.

import ../common/point { Mark, Point, fits, max_score }
import ../corestretch { max_depth, max_grade }
import ../rules { Interval }

pub spec data Profile { marks: [Mark] }

pub spec fn profile_of<P: Point>(points: [P]) -> Profile {
  opaque

  claim result.marks.size == points.size
  claim every i in 0..points.size { result.marks[i] == points[i].mark() }

  Profile { marks: points.map(one => one.mark()) }
}

// What packing promises of its points.
pub spec fn are_packed<P: Point>(points: [P]) -> Bool {
  profile_of(points).is_valid() and every mark in profile_of(points).marks { fits<P>(mark) }
}

pub spec fn Profile.is_valid(self) -> Bool {
  opaque
  (every i, mark in @marks { is_possible(mark) and @has_good_step(i) }) and every i, one in @marks {
    every j, other in @marks {
      one.total - other.total <= max_score and (i >= j or one.depth < other.depth)
    }
  }
}

pub spec fn is_possible(mark: Mark) -> Bool {
  0 <= mark.depth <= max_depth and -max_score <= mark.total <= max_score
}

// Each mark is one end of a step up, which climbs by the same whole number at each unit of depth.
pub spec fn Profile.has_good_step(self, i: Int) -> Bool {
  opaque
  if @rises(i) { is_even_climb(@marks[i], @marks[i + 1]) } else { @rises(i - 1) }
}

pub spec fn is_even_climb(above: Mark, below: Mark) -> Bool {
  1 <= slope(above, below) <= max_grade
    and below.total == above.total + slope(above, below) * (below.depth - above.depth)
}

// Whether the step from this mark to the next goes up.
pub spec fn Profile.rises(self, i: Int) -> Bool {
  0 <= i < @marks.size - 1 and @marks[i].total < @marks[i + 1].total
}

pub spec fn slope(above: Mark, below: Mark) -> Int {
  opaque
  if above.depth >= below.depth { return 0 }
  max(below.total - above.total, 0) / (below.depth - above.depth)
}

// The last mark that's no deeper than the depth, or -1 if there's none.
pub spec fn Profile.mark_above(self, depth: Int) -> Int {
  opaque

  claim -1 <= result < @marks.size
  claim result == -1 or @marks[result].depth <= depth
  claim result == @marks.size - 1 or depth < @marks[result + 1].depth

  (@marks.find_where(mark => mark.depth > depth) else @marks.size) - 1
}

// A step down stays level until its end. So does the profile above its first mark and below its
// last.
pub spec fn Profile.height(self, depth: Int) -> Int {
  opaque
  i = @mark_above(depth)
  if @marks.size == 0 { return 0 }
  if i == -1 or i == @marks.size - 1 { return @marks[max(i, 0)].total }
  @marks[i].total + slope(@marks[i], @marks[i + 1]) * (depth - @marks[i].depth)
}

pub spec fn Profile.rise(self, part: Interval) -> Int { @height(part.to) - @height(part.from) }

pub spec fn Profile.depth(self, position: Int) -> Int {
  if 0 <= position < @marks.size { @marks[position].depth } else { 0 }
}

pub spec fn Profile.between(self, first: Int, last: Int) -> Interval {
  Interval { from: @depth(first), to: @depth(last) }
}

pub spec fn Profile.depths(self) -> Interval { @between(0, @marks.size - 1) }

pub spec fn Profile.has<P: Point>(self, one: P) -> Bool {
  fits<P>(one.mark()) and one.mark().total == @height(one.mark().depth)
}

// Whether the point is on the profile that these points draw.
pub spec fn lies_on<P: Point>(one: P, points: [P]) -> Bool { profile_of(points).has(one) }

pub spec fn Profile.climbs(self, part: Interval) -> Bool {
  every x in part.from..part.to {
    every y in x + 1..=part.to { @height(x) < @height(y) }
  }
}

pub spec fn Profile.never_climbs(self, part: Interval) -> Bool {
  every x in part.from..part.to {
    every y in x + 1..=part.to { @height(x) >= @height(y) }
  }
}

pub proof fn marks_are_in_order(profile: Profile, i: Int, j: Int) {
  require profile.is_valid(), 0 <= i < profile.marks.size, 0 <= j < profile.marks.size

  about profile.is_valid(), profile.marks[i], profile.marks[j]
  claim (i < j) == (profile.marks[i].depth < profile.marks[j].depth)
  claim profile.marks[i].total - profile.marks[j].total <= max_score
}

pub proof fn marks_above(profile: Profile, depth: Int, i: Int) {
  require profile.is_valid(), 0 <= i < profile.marks.size

  about profile.mark_above(depth), profile.marks[i]
  claim (i <= profile.mark_above(depth)) == (profile.marks[i].depth <= depth)
}

pub proof fn height_at_mark(profile: Profile, i: Int) {
  require profile.is_valid(), 0 <= i < profile.marks.size

  about profile.is_valid(), profile.marks[i]
  claim is_possible(profile.marks[i])
  claim profile.height(profile.marks[i].depth) == profile.marks[i].total
}

// Depths are whole and rise, so there's no room for more marks than there are depths.
pub proof fn position_is_at_most_depth(profile: Profile, i: Int) {
  require profile.is_valid(), 0 <= i < profile.marks.size
  claim i <= profile.marks[i].depth <= max_depth

  if i > 0 { position_is_at_most_depth(profile, i - 1) }
}

pub proof fn height_in_step(profile: Profile, i: Int, depth: Int) {
  require profile.is_valid(), 0 <= i < profile.marks.size - 1

  spec above = profile.marks[i]
  spec below = profile.marks[i + 1]

  require above.depth <= depth <= below.depth

  claim if profile.rises(i) { is_even_climb(above, below) } else { slope(above, below) == 0 }
  claim if profile.rises(i) or depth < below.depth {
    profile.height(depth) == above.total + slope(above, below) * (depth - above.depth)
  }

  claim min(above.total, below.total) <= profile.height(depth) <= max(above.total, below.total)
}

pub proof fn step_goes_one_way(profile: Profile, i: Int) {
  require profile.is_valid(), 0 <= i < profile.marks.size - 1

  spec step = Interval { from: profile.marks[i].depth, to: profile.marks[i + 1].depth }
  claim if profile.rises(i) { profile.climbs(step) } else { profile.never_climbs(step) }

  prove every x in step.from..step.to {
    every y in x + 1..=step.to { (profile.height(x) < profile.height(y)) == profile.rises(i) }
  } by {
    height_in_step(profile, i, x)
  }
}

// A unit of depth climbs only in a step up, and then by no more than the highest grade.
pub proof fn unit_climbs(profile: Profile, depth: Int) {
  require profile.is_valid()

  spec rise = profile.height(depth + 1) - profile.height(depth)
  claim (rise > 0) == profile.rises(profile.mark_above(depth))
  claim rise <= max_grade
}

pub proof fn rise_is_limited(profile: Profile, from: Int, to: Int) {
  require profile.is_valid(), from <= to
  decreases to - from
  claim profile.height(to) - profile.height(from) <= max_grade * (to - from)

  if from < to { rise_is_limited(profile, from, to - 1) }
}

// No gain can overflow.
pub proof fn heights_are_close(profile: Profile, one: Int, other: Int) {
  require profile.is_valid()
  claim -max_score <= profile.height(one) - profile.height(other) <= max_score
}

pub proof fn stored_point_lies_on<P: Point>(points: [P], i: Int) {
  require are_packed(points), 0 <= i < points.size

  about are_packed(points), points[i]
  claim lies_on(points[i], points) and points[i].mark() == profile_of(points).marks[i]
  claim i <= points[i].mark().depth <= max_depth
}

pub proof fn points_can_be_subtracted<P: Point>(profile: Profile, one: P, other: P) {
  require profile.is_valid(), profile.has(one), profile.has(other)

  about profile.has(one), profile.has(other)
  claim point.can_subtract(one, other)

  heights_are_close(profile, one.mark().depth, other.mark().depth)
}
