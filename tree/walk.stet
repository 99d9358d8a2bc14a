// Finds the best stretch among points, by walking down them.
//
// Each point has the running total of the scores above it, so a stretch's score is the rise in the
// total from its first point to its last. The best stretch that ends at a point therefore starts at
// the lowest total so far.
//
// Which way each comparison goes is close to random, so a walk chooses values and doesn't branch.

import ../common/point { Mark, Point }
import ../proofs/best { both, is_best, is_peak, is_trough, spot }
import ../proofs/profile as profiles { Profile, are_packed, lies_on, profile_of }
import ../rules { Interval }

// A point's place in the list. Depths rise and fit in 32 bits, so positions fit as well.
internal type Position = Int where 0 <= it < 1 << 32

// One end of a range. A range may end between two stored points. Its End then has the position of
// the one outside the range, but the point at which it was clipped.
internal data End<P: Point> { position: Position, point: P }

internal spec fn End.depth(self) -> Int { @point.mark().depth }

internal spec fn End.is_stored(self, points: [P]) -> Bool {
  @position < points.size and @point.mark() == profile_of(points).marks[@position]
}

internal inline fn End.stored(points: [P], position: Position) -> End<P> {
  proved require position < points.size

  End { position, point: points[position] }
}

// These move to the other point if it's higher, or lower.
internal inline fn End.raise_to(edit self, other: End<P>) {
  @move_if(other.point.beats(@point), other)
}

internal inline fn End.lower_to(edit self, other: End<P>) {
  @move_if(@point.beats(other.point), other)
}

inline fn End.move_if(edit self, should_move: Bool, other: End<P>) {
  @position = if should_move { other.position } else { @position }
  @point = if should_move { other.point } else { @point }
}

internal data Range<P: Point> { first: End<P>, last: End<P> }

internal inline fn Range.steps(self) -> Int { @last.position - @first.position }

internal spec fn Range.depths(self) -> Interval {
  Interval { from: @first.depth(), to: @last.depth() }
}

internal spec fn Range.is_valid(self, points: [P]) -> Bool {
  @first.depth() < @last.depth()
    and lies_on(@first.point, points)
    and lies_on(@last.point, points)
    and @first.position == profile_of(points).mark_above(@first.depth())
    and @last.position == profile_of(points).mark_above(@last.depth() - 1) + 1
    and @first.position < @last.position < points.size
}

internal spec fn Range.is_valid_or_empty(self, points: [P]) -> Bool {
  if @first.position == @last.position {
    @first.depth() == @last.depth()
  } else {
    @is_valid(points)
  }
}

// Whether this is the best stretch of the whole, and so is clipped only where the whole is.
internal spec fn Range.is_best_of(self, whole: Range<P>, points: [P]) -> Bool {
  @is_valid(points)
    and is_best(profile_of(points), whole.depths(), @depths())
    and profile_of(points).rise(@depths()) > 0
    and (@first.depth() == whole.first.depth() or @first.is_stored(points))
    and (@last.depth() == whole.last.depth() or @last.is_stored(points))
}

// Whether it's the best stretch of the whole, or none because nothing there scores above 0.
internal spec fn is_found<P: Point>(found: Range<P>?, whole: Range<P>, points: [P]) -> Bool {
  if found is some(range) { return range.is_best_of(whole, points) }
  is_best(profile_of(points), whole.depths(), spot(whole.first.depth()))
}

// A part of a range, and the best stretch in it.
internal data Part<P: Point> { whole: Range<P>, best: Range<P> }

internal spec fn Part.is_valid(self, points: [P]) -> Bool {
  @whole.is_valid(points) and @best.is_best_of(@whole, points)
}

// What's left on each side of the best stretch is a range too.
internal proof fn sides_are_ranges<P: Point>(part: Part<P>, points: [P]) {
  require are_packed(points), part.is_valid(points)
  claim Range { first: part.whole.first, last: part.best.first }.is_valid_or_empty(points)
  claim Range { first: part.best.last, last: part.whole.last }.is_valid_or_empty(points)
}

// A single step beside the best stretch can't go up, or the stretch would have taken it in.
internal proof fn sides_start_down<P: Point>(part: Part<P>, points: [P]) {
  require are_packed(points), part.is_valid(points)

  spec profile = profile_of(points)
  spec above = Range { first: part.whole.first, last: part.best.first }
  spec below = Range { first: part.best.last, last: part.whole.last }
  claim if above.steps() <= 1 { profile.never_climbs(above.depths()) }
  claim if below.steps() <= 1 { profile.never_climbs(below.depths()) }

  sides_are_ranges(part, points)
  spec (whole, winner) = (part.whole.depths(), part.best.depths())
  prove not best.is_better(profile, Interval { from: whole.from, to: winner.to }, winner)
  prove not best.is_better(profile, Interval { from: winner.from, to: whole.to }, winner)
  if above.steps() == 1 { profiles.step_goes_one_way(profile, above.first.position) }
  if below.steps() == 1 { profiles.step_goes_one_way(profile, below.first.position) }
}

internal data Run { from: Int, to: Int }

// All that a walk needs to know about a run of points. It has only positions, since their totals
// and depths can be read from the points.
internal data Node {
  // The best beginning ends here, at the shallowest of the highest points.
  peak: u32,
  // The best ending starts here, at the deepest of the lowest points.
  trough: u32,
  // The best middle, which is the best stretch inside the run.
  start: u32,
  end: u32,
  // The positions of the run's first and last points.
  run: ProofOnly<Run> = proof_only(Run { from: 0, to: 0 }),
}

internal spec fn Node.is_within(self, size: Int) -> Bool {
  @peak < size and @trough < size and @start < size and @end < size
}

internal spec fn Node.depths(self, profile: Profile) -> Interval {
  Interval { from: profile.depth(@run.from), to: profile.depth(@run.to) }
}

internal spec fn Node.middle(self, profile: Profile) -> Interval {
  Interval { from: profile.depth(@start), to: profile.depth(@end) }
}

internal spec fn Node.is_right(self, profile: Profile) -> Bool {
  0 <= @run.from <= @run.to < profile.marks.size
    and @is_within(profile.marks.size)
    and is_peak(profile, @depths(profile), profile.depth(@peak))
    and is_trough(profile, @depths(profile), profile.depth(@trough))
    and is_best(profile, @depths(profile), @middle(profile))
}

internal type Walk<P: Point> {
  // The deepest of the lowest points so far, since a stretch from there is the shortest.
  trough: End<P>,
  // The best stretch so far. One that starts where it ends stands for no stretch.
  start: Position,
  end: Position,
  gain: P,
  // The depth that the walk began at, and the position that it has reached.
  pub readonly top: ProofOnly<Int>,
  pub readonly reached: ProofOnly<Int>,
}

// The walk's first position stands for the depth that it began at.
spec fn Walk.between(self, profile: Profile, from: Int, to: Int) -> Interval {
  Interval { from: max(profile.depth(from), @top), to: max(profile.depth(to), @top) }
}

spec fn Walk.seen(self, profile: Profile) -> Interval {
  Interval { from: @top, to: max(profile.depth(@reached), @top) }
}

internal spec fn Walk.leader(self, profile: Profile) -> Interval { @between(profile, @start, @end) }

spec fn Walk.leads_with(self, part: Interval, profile: Profile) -> Bool {
  profile.mark_above(@top) <= @start <= @end
    and @leader(profile) == part
    and @gain.mark() == Mark { depth: part.length(), total: profile.rise(part) }
}

// This much is true even of a walk over the nodes that mean nothing.
internal spec fn Walk.is_safe(self, points: [P]) -> Bool {
  are_packed(points)
    and lies_on(@trough.point, points)
    and max(@trough.position, max(@start, @end)) < points.size
}

// Whether the walk has the trough and the best stretch of all that it has passed.
internal spec fn Walk.is_right(self, points: [P]) -> Bool {
  profile = profile_of(points)
  first = profile.mark_above(@top)
  leader = @leader(profile)
  0 <= first <= @trough.position <= @reached < points.size
    and @end <= @reached
    and @trough.depth() == max(profile.depth(@trough.position), @top)
    and @leads_with(leader, profile)
    and is_trough(profile, @seen(profile), @trough.depth())
    and is_best(profile, @seen(profile), leader)
}

internal inline fn Walk.new(first: End<P>) -> Walk<P> {
  claim result.top == first.depth() and result.reached == first.position

  Walk {
    trough: first,
    start: first.position,
    end: first.position,
    gain: P.new(0, 0),
    top: proof_only(first.point.depth()),
    reached: proof_only(first.position),
  }
}

// Walks over the stored points in start..end.
internal inline fn Walk.scan(edit self, points: [P], start: Position, end: Position) {
  require end <= points.size
  proved require @is_safe(points) and @is_right(points)
  proved require start == end or @reached + 1 == start <= end
  claim @is_safe(points) and @is_right(points) and @top == old @top
  claim if start < end { @reached == end - 1 } else { identical(self, old self) }

  for position in start..end { @step(points, position) }
}

// Has the same effect as walking over each of the node's points.
internal inline fn Walk.skip(edit self, points: [P], node: Node) {
  spec profile = profile_of(points)
  spec is_next =
    (old self).is_right(points) and node.is_right(profile) and node.run.from == old @reached + 1
  proved require @is_safe(points) and node.is_within(points.size)
  claim @is_safe(points) and @top == old @top and @reached == node.run.to
  claim if is_next { @is_right(points) }

  proof if is_next { node_follows(self, points, node) }
  spec across = Interval { from: @trough.depth(), to: profile.depth(node.peak) }
  spec first = best.better_of(profile, @leader(profile), across)
  spec winner = best.better_of(profile, first, node.middle(profile))

  // Without these steps the proof takes a long search, which every importer would have to repeat.
  prove if is_next {
    @top <= profile.depth(@reached + 1) and @reached < node.start <= node.end <= node.run.to
  }

  @offer(@trough, End.stored(points, node.peak))

  // The best so far, or the one from the trough to the node's peak.
  prove if is_next { @leads_with(first, profile) and @end <= node.run.to }
  @offer(End.stored(points, node.start), End.stored(points, node.end))

  // That, or the node's best middle.
  prove if is_next { @leads_with(winner, profile) and @end <= node.run.to }
  @trough.lower_to(End.stored(points, node.trough))
  @reached = proof_only(node.run.to)
}

// What's true of all that a walk has passed together with the next node.
proof fn node_follows<P: Point>(walker: Walk<P>, points: [P], node: Node) {
  spec profile = profile_of(points)

  require walker.is_safe(points), walker.is_right(points)
  require node.is_right(profile), node.run.from == walker.reached + 1

  spec (upper, lower) = (walker.seen(profile), node.depths(profile))
  spec (a, b) = (walker.trough.depth(), profile.depth(node.trough))
  spec across = Interval { from: a, to: profile.depth(node.peak) }
  spec first = best.better_of(profile, walker.leader(profile), across)
  claim best.are_neighbors(profile, upper, lower)
  claim is_best(profile, both(upper, lower), best.better_of(profile, first, node.middle(profile)))
  claim is_trough(
    profile,
    both(upper, lower),
    if profile.height(a) >= profile.height(b) { b } else { a },
  )

  best.one_step_makes_neighbors(profile, walker.reached, upper, lower)
  best.troughs_combine(profile, upper, lower, a, b)
  best.bests_combine(profile, upper, lower, walker.leader(profile), across, node.middle(profile))
}

// The same, for one more depth in the next step.
proof fn depth_follows<P: Point>(walker: Walk<P>, points: [P], depth: Int) {
  spec profile = profile_of(points)

  require walker.is_safe(points), walker.is_right(points), walker.reached + 1 < points.size
  require walker.seen(profile).to < depth <= profile.depth(walker.reached + 1)

  spec (upper, lower) = (walker.seen(profile), spot(depth))
  spec a = walker.trough.depth()
  spec across = Interval { from: a, to: depth }
  claim best.are_neighbors(profile, upper, lower)
  claim is_best(
    profile,
    both(upper, lower),
    best.better_of(profile, walker.leader(profile), across),
  )
  claim is_trough(
    profile,
    both(upper, lower),
    if profile.height(a) >= profile.height(depth) { depth } else { a },
  )

  best.one_step_makes_neighbors(profile, walker.reached, upper, lower)
  best.troughs_combine(profile, upper, lower, a, depth)
  best.bests_combine(profile, upper, lower, walker.leader(profile), across, lower)
  prove not best.is_better(profile, spot(walker.top), walker.leader(profile))
}

// Whether walking over the node's points would find a better stretch.
internal inline fn Walk.would_gain(self, points: [P], node: Node) -> Bool {
  spec profile = profile_of(points)
  proved require @is_safe(points) and @is_right(points)
  proved require node.is_right(profile) and node.run.from == @reached + 1
  claim result
    or is_best(profile, Interval { from: @top, to: node.depths(profile).to }, @leader(profile))

  proof node_follows(self, points, node)
  points[node.peak].gain_from(@trough.point).beats(@gain)
    | points[node.end].gain_from(points[node.start]).beats(@gain)
}

// Walks on to the range's last point, and returns the best stretch unless none scores above 0.
internal inline fn Walk.finish(edit self, points: [P], range: Range<P>) -> Range<P>? {
  spec profile = profile_of(points)
  proved require @is_safe(points) and @is_right(points) and range.is_valid(points)
  proved require @top == range.first.depth() and @reached < range.last.position
  proved require @reached + 1 == range.last.position
    or is_best(profile, range.depths(), @leader(profile))
  claim is_found(result, range, points)

  spec winner = best.better_of(profile, @leader(profile), Interval {
    from: @trough.depth(),
    to: range.last.depth(),
  })

  proof if @reached + 1 == range.last.position { depth_follows(self, points, range.last.depth()) }
  prove is_best(profile, range.depths(), winner)
  prove not best.is_better(profile, spot(@top), winner)
  @offer(@trough, range.last)
  if @start == @end { return none }
  (top, bottom) = (points[@start], points[@end])
  Range {
    first: End {
      position: @start,
      point: if @start == range.first.position { range.first.point } else { top },
    },
    last: End {
      position: @end,
      point: if @end == range.last.position { range.last.point } else { bottom },
    },
  }
}

inline fn Walk.step(edit self, points: [P], position: Position) {
  proved require @is_safe(points) and @is_right(points) and @reached + 1 == position < points.size
  claim @is_safe(points) and @is_right(points) and @top == old @top and @reached == position

  next = End.stored(points, position)
  proof depth_follows(self, points, next.depth())
  @offer(@trough, next)
  @trough.lower_to(next)
  @reached = proof_only(position)
}

// Of two stretches with the same score and length, the shallower is offered first, and so it stays.
inline fn Walk.offer(edit self, first: End<P>, last: End<P>) {
  proved require point.can_subtract(last.point, first.point)

  gain = last.point.gain_from(first.point)
  is_better = gain.beats(@gain)
  @start = if is_better { first.position } else { @start }
  @end = if is_better { last.position } else { @end }
  @gain = if is_better { gain } else { @gain }
}

// Returns the node for the points in start..end.
internal inline fn leaf<P: Point>(points: [P], start: Position, end: Size) -> Node {
  require start < end <= points.size

  spec profile = profile_of(points)
  proved require are_packed(points)
  claim result.is_right(profile) and result.run == Run { from: start, to: end - 1 }

  var peak = End.stored(points, start), walker = Walk.new(peak)
  for position in start + 1..end {
    invariant walker.is_safe(points) and walker.is_right(points)
    invariant walker.top == profile.depth(start) and walker.reached == position - 1
    invariant peak.is_stored(points) and is_peak(profile, walker.seen(profile), peak.depth())

    proof {
      spec depth = profile.depth(position)
      depth_follows(walker, points, depth)
      best.peaks_combine(profile, walker.seen(profile), spot(depth), peak.depth(), depth)
    }

    walker.step(points, position)
    peak.raise_to(End.stored(points, position))
  }

  walker.to_node(u32(peak.position), proof_only(Run { from: start, to: end - 1 }))
}

// Whether the node is right for the two runs together, if theirs are right and one follows the
// other.
internal spec fn Node.joins(self, upper: Node, lower: Node, profile: Profile) -> Bool {
  opaque
  @run == Run { from: upper.run.from, to: lower.run.to }
    and if upper.is_right(profile)
        and lower.is_right(profile)
        and upper.run.to + 1 == lower.run.from {
          @is_right(profile)
        } else {
          true
        }
}

// Returns the node for two runs of points, of which the upper ends just before the lower begins.
internal inline fn join<P: Point>(points: [P], upper: Node, lower: Node) -> Node {
  spec profile = profile_of(points)
  proved require are_packed(points)
    and upper.is_within(points.size)
    and lower.is_within(points.size)
  claim result.is_within(points.size) and result.joins(upper, lower, profile)

  var walker = Walk {
    trough: End.stored(points, upper.trough),
    start: upper.start,
    end: upper.end,
    gain: points[upper.end].gain_from(points[upper.start]),
    top: proof_only(points.get(upper.run.from)?.depth() else 0),
    reached: proof_only(upper.run.to),
  }

  proof if upper.is_right(profile)
      and lower.is_right(profile)
      and upper.run.to + 1 == lower.run.from {
    node_follows(walker, points, lower)
    spec (a, b) = (profile.depth(upper.peak), profile.depth(lower.peak))
    best.peaks_combine(profile, upper.depths(profile), lower.depths(profile), a, b)
  }

  walker.skip(points, lower)
  peak = if points[lower.peak].beats(points[upper.peak]) { lower.peak } else { upper.peak }
  walker.to_node(peak, proof_only(Run { from: upper.run.from, to: lower.run.to }))
}

inline fn Walk.to_node(self, peak: u32, take run: ProofOnly<Run>) -> Node {
  Node { peak, trough: u32(@trough.position), start: u32(@start), end: u32(@end), run }
}
