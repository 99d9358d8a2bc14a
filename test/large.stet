// Checks holes of millions of samples against a plain scan, with and without rules. The gold one is
// close to the deepest that a Depth allows. Also checks the size that a hole reports.

import bytes
import corestretch { DepthRange, Hole, Rules, Sample, Stretch, max_depth, max_grade }
import random
import ../bench/ground

fn main() {
  var rng = random.new(2)
  check(ground.gold(4_700_000, edit rng), edit rng)
  check(ground.ties(1_000_000, edit rng), edit rng)

  // This hole is small enough to be ranked, so the allocator rounds its lists up by more.
  check_size(Hole.new(ground.gold(5000, edit rng), ground.cutoff), spare_percent: 15)

  check_rules(ground.gold(4_700_000, edit rng), ground.rules, edit rng)
  check_rules(
    ground.ties(1_000_000, edit rng),
    Rules { least_length: 700, most_waste: 9 },
    edit rng,
  )

  check_most_memory()
}

// Each sample is deep, above the top cut, and a stretch by itself between two gaps in the core.
fn check_most_memory() {
  samples =
    List.filled_by(1_000_000, i => Sample { from: 1001 * i + 1, to: 1001 * (i + 1), grade: 9000 })
  strictest = Rules { least_length: 200, most_waste: 300, top_cut: 5000 }
  for (rules, expected) in [(Rules {}, 34), (strictest, 115)] {
    hole = Hole.with_rules(samples, ground.cutoff, rules)
    bytes_each = hole.byte_size() / samples.size
    if bytes_each != expected { panic("the hole takes {bytes_each} bytes a sample") }
    check_size(hole, spare_percent: 5)
  }
}

// Stet's own estimate includes the allocator's rounding, but not a list's spare capacity.
fn check_size(hole: Hole, spare_percent: Int) {
  estimate = bytes.memory_size(hole) else panic("a hole can be measured")
  if not (hole.byte_size() <= estimate <= hole.byte_size() * (100 + spare_percent) / 100) {
    panic("the hole reports {hole.byte_size()} bytes, but takes about {estimate}")
  }
}

fn check(samples: [Sample], edit rng: random.Rng) {
  hole = Hole.new(samples, ground.cutoff)
  if hole.byte_size() > 8 * samples.size { panic("the hole takes over 8 bytes a sample") }
  check_size(hole, spare_percent: 5)
  check_ranges(hole, samples, edit rng)
  check_uncut_averages(hole, samples)

  for _ in 0..50 {
    (from, to) = ground.any_range(samples, edit rng)
    found = hole.best(from, to) else panic("there's no stretch from {from} to {to}")
    if ground.scan(samples, from, to) != (found.from, found.to) {
      panic("the scan disagrees from {from} to {to}")
    }
  }

  check_list(hole.best_few(0, max_depth, samples.size), may_touch: false)
}

fn check_rules(samples: [Sample], rules: Rules, edit rng: random.Rng) {
  hole = Hole.with_rules(samples, ground.cutoff, rules)
  if hole.byte_size() > 24 * samples.size { panic("the hole takes over 24 bytes a sample") }
  check_size(hole, spare_percent: 5)
  check_ranges(hole, samples, edit rng)
  check_uncut_averages(hole, samples)

  for _ in 0..50 {
    (from, deeper) = ground.any_range(samples, edit rng)
    to = min(deeper, from + 2_000_000)
    if hole.best(from, to).map(found => (found.from, found.to))
        != scan_units(samples, rules, from, to) {
      panic("the scan disagrees under rules from {from} to {to}")
    }
  }

  check_list(hole.best_few(0, max_depth, samples.size), may_touch: true)
}

// Asks for every stretch of ranges that are apart, that overlap, and that reach far past the hole.
fn check_ranges(hole: Hole, samples: [Sample], edit rng: random.Rng) {
  for count in [5, 50_000] {
    var layers = ground.layers(0, samples[samples.size - 1].to, count)
    rng.shuffle(edit layers)
    var pool = layers.flat_map(layer => hole.best_few(layer.from, layer.to, samples.size))
    pool.sort_by(one => (-one.score, one.length, one.from))
    if hole.best_few_among(layers, samples.size) != pool { panic("{count} layers disagree") }
  }

  tangled = List.filled_by(50_000, _ => {
    (from, to) = ground.any_range(samples, edit rng)
    DepthRange { from, to: from + (to - from) / 1000 }
  })

  check_list(hole.best_few_among(tangled, samples.size), may_touch: true)

  middle = samples[samples.size / 2].from
  far = List.filled_by(50_000, i => {
    end = if i % 2 == 0 { Int.min_value() + i } else { Int.max_value() - i }
    DepthRange { from: middle, to: end }
  })

  halves = [DepthRange { from: 0, to: middle }, DepthRange { from: middle, to: max_depth }]
  if hole.best_few_among(far, samples.size) != hole.best_few_among(halves, samples.size) {
    panic("reaching past the hole changes the answer")
  }
}

// Checks every stretch of the hole against the samples that it's in.
fn check_uncut_averages(hole: Hole, samples: [Sample]) {
  for one in hole.best_few(Int.min_value(), Int.max_value(), samples.size) {
    start = samples.partition_point(sample => sample.to <= one.from)
    end = samples.partition_point(sample => sample.from < one.to)
    metal = samples[start..end].sum(sample => {
      (min(sample.to, one.to) - max(sample.from, one.from)) * sample.grade
    })

    if hole.uncut_average(one) != (2 * metal + one.length) / (2 * one.length) {
      panic("the uncut average from {one.from} to {one.to} is wrong")
    }
  }
}

// Stretches never overlap. In one range with no rules they can't even touch, since the two joined
// would score more. A limit on waste, or the end of a range, can keep them from being joined.
fn check_list(take stretches: List<Stretch>, may_touch: Bool) {
  if not stretches.map(stretch => -stretch.score).is_sorted() { panic("the best don't come first") }
  stretches.sort_by_int(stretch => stretch.from)
  for i in 1..stretches.size {
    (upper, lower) = (stretches[i - 1], stretches[i])
    if upper.to > lower.from { panic("stretches overlap at {lower.from}") }
    if upper.to == lower.from and not may_touch { panic("stretches meet at {lower.from}") }
  }
}

// Returns the ends of the best stretch, by going one unit of depth at a time.
fn scan_units(samples: [Sample], rules: Rules, from: Int, to: Int) -> (Int, Int)? {
  // `tops` has the depths where a stretch that ends here could best begin, lowest total first.
  var totals = List.filled(to - from + 1, 0), tops = Deque<Int>(), winner = (0, 0, 0)
  var earliest = from, reached = from, waste = 0
  for sample in samples[samples.partition_point(above => above.to <= from)..] {
    if sample.from >= to { break }
    if sample.from > reached { (earliest, waste) = (sample.from, 0) }
    reached = min(sample.to, to)
    grade = min(sample.grade, rules.top_cut else max_grade)
    for bottom in max(sample.from, from) + 1..=reached {
      totals[bottom - from] = totals[bottom - from - 1] + grade - ground.cutoff
      waste = if grade < ground.cutoff { waste + 1 } else { 0 }
      if rules.most_waste is some(most) and waste > most { earliest = bottom - most }

      latest = bottom - rules.least_length
      if latest < earliest { continue }
      while tops.last() is some(top) and totals[top - from] >= totals[latest - from] {
        _ = tops.pop_back()
      }

      tops.push_back(latest)
      while tops[0] < earliest { _ = tops.pop_front() }

      rank = (totals[tops[0] - from] - totals[bottom - from], bottom - tops[0], tops[0])
      if rank < winner { winner = rank }
    }
  }

  (loss, length, start) = winner
  if loss < 0 { (start, start + length) } else { none }
}
