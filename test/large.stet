// Checks holes of millions of samples against a plain scan. The gold one is close to the deepest
// that a Depth allows. Also checks the size that a hole reports.

import bytes
import corestretch { Hole, Sample, max_depth }
import random
import ../bench/ground

fn main() {
  var rng = random.new(2)
  check(ground.gold(4_700_000, edit rng), edit rng)
  check(ground.ties(1_000_000, edit rng), edit rng)

  // This hole is small enough to be ranked, so the allocator rounds its lists up by more.
  check_size(Hole.new(ground.gold(5000, edit rng), ground.cutoff), spare_percent: 15)
}

// Stet's own estimate includes the allocator's rounding, but not a list's spare capacity.
fn check_size(hole: Hole, spare_percent: Int) {
  estimate = bytes.memory_size(hole) else panic("a hole can be measured")
  if not (hole.byte_size() <= estimate <= hole.byte_size() * (100 + spare_percent) / 100) {
    panic("the hole reports {hole.byte_size()} bytes, but takes about {estimate}")
  }
}

fn check(samples: [Sample], edit rng: random.Rng) {
  hole = Hole.new(samples, ground.cutoff)
  if hole.byte_size() > 8 * samples.size { panic("the hole takes over 8 bytes a sample") }
  check_size(hole, spare_percent: 5)

  for _ in 0..50 {
    (from, to) = ground.any_range(samples, edit rng)
    found = hole.best(from, to) else panic("there's no stretch from {from} to {to}")
    if ground.scan(samples, from, to) != (found.from, found.to) {
      panic("the scan disagrees from {from} to {to}")
    }
  }

  var stretches = hole.best_few(0, max_depth, samples.size)
  if not stretches.map(stretch => -stretch.score).is_sorted() { panic("the best don't come first") }
  stretches.sort_by_int(stretch => stretch.from)
  for i in 1..stretches.size {
    if stretches[i - 1].to >= stretches[i].from { panic("stretches meet at {stretches[i].from}") }
  }
}
