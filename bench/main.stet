// Times the package beside a plain scan, on holes of several sizes.

import corestretch { Hole, Rules, Sample }
import random
import ./ground

fn main() {
  var rng = random.new(1)
  for count in [5, 2000, 100_000, 4_000_000] {
    report("gold", ground.gold(count, edit rng), edit rng)
  }

  report("ties", ground.ties(4_000_000, edit rng), edit rng)
  report("all rich", ground.all_rich(100_000, edit rng), edit rng)

  for count in [5, 2000, 100_000, 4_000_000] {
    report("gold, with rules", ground.gold(count, edit rng), edit rng, ground.rules)
  }

  // These are one zone each, so nearly every query needs a search.
  for count in [2000, 100_000, 4_000_000] {
    rules = Rules { ..ground.rules, least_length: 200 }
    report("ties, with rules", ground.ties(count, edit rng), edit rng, rules)
  }
}

fn report(name: Str, samples: [Sample], edit rng: random.Rng, rules: Rules = Rules {}) {
  hole = Hole.with_rules(samples, ground.cutoff, rules)
  bytes_each = (F64(hole.byte_size()) / F64(samples.size)).to_fixed(1)
  Console.print("{name}, {samples.size} samples: {bytes_each} bytes a sample")

  ranges = List.filled_by(200_000, _ => ground.any_range(samples, edit rng))
  time("build", ranges.first_items(20_000_000 / samples.size), (from, _) => {
    // The cutoff varies so that the compiler can't build just once.
    Hole.with_rules(samples, ground.cutoff + from % 2, rules).byte_size()
  })

  time("best", ranges, (from, to) => hole.best(from, to)?.from else 0)
  time("best 5", ranges, (from, to) => hole.best_few(from, to, 5).size)
  time("among", ranges, (from, to) => hole.best_few_among(ground.layers(from, to, 5), 5).size)
  if rules != Rules {} { return }
  time("scan", ranges.first_items(400_000_000 / samples.size), (from, to) => {
    ground.scan(samples, from, to)?.0 else 0
  })
}

// The answers are summed and printed so that the compiler can't drop the work.
fn time<E>(name: Str, ranges: [(Int, Int)], query: fn(Int, Int) -> Int fails E) {
  var checksum = 0
  start = Clock.monotonic()
  for (from, to) in ranges { checksum += query(from, to) }
  nanoseconds = (Clock.monotonic() - start).micros() * 1000 / ranges.size
  Console.print("  {name.pad_end(6)} {"{nanoseconds}".pad_start(9)} ns  (checksum {checksum})")
}
