import random
import ../corestretch { Sample }

fn best_of_every_pair(totals: [Int], least: Int, top: Int, bottom: Int) -> Pick {
  var winner = (0, 0, 0)
  for from in top..bottom {
    for to in from + least..=bottom {
      rank = (totals[from] - totals[to], to - from, from)
      if rank < winner { winner = rank }
    }
  }

  (loss, length, start) = winner
  Pick { from: u32(start), to: u32(start + length), score: -loss }
}

test "the tree agrees with trying every pair of depths" (seed: u32) {
  var rng = random.new(seed), samples = List<Sample>(), depth = 0
  for _ in 0..rng.below(150) {
    to = depth + 1 + rng.below(4)
    samples.push(Sample { from: depth, to, grade: rng.below(5) })
    depth = to
  }

  lengths = Lengths.new(Totals.of(samples, 2), 1 + rng.below(1 << rng.below(8)))
  running = List.filled_by(depth + 3, at => lengths.totals.at(at))
  for _ in 0..10 {
    bottom = rng.below(running.size)
    top = rng.below(bottom + 1)
    expect lengths.best(top, bottom) == best_of_every_pair(running, lengths.least, top, bottom)
  }
}

test "a block is short at both ends of the window, where a long sample meets many short ones" {
  short = List.filled_by(900, i => Sample { from: 1000 + i, to: 1001 + i, grade: i % 3 })
  least = each(1, 500, 1000)
  running = Totals.of([Sample { from: 0, to: 1000, grade: 2 }] + short, 1)
  edges = edges_of(running, least)
  for i in 1..edges.size {
    for end in [0, least] {
      passed = running.position_of(end + edges[i]) - running.position_of(end + edges[i - 1])
      expect passed <= block_size
    }
  }
}
