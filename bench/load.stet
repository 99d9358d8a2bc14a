// Times the package on a whole deposit. Its argument is how many times to repeat the work.
//
// The checksum covers every field of every answer, so two builds that print the same one agree.

import corestretch { Hole, Stretch }
import random
import ./deposit { Drilled }

fn main() {
  rounds = if Env.args() is [text] {
    text.to_int() else panic("the rounds aren't a number")
  } else {
    4
  }

  var rng = random.new(1)
  var drilling = List.filled_by(5000, _ => deposit.assayed(edit rng))
  for _ in 0..20 { drilling.push(deposit.scanned(edit rng)) }

  var checksum = 0, building = 0s, asking = 0s, bytes = 0, most_bytes = 0
  for _ in 0..rounds {
    for cutoff in deposit.cutoffs {
      start = Clock.monotonic()
      holes = drilling.map(drilled => Hole.new(drilled.samples, cutoff))
      built = Clock.monotonic()
      for index, hole in holes { checksum = checksum *% 31 +% ask(hole, drilling[index]) }
      building += built - start
      asking += Clock.monotonic() - built
      held = holes.sum(hole => hole.byte_size())
      (bytes, most_bytes) = (bytes + held, max(most_bytes, held))
    }
  }

  Log.line("a round: building {building / rounds}, asking {asking / rounds}")
  average_bytes = bytes / (rounds * deposit.cutoffs.size)
  Log.line("a cutoff: {megabytes(average_bytes)} MB on average, {megabytes(most_bytes)} MB at most")
  Console.print("checksum {checksum}")
}

fn megabytes(bytes: Int) -> F64 { (F64(bytes) / 1e5).round() / 10.0 }

fn ask(hole: Hole, drilled: Drilled) -> Int {
  var checksum = 0
  for stretch in hole.best_few(drilled.top, drilled.bottom, 10) { add(edit checksum, stretch) }
  for from in drilled.top..drilled.bottom by 1000 {
    if hole.best(from, from + 1000) is some(stretch) { add(edit checksum, stretch) }
  }

  for (from, to) in drilled.ranges {
    if hole.best(from, to) is some(stretch) { add(edit checksum, stretch) }
    for stretch in hole.best_few(from, to, 5) { add(edit checksum, stretch) }
  }

  checksum
}

fn add(edit checksum: Int, stretch: Stretch) {
  Stretch { from, to, length, average_grade, score } = stretch
  checksum = checksum *% 31 +% (from + 3 * to) +% 5 *% length +% 9 *% average_grade +% score
}
