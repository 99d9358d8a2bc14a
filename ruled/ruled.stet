// The way into this folder, which answers the queries of a hole that has rules.

import ../corestretch { Depth, Grade, Rules, Sample, Stretch, max_depth, max_grade }
import ../tree/report
import ./finder { Finder }
import ./pick { Pick }
import ./totals { Totals }

pub type Ruled {
  cutoff: Grade,
  finder: Finder,
  // The metal that the top cut takes away, which is what the samples above it score against it.
  excess: Totals,
}

// The samples have to be sound, and in order.
pub fn Ruled.new(take samples: List<Sample>, cutoff: Grade, rules: Rules) -> Ruled {
  // A rule that's left out becomes a limit that every stretch meets.
  (least, most_waste) = (max(rules.least_length, 1), rules.most_waste else max_depth)
  top_cut = rules.top_cut else max_grade

  excess = Totals.of(samples.filter(sample => sample.grade > top_cut), top_cut)
  for edit sample in samples { sample.grade = min(sample.grade, top_cut) }
  Ruled { cutoff, finder: Finder.new(samples, cutoff, least, most_waste), excess }
}

// A Ruled takes 160 bytes itself, in the box that a hole keeps it in.
pub fn Ruled.byte_size(self) -> Int { 160 + @finder.byte_size() + @excess.byte_size() }

pub fn Ruled.best(self, top: Depth, bottom: Depth) -> Stretch? {
  best = @finder.best(top, bottom)
  if best.score > 0 { @to_stretch(best) } else { none }
}

// A part of the range in which nothing has been reported yet, and its best stretch.
type Remainder { top: Depth, bottom: Depth, best: Pick }

pub fn Ruled.best_few(self, top: Depth, bottom: Depth, count: Size) -> List<Stretch> {
  var stretches = List<Stretch>(), remainders = Heap<Remainder>()
  @add_remainder(top, bottom, edit remainders)
  while stretches.size < count {
    first = remainders.pop(has_better) else break
    stretches.push(@to_stretch(first.best))
    if stretches.size == count { break }
    @add_remainder(first.top, first.best.from, edit remainders)
    @add_remainder(first.best.to, first.bottom, edit remainders)
  }

  stretches
}

fn Ruled.add_remainder(self, top: Depth, bottom: Depth, edit remainders: Heap<Remainder>) {
  best = @finder.best(top, bottom)
  if best.score > 0 { remainders.push(Remainder { top, bottom, best }, has_better) }
}

fn has_better(one: Remainder, other: Remainder) -> Bool { one.best.beats(other.best) }

pub fn Ruled.uncut_average(self, stretch: Stretch) -> Int {
  Stretch { from, to, .. } = stretch
  excess = @excess.score(from, to)
  if excess <= 0 { return stretch.average_grade }

  metal = @finder.lengths.totals.score(from, to) + @cutoff * (to - from) + excess
  report.average(metal, to - from, cutoff: 0)
}

fn Ruled.to_stretch(self, best: Pick) -> Stretch {
  average_grade = report.average(best.score, best.length(), @cutoff)
  Stretch { from: best.from, to: best.to, length: best.length(), average_grade, score: best.score }
}
