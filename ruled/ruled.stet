// The way into this folder, which answers the queries of a hole that has rules.

import ../common/average
import ../corestretch { Depth, Grade, Rules, Sample, Stretch, max_depth, max_grade }
import ../picks/few { Picker, Scope }
import ../picks/pick { Pick }
import ../proofs/answers
import ../proofs/cutting
import ../proofs/mirror
import ../proofs/packing
import ../proofs/trail { rise }
import ../rules { Core, Interval, Source, are_sound, cut_to, depths_of, is_average }
import ./finder { Finder, Terms }
import ./totals { Totals }

pub type Ruled {
  cutoff: Grade,
  finder: Finder,
  // The metal that the top cut takes away, which is what the samples above it score against it.
  excess: Totals,
  pub readonly source: ProofOnly<Source>,
}
  claim @cutoff == @source.cutoff == @finder.terms.core.cutoff and are_sound(@source.samples)
  claim every part: Interval { agree_on(part, @source, @finder.terms, @excess.core) }

// Whether what's stored says the same of this part as the source does.
spec fn agree_on(part: Interval, source: Source, terms: Terms, excess: Core) -> Bool {
  opaque
  terms.allow(part) == source.allows(part)
    and if 0 <= part.from <= part.to {
      rise(excess, part) >= 0
        and source.cut().score(part) == rise(terms.core, part)
        and source.uncut().score(part) == rise(terms.core, part) + rise(excess, part)
    } else {
      true
    }
}

pub fn Ruled.new(
  take samples: List<Sample>,
  cutoff: Grade,
  rules: Rules,
  source: ProofOnly<Source>,
) -> Ruled {
  proved require packing.are_in_order(samples, samples.size)
    and is_permutation(samples, source.samples)
  proved require are_sound(source.samples) and source.cutoff == cutoff and source.rules == rules
  proved require cutoff <= (rules.top_cut else max_grade)

  // A rule that's left out becomes a limit that every stretch meets.
  (least, most_waste) = (max(rules.least_length, 1), rules.most_waste else max_depth)
  top_cut = rules.top_cut else max_grade

  spec sorted = samples
  proof cutting_keeps_the_order(sorted, top_cut)
  excess = Totals.of(samples.filter(sample => sample.grade > top_cut), top_cut)
  for edit sample in samples { sample.grade = min(sample.grade, top_cut) }
  finder = Finder.new(samples, cutoff, least, most_waste)
  prove every part: Interval { agree_on(part, source, finder.terms, excess.core) } by {
    terms_agree(part, source, finder.terms, sorted)
  }

  Ruled { cutoff, finder, excess, source }
}

// A Ruled takes 160 bytes itself, in the box that a hole keeps it in.
pub fn Ruled.byte_size(self) -> Int { 160 + @finder.byte_size() + @excess.byte_size() }

pub fn Ruled.best(self, top: Depth, bottom: Depth) -> Stretch? {
  spec range = Interval { from: top, to: bottom }
  claim if result is some(stretch) {
    @source.is_best(stretch, [range], [])
  } else {
    @source.offers_nothing([range], [])
  }

  best = @find(top, bottom)
  if best.score > 0 { few.to_stretch(best, @cutoff, @source) } else { none }
}

pub fn Ruled.best_few(self, top: Depth, bottom: Depth, count: Size) -> List<Stretch> {
  spec range = Interval { from: top, to: bottom }
  proved require top <= bottom
  claim answers.are_best_few(result, @source, range, count)

  stretches = few.best_few(self, @cutoff, top, bottom, count)
  proof list_is_complete(stretches, range, @source, count)
  stretches
}

Ruled is Picker {
  spec fn scope(self) -> Scope { Scope { source: @source, ranges: none } }

  inline fn find(self, top: Depth, bottom: Depth) -> Pick { @finder.best(top, bottom) }
}

pub fn Ruled.uncut_average(self, stretch: Stretch) -> Int {
  spec part = depths_of(stretch)
  proved require @source.allows(part) and @source.cut().agrees_with(stretch)
  claim is_average(result, @source.uncut().metal(part), part.length())

  proof answers.metal_follows_score(@source, part)
  prove agree_on(part, @source, @finder.terms, @excess.core)
  Stretch { from, to, .. } = stretch
  excess = @excess.score(from, to)
  if excess == 0 { return stretch.average_grade }

  proof {
    trail.rise_is_in_reach(@source.uncut(), part)
    mirror.score_is_a_difference(@source.uncut(), part)
  }

  average.of(stretch.score + excess, to - from, @cutoff)
}

proof fn cutting_keeps_the_order(samples: [Sample], top_cut: Grade) {
  require packing.are_in_order(samples, samples.size)

  spec excess = cutting.excess_of(samples, top_cut).samples
  claim packing.are_in_order(cut_to(samples, top_cut), samples.size)
  claim packing.are_in_order(excess, excess.size)

  prove every j, deeper in samples {
    every i in 0..j { samples[i].to <= deeper.from }
  }
}

proof fn terms_agree(part: Interval, source: Source, terms: Terms, sorted: [Sample]) {
  spec top_cut = source.rules.top_cut else max_grade
  spec excess = cutting.excess_of(sorted, top_cut)

  require cutting.is_cut_from(terms.core, sorted, source)
  require terms.least == max(source.rules.least_length, 1)
  require terms.most_waste == (source.rules.most_waste else max_depth)

  claim agree_on(part, source, terms, excess)

  cutting.waste_is_unchanged(terms.core, sorted, source, part, terms.most_waste)

  // The stored samples are in another order than the source's, which doesn't change a sum.
  cutting.score_is_unchanged(terms.core, sorted, source, part)
  cutting.allowed_parts_are_in_limits(source)
  if 0 <= part.from <= part.to {
    spec uncut = Core { samples: sorted, cutoff: source.cutoff }
    cutting.excess_is_what_was_cut(uncut, top_cut, part)
    mirror.score_is_a_difference(terms.core, part)
  }
}

// If the two could be joined, that would have outscored the earlier one.
proof fn touching_means_waste(
  earlier: Stretch,
  later: Stretch,
  taken: [Stretch],
  range: Interval,
  source: Source,
) {
  require source.is_best(earlier, [range], taken), source.offers(depths_of(later), [range], taken)
  require depths_of(earlier).is_apart(depths_of(later))
  require every stretch in taken { stretch.from < stretch.to }
  claim source.separates(later, earlier)

  mirror.score_is_a_difference(source.cut(), depths_of(later))
}

proof fn list_is_complete(stretches: [Stretch], range: Interval, source: Source, count: Int) {
  require few.are_best(stretches, range, Scope { source, ranges: none }), stretches.size <= count
  require stretches.size == count or source.offers_nothing([range], stretches)
  claim answers.are_best_few(stretches, source, range, count)

  prove every i, one in stretches {
    every j in 0..i { source.separates(one, stretches[j]) }
  } by {
    touching_means_waste(stretches[j], one, stretches[..j], range, source)
  }
}
