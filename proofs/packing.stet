// Packing, one sample at a time. tree/pack.stet is proved to give these marks, and they are proved
// here to follow the samples.

import ../common/point { Mark }
import ../corestretch { Sample, max_depth, max_grade }
import ../rules { Core }
import ./profile { Profile, is_even_climb }
import ./trail { can_follow, end_high, is_poor_step, is_rich_step, is_trail }

// Whether the first samples each have some length, and end before the next one begins.
pub spec fn are_in_order(samples: [Sample], count: Int) -> Bool {
  count <= samples.size and every i in 0..count { is_in_order_at(samples, i) }
}

pub spec fn is_in_order_at(samples: [Sample], i: Int) -> Bool {
  end_above(samples, i) <= top_of(samples, i) < end_above(samples, i + 1)
}

// These read the samples as if empty ones followed the last.
pub spec fn end_above(samples: [Sample], i: Int) -> Int {
  if i <= 0 or samples.size == 0 { 0 } else { samples[min(i, samples.size) - 1].to }
}

pub spec fn top_of(samples: [Sample], i: Int) -> Int {
  if 0 <= i < samples.size { samples[i].from } else { end_above(samples, i) }
}

pub spec fn score_of(core: Core, i: Int) -> Int {
  opaque
  sample = core.samples.get(i) else return 0
  (sample.to - sample.from) * (sample.grade - core.cutoff)
}

pub spec fn sum_above(core: Core, i: Int) -> Int {
  opaque
  if i <= 0 { 0 } else { sum_above(core, i - 1) + score_of(core, i - 1) }
}

pub spec data Packing { marks: [Mark], fallen: Int, lowest: Int }

// Whether there's anything to do at the top of this sample.
pub spec fn is_turn(core: Core, i: Int) -> Bool {
  opaque
  score_of(core, i) > 0
    or score_of(core, i - 1) > 0
    or top_of(core.samples, i) != end_above(core.samples, i)
}

// The packing once it has passed the tops of this many samples.
pub spec fn packing_after(core: Core, count: Int) -> Packing {
  opaque
  if count <= 0 { return Packing { marks: [], fallen: 0, lowest: 0 } }
  before = packing_after(core, count - 1)
  if is_turn(core, count - 1) { after_turn(core, count - 1, before) } else { before }
}

pub spec fn after_turn(core: Core, i: Int, before: Packing) -> Packing {
  total = sum_above(core, i) - before.fallen
  lowest = min(before.lowest, total)
  above = Mark { depth: end_above(core.samples, i), total }
  below = Mark { depth: top_of(core.samples, i), total: lowest }
  if above.depth == below.depth {
    return Packing { ..before, marks: before.marks + [above], lowest }
  }

  upper = if score_of(core, i - 1) > 0 { before.marks + [above] } else { before.marks }
  marks = if score_of(core, i) > 0 { upper + [below] } else { upper }
  Packing { marks, fallen: before.fallen + total - lowest, lowest }
}

// Where the total stands at the end of this many samples.
pub spec fn mark_after(core: Core, count: Int) -> Mark {
  Mark {
    depth: end_above(core.samples, count),
    total: sum_above(core, count) - packing_after(core, count).fallen,
  }
}

pub proof fn nothing_happens_between_turns(core: Core, from: Int, to: Int) {
  require 0 <= from <= to, every i in from..to { not is_turn(core, i) }
  decreases to - from
  claim packing_after(core, to) == packing_after(core, from)

  if from < to { nothing_happens_between_turns(core, from, to - 1) }
}

// A total falls by at most the cutoff for each unit of depth, and rises by at most max_grade less
// the cutoff. So any two are within max_score of each other.
pub spec fn is_in_reach(core: Core, total: Int, depth: Int) -> Bool {
  -core.cutoff * depth <= total <= (max_grade - core.cutoff) * depth
}

pub proof fn totals_stay_in_reach(core: Core, count: Int) {
  require 0 <= core.cutoff <= max_grade, 0 <= count
  require are_in_order(core.samples, min(count, core.samples.size))

  spec state = packing_after(core, count)
  spec depth = end_above(core.samples, count)
  claim is_in_reach(core, sum_above(core, count), depth)
  claim is_in_reach(core, mark_after(core, count).total, depth)
  claim is_in_reach(core, state.lowest, depth) and state.fallen >= 0

  if count > 0 {
    totals_stay_in_reach(core, count - 1)
    spec above = end_above(core.samples, count - 1)
    prove above <= top_of(core.samples, count - 1) <= depth
  }
}

pub proof fn totals_fit(core: Core, count: Int) {
  require 0 <= core.cutoff <= max_grade, 0 <= count
  require are_in_order(core.samples, min(count, core.samples.size))
  claim is_in_reach(core, sum_above(core, count), max_depth)
  claim is_in_reach(core, mark_after(core, count).total, max_depth)
  claim is_in_reach(core, packing_after(core, count).lowest, max_depth)

  totals_stay_in_reach(core, count)
}

pub proof fn ends_deepen(samples: [Sample], i: Int, j: Int) {
  require are_in_order(samples, samples.size), 0 <= i <= j
  decreases j - i
  claim end_above(samples, i) <= end_above(samples, j)
  claim top_of(samples, i) <= top_of(samples, j)

  if i < j { ends_deepen(samples, i, j - 1) }
}

pub proof fn ordered_samples_are_sound(core: Core) {
  require are_in_order(core.samples, core.samples.size)
  claim every j, lower in core.samples {
    every i in 0..j { core.samples[i].to <= lower.from }
  }

  claim rules.are_sound(core.samples)
}

// The marks so far are a trail, which the last sample will add to if it's rich. Otherwise a step
// down from them reaches that sample's end.
spec fn is_on_track(core: Core, marks: [Mark], next: Mark, is_rich: Bool) -> Bool {
  is_trail(core, marks)
    and if is_rich {
      marks.size > 0 and marks[marks.size - 1].total < next.total and can_follow(core, marks, next)
    } else {
      end_high(marks)
        and is_poor_step(core, marks, next)
        and (marks.size == 0 or marks[marks.size - 1].depth < next.depth)
    }
}

proof fn step_down_passes_poor_sample(core: Core, i: Int, marks: [Mark], above: Mark, below: Mark) {
  require rules.are_sound(core.samples), 0 <= i < core.samples.size, score_of(core, i) <= 0
  require above.depth == core.samples[i].from, below.depth == core.samples[i].to
  require below.total == above.total + score_of(core, i), is_poor_step(core, marks, above)
  claim is_poor_step(core, marks, below)

  trail.total_in_sample(core, i, below.depth)
  prove every depth in above.depth..below.depth {
    core.has_rock_at(depth) and not trail.is_rich(core, depth)
  } by {
    trail.unit_in_sample(core, i, depth)
  }
}

proof fn step_down_passes_gap(core: Core, i: Int, marks: [Mark], above: Mark, below: Mark) {
  require are_in_order(core.samples, core.samples.size), 0 <= i
  require above.depth == end_above(core.samples, i), below.depth == top_of(core.samples, i)
  require above.depth < below.depth, is_poor_step(core, marks, above)
  require every mark in marks { below.total <= mark.total }
  claim is_poor_step(core, marks, below)

  prove every j, sample in core.samples {
    sample.to <= above.depth or below.depth <= sample.from
  } by {
    if j < i { ends_deepen(core.samples, j + 1, i) } else { ends_deepen(core.samples, i, j) }
  }

  prove every depth in above.depth..below.depth { not trail.is_rich(core, depth) }

  trail.unit_is_missing(core, above.depth)
}

proof fn packing_stays_on_track(core: Core, count: Int) {
  require 0 <= core.cutoff <= max_grade
  require are_in_order(core.samples, core.samples.size), 0 <= count <= core.samples.size

  spec state = packing_after(core, count)
  claim every mark in state.marks { state.lowest <= mark.total }
  claim is_on_track(core, state.marks, mark_after(core, count), score_of(core, count - 1) > 0)

  if count == 0 { return }
  spec i = count - 1
  packing_stays_on_track(core, i)
  ordered_samples_are_sound(core)

  // First the end of the sample above, then any missing core, and then this sample.
  spec before = packing_after(core, i)
  spec above = mark_after(core, i)
  spec upper = if score_of(core, i - 1) > 0 { before.marks + [above] } else { before.marks }

  prove is_trail(core, upper) and end_high(upper) and is_poor_step(core, upper, above)
  prove state == if is_turn(core, i) { after_turn(core, i, before) } else { before }
  spec top = Mark { depth: core.samples[i].from, total: sum_above(core, i) - state.fallen }
  if above.depth < top.depth { step_down_passes_gap(core, i, upper, above, top) }

  spec below = mark_after(core, count)
  if score_of(core, i) <= 0 { step_down_passes_poor_sample(core, i, upper, top, below) }
}

// One empty sample past the last closes the trail.
pub spec fn packed(core: Core) -> Profile {
  Profile { marks: packing_after(core, core.samples.size + 1).marks }
}

pub proof fn packing_traces_samples(core: Core) {
  require 0 <= core.cutoff <= max_grade, are_in_order(core.samples, core.samples.size)
  claim trail.traces(packed(core), core)

  spec count = core.samples.size
  spec end = mark_after(core, count)
  packing_stays_on_track(core, count)

  prove every i, sample in core.samples { sample.to <= end.depth } by {
    ends_deepen(core.samples, i + 1, count)
  }

  prove every depth: Int {
    if depth >= end.depth { not trail.is_rich(core, depth) }
  } by {
    trail.unit_is_missing(core, depth)
  }
}

proof fn marks_stay_in_reach(core: Core, count: Int) {
  require 0 <= core.cutoff <= max_grade, 0 <= count, are_in_order(core.samples, core.samples.size)
  claim every mark in packing_after(core, count).marks {
    0 <= mark.depth <= max_depth and is_in_reach(core, mark.total, max_depth)
  }

  if count > 0 {
    marks_stay_in_reach(core, count - 1)
    totals_fit(core, count - 1)
  }
}

proof fn rich_step_climbs_evenly(core: Core, above: Mark, below: Mark) {
  require 0 <= core.cutoff, is_rich_step(core, above, below), above.depth < below.depth
  claim is_even_climb(above, below)
}

pub proof fn packing_is_valid(core: Core) {
  require 0 <= core.cutoff <= max_grade, are_in_order(core.samples, core.samples.size)
  claim packed(core).is_valid()

  spec marks = packed(core).marks
  packing_traces_samples(core)
  marks_stay_in_reach(core, core.samples.size + 1)
  prove is_trail(core, marks) and end_high(marks)
  prove every j in 0..marks.size {
    every i in 0..j { marks[i].depth < marks[j].depth }
  }

  prove every i in 0..marks.size { packed(core).has_good_step(i) } by {
    if i + 1 < marks.size {
      if packed(core).rises(i) { rich_step_climbs_evenly(core, marks[i], marks[i + 1]) }
    }
  }
}
