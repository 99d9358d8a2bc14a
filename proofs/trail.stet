// Says how a hole's marks follow its samples.

import ../common/point { Mark }
import ../corestretch { max_grade }
import ../rules { Core, Interval }
import ./packing { is_in_reach }
import ./profile { Profile }

// The score of all the rock above a depth.
pub spec fn total_at(core: Core, depth: Int) -> Int { core.score(Interval { from: 0, to: depth }) }

// Whether the unit of rock just below this depth is above the cutoff.
pub spec fn is_rich(core: Core, depth: Int) -> Bool {
  opaque
  total_at(core, depth + 1) > total_at(core, depth)
}

pub spec fn is_barren(core: Core, from: Int, to: Int) -> Bool {
  every depth in from..to { not is_rich(core, depth) }
}

// Whether the step between two marks is one rich sample.
pub spec fn is_rich_step(core: Core, above: Mark, below: Mark) -> Bool {
  opaque
  any sample in core.samples {
    sample.from == above.depth
      and sample.to == below.depth
      and sample.grade > core.cutoff
      and below.total - above.total == (sample.to - sample.from) * (sample.grade - core.cutoff)
  }
}

// Whether there's only poor rock and missing core from the last of the marks to the next one. The
// total falls by the poor rock's score, or if any core is missing, to its lowest yet.
pub spec fn is_poor_step(core: Core, marks: [Mark], next: Mark) -> Bool {
  opaque
  last = marks.last() else return is_barren(core, 0, next.depth)
  last.depth <= next.depth
    and next.total <= last.total
    and is_barren(core, last.depth, next.depth)
    and if core.covers(Interval { from: last.depth, to: next.depth }) {
      next.total - last.total == total_at(core, next.depth) - total_at(core, last.depth)
    } else {
      every mark in marks { next.total <= mark.total }
    }
}

// Whether the marks are none, or end with a step up.
pub spec fn end_high(marks: [Mark]) -> Bool {
  marks.size == 0 or (marks.size > 1 and marks[marks.size - 2].total < marks[marks.size - 1].total)
}

pub spec fn can_follow(core: Core, marks: [Mark], next: Mark) -> Bool {
  opaque
  last = marks.last() else return is_poor_step(core, marks, next)
  last.depth < next.depth
    and if last.total < next.total {
      is_rich_step(core, last, next)
    } else {
      end_high(marks) and is_poor_step(core, marks, next)
    }
}

pub spec fn is_trail(core: Core, marks: [Mark]) -> Bool {
  opaque
  every i in 0..marks.size { can_follow(core, marks[..i], marks[i]) }
}

// Whether the profile follows the samples from the top of the hole to below its last rich rock.
pub spec fn traces(profile: Profile, core: Core) -> Bool {
  opaque
  is_trail(core, profile.marks) and end_high(profile.marks) and every depth: Int {
    if depth >= (profile.marks.last()?.depth else 0) { not is_rich(core, depth) }
  }
}

// Inside one sample, the total changes by that sample's grade less the cutoff at each unit.
pub proof fn total_in_sample(core: Core, i: Int, depth: Int) {
  require rules.are_sound(core.samples), 0 <= i < core.samples.size

  spec sample = core.samples[i]

  require sample.from <= depth <= sample.to

  claim total_at(core, depth) - total_at(core, sample.from)
    == (depth - sample.from) * (sample.grade - core.cutoff)
}

pub proof fn unit_in_sample(core: Core, i: Int, depth: Int) {
  require rules.are_sound(core.samples), 0 <= i < core.samples.size
  require core.samples[i].from <= depth < core.samples[i].to
  claim core.has_rock_at(depth)
  claim is_rich(core, depth) == (core.samples[i].grade > core.cutoff)

  total_in_sample(core, i, depth)
  total_in_sample(core, i, depth + 1)
}

pub proof fn unit_is_missing(core: Core, depth: Int) {
  require every sample in core.samples { sample.to <= depth or depth < sample.from }
  claim not core.has_rock_at(depth) and not is_rich(core, depth)
}

pub spec fn rise(core: Core, part: Interval) -> Int {
  total_at(core, part.to) - total_at(core, part.from)
}

pub proof fn rise_is_in_reach(core: Core, part: Interval) {
  require rules.are_sound(core.samples), 0 <= core.cutoff <= max_grade, 0 <= part.from <= part.to
  decreases part.length()
  claim is_in_reach(core, rise(core, part), part.length())

  if part.from == part.to { return }
  spec last = part.to - 1
  rise_is_in_reach(core, Interval { ..part, to: last })
  prove is_in_reach(core, total_at(core, last + 1) - total_at(core, last), 1) by {
    if core.samples.find_where(sample => sample.from <= last < sample.to) is some(index) {
      total_in_sample(core, index, last)
      total_in_sample(core, index, last + 1)
    }
  }
}
