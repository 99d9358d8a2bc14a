// What the searches promise of the stretches that they return, in terms of the profile.

import ../corestretch { Stretch }
import ../rules { Interval, depths_of }
import ./best { is_better }
import ./profile { Profile }
import ./solid { is_maximal, is_solid }

// Whether the stretch has the length, the score and the average that its depths call for.
pub spec fn is_measured(stretch: Stretch, profile: Profile, cutoff: Int) -> Bool {
  stretch.length == stretch.to - stretch.from
    and stretch.score == profile.rise(depths_of(stretch))
    and rules.is_average(
      stretch.average_grade,
      stretch.score + cutoff * stretch.length,
      stretch.length,
    )
}

pub spec data Query { profile: Profile, cutoff: Int, range: Interval, count: Int }

pub spec fn Query.has_stretch(self, part: Interval) -> Bool { is_maximal(@profile, @range, part) }

pub spec fn Query.admits(self, stretch: Stretch) -> Bool {
  is_measured(stretch, @profile, @cutoff) and @has_stretch(depths_of(stretch))
}

// Whether these are some of the range's stretches, best first.
pub spec fn Query.is_shortlist(self, stretches: [Stretch]) -> Bool {
  stretches.size <= @count
    and (every stretch in stretches { @admits(stretch) })
    and every j, worse in stretches {
      every i in 0..j {
        is_better(@profile, depths_of(stretches[i]), depths_of(worse))
      }
    }
}

pub spec fn lists(stretches: [Stretch], part: Interval) -> Bool {
  any stretch in stretches { depths_of(stretch) == part }
}

pub spec fn Query.all_beat(self, stretches: [Stretch], part: Interval) -> Bool {
  every stretch in stretches { is_better(@profile, depths_of(stretch), part) }
}

// Whether the part is on the list, or the list is full of better ones.
pub spec fn Query.accounts_for(self, stretches: [Stretch], part: Interval) -> Bool {
  lists(stretches, part) or (stretches.size == @count and @all_beat(stretches, part))
}

pub spec fn Query.is_answered(self, stretches: [Stretch]) -> Bool {
  @is_shortlist(stretches) and every part: Interval {
    if @has_stretch(part) { @accounts_for(stretches, part) }
  }
}

// Whether the stretch is a solid part of the range.
pub spec fn Query.could_lead(self, stretch: Stretch) -> Bool {
  is_measured(stretch, @profile, @cutoff)
    and @range.contains(depths_of(stretch))
    and is_solid(@profile, depths_of(stretch))
}

// Whether the part is a solid one of the range, and there's no leader yet or it's a worse one.
pub spec fn Query.would_lead(self, part: Interval, leader: Stretch?) -> Bool {
  @range.contains(part)
    and is_solid(@profile, part)
    and not (leader is some(stretch) and not is_better(@profile, part, depths_of(stretch)))
}

pub spec fn Query.is_won_by(self, winner: Stretch?) -> Bool {
  not (winner is some(stretch) and not @could_lead(stretch))
    and every part: Interval { not @would_lead(part, winner) }
}
