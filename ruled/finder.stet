// Finds the best stretch that has the least length and lies in one zone.
//
// Each zone's own best is worked out beforehand. So only a zone that an end of the range clips can
// need a search, and only if its own best is both clipped and better than all the rest.

import ../corestretch { Depth, Grade, Sample }
import ../picks/pick { Pick }
import ../picks/tournament { Tournament }
import ../proofs/packing
import ../proofs/trail { rise }
import ../rules { Core, Interval }
import ./lengths { Lengths, is_best_in }
import ./slide { Length, Window, fits }
import ./totals { Totals }
import ./zones { Zone, are_zones, is_clean, is_in_one_of, waste_never_scores, zones_of }

// The rules, in the form that this folder works with. The core's grades are already cut.
pub spec data Terms { core: Core, least: Int, most_waste: Int }

spec fn Terms.window(self) -> Window { Window { core: @core, length: @least } }

internal spec fn Terms.allow(self, part: Interval) -> Bool {
  0 <= part.from
    and part.length() >= @least
    and is_clean(@core, part, @most_waste)
    and rise(@core, part) > 0
}

// Whether the pick is nothing, or an allowed part of the range with its own score.
internal spec fn Terms.could_lead(self, best: Pick, range: Interval) -> Bool {
  part = best.depths()
  best == pick.nothing
    or (range.contains(part) and @allow(part) and best.score == rise(@core, part))
}

internal spec fn Terms.is_won_by(self, best: Pick, range: Interval) -> Bool {
  @could_lead(best, range) and every part: Interval {
    if range.contains(part) and @allow(part) { not best.loses_to(part, @core) }
  }
}

// Whether these are the bests of the zones, and each is a stretch.
spec fn Terms.are_bests(self, bests: [Pick], zones: [Zone]) -> Bool {
  bests.size == zones.size and every i, zone in zones {
    @allow(bests[i].depths()) and is_best_in(bests[i], zone.depths(), @window())
  }
}

// It keeps just the zones that have a stretch, and `bests` has each one's best.
internal type Finder {
  lengths: Lengths,
  zones: List<Zone>,
  bests: Tournament,
  pub readonly terms: ProofOnly<Terms>,
}
  claim @lengths.window() == @terms.window() and @terms.are_bests(@bests.picks, @zones)
  claim are_zones(@zones, @terms.core, @terms.most_waste)
  claim every part: Interval {
    if @terms.allow(part) { is_in_one_of(@zones, part) }
  }

internal fn Finder.new(
  samples: [Sample],
  cutoff: Grade,
  least: Length,
  most_waste: Depth,
) -> Finder {
  spec terms = Terms { core: Core { samples, cutoff }, least, most_waste }
  proved require packing.are_in_order(samples, samples.size)
  claim result.terms == terms

  lengths = Lengths.new(Totals.of(samples, cutoff), least)
  var zones = List<Zone>(), bests = List<Pick>()
  all = zones_of(samples, cutoff, most_waste)
  for index, zone in all {
    invariant terms.are_bests(bests, zones) and are_zones(zones, terms.core, most_waste)
    invariant every kept in zones {
      index > 0 and kept.from <= all[index - 1].from and kept.to <= all[index - 1].to
    }

    invariant every part: Interval {
      if terms.allow(part) and is_in_one_of(all[..index], part) { is_in_one_of(zones, part) }
    }

    best = lengths.best(zone.from, zone.to)
    if best.score > 0 {
      zones.push(zone)
      bests.push(best)
    }
  }

  prove every part: Interval {
    if terms.allow(part) { is_in_one_of(all, part) }
  } by {
    if terms.core.is_all_waste(part) { waste_never_scores(terms.core, part) }
  }

  zones.shrink_to_fit()
  Finder { lengths, zones, bests: Tournament.new(bests), terms: proof_only(terms) }
}

// A Zone takes 8 bytes.
internal fn Finder.byte_size(self) -> Int {
  @lengths.byte_size() + 8 * @zones.size + @bests.byte_size()
}

// Returns the best stretch between two depths, or else `pick.nothing`.
internal fn Finder.best(self, top: Depth, bottom: Depth) -> Pick {
  spec range = Interval { from: top, to: bottom }
  claim @terms.is_won_by(result, range)

  // The zones in start..end share rock with the range, and the inner ones are wholly in it.
  start = @zones.partition_point(zone => zone.to <= top)
  end = @zones.partition_point(zone => zone.from < bottom)
  var inner_start = start, inner_end = end
  while inner_start < end and @zones[inner_start].from < top { inner_start += 1 }
  while inner_start < inner_end and @zones[inner_end - 1].to > bottom { inner_end -= 1 }

  var winner = @bests.best(inner_start, inner_end)
  prove every i in inner_start..inner_end { range.contains(@zones[i].depths()) }

  for index in reverse start..inner_start {
    invariant @terms.could_lead(winner, range)
    invariant every i in index..inner_end { @is_beaten(i, winner, range) }

    winner = @challenge(winner, index, top, bottom)
  }

  for index in inner_end..end {
    // No zone above this one has anything better than the winner.
    invariant every i in start..index { @is_beaten(i, winner, range) }

    winner = @challenge(winner, index, top, bottom)
  }

  proof all_are_beaten(self, start, end, winner, range)
  winner
}

// Whether nothing that this zone has in the range is better than the leader.
spec fn Finder.is_beaten(self, index: Int, leader: Pick, range: Interval) -> Bool {
  opaque
  0 <= index < @zones.size and every part: Interval {
    if fits(part, @zones[index].depths().within(range), @terms.least) {
      not leader.loses_to(part, @terms.core)
    }
  }
}

// Returns the better of the leader, and the best that one zone has between two depths.
inline fn Finder.challenge(self, leader: Pick, index: Size, top: Depth, bottom: Depth) -> Pick {
  spec range = Interval { from: top, to: bottom }
  proved require index < @zones.size and @terms.could_lead(leader, range)
  claim @terms.could_lead(result, range) and @is_beaten(index, result, range)
  claim every i in 0..@zones.size {
    if @is_beaten(i, leader, range) { @is_beaten(i, result, range) }
  }

  prove every part: Interval {
    if @zones[index].depths().contains(part) { is_clean(@terms.core, part, @terms.most_waste) }
  }

  (zone, own) = (@zones[index], @bests.at(index))
  if not own.beats(leader) { return leader }
  if own.is_between(top, bottom) { return own }
  pick.better(leader, @lengths.best(max(top, zone.from), min(bottom, zone.to)))
}

proof fn all_are_beaten(finder: Finder, start: Int, end: Int, winner: Pick, range: Interval) {
  require finder.terms.could_lead(winner, range)
  require every i in start..end { finder.is_beaten(i, winner, range) }
  require every i, zone in finder.zones { start <= i < end or zone.depths().is_apart(range) }
  claim finder.terms.is_won_by(winner, range)
}
