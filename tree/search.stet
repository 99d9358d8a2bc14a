// Builds a hole's tree and ranking, for either size of point, and chooses which answers a query.

import ../common/point { Point }
import ../corestretch { Depth, Grade, Sample, Stretch }
import ../proofs/mirror
import ../proofs/packing
import ../proofs/profile as profiles
import ../proofs/query { Query }
import ../rules { Core }
import ./by_ranking
import ./by_tree
import ./pack
import ./ranking { Ranking }
import ./shortlist { max_shortlist }
import ./tree { Tree }

// The Hole keeps the cutoff and passes it to each query. A copy here would make every Hole larger.
internal type Search<P: Point> { tree: Tree<P>, ranking: Ranking? }

internal spec fn Search.is_for(self, cutoff: Int) -> Bool {
  ranked = @ranking else return true
  ranking.are_ranked(ranked.entries, @tree.profile(), cutoff)
}

internal spec fn Search.query(self, cutoff: Int, top: Int, bottom: Int, count: Int) -> Query {
  @tree.query(cutoff, top, bottom, count)
}

internal spec fn Search.is_of(self, core: Core) -> Bool {
  rules.are_sound(core.samples) and @is_for(core.cutoff) and mirror.mirrors(@tree.profile(), core)
}

// Returns none if the samples aren't sound and in order, or P has no room for their points.
internal fn Search.of(samples: [Sample], cutoff: Grade) -> Search<P>? {
  claim if result is some(built) { built.is_of(Core { samples, cutoff }) }

  claim if point.fits_any_hole<P>() and packing.are_in_order(samples, samples.size) {
    result is not none
  }

  points = try pack.points_of<P>(samples, cutoff)
  proof mirror.trace_mirrors(profiles.profile_of(points), Core { samples, cutoff })
  Search { ranking: Ranking.of(points, cutoff), tree: Tree.new(points) }
}

internal fn Search.byte_size(self) -> Int { @tree.byte_size() + (@ranking?.byte_size() else 0) }

internal simd fn Search.best(self, cutoff: Grade, top: Depth, bottom: Depth) -> Stretch? {
  proved require @is_for(cutoff)
  claim @query(cutoff, top, bottom, 1).is_won_by(result)

  ranked = @ranking else return by_tree.find_best(@tree, cutoff, top, bottom)
  by_ranking.find_best(ranked, @tree, cutoff, top, bottom)
}

internal simd fn Search.best_few(
  self,
  cutoff: Grade,
  top: Depth,
  bottom: Depth,
  count: Size,
) -> List<Stretch> {
  proved require @is_for(cutoff)
  claim @query(cutoff, top, bottom, count).is_answered(result)

  var stretches = List<Stretch>()
  stretches.reserve_exact(min(count, max_shortlist))
  if @ranking is some(ranked) and 0 < count <= max_shortlist {
    by_ranking.add_best(ranked, @tree, cutoff, top, bottom, count, edit stretches)
  } else {
    by_tree.add_best(@tree, cutoff, top, bottom, count, edit stretches)
  }

  stretches
}
