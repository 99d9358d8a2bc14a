// What the worked examples share. They write samples, ranges and stretches as rows of numbers.

import ../corestretch { DepthRange, Hole, Rules, Sample, Stretch }

// A sample's two depths and its grade.
pub type Row = (Int, Int, Int)

// A stretch's two depths, its average and its score.
pub type Figures = (Int, Int, Int, Int)

pub const vein: List<Row> = [(300, 400, 2000), (400, 600, 9000), (600, 700, 1000)]

pub fn samples_of(rows: [Row]) -> List<Sample> {
  rows.map(((from, to, grade)) => Sample { from, to, grade })
}

pub fn hole_of(rows: [Row], rules: Rules = Rules {}, cutoff: Int = 500) -> Hole {
  Hole.with_rules(samples_of(rows), cutoff, rules)
}

pub fn ranges_of(depths: [(Int, Int)]) -> List<DepthRange> {
  depths.map(((from, to)) => DepthRange { from, to })
}

// Returns the figures of a range's best few, which all three queries have to agree on.
pub fn report(hole: Hole, from: Int = 0, to: Int = 5000, count: Size = 5) -> List<Figures> {
  stretches = hole.best_few(from, to, count)
  expect hole.best(from, to) == stretches.first()
  expect hole.best_few_among([DepthRange { from, to }], count) == stretches
  figures_of(stretches)
}

pub fn report_among(hole: Hole, depths: [(Int, Int)], count: Size = 5) -> List<Figures> {
  figures_of(hole.best_few_among(ranges_of(depths), count))
}

// Returns the uncut averages of a range's best five.
pub fn uncut_averages(hole: Hole, from: Int = 0, to: Int = 5000) -> List<Int?> {
  hole.best_few(from, to, 5).map(one => hole.uncut_average(one))
}

fn figures_of(stretches: [Stretch]) -> List<Figures> {
  stretches.map(one => (one.from, one.to, one.average_grade, one.score))
}
