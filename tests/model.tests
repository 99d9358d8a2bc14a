import ../corestretch { Hole, Sample }
import ./plain

// With so few lengths and grades, ties are common.
type Small = Int where 0 <= it <= 4
type Piece = sample(Small, Small) | missing(Small)
type Pieces = List<Piece> where it.size <= 8

fn samples_of(pieces: [Piece]) -> List<Sample> {
  var samples = List<Sample>(), depth = 0
  for piece in pieces {
    match piece {
      :sample(extra, grade) => {
        samples.push(Sample { from: depth, to: depth + 1 + extra, grade })
        depth += 1 + extra
      }
      :missing(extra) => depth += 1 + extra
    }
  }

  samples
}

test "every range of a short hole agrees with the plain version" (pieces: Pieces, cutoff: Small) {
  samples = samples_of(pieces)
  hole = Hole.new(samples, cutoff)
  grades = plain.unit_grades(samples)
  for from in 0..=grades.size {
    for to in from..=grades.size + 1 {
      expect hole.best(from, to) == plain.best(grades, cutoff, from, to)
    }
  }
}

test "samples are refused exactly when one has no length or two overlap" (
  rows: List<(Small, Small)>,
) {
  samples = rows.map(((from, to)) => Sample { from, to, grade: 1 })
  is_sound = every i, one in samples {
    one.from < one.to
      and every other in samples[..i] { other.to <= one.from or one.to <= other.from }
  }

  if is_sound {
    expect Hole.new(samples, 0).best(0, 4) == plain.best(plain.unit_grades(samples), 0, 0, 4)
  } else {
    expect Hole.new(samples, 0) fails _
  }
}
