import ../common/point { Narrow, Wide }
import ../tests/rows { Row, samples_of }

// Returns each point's depth and total. The cutoff is 10.
fn pack<P: Point>(rows: [Row]) -> List<(Int, Int)>? {
  (try points_of<P>(samples_of(rows), 10)).map(one => (one.depth(), one.total()))
}

test "the poor rock between two rich samples is one step" {
  rows = [(0, 1, 9), (1, 3, 15), (3, 4, 11), (4, 5, 10), (5, 7, 8), (7, 8, 30), (8, 9, 0)]
  expect pack<Narrow>(rows) == [(1, -1), (3, 9), (4, 10), (7, 6), (8, 26)]
  expect pack<Wide>(rows) == pack<Narrow>(rows)
}

test "across missing core the total falls to its lowest" {
  expect pack<Narrow>([(0, 1, 7), (1, 2, 30), (3, 4, 11)]) == [(1, -3), (2, 17), (3, -3), (4, -2)]
}

test "poor rock alone takes no points" { expect pack<Narrow>([(0, 1, 7), (2, 3, 10)]) == [] }

test "a depth or a total that's too great is never put in a narrow point" {
  expect pack<Narrow>([(0, (1 << 24) - 1, 11)]) == [(0, 0), ((1 << 24) - 1, (1 << 24) - 1)]
  expect pack<Narrow>([(0, 1 << 24, 11)]) is none
  expect pack<Narrow>([(0, 1 << 19, 9 + (1 << 19))]) is not none
  expect pack<Narrow>([(0, 1 << 19, 10 + (1 << 19))]) is none
}

fn rich_rows(count: Int) -> List<Row> { List.filled_by(count, i => (2 * i, 2 * i + 2, 11)) }

test "a hole keeps its last point wherever in a batch it ends" {
  for count in 1..=2 * batch_size + 1 {
    expect pack<Narrow>(rich_rows(count)) == List.filled_by(count + 1, i => (2 * i, 2 * i))
  }
}

test "missing core, an overlap or an empty sample is seen anywhere in a batch" {
  for at in 1..=2 * batch_size {
    var rows = rich_rows(2 * batch_size + 1)
    rows[at].0 = 2 * at + 1
    points = pack<Narrow>(rows) else panic("the samples are in order")
    expect points[at..at + 3] == [(2 * at, 2 * at), (2 * at + 1, 0), (2 * at + 2, 1)]

    rows[at].0 = 2 * at - 1
    expect pack<Narrow>(rows) is none
    rows[at].0 = 2 * at + 2
    expect pack<Narrow>(rows) is none
  }
}

test "samples that overlap are refused before their scores could overflow" {
  expect pack<Wide>(List.filled(9, (0, corestretch.max_depth, corestretch.max_grade))) is none
}
