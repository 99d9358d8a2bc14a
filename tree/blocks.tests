fn pack(points: [(u32, Int)]) -> Blocks {
  var packer = Packer.new()
  for (depth, total) in points { packer.push(depth, total) }
  packer.finish()
}

fn unpack(blocks: Blocks) -> List<(u32, Int)> {
  List.filled_by(blocks.size, position => (u32(blocks.depth(position)), blocks.total(position)))
}

test "the layout, worked by hand" {
  blocks = pack([(100, 5), (103, -2), (110, 300)])
  expect blocks.bytes[padding..padding + 9] == [0, 7, 0, 3, 0, 0, 10, 46, 1]
  expect blocks.byte_size() == 4 + 24 + padding + 32 * 3
}

test "points read back as they were pushed" (steps: List<(u16, i32)>) {
  var points = List<(u32, Int)>(), depth = u32(0)
  for (length, total) in steps {
    depth += u32(length) + 1
    points.push((depth, total))
  }

  expect unpack(pack(points)) == points
}

test "every width, at the edges of a block" {
  for size in [0, 1, 31, 32, 33, 64, 65] {
    for bits in 0..=62 {
      // The totals swing by one less than a power of two in the first block, and by it in others.
      points = List.filled_by(size, i => {
        swing = (1 << bits) - Int(i < block_size)
        (u32(i << (bits % 26)), i % 2 * swing - (1 << 61))
      })

      expect unpack(pack(points)) == points
    }
  }
}

test "a depth is located at the last point that is no deeper" {
  size = each(1, 2, 31, 32, 33, 100)
  blocks = pack(List.filled_by(size, i => (u32(10 + 3 * i), 0)))
  for depth in 10..400 {
    expect blocks.locate(depth) == min((depth - 10) / 3, size - 1)
  }
}

test "a block knows its extremes, and lists its totals" {
  blocks = pack(List.filled_by(40, i => (u32(i), 5 - i)))
  expect (blocks.lowest_near(7), blocks.highest_near(7)) == (-26, 5)
  expect (blocks.lowest_near(32), blocks.highest_near(32)) == (-34, -27)

  var seen = List<(Int, Int)>()
  blocks.each_total(33, 35, (position, total) => seen.push((position, total)))
  expect seen == [(33, -28), (34, -29)]
}
