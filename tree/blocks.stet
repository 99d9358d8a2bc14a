// A packed list of points down a hole, any of which can be read in constant time.
//
// Points are stored in blocks of 32. A point is kept as two differences, from its block's first
// depth and from its block's lowest total. Each takes as few bytes as that block needs:
//
//   bytes   8 of padding | depth total, depth total, … (32 times) | the next block | …
//
// A number is read by loading the eight bytes that end with it, and shifting the others out. The
// padding is there so that the first number can be read in that way too.

pub const block_size = 32
const padding = 8

// A point's place in the list. Depths rise and fit in 32 bits, so positions fit as well.
pub type Position = Int where 0 <= it < 1 << 32

// A number of bytes.
type Width = u8 where 1 <= it <= 8

type Header {
  lowest_total: Int,
  highest_total: Int,
  // Where the block's bytes begin. It counts in units of block_size bytes, to fit in 32 bits.
  start: u32,
  depth_width: Width,
  total_width: Width,
}

// The first depths are apart from the headers so that a search by depth touches less memory.
pub type Blocks {
  first_depths: List<u32>,
  headers: List<Header>,
  bytes: List<u8>,
  pub readonly size: Size,
}

// A first depth takes 4 bytes, and a Header takes 24.
pub fn Blocks.byte_size(self) -> Int { 4 * @first_depths.size + 24 * @headers.size + @bytes.size }

pub inline fn Blocks.depth(self, position: Position) -> Int {
  header = @headers[position / block_size]
  end = header.offset(position % block_size) + header.depth_width
  Int(@first_depths[position / block_size]) + read_before(@bytes, end, header.depth_width)
}

pub inline fn Blocks.total(self, position: Position) -> Int {
  header = @headers[position / block_size]
  end = header.offset(position % block_size + 1)
  header.lowest_total + read_before(@bytes, end, header.total_width)
}

// These return the extremes of the block that has this position. They don't read its bytes, which
// in a long hole saves a cache miss.
pub inline fn Blocks.lowest_near(self, position: Position) -> Int {
  @headers[position / block_size].lowest_total
}

pub inline fn Blocks.highest_near(self, position: Position) -> Int {
  @headers[position / block_size].highest_total
}

// Calls visit with the position and total of each point in start..end, which is within one block.
pub inline fn Blocks.each_total(self, start: Position, end: Int, visit: fn(Position, Int)) {
  require start <= end <= (start / block_size + 1) * block_size

  header = copy @headers[start / block_size]
  var at = header.offset(start % block_size)
  for position in start..end {
    at += header.point_width()
    visit(position, header.lowest_total + read_before(@bytes, at, header.total_width))
  }
}

// Returns the position of the last point that is no deeper than the depth.
pub fn Blocks.locate(self, depth: Int) -> Position {
  require @size > 0, depth >= @first_depths[0]

  block = @first_depths.partition_point(first => first <= depth) - 1
  var position = block * block_size, step = block_size / 2
  while step > 0 {
    position += step * Int(@depth(position + step) <= depth)
    step /= 2
  }

  // A short block is filled up with copies of its last point, which the search may have reached.
  min(position, @size - 1)
}

// Where the block's point of this index begins in the bytes.
inline fn Header.offset(self, index: Int) -> Int {
  padding + Int(@start) * block_size + index * @point_width()
}

inline fn Header.point_width(self) -> Int { Int(@depth_width) + @total_width }

inline fn read_before(bytes: [u8], end: Int, width: Width) -> Int {
  Int(bytes.load_le64(end - 8) >> (64 - 8 * Int(width)))
}

// Builds Blocks from one point after another, and holds only one block unpacked.
pub type Packer { blocks: Blocks, depths: [u32; block_size], totals: [Int; block_size] }

pub fn Packer.new() -> Packer {
  blocks = Blocks { first_depths: [], headers: [], bytes: List.filled(padding, u8(0)), size: 0 }
  Packer { blocks, depths: [u32(0); block_size], totals: [0; block_size] }
}

// Each point has to be deeper than the last, and the difference of any two totals must fit an Int.
pub fn Packer.push(edit self, depth: u32, total: Int) {
  index = @blocks.size % block_size
  @depths[index] = depth
  @totals[index] = total
  @blocks.size += 1
  if index == block_size - 1 { @blocks.append(@depths, @totals) }
}

pub fn Packer.finish(take self) -> Blocks {
  used = @blocks.size % block_size
  if used > 0 {
    @depths[used..].fill(@depths[used - 1])
    @totals[used..].fill(@totals[used - 1])
    @blocks.append(@depths, @totals)
  }

  @blocks.first_depths.shrink_to_fit()
  @blocks.headers.shrink_to_fit()
  @blocks.bytes.shrink_to_fit()
  take @blocks
}

fn Blocks.append(edit self, depths: [u32; block_size], totals: [Int; block_size]) {
  var lowest_total = totals[0], highest_total = totals[0]
  for total in totals {
    lowest_total = min(lowest_total, total)
    highest_total = max(highest_total, total)
  }

  header = Header {
    lowest_total,
    highest_total,
    start: u32((@bytes.size - padding) / block_size),
    depth_width: width_for(depths[block_size - 1] - depths[0]),
    total_width: width_for(u64(highest_total - lowest_total)),
  }

  // Each store writes eight bytes, of which the next store overwrites those that were too many.
  @bytes.grow_to(header.offset(block_size) + 8, 0)
  for index in 0..block_size {
    at = header.offset(index)
    @bytes.store_le64(at, depths[index] - depths[0])
    @bytes.store_le64(at + header.depth_width, u64(totals[index] - lowest_total))
  }

  @bytes.truncate(header.offset(block_size))
  @first_depths.push(depths[0])
  @headers.push(header)
}

// Returns the fewest bytes that hold the number.
fn width_for(largest: u64) -> Width {
  claim largest < 1 << (8 * Int(result))
  claim result == 1 or largest >= 1 << (8 * (Int(result) - 1))

  u8(((largest | 1).bit_width() + 7) / 8)
}
