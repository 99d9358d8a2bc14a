// How each of the package's trees is laid out in one list, with no links.
//
// With n leaves, node n + b is leaf b, and node i covers nodes 2i and 2i + 1. Node 0 is spare.
// Unless n is a power of two, a few nodes pair the deepest leaves with the shallowest. They mean
// nothing, and no search reads them.

// Returns the height of the largest node that begins at this leaf and doesn't pass the end.
pub inline fn tallest_from(leaf: Size, end_leaf: Size) -> Int {
  require leaf < end_leaf
  claim 0 <= result < 57
  claim leaf + (1 << result) <= end_leaf
  claim leaf == (leaf >> result) * (1 << result)

  // A smaller node would give the same answers, but a search would then take linear time.
  claim (leaf >> result) % 2 == 1 or leaf + 2 * (1 << result) > end_leaf

  min(u64(leaf).trailing_zeros(), u64(end_leaf - leaf).bit_width() - 1)
}
