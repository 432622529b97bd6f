// Facts about partitions that several methods' proofs use.

import ../allowed { Limits }
import ../rules { has_no_partition, is_allowed, is_partition }

pub proof fn without_last_piece(bounds: [Int], length: Int, pieces: Int, limits: Limits) {
  require is_partition(bounds, length, pieces, limits), pieces >= 1
  claim pieces - 1 <= bounds[pieces - 1] < length
  claim is_partition(bounds[..pieces], bounds[pieces - 1], pieces - 1, limits)
}

pub proof fn sizes_add_up(bounds: [Int], length: Int, pieces: Int, limits: Limits) {
  require is_partition(bounds, length, pieces, limits)
  claim pieces * limits.shortest <= length <= pieces * limits.longest
  decreases pieces

  if pieces > 0 {
    sizes_add_up(bounds[..pieces], bounds[pieces - 1], pieces - 1, limits)
  }
}

pub proof fn only_fitting_pieces_partition(length: Int, pieces: Int, limits: Limits) {
  claim pieces * limits.shortest <= length <= pieces * limits.longest
    or has_no_partition(length, pieces, limits)

  prove every bounds: List<Int> {
    if is_partition(bounds, length, pieces, limits) {
      pieces * limits.shortest <= length <= pieces * limits.longest
    }
  } by {
    sizes_add_up(bounds, length, pieces, limits)
  }
}

// There's only one partition into as many pieces as there are items, and none into more.
pub proof fn single_items(bounds: [Int], length: Int, pieces: Int, limits: Limits) {
  require is_partition(bounds, length, pieces, limits)
  claim pieces <= length
  claim if pieces == length { bounds == range_list(0, length + 1) }
}

// A start of one partition and a later end of another make a partition.
pub proof fn joined_is_partition(
  one: [Int],
  last: Int,
  other: [Int],
  first: Int,
  length: Int,
  limits: Limits,
) {
  require is_partition(one, length, one.size - 1, limits),
    is_partition(other, length, other.size - 1, limits)
  require 0 <= last < one.size, 0 <= first < other.size, one[last] < other[first]
  require is_allowed(one[last], other[first], limits)
  claim is_partition(one[..last + 1] + other[first..], length, last + other.size - first, limits)
}
