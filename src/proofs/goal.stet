// Why the cheapest partition by mirrored costs has the greatest total.

import ../allowed { Limits }
import ../rules { is_partition, none_is_better, total_of }
import ../sequence { max_length }

// Mirroring turns the order of the totals round.
pub proof fn mirrored_least_is_greatest(
  bounds: [Int],
  length: Int,
  pieces: Int,
  limits: Limits,
  cost: fn(Int, Int) -> Int,
  mirrored: fn(Int, Int) -> Int,
) {
  require is_partition(bounds, length, pieces, limits), length <= max_length
  require is_mirror_image(mirrored, cost, length)
  require none_is_better(:least, total_of(bounds, mirrored), length, pieces, limits, mirrored)
  claim none_is_better(:greatest, total_of(bounds, cost), length, pieces, limits, cost)

  mirrored_total(bounds, length, pieces, limits, cost, mirrored)

  // Every other partition's total is mirrored in the same way, so the least becomes the greatest.
  prove every other: List<Int> {
    if is_partition(other, length, pieces, limits) {
      total_of(other, mirrored) == -pieces - total_of(other, cost)
    }
  } by {
    mirrored_total(other, length, pieces, limits, cost, mirrored)
  }
}

spec fn is_mirror_image(
  mirrored: fn(Int, Int) -> Int,
  cost: fn(Int, Int) -> Int,
  length: Int,
) -> Bool {
  every end in 0..=length {
    every begin in 0..end { mirrored(begin, end) == -1 - cost(begin, end) }
  }
}

// Mirroring changes the total of any partition into this many pieces in the same way.
proof fn mirrored_total(
  bounds: [Int],
  length: Int,
  pieces: Int,
  limits: Limits,
  cost: fn(Int, Int) -> Int,
  mirrored: fn(Int, Int) -> Int,
) {
  require is_partition(bounds, length, pieces, limits), length <= max_length
  require is_mirror_image(mirrored, cost, length)
  claim total_of(bounds, mirrored) == -pieces - total_of(bounds, cost)
  decreases pieces

  if pieces > 0 {
    mirrored_total(bounds[..pieces], bounds[pieces - 1], pieces - 1, limits, cost, mirrored)
  }
}
