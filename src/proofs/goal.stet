// Why the cheapest partition by mirrored costs has the greatest total.

import ../allowed { Limits }
import ../rules { is_partition, total_of }
import ../sequence { max_length }

// Mirroring changes the total of any partition into this many pieces in the same way.
pub proof fn mirrored_total(
  bounds: [Int],
  length: Int,
  pieces: Int,
  limits: Limits,
  cost: fn(Int, Int) -> Int,
  mirrored: fn(Int, Int) -> Int,
) {
  require is_partition(bounds, length, pieces, limits), length <= max_length
  require every end in 0..=length {
    every begin in 0..end { mirrored(begin, end) == -1 - cost(begin, end) }
  }

  claim total_of(bounds, mirrored) == -pieces - total_of(bounds, cost)
  decreases pieces

  if pieces > 0 {
    mirrored_total(bounds[..pieces], bounds[pieces - 1], pieces - 1, limits, cost, mirrored)
  }
}
