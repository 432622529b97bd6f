// Facts about partitions that several methods' proofs use.

import ../rules { is_partition, none_is_cheaper, total_of }
import ../sequence { max_length }

pub proof fn one_piece(length: Int, cost: fn(Int, Int) -> Int) {
  require 1 <= length <= max_length
  claim total_of([0, length], cost) == cost(0, length)
  claim none_is_cheaper(cost(0, length), length, 1, cost)
}

// No piece is empty, so the bounds rise by at least one each.
pub proof fn bounds_rise(bounds: [Int], length: Int, pieces: Int, low: Int, high: Int) {
  require is_partition(bounds, length, pieces), 0 <= low <= high <= pieces
  claim bounds[high] - bounds[low] >= high - low
  decreases high - low

  if low < high { bounds_rise(bounds, length, pieces, low, high - 1) }
}

pub proof fn without_last_piece(bounds: [Int], length: Int, pieces: Int) {
  require is_partition(bounds, length, pieces), pieces >= 1
  claim pieces - 1 <= bounds[pieces - 1] < length
  claim is_partition(bounds[..pieces], bounds[pieces - 1], pieces - 1)

  bounds_rise(bounds, length, pieces, 0, pieces - 1)
  prove every at in 0..pieces { bounds[at] <= bounds[pieces - 1] } by {
    bounds_rise(bounds, length, pieces, at, pieces - 1)
  }
}
