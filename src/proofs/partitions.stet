// Facts about partitions that several methods' proofs use.

import ../rules { is_partition, none_is_cheaper, piece_cost, total_of }
import ../sequence { max_length }

pub proof fn one_piece(length: Int, cost: fn(Int, Int) -> Int) {
  require 1 <= length <= max_length
  claim total_of([0, length], cost) == cost(0, length)
  claim none_is_cheaper(cost(0, length), length, 1, cost)
}

// No piece is empty, so the bounds rise by at least one each.
pub proof fn bounds_rise(bounds: [Int], length: Int, pieces: Int, low: Int, high: Int) {
  require is_partition(bounds, length, pieces), 0 <= low <= high <= pieces
  claim bounds[high] - bounds[low] >= high - low
  decreases high - low

  if low < high { bounds_rise(bounds, length, pieces, low, high - 1) }
}

pub proof fn without_last_piece(bounds: [Int], length: Int, pieces: Int) {
  require is_partition(bounds, length, pieces), pieces >= 1
  claim pieces - 1 <= bounds[pieces - 1] < length
  claim is_partition(bounds[..pieces], bounds[pieces - 1], pieces - 1)

  bounds_rise(bounds, length, pieces, 0, pieces - 1)
  prove every at in 0..pieces { bounds[at] <= bounds[pieces - 1] } by {
    bounds_rise(bounds, length, pieces, at, pieces - 1)
  }
}

// There's only one partition into as many pieces as there are items, and none into more.
pub proof fn single_items(bounds: [Int], length: Int, pieces: Int) {
  require is_partition(bounds, length, pieces)
  claim pieces <= length
  claim if pieces == length { bounds == range_list(0, length + 1) }

  prove every at in 0..pieces + 1 { at <= bounds[at] <= length - pieces + at } by {
    bounds_rise(bounds, length, pieces, 0, at)
    bounds_rise(bounds, length, pieces, at, pieces)
  }
}

pub proof fn total_of_joined(front: [Int], back: [Int], cost: fn(Int, Int) -> Int) {
  require front.size > 0, back.size > 0
  claim total_of(front + back, cost)
    == total_of(front, cost)
      + piece_cost(front[front.size - 1], back[0], cost)
      + total_of(back, cost)
  decreases back.size

  shorter = back[..back.size - 1]
  prove (front + back)[..front.size + shorter.size] == front + shorter
  if shorter.size > 0 { total_of_joined(front, shorter, cost) }
}

// A start of one partition and a later end of another make a partition.
pub proof fn joined_is_partition(one: [Int], last: Int, other: [Int], first: Int, length: Int) {
  require is_partition(one, length, one.size - 1), is_partition(other, length, other.size - 1)
  require 0 <= last < one.size, 0 <= first < other.size, one[last] < other[first]
  claim is_partition(one[..last + 1] + other[first..], length, last + other.size - first)
}
