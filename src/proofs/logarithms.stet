// Facts about logarithms, for the bounds on the fast methods' calls.

import ../rules { log2 }

pub proof fn log2_grows(small: Int, large: Int) {
  require small <= large
  claim log2(small) <= log2(large)
  decreases max(large, 0)

  if small > 1 { log2_grows((small + 1) / 2, (large + 1) / 2) }
}

// Work that's shared between the two halves of a range goes on for one level less than the range's.
pub proof fn halves_share_work(size: Int, left: Int, right: Int, left_work: Int, right_work: Int) {
  require size >= 2, 2 * left <= size + 1, 2 * right <= size + 1, left_work >= 0, right_work >= 0
  claim log2(left) * left_work + log2(right) * right_work + left_work + right_work
    <= log2(size) * (left_work + right_work)
}
