// The problem's own terms, which the claims are written in. None of this is built.

// Whether these bounds cut the first `length` items into exactly this many nonempty pieces.
pub spec fn is_partition(bounds: [Int], length: Int, pieces: Int) -> Bool {
  pieces >= 0
    and bounds.size == pieces + 1
    and bounds[0] == 0
    and bounds[pieces] == length
    and (every at in 0..pieces { 0 <= bounds[at] < bounds[at + 1] <= length })
}

// The sum of the costs of the pieces between these bounds.
pub spec fn total_of(bounds: [Int], cost: fn(Int, Int) -> Int) -> Int {
  if bounds.size < 2 { return 0 }
  last = bounds.size - 1
  total_of(bounds[..last], cost) + cost(bounds[last - 1], bounds[last])
}
