// The problem's own terms, which the claims are written in. None of this is built.

import ./allowed { Limits }
import ./goal { Goal }

// Whether a stretch is neither too short nor too long to be a piece.
pub spec fn is_allowed(begin: Int, end: Int, limits: Limits) -> Bool {
  limits.shortest <= end - begin <= limits.longest
}

pub spec fn allows_every_stretch(length: Int, limits: Limits) -> Bool {
  limits.shortest == 1 and limits.longest >= length
}

// Whether these bounds cut the first `length` items into exactly this many allowed pieces.
pub spec fn is_partition(bounds: [Int], length: Int, pieces: Int, limits: Limits) -> Bool {
  pieces >= 0
    and bounds.size == pieces + 1
    and bounds[0] == 0
    and bounds[pieces] == length
    and (every at in 0..pieces { 0 <= bounds[at] < bounds[at + 1] <= length })
    and (every at in 0..pieces { is_allowed(bounds[at], bounds[at + 1], limits) })
}

pub spec fn has_no_partition(length: Int, pieces: Int, limits: Limits) -> Bool {
  every bounds: List<Int> { not is_partition(bounds, length, pieces, limits) }
}

// The sum of the costs of the pieces between these bounds.
pub spec fn total_of(bounds: [Int], cost: fn(Int, Int) -> Int) -> Int {
  if bounds.size < 2 { return 0 }
  last = bounds.size - 1
  total_of(bounds[..last], cost) + piece_cost(bounds[last - 1], bounds[last], cost)
}

// A proof's numbers can be any size, so this gives a value to positions that no sequence has.
spec fn piece_cost(begin: Int, end: Int, cost: fn(Int, Int) -> Int) -> Int {
  if 0 <= begin <= Int.max_value() and 0 <= end <= Int.max_value() { cost(begin, end) } else { 0 }
}

// Whether no partition of the first `length` items into this many pieces has a better total.
pub spec fn none_is_better(
  goal: Goal,
  total: Int,
  length: Int,
  pieces: Int,
  limits: Limits,
  cost: fn(Int, Int) -> Int,
) -> Bool {
  every other: List<Int> {
    if is_partition(other, length, pieces, limits) {
      match goal {
        :least => total <= total_of(other, cost)
        :greatest => total >= total_of(other, cost)
      }
    }
  }
}

// Whether two overlapping stretches total no more than their union and their intersection do, or no
// less if the goal is the greatest total.
pub spec fn is_sound(
  goal: Goal,
  a: Int,
  b: Int,
  c: Int,
  d: Int,
  cost: fn(Int, Int) -> Int,
) -> Bool {
  match goal {
    :least => cost(a, c) + cost(b, d) <= cost(a, d) + cost(b, c)
    :greatest => cost(a, c) + cost(b, d) >= cost(a, d) + cost(b, c)
  }
}

// Whether all four of a quadrangle's stretches are allowed.
pub spec fn is_allowed_quadrangle(a: Int, b: Int, c: Int, d: Int, limits: Limits) -> Bool {
  is_allowed(a, c, limits)
    and is_allowed(b, d, limits)
    and is_allowed(a, d, limits)
    and is_allowed(b, c, limits)
}

// The quadrangle inequality, for all of a sequence's allowed stretches.
pub spec fn keeps_inequality(
  goal: Goal,
  length: Int,
  limits: Limits,
  cost: fn(Int, Int) -> Int,
) -> Bool {
  every d in 0..=length {
    every c in 0..d {
      every b in 0..c {
        every a in 0..b {
          if is_allowed_quadrangle(a, b, c, d, limits) { is_sound(goal, a, b, c, d, cost) }
        }
      }
    }
  }
}

// The logarithm to base 2, rounded up, which the bounds on calls are written in.
pub spec fn log2(number: Int) -> Int {
  claim result >= 0
  decreases max(number, 0)

  if number <= 1 { 0 } else { 1 + log2((number + 1) / 2) }
}
