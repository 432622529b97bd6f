// Why the search ends on a cheapest partition. Think of each partition as a point, with its number
// of pieces across and its total up.

part of penalty_search

// Whether the point (x, y) is on or below the chord from (x0, y0) to (x1, y1).
spec fn is_under(x: Int, y: Int, x0: Int, y0: Int, x1: Int, y1: Int) -> Bool {
  (x1 - x0) * y <= (x1 - x) * y0 + (x - x0) * y1
}

spec fn is_under_chord(
  bounds: [Int],
  left: [Int],
  right: [Int],
  cost: fn(Int, Int) -> Int,
) -> Bool {
  is_under(
    bounds.size,
    total_of(bounds, cost),
    left.size,
    total_of(left, cost),
    right.size,
    total_of(right, cost),
  )
}

spec fn surround(left: [Int], right: [Int], bounds: [Int], length: Int) -> Bool {
  is_partition(left, length, left.size - 1)
    and is_partition(right, length, right.size - 1)
    and left.size <= bounds.size <= right.size
}

// Whether a partition is on the lower convex hull of them all.
spec fn is_on_hull(bounds: [Int], length: Int, cost: fn(Int, Int) -> Int) -> Bool {
  every left: List<Int> {
    every right: List<Int> {
      if surround(left, right, bounds, length) { is_under_chord(bounds, left, right, cost) }
    }
  }
}

proof fn ends_of_hull(singles: [Int], length: Int, cost: fn(Int, Int) -> Int) {
  require 1 <= length <= max_length, singles == range_list(0, length + 1)
  claim is_on_hull([0, length], length, cost) and is_on_hull(singles, length, cost)
  claim none_is_cheaper(total_of(singles, cost), length, length, cost)

  prove every other: List<Int> {
    if is_partition(other, length, other.size - 1) {
      (other.size > 2 or other == [0, length]) and (other.size <= length or other == singles)
    }
  }
}

proof fn lowest_score_is_under(
  weight: Int,
  amount: Int,
  x: Int,
  y: Int,
  x0: Int,
  y0: Int,
  x1: Int,
  y1: Int,
) {
  spec own = weight * y + amount * (x - 1)
  spec left = weight * y0 + amount * (x0 - 1)
  spec right = weight * y1 + amount * (x1 - 1)

  require weight > 0, x0 <= x <= x1, own <= left, own <= right

  claim is_under(x, y, x0, y0, x1, y1)
}

proof fn favored_is_on_hull(
  penalty: Penalty,
  bounds: [Int],
  length: Int,
  cost: fn(Int, Int) -> Int,
) {
  require penalty.weight > 0, penalty.favors(bounds, length, cost)
  claim is_on_hull(bounds, length, cost)
  claim none_is_cheaper(total_of(bounds, cost), length, bounds.size - 1, cost)

  prove every left: List<Int> {
    every right: List<Int> {
      if surround(left, right, bounds, length) { is_under_chord(bounds, left, right, cost) }
    }
  } by {
    if surround(left, right, bounds, length) {
      lowest_score_is_under(
        penalty.weight,
        penalty.amount,
        bounds.size,
        total_of(bounds, cost),
        left.size,
        total_of(left, cost),
        right.size,
        total_of(right, cost),
      )
    }
  }
}

// Beyond two points of the hull, nothing is below their line. So if the least score is found there,
// they have it too.
proof fn chord_is_favored(
  penalty: Penalty,
  few: List<Int>,
  many: List<Int>,
  found: List<Int>,
  length: Int,
  cost: fn(Int, Int) -> Int,
) {
  require length <= max_length
  require is_partition(few, length, few.size - 1), is_on_hull(few, length, cost)
  require is_partition(many, length, many.size - 1), is_on_hull(many, length, cost)
  require is_partition(found, length, found.size - 1), penalty.favors(found, length, cost)
  require few.size < many.size, not few.size < found.size < many.size
  require penalty.weight == many.size - few.size
  require penalty.amount == total_of(few, cost) - total_of(many, cost)
  claim penalty.favors(few, length, cost) and penalty.favors(many, length, cost)

  single_items(many, length, many.size - 1)
  if found.size <= few.size {
    prove is_under_chord(few, found, many, cost)
  } else {
    prove is_under_chord(many, few, found, cost)
  }
}

// Whether `spliced` leaves `many` in a piece that lies inside piece `at` of `few`, and goes on from
// the end of that one.
spec fn is_splice(spliced: [Int], few: [Int], many: [Int], at: Int) -> Bool {
  inner = at + spliced.size - few.size
  0 <= at < few.size - 1
    and 0 <= inner < many.size - 1
    and few[at] <= many[inner]
    and many[inner + 1] <= few[at + 1]
    and spliced == many[..inner + 1] + few[at + 1..]
}

proof fn splice_is_favored(
  penalty: Penalty,
  few: [Int],
  many: [Int],
  spliced: [Int],
  length: Int,
  cost: fn(Int, Int) -> Int,
) {
  require length <= max_length, keeps_inequality(length, cost), penalty.weight > 0
  require is_partition(few, length, few.size - 1), penalty.favors(few, length, cost)
  require is_partition(many, length, many.size - 1), penalty.favors(many, length, cost)
  require any at in 0..few.size - 1 { is_splice(spliced, few, many, at) }
  claim penalty.favors(spliced, length, cost)

  prove every at in 0..few.size - 1 {
    if is_splice(spliced, few, many, at) {
      penalty.score_of(spliced, cost) <= penalty.score_of(few, cost)
    }
  } by {
    inner = at + spliced.size - few.size
    leftovers = few[..at + 1] + many[inner + 1..]

    // The leftovers are a partition too, so they can't score less than `many`.
    joined_is_partition(few, at, many, inner + 1, length)
    single_items(leftovers, length, leftovers.size - 1)
    prove penalty.score_of(many, cost) <= penalty.score_of(leftovers, cost)
    crossing_over_saves(few, at, many, inner, length, cost)
  }
}

proof fn crossing_over_saves(
  few: [Int],
  at: Int,
  many: [Int],
  inner: Int,
  length: Int,
  cost: fn(Int, Int) -> Int,
) {
  require length <= max_length, keeps_inequality(length, cost)
  require 0 <= at < few.size - 1, 0 <= inner < many.size - 1
  require 0 <= few[at] <= many[inner] < many[inner + 1] <= few[at + 1] <= length
  claim total_of(many[..inner + 1] + few[at + 1..], cost)
      + total_of(few[..at + 1] + many[inner + 1..], cost)
    <= total_of(few, cost) + total_of(many, cost)

  // Only one piece of each changes, and their four ends make a quadrangle.
  prove is_sound(few[at], many[inner], many[inner + 1], few[at + 1], cost)
}
