// Why the search ends on a cheapest partition. Think of each partition as a point, with its number
// of pieces across and its total up.

part of penalty_search

// A penalty that favors a partition is a line through its point, with no point below it. The lines
// through `few` and `many` make a triangle with the chord between them, and any point below the
// chord is in there. Each round keeps a quarter of its area at most. Coordinates are whole numbers,
// so once the area is under a half, nothing is below the chord.
spec data Triangle { few: List<Int>, many: List<Int>, high: Penalty, low: Penalty }

// Whether `high` favors `few`, `low` favors `many`, and the area is at most 4^rounds / 4.
spec fn Triangle.fits(
  self,
  rounds: Int,
  length: Int,
  limits: Limits,
  cost: fn(Int, Int) -> Int,
) -> Bool {
  is_partition(@few, length, @few.size - 1, limits)
    and is_partition(@many, length, @many.size - 1, limits)
    and @few.size < @many.size
    and length <= max_length
    and @high.weight > 0
    and @low.weight > 0
    and @high.favors(@few, length, limits, cost)
    and @low.favors(@many, length, limits, cost)
    and 2 * @above_high(@many, cost) * @above_low(@few, cost) <= 4.power(rounds) * @angle()
}

// How far a point is above each of the two lines, times that penalty's weight.
spec fn Triangle.above_high(self, point: [Int], cost: fn(Int, Int) -> Int) -> Int {
  @high.score_of(point, cost) - @high.score_of(@few, cost)
}

spec fn Triangle.above_low(self, point: [Int], cost: fn(Int, Int) -> Int) -> Int {
  @low.score_of(point, cost) - @low.score_of(@many, cost)
}

// How far a point is below the chord, times the chord's weight.
spec fn Triangle.depth(self, penalty: Penalty, point: [Int], cost: fn(Int, Int) -> Int) -> Int {
  penalty.score_of(@few, cost) - penalty.score_of(point, cost)
}

// The difference between the two penalties, times both their weights.
spec fn Triangle.angle(self) -> Int { @high.amount * @low.weight - @low.amount * @high.weight }

spec fn Triangle.has_chord(self, penalty: Penalty, cost: fn(Int, Int) -> Int) -> Bool {
  penalty.weight == @many.size - @few.size
    and penalty.amount == total_of(@few, cost) - total_of(@many, cost)
}

// Whether nothing is below the chord.
spec fn Triangle.is_flat(
  self,
  penalty: Penalty,
  length: Int,
  limits: Limits,
  cost: fn(Int, Int) -> Int,
) -> Bool {
  penalty.favors(@few, length, limits, cost) and penalty.favors(@many, length, limits, cost)
}

// The corners that are left on each side of the point that a round has found.
spec fn Triangle.before(self, found: List<Int>, penalty: Penalty) -> Triangle {
  Triangle { ..self, many: found, low: penalty }
}

spec fn Triangle.after(self, found: List<Int>, penalty: Penalty) -> Triangle {
  Triangle { ..self, few: found, high: penalty }
}

const favoring_one_piece = Penalty { amount: 3 * max_cost, weight: 1 }
const favoring_fewest = Penalty { amount: max_penalty, weight: 1 }
const favoring_most = Penalty { amount: -max_penalty, weight: 1 }

spec fn first_triangle(few: List<Int>, many: List<Int>) -> Triangle {
  high = if few.size == 2 { favoring_one_piece } else { favoring_fewest }
  Triangle { few, many, high, low: favoring_most }
}

// These are the fewest and the most pieces that fit, and their layers have O(n) prefixes in all.
proof fn extremes_are_narrow(fewest: Int, pieces: Int, most: Int, length: Int, limits: Limits) {
  require 1 <= pieces <= length <= max_length, limits.are_valid(), limits.fit(length, pieces)
  require fewest == (length - 1) / limits.longest + 1, most == length / limits.shortest

  spec levels = log2(length) + 2

  claim 1 <= fewest <= pieces <= most <= length,
    limits.fit(length, fewest),
    limits.fit(length, most)
  claim (fewest - 1) * limits.longest < length < (most + 1) * limits.shortest
  claim if limits.longest >= length { fewest == 1 }
  claim fewest * widest_layer(fewest, length, limits) * levels <= 2 * length * levels
  claim most * widest_layer(most, length, limits) * levels <= length * levels
}

proof fn total_is_within(bounds: [Int], cost: fn(Int, Int) -> Int) {
  require bounds.size >= 1
  claim is_within(total_of(bounds, cost), (bounds.size - 1) * max_cost)
  decreases bounds.size

  if bounds.size >= 2 { total_is_within(bounds[..bounds.size - 1], cost) }
}

proof fn singles_are_cheapest(
  singles: [Int],
  length: Int,
  limits: Limits,
  cost: fn(Int, Int) -> Int,
) {
  require 1 <= length <= max_length, singles == range_list(0, length + 1)
  claim none_is_better(:least, total_of(singles, cost), length, length, limits, cost)

  prove every other: List<Int> {
    if is_partition(other, length, length, limits) { other == singles }
  }
}

proof fn first_triangle_fits(
  few: List<Int>,
  many: List<Int>,
  length: Int,
  limits: Limits,
  cost: fn(Int, Int) -> Int,
) {
  spec fewest = few.size - 1
  spec most = many.size - 1

  require 1 <= fewest < most <= length <= max_length, limits.are_valid()
  require (fewest - 1) * limits.longest < length < (most + 1) * limits.shortest
  require is_partition(few, length, fewest, limits), is_partition(many, length, most, limits)
  require none_is_better(:least, total_of(few, cost), length, fewest, limits, cost)
  require none_is_better(:least, total_of(many, cost), length, most, limits, cost)

  claim first_triangle(few, many).fits(max_rounds(fewest), length, limits, cost)

  triangle = first_triangle(few, many)
  total_is_within(few, cost)
  total_is_within(many, cost)

  // These penalties outweigh any difference between totals.
  prove every other: List<Int> {
    if is_partition(other, length, other.size - 1, limits) {
      triangle.above_high(other, cost) >= 0 and triangle.above_low(other, cost) >= 0
    }
  } by {
    sizes_add_up(other, length, other.size - 1, limits)
    prove fewest <= other.size - 1 <= most
  }

  // This is where the numbers of rounds come from, since 2 * 2^96 * 2^31 is 4^64, and 2 * 2^127 *
  // 2^31 is less than 4^80.
  height = if fewest == 1 { 1 << 96 } else { 1 << 127 }
  prove 0 <= triangle.above_high(many, cost) <= height
    and 0 <= triangle.above_low(few, cost) <= (1 << 31) * triangle.angle()
  prove 4.power(64) == 1 << 128 and 4.power(80) == 1 << 160
  prove 2 * triangle.above_high(many, cost) * triangle.above_low(few, cost)
    <= 2 * height * (1 << 31) * triangle.angle()
}

proof fn favored_is_cheapest(
  penalty: Penalty,
  bounds: [Int],
  length: Int,
  limits: Limits,
  cost: fn(Int, Int) -> Int,
) {
  require penalty.weight > 0, penalty.favors(bounds, length, limits, cost)
  claim none_is_better(:least, total_of(bounds, cost), length, bounds.size - 1, limits, cost)
}

// `favors` only speaks of lists that code could hold, which every partition is.
proof fn favored_scores_least(
  penalty: Penalty,
  bounds: [Int],
  other: List<Int>,
  length: Int,
  limits: Limits,
  cost: fn(Int, Int) -> Int,
) {
  require length <= max_length, penalty.favors(bounds, length, limits, cost)
  require is_partition(other, length, other.size - 1, limits)
  claim penalty.score_of(bounds, cost) <= penalty.score_of(other, cost)
}

// A point in the terms of a triangle. `x` and `y` are its heights above the two lines, and `full_x`
// and `full_y` are those of the chord's far ends.
spec data Place { depth: Int, x: Int, y: Int, full_x: Int, full_y: Int, angle: Int }

spec fn Triangle.place(self, penalty: Penalty, point: [Int], cost: fn(Int, Int) -> Int) -> Place {
  Place {
    depth: @depth(penalty, point, cost),
    x: @above_high(point, cost),
    y: @above_low(point, cost),
    full_x: @above_high(@many, cost),
    full_y: @above_low(@few, cost),
    angle: @angle(),
  }
}

// Whether it's a point that isn't below either line, and any depth that it has is inside the
// triangle.
spec fn Place.is_possible(self) -> Bool {
  min(@x, @y) >= 0
    and min(@full_x, @full_y) >= if @depth > 0 { 1 } else { 0 }
    and @depth * @angle + @y * @full_x + @x * @full_y == @full_x * @full_y
}

proof fn place_is_possible(
  triangle: Triangle,
  rounds: Int,
  penalty: Penalty,
  point: List<Int>,
  length: Int,
  limits: Limits,
  cost: fn(Int, Int) -> Int,
) {
  require triangle.fits(rounds, length, limits, cost), triangle.has_chord(penalty, cost)
  require is_partition(point, length, point.size - 1, limits)
  claim triangle.place(penalty, point, cost).is_possible()
  claim if triangle.depth(penalty, point, cost) > 0 {
    triangle.few.size < point.size < triangle.many.size
  }

  Place { depth, x, y, full_x, full_y, .. } = triangle.place(penalty, point, cost)
  heights_add_up(triangle, penalty, point, cost)

  // Neither the point nor the chord's far end is below the first line.
  favored_scores_least(triangle.high, triangle.few, point, length, limits, cost)
  favored_scores_least(triangle.high, triangle.few, triangle.many, length, limits, cost)

  // The same goes for the other line, with the point and the chord's other end.
  favored_scores_least(triangle.low, triangle.many, point, length, limits, cost)
  favored_scores_least(triangle.low, triangle.many, triangle.few, length, limits, cost)

  if depth > 0 {
    factors_are_positive(
      depth,
      triangle.high.weight,
      x,
      penalty.weight,
      full_x,
      point.size - triangle.few.size,
    )
    factors_are_positive(
      depth,
      triangle.low.weight,
      y,
      penalty.weight,
      full_y,
      triangle.many.size - point.size,
    )
  }
}

proof fn heights_add_up(
  triangle: Triangle,
  penalty: Penalty,
  point: [Int],
  cost: fn(Int, Int) -> Int,
) {
  spec place = triangle.place(penalty, point, cost)

  require triangle.has_chord(penalty, cost)

  claim place.depth * triangle.high.weight + place.x * penalty.weight
    == place.full_x * (point.size - triangle.few.size)
  claim place.depth * triangle.low.weight + place.y * penalty.weight
    == place.full_y * (triangle.many.size - point.size)
  claim place.depth * place.angle + place.y * place.full_x + place.x * place.full_y
    == place.full_x * place.full_y
}

proof fn factors_are_positive(a: Int, b: Int, c: Int, d: Int, x: Int, y: Int) {
  require a > 0, b > 0, c >= 0, d >= 0, x >= 0, a * b + c * d == x * y
  claim x > 0 and y > 0
}

proof fn round_ends_or_shrinks(
  triangle: Triangle,
  rounds: Int,
  penalty: Penalty,
  found: List<Int>,
  length: Int,
  limits: Limits,
  cost: fn(Int, Int) -> Int,
) {
  require rounds > 0, triangle.fits(rounds, length, limits, cost), triangle.has_chord(penalty, cost)
  require is_partition(found, length, found.size - 1, limits),
    penalty.favors(found, length, limits, cost)
  claim if triangle.few.size < found.size < triangle.many.size {
    triangle.before(found, penalty).fits(rounds - 1, length, limits, cost)
      and triangle.after(found, penalty).fits(rounds - 1, length, limits, cost)
  } else {
    triangle.is_flat(penalty, length, limits, cost)
  }

  place = triangle.place(penalty, found, cost)
  place_is_possible(triangle, rounds, penalty, found, length, limits, cost)
  corners_are_measured(triangle, penalty, found, cost)
  favored_scores_least(penalty, found, triangle.few, length, limits, cost)
  corner_is_a_quarter(place, 4.power(rounds - 1))
  corner_is_a_quarter(
    Place { ..place, x: place.y, y: place.x, full_x: place.full_y, full_y: place.full_x },
    4.power(rounds - 1),
  )
}

proof fn corners_are_measured(
  triangle: Triangle,
  penalty: Penalty,
  found: List<Int>,
  cost: fn(Int, Int) -> Int,
) {
  spec place = triangle.place(penalty, found, cost)
  spec left = triangle.before(found, penalty)
  spec right = triangle.after(found, penalty)

  require triangle.has_chord(penalty, cost)

  claim penalty.score_of(triangle.few, cost) == penalty.score_of(triangle.many, cost)
  claim left.angle() == place.full_x and left.above_low(triangle.few, cost) == place.depth
  claim right.angle() == place.full_y and right.above_high(triangle.many, cost) == place.depth
}

proof fn corner_is_a_quarter(place: Place, room: Int) {
  require place.is_possible(), place.depth >= 0, room >= 0
  require 2 * place.full_x * place.full_y <= 4 * room * place.angle
  claim 2 * place.x * place.depth <= room * place.full_x

  Place { depth, x, full_x, full_y, angle, .. } = place
  if depth > 0 {
    mul_monotonic(depth * angle, full_y * (full_x - x), x)

    // It comes down to 4t(1 - t) <= 1.
    prove (full_x - 2 * x) * (full_x - 2 * x) >= 0
  }
}

proof fn no_room_is_flat(
  triangle: Triangle,
  penalty: Penalty,
  length: Int,
  limits: Limits,
  cost: fn(Int, Int) -> Int,
) {
  require triangle.has_chord(penalty, cost)
  claim if triangle.fits(0, length, limits, cost) {
    triangle.is_flat(penalty, length, limits, cost)
  }

  if triangle.fits(0, length, limits, cost) {
    prove every other: List<Int> {
      if is_partition(other, length, other.size - 1, limits) {
        triangle.depth(penalty, other, cost) <= 0
      }
    } by {
      if is_partition(other, length, other.size - 1, limits) {
        place_is_possible(triangle, 0, penalty, other, length, limits, cost)
        depth_needs_room(triangle.place(penalty, other, cost))
      }
    }
  }
}

proof fn depth_needs_room(place: Place) {
  require place.is_possible(), 2 * place.full_x * place.full_y <= place.angle
  claim place.depth <= 0
}

// Whether `spliced` leaves `many` in a piece that lies inside piece `at` of `few`, and goes on from
// the end of that one.
spec fn is_splice(spliced: [Int], few: [Int], many: [Int], at: Int) -> Bool {
  inner = at + spliced.size - few.size
  0 <= at < few.size - 1
    and 0 <= inner < many.size - 1
    and few[at] <= many[inner]
    and many[inner + 1] <= few[at + 1]
    and spliced == many[..inner + 1] + few[at + 1..]
}

proof fn splice_is_favored(
  penalty: Penalty,
  few: [Int],
  many: [Int],
  spliced: [Int],
  length: Int,
  limits: Limits,
  cost: fn(Int, Int) -> Int,
) {
  require length <= max_length, keeps_inequality(:least, length, limits, cost), penalty.weight > 0
  require is_partition(few, length, few.size - 1, limits), penalty.favors(few, length, limits, cost)
  require is_partition(many, length, many.size - 1, limits),
    penalty.favors(many, length, limits, cost)
  require any at in 0..few.size - 1 { is_splice(spliced, few, many, at) }
  claim penalty.favors(spliced, length, limits, cost)

  prove every at in 0..few.size - 1 {
    if is_splice(spliced, few, many, at) {
      penalty.score_of(spliced, cost) <= penalty.score_of(few, cost)
    }
  } by {
    inner = at + spliced.size - few.size
    leftovers = few[..at + 1] + many[inner + 1..]

    // The leftovers are a partition too, so they can't score less than `many`.
    joined_is_partition(few, at, many, inner + 1, length, limits)
    single_items(leftovers, length, leftovers.size - 1, limits)
    prove penalty.score_of(many, cost) <= penalty.score_of(leftovers, cost)
    crossing_over_saves(few, at, many, inner, length, limits, cost)
  }
}

proof fn crossing_over_saves(
  few: [Int],
  at: Int,
  many: [Int],
  inner: Int,
  length: Int,
  limits: Limits,
  cost: fn(Int, Int) -> Int,
) {
  require length <= max_length, keeps_inequality(:least, length, limits, cost)
  require 0 <= at < few.size - 1, 0 <= inner < many.size - 1
  require 0 <= few[at] <= many[inner] < many[inner + 1] <= few[at + 1] <= length
  require is_allowed(few[at], few[at + 1], limits), is_allowed(many[inner], many[inner + 1], limits)
  claim total_of(many[..inner + 1] + few[at + 1..], cost)
      + total_of(few[..at + 1] + many[inner + 1..], cost)
    <= total_of(few, cost) + total_of(many, cost)

  // Only one piece of each changes, and their four ends make a quadrangle.
  prove is_sound(:least, few[at], many[inner], many[inner + 1], few[at + 1], cost)
}
