// Looks for counterexamples to the quadrangle inequality, which says that for a < b < c < d,
//
//     cost(a, c) + cost(b, d) <= cost(a, d) + cost(b, c)
//
// It only concerns quadrangles whose four stretches are allowed. That's so if the one from b to c
// isn't too short, and the one from a to d isn't too long.

import random
import ./allowed { Limits }
import ./goal { Goal }
import ./rules { is_allowed_quadrangle, is_sound, keeps_inequality }
import ./sequence { Sequence, max_length }

// Four positions a < b < c < d for which cost(a, c) + cost(b, d) > cost(a, d) + cost(b, c). If the
// call asked for the greatest total, the left side is smaller instead.
pub data Violation { a: Int, b: Int, c: Int, d: Int }

pub spec fn Violation.is_real(
  self,
  goal: Goal,
  length: Int,
  limits: Limits,
  cost: fn(Int, Int) -> Int,
) -> Bool {
  0 <= @a < @b < @c < @d <= length
    and is_allowed_quadrangle(@a, @b, @c, @d, limits)
    and not is_sound(goal, @a, @b, @c, @d, cost)
}

// Returns a violation in the shortest prefix that has one. It asks about each allowed stretch once
// at most.
//
// Any quadrangle's inequality is a sum of those in which b = a + 1 and d = c + 1, so it's enough to
// test these.
pub fn search_all(edit sequence: Sequence, cost: fn(Int, Int) -> Int) -> Violation? {
  claim if result is some(found) {
    found.is_real(:least, sequence.length, sequence.limits, cost)
  }

  claim if result is none {
    keeps_inequality(:least, sequence.length, sequence.limits, cost)
  }

  claim sequence.has_counted_since(old sequence)

  // The costs of the allowed stretches that end at d - 1 and at d, in the order of where they
  // begin.
  var shorter = List<Int>(), longer = List<Int>()
  for d in sequence.limits.shortest..sequence.length + 1 {
    invariant shorter.size == sequence.last_begin(d - 1) + 1 - sequence.first_begin(d - 1)
    invariant every at, known in shorter { known == cost(sequence.first_begin(d - 1) + at, d - 1) }

    // No violation ends before d.
    invariant thin_ones_are_sound(d - 1, sequence.limits, cost)

    first = sequence.first_begin(d)
    last = sequence.last_begin(d)
    longer.clear()
    for begin in first..last + 1 { longer.push(sequence.ask(begin, d, cost)) }

    // `shorter` may have one more stretch at its start, which would be too long if it ended at d.
    overlap = shorter[first - sequence.first_begin(d - 1)..]
    for at in 1..overlap.size {
      if i128(overlap[at - 1]) + longer[at] > i128(longer[at - 1]) + overlap[at] {
        return Violation { a: first + at - 1, b: first + at, c: d - 1, d }
      }
    }

    swap(edit shorter, edit longer)
  }

  proof thin_ones_suffice(sequence.length, sequence.limits, cost)
  none
}

// Tests `count` random quadrangles, in four calls each, and returns the first violation.
pub fn search_sample(
  edit sequence: Sequence,
  count: Int,
  seed: u64,
  cost: fn(Int, Int) -> Int,
) -> Violation? {
  claim if result is some(found) {
    found.is_real(:least, sequence.length, sequence.limits, cost)
  }

  claim sequence.has_counted_since(old sequence)

  // The smallest quadrangle has a shortest stretch in the middle, and one item on each side of it.
  shortest = sequence.limits.shortest
  longest = sequence.longest()
  if longest - 2 < shortest { return none }

  var rng = random.new(seed)
  for index in 0..count {
    // A thin quadrangle shows a small fault that the slack in a thick one would hide. A thick one
    // covers many thin ones at once, and so shows a large fault that's rare.
    is_thin = index % 2 == 0
    var room = longest - 2 - shortest
    middle = shortest - 1 + draw_gap(edit rng, edit room)
    left = if is_thin { 1 } else { draw_gap(edit rng, edit room) }
    right = if is_thin { 1 } else { draw_gap(edit rng, edit room) }

    a = rng.below(room + sequence.length - longest + 1)
    b = a + left
    c = b + middle
    d = c + right
    crossing = i128(sequence.ask(a, c, cost)) + sequence.ask(b, d, cost)
    nested = i128(sequence.ask(a, d, cost)) + sequence.ask(b, c, cost)
    if crossing > nested { return Violation { a, b, c, d } }
  }

  none
}

// Returns 1 plus some of the room, and uses that up. Each order of magnitude is about as likely, so
// that short stretches are tested in a long sequence too.
fn draw_gap(edit rng: random.Rng, edit room: Int) -> Int {
  proved require 0 <= room <= max_length
  claim result >= 1 and room >= 0 and room + result == old room + 1

  bits = 64 - u64(room).leading_zeros()
  extra = rng.below(min(1 << rng.below(bits + 1), room + 1))
  room -= extra
  1 + extra
}

spec fn thin_ones_are_sound(length: Int, limits: Limits, cost: fn(Int, Int) -> Int) -> Bool {
  every d in 0..=length {
    every b in 1..d - 1 {
      if is_allowed_quadrangle(b - 1, b, d - 1, d, limits) {
        is_sound(:least, b - 1, b, d - 1, d, cost)
      }
    }
  }
}

proof fn thin_ones_suffice(length: Int, limits: Limits, cost: fn(Int, Int) -> Int) {
  require length <= max_length
  claim if thin_ones_are_sound(length, limits, cost) {
    keeps_inequality(:least, length, limits, cost)
  }

  if thin_ones_are_sound(length, limits, cost) {
    prove every d in 0..=length {
      every c in 0..d {
        every b in 0..c {
          every a in 0..b {
            if is_allowed_quadrangle(a, b, c, d, limits) { is_sound(:least, a, b, c, d, cost) }
          }
        }
      }
    } by {
      // A thick quadrangle's inequality is the sum of two thinner ones'.
      add_up_thin_ones(a, b, c, d, length, limits, cost)
    }
  }
}

proof fn add_up_thin_ones(
  a: Int,
  b: Int,
  c: Int,
  d: Int,
  length: Int,
  limits: Limits,
  cost: fn(Int, Int) -> Int,
) {
  require 0 <= a < b < c < d <= length <= max_length, thin_ones_are_sound(length, limits, cost)
  claim if is_allowed_quadrangle(a, b, c, d, limits) { is_sound(:least, a, b, c, d, cost) }
  decreases b - a + d - c

  if b - a > 1 {
    add_up_thin_ones(a, a + 1, c, d, length, limits, cost)
    add_up_thin_ones(a + 1, b, c, d, length, limits, cost)
  } else if d - c > 1 {
    add_up_thin_ones(a, b, c, c + 1, length, limits, cost)
    add_up_thin_ones(a, b, c + 1, d, length, limits, cost)
  }
}
