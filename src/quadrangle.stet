// Looks for counterexamples to the quadrangle inequality, which says that for a < b < c < d,
//
//     cost(a, c) + cost(b, d) <= cost(a, d) + cost(b, c)

import random
import ./sequence { Sequence, max_length }

// Four positions a < b < c < d for which cost(a, c) + cost(b, d) > cost(a, d) + cost(b, c).
pub data Violation { a: Int, b: Int, c: Int, d: Int }

// Returns a violation in the shortest prefix that has one. It asks about each stretch once at most.
//
// Any quadrangle's inequality is a sum of those in which b = a + 1 and d = c + 1, so it's enough to
// test these.
pub fn search_all(edit sequence: Sequence, cost: fn(Int, Int) -> Int) -> Violation? {
  // The costs of the stretches that end at d - 1 and at d, by where they begin.
  var shorter = List<Int>(), longer = List<Int>()
  for d in 1..sequence.length + 1 {
    longer.clear()
    for begin in 0..d { longer.push(sequence.ask(begin, d, cost)) }
    for b in 1..d - 1 {
      if i128(shorter[b - 1]) + longer[b] > i128(longer[b - 1]) + shorter[b] {
        return Violation { a: b - 1, b, c: d - 1, d }
      }
    }

    swap(edit shorter, edit longer)
  }

  none
}

// Tests `count` random quadrangles, in four calls each, and returns the first violation.
pub fn search_sample(
  edit sequence: Sequence,
  count: Int,
  seed: u64,
  cost: fn(Int, Int) -> Int,
) -> Violation? {
  if sequence.length < 3 { return none }

  var rng = random.new(seed)
  for index in 0..count {
    // A thin quadrangle shows a small fault that the slack in a thick one would hide. A thick one
    // covers many thin ones at once, and so shows a large fault that's rare.
    is_thin = index % 2 == 0
    var room = sequence.length - 3
    middle = draw_gap(edit rng, edit room)
    left = if is_thin { 1 } else { draw_gap(edit rng, edit room) }
    right = if is_thin { 1 } else { draw_gap(edit rng, edit room) }

    a = rng.below(room + 1)
    b = a + left
    c = b + middle
    d = c + right
    crossing = i128(sequence.ask(a, c, cost)) + sequence.ask(b, d, cost)
    nested = i128(sequence.ask(a, d, cost)) + sequence.ask(b, c, cost)
    if crossing > nested { return Violation { a, b, c, d } }
  }

  none
}

// Returns 1 plus some of the room, and uses that up. Each order of magnitude is about as likely, so
// that short stretches are tested in a long sequence too.
fn draw_gap(edit rng: random.Rng, edit room: Int) -> Int {
  proved require 0 <= room <= max_length
  claim result >= 1 and room >= 0 and room + result == old room + 1

  bits = 64 - u64(room).leading_zeros()
  extra = rng.below(min(1 << rng.below(bits + 1), room + 1))
  room -= extra
  1 + extra
}
