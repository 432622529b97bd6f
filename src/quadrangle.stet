// Looks for counterexamples to the quadrangle inequality, which says that for a < b < c < d,
//
//     cost(a, c) + cost(b, d) <= cost(a, d) + cost(b, c)

import ./sequence { Sequence }

// Four positions a < b < c < d for which cost(a, c) + cost(b, d) > cost(a, d) + cost(b, c).
pub data Violation { a: Int, b: Int, c: Int, d: Int }

// Returns a violation in the shortest prefix that has one. It asks about each stretch once at most.
//
// Any quadrangle's inequality is a sum of those in which b = a + 1 and d = c + 1, so it's enough to
// test these.
pub fn search_all(edit sequence: Sequence, cost: fn(Int, Int) -> Int) -> Violation? {
  // The costs of the stretches that end at d - 1 and at d, by where they begin.
  var shorter = List<Int>(), longer = List<Int>()
  for d in 1..sequence.length + 1 {
    longer.clear()
    for begin in 0..d { longer.push(sequence.ask(begin, d, cost)) }
    for b in 1..d - 1 {
      if i128(shorter[b - 1]) + longer[b] > i128(longer[b - 1]) + shorter[b] {
        return Violation { a: b - 1, b, c: d - 1, d }
      }
    }

    swap(edit shorter, edit longer)
  }

  none
}
