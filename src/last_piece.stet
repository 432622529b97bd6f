// The step that every method is made of: choosing where the last piece of a prefix begins.

import ./sequence { Sequence }

pub data Choice { begin: Int, total: i128 }

// Tries each beginning from `first` to `last` for a piece that ends at `end`, where `totals[begin]`
// is the cost of all that comes before it, and the piece's own cost counts `weight` times. The
// earliest wins a tie.
pub fn choose(
  edit sequence: Sequence,
  totals: [i128],
  weight: Int,
  first: Int,
  last: Int,
  end: Int,
  cost: fn(Int, Int) -> Int,
) -> Choice {
  proved require 0 <= first <= last < end <= sequence.length and last < totals.size
  claim first <= result.begin <= last

  var best = Choice {
    begin: first,
    total: totals[first] + i128(weight) * sequence.ask(first, end, cost),
  }

  for begin in first + 1..last + 1 {
    total = totals[begin] + i128(weight) * sequence.ask(begin, end, cost)
    if total < best.total { best = Choice { begin, total } }
  }

  best
}
