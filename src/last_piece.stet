// The step that every method is made of: choosing where the last piece of a prefix begins.

import ./allowed { Limits }
import ./limits { are_within_limits, is_within, piece_limit, weighted_limit }
import ./rules { is_allowed, is_sound, keeps_inequality }
import ./sequence { Sequence, max_length }

pub data Choice { begin: Int, total: i128 }

// Tries each beginning from `first` to `last` for a piece that ends at `end`, where `totals[begin]`
// is the cost of all that comes before it, and the piece's own cost counts `weight` times. The
// earliest wins a tie.
pub fn choose(
  edit sequence: Sequence,
  totals: [i128],
  weight: Int,
  first: Int,
  last: Int,
  end: Int,
  cost: fn(Int, Int) -> Int,
) -> Choice {
  proved require 0 <= first <= last < end <= sequence.length and last < totals.size
  proved require is_allowed(first, end, sequence.limits) and is_allowed(last, end, sequence.limits)
  proved require 1 <= weight <= max_length and are_within_limits(totals)
  claim first <= result.begin <= last
  claim is_within(result.total, (end - 1) * piece_limit + weighted_limit)
  claim result.total == score(totals, weight, result.begin, end, cost)
  claim none_scores_less(result.total, totals, weight, first, last + 1, end, cost)
  claim sequence.has_counted_since(old sequence)
  claim sequence.calls == old sequence.calls + last - first + 1

  var best = Choice {
    begin: first,
    total: totals[first] + i128(weight) * sequence.ask(first, end, cost),
  }

  for begin in first + 1..last + 1 {
    total = totals[begin] + i128(weight) * sequence.ask(begin, end, cost)
    if total < best.total { best = Choice { begin, total } }
  }

  best
}

pub spec fn score(
  totals: [i128],
  weight: Int,
  begin: Int,
  end: Int,
  cost: fn(Int, Int) -> Int,
) -> Int {
  (totals.get(begin) else 0) + weight * cost(begin, end)
}

// Whether no beginning in `low..high` scores less than `total`.
pub spec fn none_scores_less(
  total: Int,
  totals: [i128],
  weight: Int,
  low: Int,
  high: Int,
  end: Int,
  cost: fn(Int, Int) -> Int,
) -> Bool {
  every begin in low..high { total <= score(totals, weight, begin, end, cost) }
}

// What both shortcuts rely on: the later beginning only gains on the earlier one as the end moves
// on.
pub proof fn later_gains(
  totals: [i128],
  weight: Int,
  a: Int,
  b: Int,
  c: Int,
  d: Int,
  length: Int,
  limits: Limits,
  cost: fn(Int, Int) -> Int,
) {
  require 0 <= a <= b < c <= d <= length <= max_length,
    weight > 0,
    keeps_inequality(length, limits, cost)
  require is_allowed(a, d, limits), is_allowed(b, c, limits)
  claim score(totals, weight, a, c, cost) + score(totals, weight, b, d, cost)
    <= score(totals, weight, a, d, cost) + score(totals, weight, b, c, cost)
}
