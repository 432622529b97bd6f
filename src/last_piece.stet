// The step that every method is made of: choosing where the last piece of a prefix begins.

import ./allowed { Limits }
import ./overflow { is_within, max_weighted_cost, unreachable }
import ./rules { is_allowed, is_sound, keeps_inequality }
import ./sequence { Sequence, max_length }

pub data Choice { begin: Int, total: i128 }

// Tries each allowed piece that begins from `first` to `last` and ends at `end`, where
// `totals[begin]` is the cost of all that comes before it, and the piece's own cost counts `weight`
// times. The earliest wins a tie.
pub fn choose(
  edit sequence: Sequence,
  totals: [i128],
  weight: Int,
  first: Int,
  last: Int,
  end: Int,
  cost: fn(Int, Int) -> Int,
) -> Choice {
  spec limits = old sequence.limits
  spec choices = min(last, end - limits.shortest) - max(first, end - limits.longest) + 1

  proved require 0 <= first <= last < totals.size and end <= sequence.length
  proved require first + sequence.limits.shortest <= end <= last + sequence.limits.longest
  proved require 1 <= weight <= max_length
  proved require every begin in first..last + 1 { is_within(totals[begin], unreachable) }
  claim first <= result.begin <= last and is_allowed(result.begin, end, limits)
  claim is_within(result.total - totals[result.begin], max_weighted_cost)
  claim result.total == score(totals, weight, result.begin, end, cost)
  claim none_scores_less(result.total, totals, weight, first, last + 1, end, limits, cost)
  claim sequence.has_counted_since(old sequence)
  claim sequence.calls == old sequence.calls + choices

  earliest = max(first, sequence.first_begin(end))
  latest = min(last, sequence.last_begin(end))
  var best = Choice {
    begin: earliest,
    total: totals[earliest] + i128(weight) * sequence.ask(earliest, end, cost),
  }

  for begin in earliest + 1..latest + 1 {
    total = totals[begin] + i128(weight) * sequence.ask(begin, end, cost)
    if total < best.total { best = Choice { begin, total } }
  }

  best
}

pub spec fn score(
  totals: [i128],
  weight: Int,
  begin: Int,
  end: Int,
  cost: fn(Int, Int) -> Int,
) -> Int {
  (totals.get(begin) else 0) + weight * cost(begin, end)
}

// Whether no allowed beginning in `low..high` scores less than `total`.
pub spec fn none_scores_less(
  total: Int,
  totals: [i128],
  weight: Int,
  low: Int,
  high: Int,
  end: Int,
  limits: Limits,
  cost: fn(Int, Int) -> Int,
) -> Bool {
  every begin in max(low, end - limits.longest)..min(high, end - limits.shortest + 1) {
    total <= score(totals, weight, begin, end, cost)
  }
}

// What both shortcuts rely on: the later beginning only gains on the earlier one as the end moves
// on.
pub proof fn later_gains(
  totals: [i128],
  weight: Int,
  a: Int,
  b: Int,
  c: Int,
  d: Int,
  length: Int,
  limits: Limits,
  cost: fn(Int, Int) -> Int,
) {
  require 0 <= a <= b < c <= d <= length <= max_length,
    weight > 0,
    keeps_inequality(:least, length, limits, cost)
  require is_allowed(a, d, limits), is_allowed(b, c, limits)
  claim score(totals, weight, a, c, cost) + score(totals, weight, b, d, cost)
    <= score(totals, weight, a, d, cost) + score(totals, weight, b, c, cost)
}
