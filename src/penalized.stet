// Finds the cheapest partition into any number of pieces, when each piece pays a penalty. It takes
// O(n log n) calls, and relies on the quadrangle inequality. This is the simplified form of Larmore
// and Schieber's algorithm (LARSCH).

part proofs/penalized

import ./allowed { Limits }
import ./last_piece { Choice, later_gains, none_scores_less, score }
import ./limits { are_within_limits, is_within, penalty_limit, piece_limit }
import ./proofs/logarithms { halves_share_work }
import ./rules { is_partition, keeps_inequality, log2, total_of }
import ./sequence { Sequence, max_length }

// The fraction `amount / weight`. To stay in whole numbers, a piece is scored as
// `weight * cost + amount`.
pub data Penalty { amount: i128, weight: Int }

pub spec fn Penalty.is_in_range(self) -> Bool {
  1 <= @weight <= max_length and is_within(@amount, penalty_limit)
}

pub spec fn Penalty.score_of(self, bounds: [Int], cost: fn(Int, Int) -> Int) -> Int {
  @weight * total_of(bounds, cost) + @amount * (bounds.size - 1)
}

// Whether no partition, into any number of pieces, scores less than this one.
pub spec fn Penalty.favors(
  self,
  bounds: [Int],
  length: Int,
  limits: Limits,
  cost: fn(Int, Int) -> Int,
) -> Bool {
  every other: List<Int> {
    if is_partition(other, length, other.size - 1, limits) {
      @score_of(bounds, cost) <= @score_of(other, cost)
    }
  }
}

// For each prefix, the least score that's been found, and where its last piece begins.
type Prefixes { scores: List<i128>, begins: List<u32> }
  claim are_within_limits(@scores)

fn Prefixes.record(edit self, end: Int, choice: Choice, penalty: Penalty) {
  proved require 0 <= choice.begin < end < min(@scores.size, @begins.size) and end <= max_length
  proved require is_within(choice.total + penalty.amount, end * piece_limit)

  @scores[end] = choice.total + penalty.amount
  @begins[end] = u32(choice.begin)
}

// Returns the bounds of a partition with the least score.
pub fn partition(
  edit sequence: Sequence,
  penalty: Penalty,
  cost: fn(Int, Int) -> Int,
) -> List<Int> {
  proved require penalty.is_in_range()
  spec is_justified = keeps_inequality(old sequence.length, old sequence.limits, cost)
  claim is_partition(result, sequence.length, result.size - 1, sequence.limits)
  claim if is_justified {
    penalty.favors(result, sequence.length, sequence.limits, cost)
  }

  claim before Sequence.ask(_, begin, end) { 0 <= begin < end <= old sequence.length }
  claim sequence.has_counted_since(old sequence)
  claim 2 * (sequence.calls - old sequence.calls)
    <= sequence.length * (3 * log2(sequence.length) + 4)

  length = sequence.length
  limits = sequence.limits
  var prefixes = Prefixes {
    scores: List.filled(length + 1, i128(0)),
    begins: List.filled(length + 1, u32(0)),
  }

  whole = last_piece.choose(edit sequence, prefixes.scores, penalty.weight, 0, 0, length, cost)
  prefixes.record(length, whole, penalty)
  settle(edit sequence, edit prefixes, penalty, 0, length, cost)
  bounds = trace_back(prefixes.begins, limits)
  proof if is_justified {
    traced_is_favored(prefixes, penalty, bounds, length, limits, cost)
  }

  bounds
}

// Settles the prefixes up to `high`, given that those up to `low` are settled, and that `high` has
// its best beginning among those.
fn settle(
  edit sequence: Sequence,
  edit prefixes: Prefixes,
  penalty: Penalty,
  low: Int,
  high: Int,
  cost: fn(Int, Int) -> Int,
) {
  proved require 0 <= low < high <= sequence.length and penalty.is_in_range()
  proved require prefixes.scores.size == sequence.length + 1
    and prefixes.begins.size == sequence.length + 1
  proved require prefixes.begins[low] <= low and prefixes.begins[high] <= low
  claim prefixes.scores.size == old prefixes.scores.size
    and prefixes.begins.size == old prefixes.begins.size
  claim every end, begin in prefixes.begins {
    if low < end <= high { begin < end } else { begin == (old prefixes).begins[end] }
  }

  claim every end, known in prefixes.scores {
    low < end <= high or known == (old prefixes).scores[end]
  }

  spec is_justified = keeps_inequality(old sequence.length, old sequence.limits, cost)
    and (old prefixes).is_settled(low, penalty, cost)
    and (old prefixes).is_best(high, low + 1, penalty, cost)
  claim if is_justified { prefixes.is_settled(high, penalty, cost) }
  claim before Sequence.ask(_, begin, end) { 0 <= begin < end <= old sequence.length }
  claim sequence.has_counted_since(old sequence)

  // Each level of the recursion tries the beginnings between these two once, and half of the ends.
  claim prefixes.begins[high] >= (old prefixes).begins[high]
  claim high - low < 2 or prefixes.begins[high] >= prefixes.begins[low]
  claim 2 * (sequence.calls - old sequence.calls)
    <= log2(high - low) * (2 * (prefixes.begins[high] - prefixes.begins[low]) + high - low)
      + 4 * (high - low - 1)
  decreases high - low

  if high - low < 2 { return }

  // Unless the inequality is false, `high` begins no earlier than `low`. It's made to in any case,
  // or the same beginnings could be tried again and again, in O(n^2) calls.
  first = Int(prefixes.begins[low])
  if prefixes.begins[high] < first {
    raised =
      last_piece.choose(edit sequence, prefixes.scores, penalty.weight, first, first, high, cost)
    spec disordered = prefixes
    prefixes.record(high, raised, penalty)
    proof if is_justified {
      raising_is_harmless(
        disordered, prefixes, penalty, low, high, sequence.length, sequence.limits, cost,
      )
    }
  }

  // Of the beginnings up to `low`, the best for the middle lies between those two.
  middle = (low + high) / 2
  last = Int(prefixes.begins[high])
  early =
    last_piece.choose(edit sequence, prefixes.scores, penalty.weight, first, last, middle, cost)
  proof if is_justified {
    middle_is_bracketed(
      prefixes, penalty, low, middle, high, early.total, sequence.length, sequence.limits, cost,
    )
  }

  prefixes.record(middle, early, penalty)
  settle(edit sequence, edit prefixes, penalty, low, middle, cost)

  spec halfway = prefixes
  late =
    last_piece.choose(edit sequence, prefixes.scores, penalty.weight, low + 1, middle, high, cost)
  if late.total + penalty.amount < prefixes.scores[high] { prefixes.record(high, late, penalty) }
  proof if is_justified { stays_settled(halfway, prefixes, middle, penalty, cost) }
  settle(edit sequence, edit prefixes, penalty, middle, high, cost)
  proof halves_share_work(
    high - low,
    middle - low,
    high - middle,
    2 * (prefixes.begins[middle] - first) + middle - low,
    if high - middle < 2 {
      0
    } else {
      2 * (prefixes.begins[high] - prefixes.begins[middle]) + high - middle
    },
  )
}

fn trace_back(begins: [u32], limits: Limits) -> List<Int> {
  proved require begins.size > 0 and every end in 1..begins.size { begins[end] < end }
  claim is_partition(result, begins.size - 1, result.size - 1, limits)
  claim follows(result, begins)

  var end = begins.size - 1
  var bounds: List<Int> = [end]
  while end > 0 {
    invariant bounds.size > 0 and bounds[0] == begins.size - 1 and bounds[bounds.size - 1] == end
    invariant every at in 1..bounds.size { 0 <= bounds[at] < bounds[at - 1] < begins.size }
    invariant every at in 1..bounds.size { bounds[at] == begins[bounds[at - 1]] }

    end = begins[end]
    bounds.push(end)
  }

  bounds.reversed()
}
