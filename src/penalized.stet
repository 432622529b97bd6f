// Finds the cheapest partition into any number of pieces, when each piece pays a penalty. It takes
// O(n log n) calls, and relies on the quadrangle inequality. This is the simplified form of Larmore
// and Schieber's algorithm (LARSCH).

import ./last_piece { Choice }
import ./rules { is_partition }
import ./sequence { Sequence }

// The fraction `amount / weight`. To stay in whole numbers, a piece is scored as
// `weight * cost + amount`.
pub data Penalty { amount: i128, weight: Int }

// For each prefix, the least score that's been found, and where its last piece begins.
type Prefixes { scores: List<i128>, begins: List<u32> }

fn Prefixes.record(edit self, end: Int, choice: Choice, penalty: Penalty) {
  @scores[end] = choice.total + penalty.amount
  @begins[end] = u32(choice.begin)
}

// Returns the bounds of a partition with the least score.
pub fn partition(
  edit sequence: Sequence,
  penalty: Penalty,
  cost: fn(Int, Int) -> Int,
) -> List<Int> {
  claim is_partition(result, sequence.length, result.size - 1)

  length = sequence.length
  var prefixes = Prefixes {
    scores: List.filled(length + 1, i128(0)),
    begins: List.filled(length + 1, u32(0)),
  }

  whole = last_piece.choose(edit sequence, prefixes.scores, penalty.weight, 0, 0, length, cost)
  prefixes.record(length, whole, penalty)
  settle(edit sequence, edit prefixes, penalty, 0, length, cost)
  trace_back(prefixes.begins)
}

// Settles the prefixes up to `high`, given that those up to `low` are settled, and that `high` has
// its best beginning among those.
fn settle(
  edit sequence: Sequence,
  edit prefixes: Prefixes,
  penalty: Penalty,
  low: Int,
  high: Int,
  cost: fn(Int, Int) -> Int,
) {
  proved require 0 <= low < high <= sequence.length
  proved require prefixes.scores.size == sequence.length + 1
    and prefixes.begins.size == sequence.length + 1
  proved require prefixes.begins[high] <= low
  claim prefixes.scores.size == old prefixes.scores.size
    and prefixes.begins.size == old prefixes.begins.size
  claim every end, begin in prefixes.begins {
    if low < end <= high { begin < end } else { begin == (old prefixes).begins[end] }
  }

  decreases high - low

  if high - low < 2 { return }

  // Of the beginnings up to `low`, the best for the middle lies between those for `low` and `high`.
  // They can only be out of order if the inequality is false.
  middle = (low + high) / 2
  last = Int(prefixes.begins[high])
  first = min(Int(prefixes.begins[low]), last)
  early =
    last_piece.choose(edit sequence, prefixes.scores, penalty.weight, first, last, middle, cost)
  prefixes.record(middle, early, penalty)
  settle(edit sequence, edit prefixes, penalty, low, middle, cost)

  late =
    last_piece.choose(edit sequence, prefixes.scores, penalty.weight, low + 1, middle, high, cost)
  if late.total + penalty.amount < prefixes.scores[high] { prefixes.record(high, late, penalty) }
  settle(edit sequence, edit prefixes, penalty, middle, high, cost)
}

fn trace_back(begins: [u32]) -> List<Int> {
  proved require begins.size > 0 and every end in 1..begins.size { begins[end] < end }
  claim is_partition(result, begins.size - 1, result.size - 1)

  var end = begins.size - 1
  var bounds: List<Int> = [end]
  while end > 0 {
    invariant 0 <= end < begins.size
    invariant bounds.size > 0 and bounds[0] == begins.size - 1 and bounds[bounds.size - 1] == end
    invariant every at in 1..bounds.size { 0 <= bounds[at] < bounds[at - 1] < begins.size }

    end = begins[end]
    bounds.push(end)
  }

  bounds.reversed()
}
