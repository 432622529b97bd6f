// Finds the cheapest partition into any number of pieces, when each piece pays a penalty. It takes
// O(n log n) calls, and relies on the quadrangle inequality. This is the simplified form of Larmore
// and Schieber's algorithm (LARSCH).

part proofs/penalized

import ./allowed { Limits }
import ./last_piece { Choice, later_gains, none_scores_less, score }
import ./overflow { is_within, max_penalty, max_piece_score, max_weighted_cost, unreachable }
import ./proofs/logarithms { halves_share_work, log2_grows }
import ./proofs/partitions { without_last_piece }
import ./rules { allows_every_stretch, is_allowed, is_partition, keeps_inequality, log2, total_of }
import ./sequence { Sequence, max_length }

// The fraction `amount / weight`. To stay in whole numbers, a piece is scored as
// `weight * cost + amount`.
pub data Penalty { amount: i128, weight: Int }

pub spec fn Penalty.is_in_range(self) -> Bool {
  1 <= @weight <= max_length and is_within(@amount, max_penalty)
}

pub spec fn Penalty.score_of(self, bounds: [Int], cost: fn(Int, Int) -> Int) -> Int {
  @weight * total_of(bounds, cost) + @amount * (bounds.size - 1)
}

// Whether no partition, into any number of pieces, scores less than this one.
pub spec fn Penalty.favors(
  self,
  bounds: [Int],
  length: Int,
  limits: Limits,
  cost: fn(Int, Int) -> Int,
) -> Bool {
  every other: List<Int> {
    if is_partition(other, length, other.size - 1, limits) {
      @score_of(bounds, cost) <= @score_of(other, cost)
    }
  }
}

// For each settled prefix, the least score, and where its last piece begins. A prefix that's
// `unreachable` has a best beginning all the same, which brackets those of its neighbors.
type Prefixes { scores: List<i128>, begins: List<u32> }
  claim every end, known in @scores {
    known == unreachable or is_within(known, end * max_piece_score)
  }

fn Prefixes.record(edit self, end: Int, choice: Choice, penalty: Penalty) {
  proved require 0 <= choice.begin < end < min(@scores.size, @begins.size) and end <= max_length
  proved require penalty.is_in_range()
    and is_within(choice.total - @scores[choice.begin], max_weighted_cost)

  is_reached = @scores[choice.begin] != unreachable
  @scores[end] = if is_reached { choice.total + penalty.amount } else { unreachable }
  @begins[end] = u32(choice.begin)
}

// Returns the bounds of a partition with the least score. If the inequality is false, it may not
// find any whose pieces are all allowed.
pub fn partition(
  edit sequence: Sequence,
  penalty: Penalty,
  cost: fn(Int, Int) -> Int,
) -> List<Int>? {
  proved require penalty.is_in_range() and sequence.limits.shortest <= sequence.length
  spec is_justified = keeps_inequality(:least, old sequence.length, old sequence.limits, cost)
  claim if result is some(bounds) {
    is_partition(bounds, sequence.length, bounds.size - 1, sequence.limits)
  }

  claim if is_justified and result is some(bounds) {
    penalty.favors(bounds, sequence.length, sequence.limits, cost)
  }

  claim if is_justified and result is none {
    every other: List<Int> {
      not is_partition(other, sequence.length, other.size - 1, sequence.limits)
    }
  }

  claim before Sequence.ask(_, begin, end) {
    0 <= begin < end <= old sequence.length and is_allowed(begin, end, old sequence.limits)
  }

  claim sequence.has_counted_since(old sequence)
  claim 2 * (sequence.calls - old sequence.calls)
    <= twice_most_calls(sequence.length, sequence.limits)

  length = sequence.length
  limits = sequence.limits
  var prefixes = Prefixes {
    scores: List.filled(length + 1, i128(0)),
    begins: List.filled(length + 1, u32(0)),
  }

  for end in 1..limits.shortest { prefixes.scores[end] = unreachable }

  // The ends are settled in blocks no longer than a piece, so each has a beginning before its
  // block.
  var low = limits.shortest - 1
  while low < length {
    invariant limits.shortest - 1 <= low <= length
    invariant prefixes.is_linked(low, length, limits)
    invariant if is_justified { prefixes.is_settled(low, penalty, limits, cost) }
    invariant sequence.has_counted_since(old sequence)
    invariant 2 * (sequence.calls - old sequence.calls)
      <= twice_calls_up_to(low, prefixes.begins[low], length, limits)
    decreases length - low

    high = low + min(limits.longest, length - low)
    spec begin_at_low = Int(prefixes.begins[low])
    so_far = last_piece.choose(edit sequence, prefixes.scores, penalty.weight, 0, low, high, cost)
    settle(edit sequence, edit prefixes, penalty, low, high, so_far, cost)
    proof blocks_share_work(low, high, begin_at_low, prefixes.begins[high], length, limits)
    low = high
  }

  proof if is_justified {
    partitions_are_reached(prefixes, penalty, length, limits, cost)
  }

  if prefixes.scores[length] == unreachable { return none }

  bounds = prefixes.trace_back(limits)
  proof if is_justified {
    traced_is_favored(prefixes, penalty, bounds, length, limits, cost)
  }

  bounds
}

pub spec fn twice_most_calls(length: Int, limits: Limits) -> Int {
  length * (3 * log2(length) + if allows_every_stretch(length, limits) { 4 } else { 6 })
}

// Settles the prefixes up to `high`, given that those up to `low` are settled, and that `so_far` is
// the best choice for `high` among those.
fn settle(
  edit sequence: Sequence,
  edit prefixes: Prefixes,
  penalty: Penalty,
  low: Int,
  high: Int,
  so_far: Choice,
  cost: fn(Int, Int) -> Int,
) {
  spec length = old sequence.length
  spec limits = old sequence.limits

  proved require sequence.limits.shortest - 1 <= low < high <= sequence.length
    and penalty.is_in_range()
  proved require prefixes.is_linked(low, sequence.length, sequence.limits)
  proved require 0 <= so_far.begin <= low and is_allowed(so_far.begin, high, sequence.limits)
  proved require is_within(so_far.total - prefixes.scores[so_far.begin], max_weighted_cost)
  claim prefixes.is_linked(high, length, limits)
  claim prefixes.agrees_up_to(old prefixes, low)

  spec is_justified = keeps_inequality(:least, length, limits, cost)
    and (old prefixes).is_settled(low, penalty, limits, cost)
    and (old prefixes).is_best(so_far, high, low + 1, penalty, limits, cost)
  claim if is_justified { prefixes.is_settled(high, penalty, limits, cost) }
  claim before Sequence.ask(_, begin, end) {
    0 <= begin < end <= length and is_allowed(begin, end, limits)
  }

  claim sequence.has_counted_since(old sequence)

  // Each level of the recursion tries the beginnings between these two once, and half of the ends.
  claim prefixes.begins[high] >= so_far.begin
  claim high - low < 2 or prefixes.begins[high] >= prefixes.begins[low]
  claim 2 * (sequence.calls - old sequence.calls)
    <= log2(high - low) * (2 * (prefixes.begins[high] - prefixes.begins[low]) + high - low)
      + 4 * (high - low - 1)
  decreases high - low

  if high - low < 2 {
    prefixes.record(high, so_far, penalty)
    return
  }

  // Unless the inequality is false, `high` begins no earlier than `low`. It's made to in any case,
  // or the same beginnings could be tried again and again, in O(n^2) calls.
  first = Int(prefixes.begins[low])
  var best = so_far
  if best.begin < first {
    best =
      last_piece.choose(edit sequence, prefixes.scores, penalty.weight, first, first, high, cost)
    proof if is_justified {
      raising_is_harmless(prefixes, so_far, best, penalty, low, high, length, limits, cost)
    }
  }

  // Of the beginnings up to `low`, the best for the middle lies between those two.
  middle = (low + high) / 2
  early = last_piece.choose(
    edit sequence,
    prefixes.scores,
    penalty.weight,
    first,
    best.begin,
    middle,
    cost,
  )
  proof if is_justified {
    middle_is_bracketed(
      prefixes, best, penalty, low, middle, high, early.total, length, limits, cost,
    )
  }

  spec unsettled = prefixes
  settle(edit sequence, edit prefixes, penalty, low, middle, early, cost)
  proof if is_justified {
    stays_best(unsettled, prefixes, best, high, low, penalty, limits, cost)
  }

  if low < sequence.last_begin(high) {
    late =
      last_piece.choose(edit sequence, prefixes.scores, penalty.weight, low + 1, middle, high, cost)
    if late.total < best.total { best = late }
  }

  settle(edit sequence, edit prefixes, penalty, middle, high, best, cost)
  proof halves_share_work(
    high - low,
    middle - low,
    high - middle,
    2 * (prefixes.begins[middle] - first) + middle - low,
    if high - middle < 2 {
      0
    } else {
      2 * (prefixes.begins[high] - prefixes.begins[middle]) + high - middle
    },
  )
}

fn Prefixes.trace_back(self, limits: Limits) -> List<Int> {
  spec length = @begins.size - 1

  proved require limits.are_valid()
    and @is_linked(length, length, limits)
    and @scores[length] != unreachable
  claim is_partition(result, length, result.size - 1, limits)
  claim follows(result, @begins)

  var end = @begins.size - 1
  var bounds: List<Int> = [end]
  while end > 0 {
    invariant bounds.size > 0 and bounds[0] == length and bounds[bounds.size - 1] == end
    invariant 0 <= end <= length and @scores[end] != unreachable
    invariant every at in 1..bounds.size { is_allowed(bounds[at], bounds[at - 1], limits) }
    invariant every at in 1..bounds.size { bounds[at] == @begins[bounds[at - 1]] }

    end = @begins[end]
    bounds.push(end)
  }

  bounds.reversed()
}
