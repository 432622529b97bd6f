// Why settling the prefixes leads to the least score.

part of penalized

// Whether `end` has the best of the beginnings below `limit`.
spec fn Prefixes.is_best(
  self,
  end: Int,
  limit: Int,
  penalty: Penalty,
  cost: fn(Int, Int) -> Int,
) -> Bool {
  0 < limit <= end < @scores.size <= max_length + 1
    and @begins.size == @scores.size
    and @begins[end] < limit
    and @scores[end] - penalty.amount == score(@scores, penalty.weight, @begins[end], end, cost)
    and none_scores_less(
      @scores[end] - penalty.amount,
      @scores,
      penalty.weight,
      0,
      limit,
      end,
      cost,
    )
}

spec fn Prefixes.is_settled(self, last: Int, penalty: Penalty, cost: fn(Int, Int) -> Int) -> Bool {
  @scores.size > 0
    and @scores[0] == 0
    and every end in 1..last + 1 { @is_best(end, end, penalty, cost) }
}

spec fn Prefixes.agrees_at(self, other: Prefixes, end: Int) -> Bool {
  0 <= end < @scores.size
    and @begins.size == @scores.size
    and other.scores.size == @scores.size
    and other.begins.size == @scores.size
    and other.scores[end] == @scores[end]
    and other.begins[end] == @begins[end]
}

proof fn stays_settled(
  before: Prefixes,
  after: Prefixes,
  last: Int,
  penalty: Penalty,
  cost: fn(Int, Int) -> Int,
) {
  require before.is_settled(last, penalty, cost), before.agrees_at(after, last)
  require every end in 0..last {
    after.scores[end] == before.scores[end] and after.begins[end] == before.begins[end]
  }

  claim after.is_settled(last, penalty, cost)
}

// A beginning that's the best at `low` is no worse at `high` than an earlier one.
proof fn raising_is_harmless(
  before: Prefixes,
  after: Prefixes,
  penalty: Penalty,
  low: Int,
  high: Int,
  length: Int,
  limits: Limits,
  cost: fn(Int, Int) -> Int,
) {
  require 0 < low < high <= length <= max_length,
    penalty.weight > 0,
    keeps_inequality(length, limits, cost)
  require before.is_settled(low, penalty, cost), before.is_best(high, low + 1, penalty, cost)
  require every end in 0..low + 1 { before.agrees_at(after, end) }

  spec earlier = Int(before.begins[high])
  spec raised = Int(before.begins[low])

  require earlier < raised, after.begins[high] == raised
  require after.scores[high] - penalty.amount
    == score(before.scores, penalty.weight, raised, high, cost)

  claim after.is_settled(low, penalty, cost), after.is_best(high, low + 1, penalty, cost)

  later_gains(before.scores, penalty.weight, earlier, raised, low, high, length, limits, cost)
}

// Of the beginnings up to `low`, the middle needs none outside those of `low` and `high`.
proof fn middle_is_bracketed(
  prefixes: Prefixes,
  penalty: Penalty,
  low: Int,
  middle: Int,
  high: Int,
  total: Int,
  length: Int,
  limits: Limits,
  cost: fn(Int, Int) -> Int,
) {
  spec scores = prefixes.scores
  spec weight = penalty.weight

  require 0 <= low < middle < high <= length <= max_length,
    weight > 0,
    keeps_inequality(length, limits, cost)
  require prefixes.is_settled(low, penalty, cost), prefixes.is_best(high, low + 1, penalty, cost)

  spec at_low = Int(prefixes.begins[low])
  spec at_high = Int(prefixes.begins[high])

  require none_scores_less(total, scores, weight, min(at_low, at_high), at_high + 1, middle, cost)

  claim none_scores_less(total, scores, weight, 0, low + 1, middle, cost)

  prove every begin in at_high + 1..low + 1 {
    total <= score(scores, weight, begin, middle, cost)
  } by {
    // It loses to `at_high` at `high`, and so at the middle too.
    later_gains(scores, weight, at_high, begin, middle, high, length, limits, cost)
  }

  if low > 0 {
    prove every begin in 0..at_low { total <= score(scores, weight, begin, middle, cost) } by {
      // It loses to `at_low` at `low`, and so at the middle too.
      later_gains(scores, weight, begin, at_low, low, middle, length, limits, cost)
    }
  }
}

// Whether each piece begins where `begins` says that one with its end does.
spec fn follows(bounds: [Int], begins: [u32]) -> Bool {
  every at in 1..bounds.size {
    0 <= bounds[at] < begins.size and bounds[at - 1] == begins[bounds[at]]
  }
}

proof fn settled_score_is_least(
  prefixes: Prefixes,
  penalty: Penalty,
  bounds: [Int],
  end: Int,
  length: Int,
  limits: Limits,
  cost: fn(Int, Int) -> Int,
) {
  spec pieces = bounds.size - 1

  require prefixes.is_settled(length, penalty, cost), 0 <= end <= length < prefixes.scores.size
  require is_partition(bounds, end, pieces, limits)

  claim prefixes.scores[end] <= penalty.score_of(bounds, cost)
  claim if follows(bounds, prefixes.begins) {
    prefixes.scores[end] == penalty.score_of(bounds, cost)
  }

  decreases bounds.size

  if pieces > 0 {
    begin = bounds[pieces - 1]
    settled_score_is_least(prefixes, penalty, bounds[..pieces], begin, length, limits, cost)
  }
}

proof fn traced_is_favored(
  prefixes: Prefixes,
  penalty: Penalty,
  bounds: [Int],
  length: Int,
  limits: Limits,
  cost: fn(Int, Int) -> Int,
) {
  require prefixes.is_settled(length, penalty, cost), 0 <= length < prefixes.scores.size
  require is_partition(bounds, length, bounds.size - 1, limits), follows(bounds, prefixes.begins)
  claim penalty.favors(bounds, length, limits, cost)

  settled_score_is_least(prefixes, penalty, bounds, length, length, limits, cost)
  prove every other: List<Int> {
    if is_partition(other, length, other.size - 1, limits) {
      penalty.score_of(bounds, cost) <= penalty.score_of(other, cost)
    }
  } by {
    settled_score_is_least(prefixes, penalty, other, length, length, limits, cost)
  }
}
