// Why settling the prefixes leads to the least score.

part of penalized

// Whether each prefix up to `last` ends in an allowed piece, unless it's too short for one, and is
// reached if the prefix before that piece is. This doesn't rely on the inequality.
spec fn Prefixes.is_linked(self, last: Int, length: Int, limits: Limits) -> Bool {
  0 <= last <= length <= max_length
    and @scores.size == length + 1
    and @begins.size == length + 1
    and @scores[0] == 0
    and @begins[0] == 0
    and every end in 1..last + 1 { @has_link(end, limits) }
}

spec fn Prefixes.has_link(self, end: Int, limits: Limits) -> Bool {
  0 <= end < min(@scores.size, @begins.size)
    and @begins[end] < end
    and if end < limits.shortest {
      @begins[end] == 0 and @scores[end] == unreachable
    } else {
      is_allowed(@begins[end], end, limits)
        and (@scores[end] == unreachable) == (@scores[@begins[end]] == unreachable)
    }
}

// Whether this choice for `end` is the best of the allowed beginnings below `high`.
spec fn Prefixes.is_best(
  self,
  choice: Choice,
  end: Int,
  high: Int,
  penalty: Penalty,
  limits: Limits,
  cost: fn(Int, Int) -> Int,
) -> Bool {
  0 <= choice.begin < high <= end <= max_length
    and is_allowed(choice.begin, end, limits)
    and choice.total == score(@scores, penalty.weight, choice.begin, end, cost)
    and none_scores_less(choice.total, @scores, penalty.weight, 0, high, end, limits, cost)
}

spec fn Prefixes.is_settled_at(
  self,
  end: Int,
  penalty: Penalty,
  limits: Limits,
  cost: fn(Int, Int) -> Int,
) -> Bool {
  if not 0 <= end < min(@scores.size, @begins.size) or end > max_length { return false }

  least = score(@scores, penalty.weight, @begins[end], end, cost)
  (@scores[end] == unreachable or @scores[end] == least + penalty.amount)
    and none_scores_less(least, @scores, penalty.weight, 0, end, end, limits, cost)
}

spec fn Prefixes.is_settled(
  self,
  last: Int,
  penalty: Penalty,
  limits: Limits,
  cost: fn(Int, Int) -> Int,
) -> Bool {
  every end in limits.shortest..last + 1 { @is_settled_at(end, penalty, limits, cost) }
}

spec fn Prefixes.agrees_up_to(self, other: Prefixes, last: Int) -> Bool {
  last < min(@scores.size, @begins.size)
    and other.scores.size == @scores.size
    and other.begins.size == @begins.size
    and (every end in 0..last + 1 { other.scores[end] == @scores[end] })
    and (every end in 0..last + 1 { other.begins[end] == @begins[end] })
}

proof fn stays_best(
  before: Prefixes,
  after: Prefixes,
  choice: Choice,
  end: Int,
  low: Int,
  penalty: Penalty,
  limits: Limits,
  cost: fn(Int, Int) -> Int,
) {
  require before.is_best(choice, end, low + 1, penalty, limits, cost),
    after.agrees_up_to(before, low)
  claim after.is_best(choice, end, low + 1, penalty, limits, cost)
}

// A beginning that's the best at `low` is no worse at `high` than an earlier one.
proof fn raising_is_harmless(
  prefixes: Prefixes,
  earlier: Choice,
  raised: Choice,
  penalty: Penalty,
  low: Int,
  high: Int,
  length: Int,
  limits: Limits,
  cost: fn(Int, Int) -> Int,
) {
  require low < high <= length,
    penalty.weight > 0,
    limits.are_valid(),
    keeps_inequality(:least, length, limits, cost)
  require prefixes.is_linked(low, length, limits), prefixes.is_settled(low, penalty, limits, cost)
  require prefixes.is_best(earlier, high, low + 1, penalty, limits, cost)
  require earlier.begin < raised.begin, raised.begin == prefixes.begins[low]
  require raised.total == score(prefixes.scores, penalty.weight, raised.begin, high, cost)

  claim prefixes.is_best(raised, high, low + 1, penalty, limits, cost)

  later_gains(
    prefixes.scores, penalty.weight, earlier.begin, raised.begin, low, high, length, limits, cost,
  )
}

// Of the beginnings up to `low`, the middle needs none outside those of `low` and `high`.
proof fn middle_is_bracketed(
  prefixes: Prefixes,
  best: Choice,
  penalty: Penalty,
  low: Int,
  middle: Int,
  high: Int,
  total: Int,
  length: Int,
  limits: Limits,
  cost: fn(Int, Int) -> Int,
) {
  spec scores = prefixes.scores
  spec weight = penalty.weight

  require low < middle < high <= length,
    weight > 0,
    limits.are_valid(),
    keeps_inequality(:least, length, limits, cost)
  require prefixes.is_linked(low, length, limits), prefixes.is_settled(low, penalty, limits, cost)
  require prefixes.is_best(best, high, low + 1, penalty, limits, cost)

  spec at_low = Int(prefixes.begins[low])

  require at_low <= best.begin
  require none_scores_less(total, scores, weight, at_low, best.begin + 1, middle, limits, cost)

  claim none_scores_less(total, scores, weight, 0, low + 1, middle, limits, cost)

  prove every begin in best.begin + 1..min(low, middle - limits.shortest) + 1 {
    total <= score(scores, weight, begin, middle, cost)
  } by {
    // It loses to `best` at `high`, and so at the middle too.
    later_gains(scores, weight, best.begin, begin, middle, high, length, limits, cost)
  }

  if at_low > 0 {
    prove every begin in max(0, middle - limits.longest)..at_low {
      total <= score(scores, weight, begin, middle, cost)
    } by {
      // It loses to `at_low` at `low`, and so at the middle too.
      later_gains(scores, weight, begin, at_low, low, middle, length, limits, cost)
    }
  }
}

// Twice the calls that the blocks up to `end` may have taken, if its last piece has this beginning.
spec fn twice_calls_up_to(end: Int, begin: Int, length: Int, limits: Limits) -> Int {
  if end < length {
    log2(length) * (2 * begin + end) + 4 * end
  } else {
    twice_most_calls(length, limits)
  }
}

// Only the last block can have more than one allowed beginning to start from.
proof fn blocks_share_work(
  low: Int,
  high: Int,
  at_low: Int,
  at_high: Int,
  length: Int,
  limits: Limits,
) {
  spec choices = min(low, high - limits.shortest) - max(0, high - limits.longest) + 1
  spec work = 2 * (at_high - at_low) + high - low

  require limits.are_valid(), 0 <= at_low <= low < length, high == min(low + limits.longest, length)
  require 0 <= at_high, is_allowed(at_high, high, limits), high - low < 2 or at_high >= at_low
  require low == 0 or not allows_every_stretch(length, limits)

  claim twice_calls_up_to(low, at_low, length, limits)
      + 2 * choices
      + log2(high - low) * work
      + 4 * (high - low - 1)
    <= twice_calls_up_to(high, at_high, length, limits)

  log2_grows(high - low, length)
}

// Whether each piece begins where `begins` says that one with its end does.
spec fn follows(bounds: [Int], begins: [u32]) -> Bool {
  every at in 1..bounds.size {
    0 <= bounds[at] < begins.size and bounds[at - 1] == begins[bounds[at]]
  }
}

proof fn settled_score_is_least(
  prefixes: Prefixes,
  penalty: Penalty,
  bounds: [Int],
  end: Int,
  length: Int,
  limits: Limits,
  cost: fn(Int, Int) -> Int,
) {
  spec pieces = bounds.size - 1

  require prefixes.is_linked(length, length, limits),
    prefixes.is_settled(length, penalty, limits, cost)
  require penalty.is_in_range(), 0 <= end <= length, is_partition(bounds, end, pieces, limits)

  claim prefixes.scores[end] != unreachable
    and prefixes.scores[end] <= penalty.score_of(bounds, cost)
  claim if follows(bounds, prefixes.begins) {
    prefixes.scores[end] == penalty.score_of(bounds, cost)
  }

  decreases bounds.size

  if pieces > 0 {
    begin = bounds[pieces - 1]
    without_last_piece(bounds, end, pieces, limits)
    settled_score_is_least(prefixes, penalty, bounds[..pieces], begin, length, limits, cost)

    // A beginning that's reached beats any that isn't.
    prove prefixes.has_link(end, limits) and prefixes.is_settled_at(end, penalty, limits, cost)
    chosen = Int(prefixes.begins[end])
    prove is_within(penalty.weight * cost(chosen, end), max_weighted_cost)
    prove is_within(penalty.weight * cost(begin, end), max_weighted_cost)
  }
}

proof fn partitions_are_reached(
  prefixes: Prefixes,
  penalty: Penalty,
  length: Int,
  limits: Limits,
  cost: fn(Int, Int) -> Int,
) {
  require prefixes.is_linked(length, length, limits),
    prefixes.is_settled(length, penalty, limits, cost)
  require penalty.is_in_range()
  claim every other: List<Int> {
    if is_partition(other, length, other.size - 1, limits) {
      prefixes.scores[length] != unreachable
        and prefixes.scores[length] <= penalty.score_of(other, cost)
    }
  } by {
    settled_score_is_least(prefixes, penalty, other, length, length, limits, cost)
  }
}

proof fn traced_is_favored(
  prefixes: Prefixes,
  penalty: Penalty,
  bounds: [Int],
  length: Int,
  limits: Limits,
  cost: fn(Int, Int) -> Int,
) {
  require prefixes.is_linked(length, length, limits),
    prefixes.is_settled(length, penalty, limits, cost)
  require penalty.is_in_range(),
    is_partition(bounds, length, bounds.size - 1, limits),
    follows(bounds, prefixes.begins)
  claim penalty.favors(bounds, length, limits, cost)

  settled_score_is_least(prefixes, penalty, bounds, length, length, limits, cost)
  partitions_are_reached(prefixes, penalty, length, limits, cost)
}
