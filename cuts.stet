// Cuts a sequence into a given number of nonempty pieces at the least total cost, or the greatest.
//
// The caller keeps the data. It gives the sequence's length and a function `cost(begin, end)`,
// which returns the cost of the items numbered `begin` to `end - 1`, counting from 0.

pub module

import ./src/allowed
import ./src/goal as goals { mirror }
import ./src/layers
import ./src/penalty_search
import ./src/proofs/goal { mirrored_least_is_greatest }
import ./src/proofs/partitions { only_fitting_pieces_partition }
import ./src/quadrangle
import ./src/rules {
  allows_every_stretch, has_no_partition, is_partition, keeps_inequality, log2, none_is_better,
  total_of,
}
import ./src/sequence as sequences { Length, Sequence }

pub const max_length = sequences.max_length

// The calls are for n items and k pieces.
pub type Method =
  // Dynamic programming that's right for any costs, in O(k n^2) calls.
  | plain
  // O(k n log n) calls. It relies on the quadrangle inequality.
  | divide_and_conquer
  // O(n log n) calls for each penalty that it tries, and 64 penalties at most, however many pieces
  // there are, or 80 with a limit on the longest. It relies on the quadrangle inequality.
  | penalty_search

pub type Count = Int where it >= 0
pub data Sample { quadrangles: Count, seed: u64 = 0 }

// How hard to look for a violation of the quadrangle inequality.
pub type Check =
  // Finds one if there is one, in one call at most for each allowed stretch. With no limits, n
  // items have n(n + 1)/2 of those.
  | full
  // Tests random quadrangles, in four calls each. It's a full check if that takes no more calls.
  | sample(Sample)
  // Takes the inequality on trust.
  | skip

pub type Limits = allowed.Limits

// Which total to look for. For the greatest, the quadrangle inequality is the other way round.
pub type Goal = goals.Goal

pub data Options {
  method: Method,
  check: Check = :full,
  limits: Limits? = none,
  goal: Goal = :least,
}

pub type Violation = quadrangle.Violation

// What's known about the quadrangle inequality.
pub type Verdict =
  // It holds for all of this sequence's allowed stretches.
  | holds
  // No violation was found, but not every quadrangle was tested.
  | assumed
  | violated(Violation)

pub data Solution {
  // Piece i is the stretch from `bounds[i]` to `bounds[i + 1]`. So the list begins with 0 and ends
  // with the length, and the cuts are in between.
  bounds: List<Int>,
  // The sum of the pieces' costs.
  total: i128,
  // The method that found the pieces, which is the plain one if there's a violation.
  method: Method,
  verdict: Verdict,
  // The calls of the cost function that the checker made.
  checking_calls: Int,
  // The calls of the cost function that it took to find the pieces and add them up.
  solving_calls: Int,
}

// What a check by itself returns.
pub data Report { verdict: Verdict, checking_calls: Int }

pub type Refusal = length_out_of_range | pieces_out_of_range | bad_limits | nothing_fits

// hosts/cpp/cuts.hpp has copies of these messages, for its exceptions. Change them together.
Refusal is Shown {
  fn text(self) -> Text {
    match self {
      :length_out_of_range => "the length has to be from 1 to {max_length}"
      :pieces_out_of_range => "the number of pieces has to be from 1 to the length"
      :bad_limits => "the shortest piece has to be from 1 to the longest"
      :nothing_fits => "that many pieces within the limits can't add up to the length"
    }
  }
}

// Cuts a sequence of `length` items into exactly `pieces` pieces, each of them within any limits.
pub fn solve(length: Int, pieces: Int, options: Options, cost: fn(Int, Int) -> Int) -> Solution
    fails Refusal {
  spec limits = options.limits else Limits {}
  spec is_sensible =
    1 <= pieces <= length <= 2_147_483_647 and 1 <= limits.shortest <= limits.longest
  claim succeeds == (is_sensible and pieces * limits.shortest <= length <= pieces * limits.longest)

  // A sensible call is only refused if there's no answer to give, and then it's told so.
  claim (fails :nothing_fits) == (is_sensible and fails)
  claim if fails :nothing_fits { has_no_partition(length, pieces, limits) }

  claim if succeeds { is_partition(result.bounds, length, pieces, limits) }
  claim if succeeds { result.total == total_of(result.bounds, cost) }

  // The verdict is true, and a full check always reaches one.
  claim if succeeds and result.verdict is :violated(found) {
    found.is_real(options.goal, length, limits, cost)
  }

  claim if succeeds and result.verdict is :holds {
    keeps_inequality(options.goal, length, limits, cost)
  }

  claim if succeeds and options.check is :full { result.verdict is not :assumed }
  claim if succeeds {
    result.method == if result.verdict is :violated(_) { :plain } else { options.method }
  }

  // It's the best, unless the inequality is false and a shortcut was used all the same.
  claim if succeeds
      and (result.method is :plain or keeps_inequality(options.goal, length, limits, cost)) {
    none_is_better(options.goal, result.total, length, pieces, limits, cost)
  }

  // A full check never lets a worse answer through, whatever the costs are.
  claim if succeeds and options.check is :full {
    none_is_better(options.goal, result.total, length, pieces, limits, cost)
  }

  // The counts add up to the calls that were made, and those after the check are the solving ones.
  claim if succeeds {
    result.checking_calls + result.solving_calls == Sequence.ask.calls.size
  }

  claim if succeeds {
    after judge returned _ { Sequence.ask.calls.size == result.solving_calls }
  }

  claim if fails { Sequence.ask never called }

  // A shortcut is fast whatever the costs are.
  claim if succeeds and result.method is :divide_and_conquer {
    result.solving_calls <= pieces * length * (log2(length) + 2)
  }

  claim if succeeds and result.method is :penalty_search {
    result.solving_calls
      <= (if allows_every_stretch(length, limits) { 100 } else { 200 }) * length
        * (log2(length) + 2)
  }

  var sequence = sequence_to_cut(length, pieces, options.limits else Limits {})
  verdict = judge(edit sequence, options.goal, options.check, cost)
  checking_calls = sequence.calls

  method: Method = if verdict is :violated(_) { :plain } else { options.method }
  bounds = cut(edit sequence, options.goal, pieces, method, cost)

  total = sequence.total(bounds, cost)
  Solution {
    bounds,
    total,
    method,
    verdict,
    checking_calls,
    solving_calls: sequence.calls - checking_calls,
  }
}

// Makes the check that `solve` would, without cutting anything.
pub fn check_inequality(
  length: Int,
  limits: Limits,
  check: Check,
  cost: fn(Int, Int) -> Int,
  goal: Goal = :least,
) -> Report fails Refusal {
  claim succeeds == (1 <= length <= 2_147_483_647 and 1 <= limits.shortest <= limits.longest)

  // The verdict is true, and a full check always reaches one.
  claim if succeeds and result.verdict is :violated(found) {
    found.is_real(goal, length, limits, cost)
  }

  claim if succeeds and result.verdict is :holds { keeps_inequality(goal, length, limits, cost) }

  claim if succeeds and check is :full { result.verdict is not :assumed }

  claim Sequence.ask.calls.size == if succeeds { result.checking_calls } else { 0 }

  items = Length.of(length) else fail :length_out_of_range
  if not limits.are_valid() { fail :bad_limits }

  var sequence = Sequence.new(items, limits)
  verdict = judge(edit sequence, goal, check, cost)
  Report { verdict, checking_calls: sequence.calls }
}

// Fails with the first refusal that applies, unless the sequence can be cut into this many pieces.
fn sequence_to_cut(length: Int, pieces: Int, limits: Limits) -> Sequence fails Refusal {
  items = Length.of(length) else fail :length_out_of_range
  if not 1 <= pieces <= length { fail :pieces_out_of_range }
  if not limits.are_valid() { fail :bad_limits }
  proof only_fitting_pieces_partition(length, pieces, limits)
  if not limits.fit(length, pieces) { fail :nothing_fits }

  Sequence.new(items, limits)
}

// The goal is looked at once, and not for each cost, so that the least total pays nothing for it.
fn judge(edit sequence: Sequence, goal: Goal, check: Check, cost: fn(Int, Int) -> Int) -> Verdict {
  match goal {
    :least => judge_for_least(edit sequence, check, cost)
    :greatest => judge_for_least(edit sequence, check, (b, e) => mirror(cost(b, e)))
  }
}

fn judge_for_least(edit sequence: Sequence, check: Check, cost: fn(Int, Int) -> Int) -> Verdict {
  claim sequence.has_counted_since(old sequence)

  stretches = sequence.allowed_stretches()
  match check {
    :skip => :assumed
    :sample(Sample { quadrangles, seed }) if 4 * i128(quadrangles) < stretches => {
      :violated(
        quadrangle.search_sample(edit sequence, quadrangles, seed, cost) else return :assumed
      )
    }
    :full | :sample(_) => :violated(quadrangle.search_all(edit sequence, cost) else return :holds)
  }
}

fn cut(
  edit sequence: Sequence,
  goal: Goal,
  pieces: Int,
  method: Method,
  cost: fn(Int, Int) -> Int,
) -> List<Int> {
  spec length = old sequence.length
  spec limits = old sequence.limits

  proved require 1 <= pieces <= sequence.length and sequence.limits.fit(sequence.length, pieces)
  claim is_partition(result, length, pieces, limits)
  spec is_justified = method is :plain or keeps_inequality(goal, length, limits, cost)
  claim if is_justified {
    none_is_better(goal, total_of(result, cost), length, pieces, limits, cost)
  }

  bounds = match goal {
    :least => cut_for_least(edit sequence, pieces, method, cost)
    :greatest => cut_for_least(edit sequence, pieces, method, (b, e) => mirror(cost(b, e)))
  }

  proof if goal is :greatest and is_justified {
    mirrored_least_is_greatest(bounds, length, pieces, limits, cost, (b, e) => mirror(cost(b, e)))
  }

  bounds
}

fn cut_for_least(
  edit sequence: Sequence,
  pieces: Int,
  method: Method,
  cost: fn(Int, Int) -> Int,
) -> List<Int> {
  spec length = old sequence.length
  spec limits = old sequence.limits

  proved require 1 <= pieces <= sequence.length and sequence.limits.fit(sequence.length, pieces)
  claim is_partition(result, length, pieces, limits)
  claim if method is :plain or keeps_inequality(:least, length, limits, cost) {
    none_is_better(:least, total_of(result, cost), length, pieces, limits, cost)
  }

  match method {
    :plain => layers.partition(edit sequence, pieces, :plainly, cost)
    :divide_and_conquer => layers.partition(edit sequence, pieces, :by_halves, cost)
    :penalty_search => penalty_search.partition(edit sequence, pieces, cost)
  }
}
