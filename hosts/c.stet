// What C and C++ call. hosts/cpp/cuts.hpp wraps it.
//
// The cost function is an operation here and not a callback, because only an operation can promise
// to give the same answer each time, and the proofs rest on that.

// README.md calls these claims proved, so a release refuses one that's only tested.
must be proved

import cuts { Check, Goal, Limits, Options, Refusal, Report, Solution }
import ../src/rules {
  allows_every_stretch, has_no_partition, is_allowed, is_partition, keeps_inequality, log2,
  none_is_better, total_of,
}
import ../src/sequence { Sequence }

// The host's own pointer, which is passed back to it with each question.
pub foreign type Context

pub port Costs {
  // Returns the cost of the items numbered `begin` to `end - 1`.
  cost(context: Context, begin: Int, end: Int) pure -> Int
}

// No call of the host's function goes around `ask`. It never makes two, or one that it hasn't
// counted. Stet refuses such a rule beside an `export const`, so cuts.hpp has its own copy of the
// longest length.
claim before Costs.cost(_, begin, end) inside Sequence.ask {
  not Costs.cost called and Sequence.count_question(_, begin, end) called
}

// Cuts a sequence of `length` items into exactly `pieces` allowed pieces.
export fn solve(length: Int, pieces: Int, options: Options, context: Context) -> Solution
    fails Refusal {
  claim terminates

  // No index is out of range and no sum overflows, short of counting 2^63 calls. This isn't a
  // `must` line, which would drop the guards that protect a host whose costs change between calls.
  claim never panics except [Sequence.count_question, "deep recursion"]

  spec limits = options.limits else Limits {}
  spec is_sensible =
    1 <= pieces <= length <= 2_147_483_647 and 1 <= limits.shortest <= limits.longest
  claim succeeds == (is_sensible and pieces * limits.shortest <= length <= pieces * limits.longest)

  // A sensible call is only refused if there's no answer to give, and then it's told so.
  claim (fails :nothing_fits) == (is_sensible and fails)
  claim if fails :nothing_fits { has_no_partition(length, pieces, limits) }

  claim if succeeds { is_partition(result.bounds, length, pieces, limits) }
  claim if succeeds {
    result.total == total_of(result.bounds, (b, e) => Costs.cost(context, b, e))
  }

  // The verdict is true, and a full check always reaches one.
  claim if succeeds and result.verdict is :violated(found) {
    found.is_real(options.goal, length, limits, (b, e) => Costs.cost(context, b, e))
  }

  claim if succeeds and result.verdict is :holds {
    keeps_inequality(options.goal, length, limits, (b, e) => Costs.cost(context, b, e))
  }

  claim if succeeds and options.check is :full { result.verdict is not :assumed }
  claim if succeeds {
    result.method == if result.verdict is :violated(_) { :plain } else { options.method }
  }

  // It's the best, unless the inequality is false and a shortcut was used without a full check.
  claim if succeeds
      and (result.method is :plain
        or options.check is :full
        or keeps_inequality(options.goal, length, limits, (b, e) => Costs.cost(context, b, e))) {
    none_is_better(
      options.goal,
      result.total,
      length,
      pieces,
      limits,
      (b, e) => Costs.cost(context, b, e),
    )
  }

  // The host is only asked about allowed stretches inside its sequence.
  claim before Sequence.ask(_, begin, end) {
    0 <= begin < end <= length and is_allowed(begin, end, limits)
  }

  // The counts add up to the calls that were made.
  claim if succeeds {
    result.checking_calls + result.solving_calls == Sequence.ask.calls.size
  }

  claim if fails { Sequence.ask never called }

  // A shortcut is fast whatever the costs are.
  claim if succeeds and result.method is :divide_and_conquer {
    result.solving_calls <= pieces * length * (log2(length) + 2)
  }

  claim if succeeds and result.method is :penalty_search {
    result.solving_calls
      <= (if allows_every_stretch(length, limits) { 100 } else { 200 }) * length
        * (log2(length) + 2)
  }

  // The answer is passed on as it came, so the counts are divided as cuts.stet claims.
  claim if succeeds {
    last cuts.solve returned answer and identical(answer, result)
  }

  cuts.solve(length, pieces, options, (begin, end) => {
    claim Costs.cost(_, begin, end) called

    Costs.cost(context, begin, end)
  })
}

// Makes the check that `solve` would, without cutting anything.
export fn check_inequality_for(
  goal: Goal,
  length: Int,
  limits: Limits,
  check: Check,
  context: Context,
) -> Report fails Refusal {
  claim terminates
  claim never panics except [Sequence.count_question]

  claim succeeds == (1 <= length <= 2_147_483_647 and 1 <= limits.shortest <= limits.longest)

  // The verdict is true, and a full check always reaches one.
  claim if succeeds and result.verdict is :violated(found) {
    found.is_real(goal, length, limits, (b, e) => Costs.cost(context, b, e))
  }

  claim if succeeds and result.verdict is :holds {
    keeps_inequality(goal, length, limits, (b, e) => Costs.cost(context, b, e))
  }

  claim if succeeds and check is :full { result.verdict is not :assumed }

  // The host is only asked about allowed stretches inside its sequence, and each call is counted.
  claim before Sequence.ask(_, begin, end) {
    0 <= begin < end <= length and is_allowed(begin, end, limits)
  }

  claim Sequence.ask.calls.size == if succeeds { result.checking_calls } else { 0 }

  cuts.check_inequality(length, limits, check, (begin, end) => {
    claim Costs.cost(_, begin, end) called

    Costs.cost(context, begin, end)
  }, goal)
}

// The same for the least total. C has no default arguments, so this is for callers of cuts.h that
// give no goal.
export fn check_inequality(length: Int, limits: Limits, check: Check, context: Context) -> Report
    fails Refusal {
  check_inequality_for(:least, length, limits, check, context)
}

// Nothing calls this. It's here to prove that `ask` does call the function that it's given, which a
// claim on `ask` itself can't name. So no call is counted that the host didn't get.
fn ask_host(edit sequence: Sequence, begin: Int, end: Int, context: Context) -> Int {
  proved require 0 <= begin < end <= sequence.length and is_allowed(begin, end, sequence.limits)
  claim Costs.cost.calls.size == 1
  claim before Costs.cost(_, b, e) { b == begin and e == end }

  sequence.ask(begin, end, (b, e) => Costs.cost(context, b, e))
}
