// Asking for the greatest total.

import cuts { Check, Limits, Method, Options, Report, Sample, Violation }
import ./common { all_checks, each_method }
import ./tables { Medium, Spread, Table, cost_tables, digits, split_scores, squared_sums, table_of }

test "the check alone goes by the reversed inequality" {
  expect split_scores(digits).check(:full) == Report { verdict: :holds, checking_calls: 36 }
  expect squared_sums(digits).for_greatest().check(:full).verdict
    == :violated(Violation { a: 0, b: 1, c: 2, d: 3 })
}

test "a sample goes by the reversed inequality" {
  check = Check.sample(Sample { quadrangles: 5, seed: each(1, 2, 3) })
  convex = table_of(20, (begin, end) => (end - begin).pow(2)).for_greatest()
  expect convex.check(check).verdict is :violated(found) and convex.is_violation(found)

  concave = table_of(20, (begin, end) => -((end - begin).pow(2))).for_greatest()
  expect concave.check(check) == Report { verdict: :assumed, checking_calls: 20 }
}

test "a worked example that keeps the reversed inequality" {
  options = each_method()
  best = split_scores(digits).solve(3, options)
  expect best.verdict == :holds and best.method == options.method
  expect best.total == 310 and best.bounds is [0, 4 | 5, 6, 8]

  short = split_scores(digits).within(Limits { longest: 3 }).solve(3, options)
  expect short.bounds == [0, 3, 6, 8] and short.total == 304

  least = Table { ..split_scores(digits), goal: :least }.solve(3, options)
  expect least.verdict == :violated(Violation { a: 0, b: 1, c: 2, d: 3 })
  expect least.method == :plain and least.bounds == [0, 1, 2, 8] and least.total == 111
}

test "a worked example that breaks it" {
  scores = squared_sums(digits).for_greatest()
  options = each_method()
  best = scores.solve(3, options)
  expect best.verdict == :violated(Violation { a: 0, b: 1, c: 2, d: 3 })
  expect best.method == :plain and best.bounds == [0, 1, 2, 8] and best.total == 739
  expect best.checking_calls == scores.check(:full).checking_calls

  limited = scores.within(Limits { shortest: 2, longest: 4 }).solve(3, options)
  expect limited.verdict == :violated(Violation { a: 0, b: 1, c: 3, d: 4 })
  expect limited.bounds == [0, 2, 4, 8] and limited.total == 525
}

test "scores of both signs, within limits" {
  scores = table_of(30, (begin, end) => (31 * begin + 17 * end).pow(2) % 101 - 50)
    .within(Limits { shortest: 5, longest: 8 })
    .for_greatest()
  solution = scores.solve(5, each_method())
  expect solution.verdict is :violated(found) and scores.is_violation(found) and found.d == 8
  expect solution.bounds == [0, 7, 12, 17, 22, 30] and solution.total == 115
}

test "it's what flipping every sign by hand gives, with any check" (
  length: Medium,
  spread: Spread,
  seed: u64,
) {
  for costs in cost_tables(length, spread, seed) {
    scores = costs.flipped()
    for check in all_checks(3, seed) {
      for method in Method.all {
        for pieces in [1, 2, 5, length - 1, length] {
          by_hand = costs.solve(pieces, Options { method, check })
          expect scores.solve(pieces, Options { method, check })
            == cuts.Solution { ..by_hand, total: -by_hand.total }
          expect scores.check(check)
            == Report { verdict: by_hand.verdict, checking_calls: by_hand.checking_calls }
        }
      }
    }
  }
}
