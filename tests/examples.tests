// Small sequences whose answers are written out.

import cuts { Limits, Options, Report, Violation }
import ./common { each_method }
import ./tables { Table, digits, split_scores, squared_sums, table_of }

test "the least total of squared sums" {
  solution = squared_sums(digits).solve(3, each_method())
  expect solution.bounds == [0, 4, 6, 8]
  expect solution.total == 9 * 9 + 14 * 14 + 8 * 8
}

test "the least total of squared sums, within limits" {
  costs = squared_sums(digits)
  options = each_method()
  short = costs.within(Limits { longest: 3 }).solve(3, options)
  expect short.bounds == [0, 3, 6, 8] and short.total == 353
  expect short.verdict == :holds and short.checking_calls <= 21

  long = costs.within(Limits { shortest: 2 }).solve(4, options)
  expect long.bounds == [0, 2, 4, 6, 8] and long.total == 301

  widest = Limits { shortest: 1, longest: Int.max_value() }
  any_size = cuts.solve(8, 3, Options { ..options, limits: widest }, (a, b) => costs.cost(a, b))
  expect any_size.total == 341 and any_size == costs.solve(3, options)
}

test "only a violation among allowed stretches counts" {
  whole = squared_sums([3, 1, 4, -9, 5, 9, 2, 6])
  options = each_method()
  holding = whole.within(Limits { shortest: 2, longest: 3 }).solve(3, options)
  expect holding.verdict == :holds and holding.method == options.method
  expect holding.bounds == [0, 3, 6, 8] and holding.total == 153

  costs = whole.within(Limits { shortest: 3, longest: 5 })
  violated = costs.solve(2, options)
  expect violated.verdict == :violated(Violation { a: 3, b: 4, c: 7, d: 8 })
  expect violated.method == :plain and violated.bounds == [0, 3, 8] and violated.total == 233
  expect costs.check(:full)
    == Report { verdict: violated.verdict, checking_calls: violated.checking_calls }
}

test "an unnoticed violation still leaves allowed pieces and their true total" {
  costs = table_of(200, (begin, end) => (31 * begin + 17 * end).pow(2) % 101)
    .within(Limits { shortest: 5, longest: 8 })
  options = each_method()
  checked = costs.solve(30, options)
  expect checked.verdict == :violated(Violation { a: 0, b: 1, c: 6, d: 7 }) and checked.total == 411

  unchecked = costs.solve(30, Options { ..options, check: :skip })
  expect costs.is_well_formed(unchecked, 30)
  expect unchecked.verdict == :assumed and unchecked.method == options.method
}

test "the greatest total of scores that keep the reversed inequality" {
  options = each_method()
  best = split_scores(digits).solve(3, options)
  expect best.verdict == :holds and best.method == options.method
  expect best.total == 310 and best.bounds is [0, 4 | 5, 6, 8]

  short = split_scores(digits).within(Limits { longest: 3 }).solve(3, options)
  expect short.bounds == [0, 3, 6, 8] and short.total == 304

  least = Table { ..split_scores(digits), goal: :least }.solve(3, options)
  expect least.verdict == :violated(Violation { a: 0, b: 1, c: 2, d: 3 })
  expect least.method == :plain and least.bounds == [0, 1, 2, 8] and least.total == 111
}

test "the greatest total of scores that break the reversed inequality" {
  scores = squared_sums(digits).for_greatest()
  options = each_method()
  best = scores.solve(3, options)
  expect best.verdict == :violated(Violation { a: 0, b: 1, c: 2, d: 3 })
  expect best.method == :plain and best.bounds == [0, 1, 2, 8] and best.total == 739
  expect best.checking_calls == scores.check(:full).checking_calls

  limited = scores.within(Limits { shortest: 2, longest: 4 }).solve(3, options)
  expect limited.verdict == :violated(Violation { a: 0, b: 1, c: 3, d: 4 })
  expect limited.bounds == [0, 2, 4, 8] and limited.total == 525
}

test "the greatest total of scores of both signs, within limits" {
  scores = table_of(30, (begin, end) => (31 * begin + 17 * end).pow(2) % 101 - 50)
    .within(Limits { shortest: 5, longest: 8 })
    .for_greatest()
  solution = scores.solve(5, each_method())
  expect solution.verdict is :violated(found) and scores.is_violation(found) and found.d == 8
  expect solution.bounds == [0, 7, 12, 17, 22, 30] and solution.total == 115
}
