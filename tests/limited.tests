// Cutting within limits on how short and how long a piece may be.

import cuts { Goal, Limits, Method, Options, Solution }
import ./common { all_checks, each_method }
import ./tables {
  Medium, Short, Spread, Table, any_table, cost_tables, digits, quadrangle_table, score_tables,
  squared_sums, table_of,
}

test "a worked example" {
  costs = squared_sums(digits)
  options = each_method()
  short = costs.within(Limits { longest: 3 }).solve(3, options)
  expect short.bounds == [0, 3, 6, 8] and short.total == 353
  expect short.verdict == :holds and short.checking_calls <= 21

  long = costs.within(Limits { shortest: 2 }).solve(4, options)
  expect long.bounds == [0, 2, 4, 6, 8] and long.total == 301

  widest = Limits { shortest: 1, longest: Int.max_value() }
  any_size = cuts.solve(8, 3, Options { ..options, limits: widest }, (a, b) => costs.cost(a, b))
  expect any_size.total == 341 and any_size == costs.solve(3, options)
}

test "only a violation among allowed stretches counts" {
  whole = squared_sums([3, 1, 4, -9, 5, 9, 2, 6])
  options = each_method()
  holding = whole.within(Limits { shortest: 2, longest: 3 }).solve(3, options)
  expect holding.verdict == :holds and holding.method == options.method
  expect holding.bounds == [0, 3, 6, 8] and holding.total == 153

  costs = whole.within(Limits { shortest: 3, longest: 5 })
  violated = costs.solve(2, options)
  expect violated.verdict == :violated(cuts.Violation { a: 3, b: 4, c: 7, d: 8 })
  expect violated.method == :plain and violated.bounds == [0, 3, 8] and violated.total == 233
  expect costs.check(:full)
    == cuts.Report { verdict: violated.verdict, checking_calls: violated.checking_calls }
}

fn expect_best_answers(costs: Table) {
  holds = costs.violations().is_empty()
  for pieces in 1..=costs.length {
    best = costs.best_total(pieces)
    if best is none {
      for method in Method.all {
        expect costs.solve(pieces, Options { method }) fails :nothing_fits
      }

      continue
    }

    plain = costs.solve(pieces, Options { method: :plain })
    for method in Method.all {
      solution = costs.solve(pieces, Options { method })
      expect costs.is_well_formed(solution, pieces) and solution.total == best
      if holds {
        expect solution.verdict == :holds and solution.method == method
      } else {
        // A violation gets the plain method's very answer.
        expect solution.verdict is :violated(_) and solution.method == :plain and solution == plain
      }
    }
  }
}

test "each answer is the best, and nothing fits only if nothing does" (
  length: Short,
  spread: Spread,
  seed: u64,
) {
  for whole in cost_tables(length, spread, seed) + score_tables(length, spread, seed) {
    for costs in whole.within_all_limits() { expect_best_answers(costs) }
  }
}

type Few = Int where 0 <= it <= 7

// Returns each method's answer, once it has checked the pieces and the calls.
fn solve_unchecked(costs: Table, pieces: Int) -> List<Solution> {
  solutions = Method.all.map(method => costs.solve(pieces, Options { method, check: :skip }))
  for index, solution in solutions {
    expect costs.is_well_formed(solution, pieces) and solution.method == Method.all[index]
  }

  expect solutions[0].solving_calls <= pieces * costs.costs.size
  solutions
}

test "on longer sequences the pieces are allowed, and the methods agree if the inequality holds" (
  length: Medium,
  over_one: Few,
  slack: Few,
  spread: Spread,
  seed: u64,
) {
  for limits in [Limits {}, Limits { shortest: 1 + over_one, longest: 1 + over_one + slack }] {
    holding = quadrangle_table(length, spread, seed).within(limits)
    erratic = any_table(length, spread, seed).within(limits)
    for pieces in length.ceil_div(limits.longest)..=length / limits.shortest {
      solutions = solve_unchecked(holding, pieces)
      expect solutions.all(solution => solution.total == solutions[0].total)
      _ = solve_unchecked(erratic, pieces)
    }
  }
}

test "limits that allow every stretch change nothing" (length: Short, spread: Spread, seed: u64) {
  for costs in cost_tables(length, spread, seed) {
    for pieces in 1..=length {
      for method in Method.all {
        for check in all_checks(3, seed) {
          options = Options { method, check }
          expect costs.within(Limits { longest: length }).solve(pieces, options)
            == costs.solve(pieces, options)
        }
      }
    }
  }
}

fn only_from_7_to_9(cost: Int, begin: Int, end: Int) -> Int {
  if not 7 <= end - begin <= 9 { panic("asked about {begin} to {end}") }
  cost
}

test "when all costs tie within limits, each number of pieces that fits is given exactly" {
  (goal, cost) = each((Goal.least, 0), (Goal.greatest, -5))
  options = Options { ..each_method(), goal, limits: Limits { shortest: 7, longest: 9 } }
  for pieces in 112..=142 {
    solution = cuts.solve(1000, pieces, options, (begin, end) => only_from_7_to_9(cost, begin, end))
    expect solution.total == cost * pieces and solution.verdict == :holds

    bounds = solution.bounds
    expect bounds.size == pieces + 1 and bounds[0] == 0 and bounds[pieces] == 1000
    expect every at in 0..pieces { 7 <= bounds[at + 1] - bounds[at] <= 9 }
  }

  for pieces in [111, 143] {
    expect cuts.solve(1000, pieces, options, (_, _) => panic("called")) fails :nothing_fits
  }
}

test "an unnoticed violation still leaves allowed pieces and their true total" {
  costs = table_of(200, (begin, end) => (31 * begin + 17 * end).pow(2) % 101)
    .within(Limits { shortest: 5, longest: 8 })
  options = each_method()
  checked = costs.solve(30, options)
  expect checked.verdict == :violated(cuts.Violation { a: 0, b: 1, c: 6, d: 7 })
    and checked.total == 411

  unchecked = costs.solve(30, Options { ..options, check: :skip })
  expect costs.is_well_formed(unchecked, 30)
  expect unchecked.verdict == :assumed and unchecked.method == options.method
}

fn refuse(method: Method, length: Int, pieces: Int, limits: Limits) -> Solution {
  cuts.solve(length, pieces, Options { method, limits }, (_, _) => panic("called"))
}

test "refusals come in order, and without a call" {
  method = each(Method.all)
  expect refuse(method, 0, 9, Limits { shortest: 0 }) fails :length_out_of_range
  expect refuse(method, 8, 9, Limits { shortest: 0 }) fails :pieces_out_of_range
  expect refuse(method, 8, 1, Limits { shortest: 0 }) fails :bad_limits
  expect refuse(method, 8, 1, Limits { shortest: 3, longest: 2 }) fails :bad_limits
  expect refuse(method, 8, 1, Limits { longest: Int.min_value() }) fails :bad_limits
  expect refuse(method, 8, 1, Limits { shortest: 9 }) fails :nothing_fits
  expect refuse(method, 8, 4, Limits { shortest: 1 << 62 }) fails :nothing_fits
  expect refuse(method, 8, 2, Limits { shortest: Int.max_value() }) fails :nothing_fits
}

test "penalty search's calls don't grow with the pieces" {
  (shortest, longest) = each((1, 40), (2, 3), (3, 2048), (30, 33))
  fewest = 2048.ceil_div(longest)
  most = 2048 / shortest
  pieces = each(fewest, fewest + 1, (fewest + most) / 2, most - 1, most)
  options = Options { method: :penalty_search, check: :skip, limits: Limits { shortest, longest } }
  solution = cuts.solve(2048, pieces, options, (begin, end) => (end - begin).pow(2))
  expect solution.solving_calls <= 12 * 2048 * 11

  // The cheapest pieces are as even as they can be.
  size = 2048 / pieces
  expect solution.total == pieces * size * size + 2048 % pieces * (2 * size + 1)
}
