// Cutting within limits on how short and how long a piece may be.

import cuts { Limits, Method, Options, Solution }
import ./common { all_checks, each_method }
import ./tables {
  Medium, Short, Spread, Table, any_table, cost_tables, digits, quadrangle_table, squared_sums,
  table_of,
}

test "a worked example" {
  costs = squared_sums(digits)
  options = each_method()
  short = costs.within(Limits { longest: 3 }).solve(3, options)
  expect short.bounds == [0, 3, 6, 8] and short.total == 353
  expect short.verdict == :holds and short.checking_calls <= 21

  long = costs.within(Limits { shortest: 2 }).solve(4, options)
  expect long.bounds == [0, 2, 4, 6, 8] and long.total == 301

  widest = Limits { shortest: 1, longest: Int.max_value() }
  any_size = cuts.solve(8, 3, Options { ..options, limits: widest }, (a, b) => costs.cost(a, b))
  expect any_size.total == 341 and any_size == costs.solve(3, options)
}

test "only a violation among allowed stretches counts" {
  whole = squared_sums([3, 1, 4, -9, 5, 9, 2, 6])
  options = each_method()
  holding = whole.within(Limits { shortest: 2, longest: 3 }).solve(3, options)
  expect holding.verdict == :holds and holding.method == options.method
  expect holding.bounds == [0, 3, 6, 8] and holding.total == 153

  costs = whole.within(Limits { shortest: 3, longest: 5 })
  violated = costs.solve(2, options)
  expect violated.verdict == :violated(cuts.Violation { a: 3, b: 4, c: 7, d: 8 })
  expect violated.method == :plain and violated.bounds == [0, 3, 8] and violated.total == 233
  expect costs.check(:full)
    == cuts.Report { verdict: violated.verdict, checking_calls: violated.checking_calls }
}

test "each answer is the cheapest, and nothing fits only if nothing does" (
  length: Short,
  spread: Spread,
  seed: u64,
) {
  for whole in cost_tables(length, spread, seed) {
    for costs in whole.within_all_limits() {
      holds = costs.violations().is_empty()
      for pieces in 1..=length {
        least = costs.all_totals(pieces).min()
        for method in Method.all {
          if least is none {
            expect costs.solve(pieces, Options { method }) fails :nothing_fits
            continue
          }

          solution = costs.solve(pieces, Options { method })
          expect costs.is_well_formed(solution, pieces) and solution.total == least
          expect solution.method == if holds { method } else { :plain }
        }
      }
    }
  }
}

type Few = Int where 0 <= it <= 7

// Returns each method's answer, once it has checked the pieces and the calls.
fn solve_unchecked(costs: Table, pieces: Int) -> List<Solution> {
  solutions = Method.all.map(method => costs.solve(pieces, Options { method, check: :skip }))
  for index, solution in solutions {
    expect costs.is_well_formed(solution, pieces) and solution.method == Method.all[index]
  }

  expect solutions[0].solving_calls <= pieces * costs.costs.size
  solutions
}

test "on longer sequences the pieces are allowed, and the methods agree if the inequality holds" (
  length: Medium,
  over_one: Few,
  slack: Few,
  spread: Spread,
  seed: u64,
) {
  limits = Limits { shortest: 1 + over_one, longest: 1 + over_one + slack }
  holding = quadrangle_table(length, spread, seed).within(limits)
  erratic = any_table(length, spread, seed).within(limits)
  for pieces in length.ceil_div(limits.longest)..=length / limits.shortest {
    solutions = solve_unchecked(holding, pieces)
    expect solutions.all(solution => solution.total == solutions[0].total)
    _ = solve_unchecked(erratic, pieces)
  }
}

test "limits that allow every stretch change nothing" (length: Short, spread: Spread, seed: u64) {
  for costs in cost_tables(length, spread, seed) {
    for pieces in 1..=length {
      for method in Method.all {
        for check in all_checks(3, seed) {
          options = Options { method, check }
          expect costs.within(Limits { longest: length }).solve(pieces, options)
            == costs.solve(pieces, options)
        }
      }
    }
  }
}

fn free_from_7_to_9(begin: Int, end: Int) -> Int {
  if not 7 <= end - begin <= 9 { panic("asked about {begin} to {end}") }
  0
}

test "when all costs tie, each number of pieces that fits is given exactly" {
  options = Options { ..each_method(), limits: Limits { shortest: 7, longest: 9 } }
  for pieces in 112..=142 {
    bounds = cuts.solve(1000, pieces, options, free_from_7_to_9).bounds
    expect bounds.size == pieces + 1 and bounds[0] == 0 and bounds[pieces] == 1000
    expect every at in 0..pieces { 7 <= bounds[at + 1] - bounds[at] <= 9 }
  }

  expect cuts.solve(1000, 111, options, free_from_7_to_9) fails :nothing_fits
  expect cuts.solve(1000, 143, options, free_from_7_to_9) fails :nothing_fits
}

test "an unnoticed violation still leaves allowed pieces and their true total" {
  costs = table_of(200, (begin, end) => (31 * begin + 17 * end).pow(2) % 101)
    .within(Limits { shortest: 5, longest: 8 })
  options = each_method()
  checked = costs.solve(30, options)
  expect checked.verdict == :violated(cuts.Violation { a: 0, b: 1, c: 6, d: 7 })
    and checked.total == 411

  unchecked = costs.solve(30, Options { ..options, check: :skip })
  expect costs.is_well_formed(unchecked, 30)
  expect unchecked.verdict == :assumed and unchecked.method == options.method
}

test "a total that needs more than 64 bits is exact" {
  costs = table_of(10, (_, _) => Int.max_value()).within(Limits { shortest: 2, longest: 3 })
  solution = costs.solve(4, each_method())
  expect costs.is_well_formed(solution, 4) and solution.total == 36_893_488_147_419_103_228
}

fn refuse(method: Method, length: Int, pieces: Int, limits: Limits) -> Solution {
  cuts.solve(length, pieces, Options { method, limits }, (_, _) => panic("called"))
}

test "refusals come in order, and without a call" {
  method = each(Method.all)
  expect refuse(method, 0, 9, Limits { shortest: 0 }) fails :length_out_of_range
  expect refuse(method, 8, 9, Limits { shortest: 0 }) fails :pieces_out_of_range
  expect refuse(method, 8, 1, Limits { shortest: 0 }) fails :bad_limits
  expect refuse(method, 8, 1, Limits { shortest: 3, longest: 2 }) fails :bad_limits
  expect refuse(method, 8, 1, Limits { longest: Int.min_value() }) fails :bad_limits
  expect refuse(method, 8, 1, Limits { shortest: 9 }) fails :nothing_fits
  expect refuse(method, 8, 4, Limits { shortest: 1 << 62 }) fails :nothing_fits
  expect refuse(method, 8, 2, Limits { shortest: Int.max_value() }) fails :nothing_fits
}

test "penalty search's calls don't grow with the pieces" {
  (shortest, longest) = each((1, 40), (2, 3), (3, 2048), (30, 33))
  fewest = 2048.ceil_div(longest)
  most = 2048 / shortest
  pieces = each(fewest, fewest + 1, (fewest + most) / 2, most - 1, most)
  options = Options { method: :penalty_search, check: :skip, limits: Limits { shortest, longest } }
  solution = cuts.solve(2048, pieces, options, (begin, end) => (end - begin).pow(2))
  expect solution.solving_calls <= 12 * 2048 * 11

  // The cheapest pieces are as even as they can be.
  size = 2048 / pieces
  expect solution.total == pieces * size * size + 2048 % pieces * (2 * size + 1)
}
