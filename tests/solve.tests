// The pieces and the total that the methods give, for either goal and within any limits.

import cuts { Goal, Limits, Method, Options, Report, Solution }
import ./common { all_checks, each_method }
import ./tables {
  Medium, Short, Spread, Table, any_table, cost_tables, quadrangle_table, score_tables, table_of,
}

test "the plain method is the cheapest for any costs" (length: Short, spread: Spread, seed: u64) {
  costs = any_table(length, spread, seed)
  for pieces in 1..=length {
    solution = costs.solve(pieces, Options { method: :plain, check: :skip })
    expect costs.is_well_formed(solution, pieces)
    expect solution.total == costs.best_total(pieces)
  }
}

fn expect_best_answers(costs: Table) {
  holds = costs.violations().is_empty()
  for pieces in 1..=costs.length {
    best = costs.best_total(pieces)
    if best is none {
      for method in Method.all {
        expect costs.solve(pieces, Options { method }) fails :nothing_fits
      }

      continue
    }

    plain = costs.solve(pieces, Options { method: :plain })
    for method in Method.all {
      solution = costs.solve(pieces, Options { method })
      expect costs.is_well_formed(solution, pieces) and solution.total == best
      if holds {
        expect solution.verdict == :holds and solution.method == method
      } else {
        // A violation gets the plain method's very answer.
        expect solution.verdict is :violated(_) and solution.method == :plain and solution == plain
      }
    }
  }
}

test "each answer is the best, and nothing fits only if nothing does" (
  length: Short,
  spread: Spread,
  seed: u64,
) {
  for whole in cost_tables(length, spread, seed) + score_tables(length, spread, seed) {
    for costs in whole.within_all_limits() { expect_best_answers(costs) }
  }
}

type Few = Int where 0 <= it <= 7

// Returns each method's answer, once it has checked the pieces and the calls.
fn solve_unchecked(costs: Table, pieces: Int) -> List<Solution> {
  solutions = Method.all.map(method => costs.solve(pieces, Options { method, check: :skip }))
  for index, solution in solutions {
    expect costs.is_well_formed(solution, pieces) and solution.method == Method.all[index]
  }

  expect solutions[0].solving_calls <= pieces * costs.costs.size
  solutions
}

test "on longer sequences the pieces are allowed, and the methods agree if the inequality holds" (
  length: Medium,
  over_one: Few,
  slack: Few,
  spread: Spread,
  seed: u64,
) {
  for limits in [Limits {}, Limits { shortest: 1 + over_one, longest: 1 + over_one + slack }] {
    holding = quadrangle_table(length, spread, seed).within(limits)
    erratic = any_table(length, spread, seed).within(limits)
    for pieces in length.ceil_div(limits.longest)..=length / limits.shortest {
      solutions = solve_unchecked(holding, pieces)
      expect solutions.all(solution => solution.total == solutions[0].total)
      _ = solve_unchecked(erratic, pieces)
    }
  }
}

test "limits that allow every stretch change nothing" (length: Short, spread: Spread, seed: u64) {
  for costs in cost_tables(length, spread, seed) {
    for pieces in 1..=length {
      for method in Method.all {
        for check in all_checks(3, seed) {
          options = Options { method, check }
          expect costs.within(Limits { longest: length }).solve(pieces, options)
            == costs.solve(pieces, options)
        }
      }
    }
  }
}

test "the greatest total is what flipping every sign by hand gives, with any check" (
  length: Medium,
  spread: Spread,
  seed: u64,
) {
  for costs in cost_tables(length, spread, seed) {
    scores = costs.flipped()
    for check in all_checks(3, seed) {
      for method in Method.all {
        for pieces in [1, 2, 5, length - 1, length] {
          by_hand = costs.solve(pieces, Options { method, check })
          expect scores.solve(pieces, Options { method, check })
            == Solution { ..by_hand, total: -by_hand.total }
          expect scores.check(check)
            == Report { verdict: by_hand.verdict, checking_calls: by_hand.checking_calls }
        }
      }
    }
  }
}

test "when all costs tie, there are still exactly the pieces that were asked for" {
  pieces = each(1..13)
  solution = cuts.solve(12, pieces, each_method(), (begin, end) => end - begin)
  expect solution.bounds.size == pieces + 1 and solution.total == 12
  expect every at in 0..pieces { solution.bounds[at] < solution.bounds[at + 1] }
}

fn only_from_7_to_9(cost: Int, begin: Int, end: Int) -> Int {
  if not 7 <= end - begin <= 9 { panic("asked about {begin} to {end}") }
  cost
}

test "when all costs tie within limits, each number of pieces that fits is given exactly" {
  (goal, cost) = each((Goal.least, 0), (Goal.greatest, -5))
  options = Options { ..each_method(), goal, limits: Limits { shortest: 7, longest: 9 } }
  for pieces in 112..=142 {
    solution = cuts.solve(1000, pieces, options, (begin, end) => only_from_7_to_9(cost, begin, end))
    expect solution.total == cost * pieces and solution.verdict == :holds

    bounds = solution.bounds
    expect bounds.size == pieces + 1 and bounds[0] == 0 and bounds[pieces] == 1000
    expect every at in 0..pieces { 7 <= bounds[at + 1] - bounds[at] <= 9 }
  }

  for pieces in [111, 143] {
    expect cuts.solve(1000, pieces, options, (_, _) => panic("called")) fails :nothing_fits
  }
}

// With 60 items, each piece from the 20th to the 30th saves 6, and each after that saves 2.
test "penalty search reaches a number of pieces that no penalty singles out" {
  pieces = each(20..61)
  options = Options { method: :penalty_search }
  solution = cuts.solve(60, pieces, options, (begin, end) => (end - begin).pow(2))
  expect solution.bounds.size == pieces + 1
  expect solution.total
    == if pieces <= 30 { 180 - 6 * (pieces - 20) } else { 120 - 2 * (pieces - 30) }
}

test "a total that needs more than 64 bits is exact" {
  cost = each(Int.min_value(), Int.max_value())
  (length, pieces, limits) = each((9, 5, Limits {}), (10, 4, Limits { shortest: 2, longest: 3 }))
  costs = Table { ..table_of(length, (_, _) => cost).within(limits), goal: each(Goal.all) }
  solution = costs.solve(pieces, each_method())
  expect costs.is_well_formed(solution, pieces) and solution.total == i128(cost) * pieces
}
