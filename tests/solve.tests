import cuts { Options }
import ./tables { Short, Spread, any_table }

fn squared_sum(begin: Int, end: Int) -> Int { [3, 1, 4, 1, 5, 9, 2, 6][begin..end].sum().pow(2) }

test "a worked example" {
  solution = cuts.solve(8, 3, Options {}, squared_sum)
  expect solution.bounds == [0, 4, 6, 8]
  expect solution.total == 9 * 9 + 14 * 14 + 8 * 8
}

test "the plain method is the cheapest for any costs" (length: Short, spread: Spread, seed: u64) {
  costs = any_table(length, spread, seed)
  for pieces in 1..=length {
    solution = costs.solve(pieces, Options {})
    expect costs.is_well_formed(solution, pieces)
    expect solution.total == costs.least_total(pieces)
  }
}

test "a total that needs more than 64 bits is exact" {
  cost = each(Int.min_value(), Int.max_value())
  expect cuts.solve(9, 5, Options {}, (_, _) => cost).total == i128(cost) * 5
}

test "the call counts add up to the calls that were made" {
  var calls = 0
  solution = cuts.solve(8, each(1..9), Options { check: each(:full, :skip) }, (begin, end) => {
    calls += 1
    squared_sum(begin, end)
  })

  expect solution.checking_calls + solution.solving_calls == calls
}

test "an impossible request is refused without a call" {
  bad_length = each(Int.min_value(), -1, 0, cuts.max_length + 1)
  bad_pieces = each(Int.min_value(), -1, 0, 9)
  expect cuts.solve(bad_length, 1, Options {}, (_, _) => panic("called")) fails :length_out_of_range
  expect cuts.solve(8, bad_pieces, Options {}, (_, _) => panic("called")) fails :pieces_out_of_range
}
