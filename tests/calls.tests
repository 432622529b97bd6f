// How many calls the methods make, and that those are counted.

import cuts { Limits, Options }
import ./common { all_checks, each_method }
import ./tables { digits, squared_sums }

test "the call counts add up to the calls that were made" {
  costs = squared_sums(digits)
  options = Options { ..each_method(), check: each(all_checks(5, 0)) }
  var calls = 0
  solution = cuts.solve(8, each(1..9), options, (begin, end) => {
    calls += 1
    costs.cost(begin, end)
  })

  expect solution.checking_calls + solution.solving_calls == calls
}

test "divide and conquer takes about n log n calls for each piece" {
  options = Options { method: :divide_and_conquer, check: :skip }
  solution = cuts.solve(1024, 16, options, (begin, end) => (end - begin).pow(2))
  expect solution.total == 16 * 64 * 64
  expect solution.solving_calls <= 16 * 1024 * 10
}

test "penalty search's calls don't grow with the pieces or the size of the costs" {
  pieces = each(2, 16, 100, 512, 1000)
  scale = each(1, 1 << 42)
  options = Options { method: :penalty_search, check: :skip }
  solution = cuts.solve(1024, pieces, options, (begin, end) => scale * (end - begin).pow(2))
  expect solution.solving_calls <= 12 * 1024 * 10
}

test "within limits, penalty search's calls don't grow with the pieces" {
  (shortest, longest) = each((1, 40), (2, 3), (3, 2048), (30, 33))
  fewest = 2048.ceil_div(longest)
  most = 2048 / shortest
  pieces = each(fewest, fewest + 1, (fewest + most) / 2, most - 1, most)
  options = Options { method: :penalty_search, check: :skip, limits: Limits { shortest, longest } }
  solution = cuts.solve(2048, pieces, options, (begin, end) => (end - begin).pow(2))
  expect solution.solving_calls <= 12 * 2048 * 11

  // The cheapest pieces are as even as they can be.
  size = 2048 / pieces
  expect solution.total == pieces * size * size + 2048 % pieces * (2 * size + 1)
}

// Each stretch costs the least or the most that it can, at random.
fn erratic(begin: Int, end: Int) -> Int {
  mixed = u64((begin << 32) | end) *% 0x9e37_79b9_7f4a_7c15
  is_least = ((mixed ^ (mixed >> 32)) *% 0x9e37_79b9_7f4a_7c15) >> 63 == 1
  if is_least { Int.min_value() } else { Int.max_value() }
}

test "a shortcut's calls are as few when the inequality is false" {
  options = Options { method: each(:divide_and_conquer, :penalty_search), check: :skip }
  expect cuts.solve(4000, 5, options, erratic).solving_calls <= 5 * 4000 * 12
}

// These costs break the inequality. Each block of four items in the first half hides a saving until
// the penalty is high enough, and each saving raises the next penalty just enough to show one more.
fn misleading(length: Int, begin: Int, end: Int) -> Int {
  half = length / 2
  match end - begin {
    size if size == length => half * half
    size if size == 1 or begin >= half => 0
    2 if begin % 4 == 0 => half + begin / 4
    3 if begin % 4 == 0 => half + begin + 2
    size => 2 * length * size
  }
}

test "penalty search isn't led from one penalty to the next by costs that break the inequality" {
  options = Options { method: :penalty_search, check: :skip }
  solution = cuts.solve(2048, 2, options, (begin, end) => misleading(2048, begin, end))
  expect solution.solving_calls <= 64 * 2048 * 11
  expect solution.bounds is [0, cut, 2048]
    and solution.total == misleading(2048, 0, cut) + misleading(2048, cut, 2048)
}

test "limits don't let costs that break the inequality slow a shortcut down" {
  limits =
    each(Limits { longest: 2047 }, Limits { shortest: 2 }, Limits { shortest: 400, longest: 700 })
  options = Options { method: each(:divide_and_conquer, :penalty_search), check: :skip, limits }
  expect cuts.solve(2048, 4, options, erratic).solving_calls <= 5 * 2048 * 11

  rounds = if options.method is :penalty_search { 80 } else { 4 }
  solution = cuts.solve(2048, 4, options, (begin, end) => misleading(2048, begin, end))
  expect solution.solving_calls <= rounds * 2048 * 11
}
