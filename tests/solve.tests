import cuts { Goal, Limits, Method, Options }
import ./common { all_checks, each_method }
import ./tables { Short, Spread, Table, any_table, digits, squared_sums, table_of }

test "a worked example" {
  solution = squared_sums(digits).solve(3, each_method())
  expect solution.bounds == [0, 4, 6, 8]
  expect solution.total == 9 * 9 + 14 * 14 + 8 * 8
}

test "the plain method is the cheapest for any costs" (length: Short, spread: Spread, seed: u64) {
  costs = any_table(length, spread, seed)
  for pieces in 1..=length {
    solution = costs.solve(pieces, Options { method: :plain, check: :skip })
    expect costs.is_well_formed(solution, pieces)
    expect solution.total == costs.best_total(pieces)
  }
}

test "when all costs tie, there are still exactly the pieces that were asked for" {
  pieces = each(1..13)
  solution = cuts.solve(12, pieces, each_method(), (begin, end) => end - begin)
  expect solution.bounds.size == pieces + 1 and solution.total == 12
  expect every at in 0..pieces { solution.bounds[at] < solution.bounds[at + 1] }
}

test "divide and conquer takes about n log n calls for each piece" {
  options = Options { method: :divide_and_conquer, check: :skip }
  solution = cuts.solve(1024, 16, options, (begin, end) => (end - begin).pow(2))
  expect solution.total == 16 * 64 * 64
  expect solution.solving_calls <= 16 * 1024 * 10
}

// With 60 items, each piece from the 20th to the 30th saves 6, and each after that saves 2.
test "penalty search reaches a number of pieces that no penalty singles out" {
  pieces = each(20..61)
  options = Options { method: :penalty_search }
  solution = cuts.solve(60, pieces, options, (begin, end) => (end - begin).pow(2))
  expect solution.bounds.size == pieces + 1
  expect solution.total
    == if pieces <= 30 { 180 - 6 * (pieces - 20) } else { 120 - 2 * (pieces - 30) }
}

test "penalty search's calls don't grow with the pieces or the size of the costs" {
  pieces = each(2, 16, 100, 512, 1000)
  scale = each(1, 1 << 42)
  options = Options { method: :penalty_search, check: :skip }
  solution = cuts.solve(1024, pieces, options, (begin, end) => scale * (end - begin).pow(2))
  expect solution.solving_calls <= 12 * 1024 * 10
}

// Each stretch costs the least or the most that it can, at random.
fn erratic(begin: Int, end: Int) -> Int {
  mixed = u64((begin << 32) | end) *% 0x9e37_79b9_7f4a_7c15
  is_least = ((mixed ^ (mixed >> 32)) *% 0x9e37_79b9_7f4a_7c15) >> 63 == 1
  if is_least { Int.min_value() } else { Int.max_value() }
}

test "a shortcut's calls are as few when the inequality is false" {
  options = Options { method: each(:divide_and_conquer, :penalty_search), check: :skip }
  expect cuts.solve(4000, 5, options, erratic).solving_calls <= 5 * 4000 * 12
}

// These costs break the inequality. Each block of four items in the first half hides a saving until
// the penalty is high enough, and each saving raises the next penalty just enough to show one more.
fn misleading(length: Int, begin: Int, end: Int) -> Int {
  half = length / 2
  match end - begin {
    size if size == length => half * half
    size if size == 1 or begin >= half => 0
    2 if begin % 4 == 0 => half + begin / 4
    3 if begin % 4 == 0 => half + begin + 2
    size => 2 * length * size
  }
}

test "penalty search isn't led from one penalty to the next by costs that break the inequality" {
  options = Options { method: :penalty_search, check: :skip }
  solution = cuts.solve(2048, 2, options, (begin, end) => misleading(2048, begin, end))
  expect solution.solving_calls <= 64 * 2048 * 11
  expect solution.bounds is [0, cut, 2048]
    and solution.total == misleading(2048, 0, cut) + misleading(2048, cut, 2048)
}

test "limits don't let costs that break the inequality slow a shortcut down" {
  limits =
    each(Limits { longest: 2047 }, Limits { shortest: 2 }, Limits { shortest: 400, longest: 700 })
  options = Options { method: each(:divide_and_conquer, :penalty_search), check: :skip, limits }
  expect cuts.solve(2048, 4, options, erratic).solving_calls <= 5 * 2048 * 11

  rounds = if options.method is :penalty_search { 80 } else { 4 }
  solution = cuts.solve(2048, 4, options, (begin, end) => misleading(2048, begin, end))
  expect solution.solving_calls <= rounds * 2048 * 11
}

test "a total that needs more than 64 bits is exact" {
  cost = each(Int.min_value(), Int.max_value())
  (length, pieces, limits) = each((9, 5, Limits {}), (10, 4, Limits { shortest: 2, longest: 3 }))
  costs = Table { ..table_of(length, (_, _) => cost).within(limits), goal: each(Goal.all) }
  solution = costs.solve(pieces, each_method())
  expect costs.is_well_formed(solution, pieces) and solution.total == i128(cost) * pieces
}

test "the call counts add up to the calls that were made" {
  costs = squared_sums(digits)
  options = Options { ..each_method(), check: each(all_checks(5, 0)) }
  var calls = 0
  solution = cuts.solve(8, each(1..9), options, (begin, end) => {
    calls += 1
    costs.cost(begin, end)
  })

  expect solution.checking_calls + solution.solving_calls == calls
}

test "an impossible request is refused without a call" {
  bad_length = each(Int.min_value(), -1, 0, cuts.max_length + 1)
  bad_pieces = each(Int.min_value(), -1, 0, 9)
  expect cuts.solve(
    bad_length,
    1,
    each_method(),
    (_, _) => panic("called"),
  ) fails :length_out_of_range
  expect cuts.solve(
    8,
    bad_pieces,
    each_method(),
    (_, _) => panic("called"),
  ) fails :pieces_out_of_range
}
