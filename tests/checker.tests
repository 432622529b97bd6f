import cuts { Check, Options, Report, Sample }
import ./tables { Short, Spread, Table, any_table, quadrangle_table, table_of }

fn expect_right_verdict(costs: Table) {
  verdict = costs.solve(1, Options { method: :plain }).verdict
  if costs.violations().first() is some(earliest) {
    expect verdict is :violated(found) and costs.is_violation(found) and found.d == earliest.d
  } else {
    expect verdict == :holds
  }
}

test "the full check agrees with trying every quadrangle" (
  length: Short,
  spread: Spread,
  seed: u64,
) {
  expect_right_verdict(any_table(length, spread, seed))
}

test "the full check asks once about each stretch" (length: Short, spread: Spread, seed: u64) {
  solution = quadrangle_table(length, spread, seed).solve(1, Options { method: :plain })
  expect solution.verdict == :holds
  expect solution.checking_calls == length * (length + 1) / 2
}

test "the full check notices a cost that's off by one, wherever it is" {
  end = each(1..8)
  odd_one = (each(0..end), end)
  change = each(-1, 1)
  expect_right_verdict(table_of(7, (a, b) => if (a, b) == odd_one { change } else { 0 }))
}

test "a skipped check makes no calls, and promises nothing" {
  solution = any_table(6, :wide, 1).solve(2, Options { method: :plain, check: :skip })
  expect solution.verdict == :assumed and solution.checking_calls == 0
}

fn sampling(quadrangles: Size, seed: u64) -> Options {
  Options { method: :penalty_search, check: :sample(Sample { quadrangles, seed }) }
}

test "a sample keeps to its calls, and is only sure of what's true" (
  length: Short,
  spread: Spread,
  quadrangles: u8,
  seed: u64,
) {
  count = Int(quadrangles) % 16
  for costs in [any_table(length, spread, seed), quadrangle_table(length, spread, seed)] {
    solution = costs.solve(1, sampling(count, seed))
    expect solution.checking_calls <= 4 * count
    expect (solution.method == :plain) == (solution.verdict is :violated(_))
    match solution.verdict {
      :violated(found) => expect costs.is_violation(found)
      :holds => expect costs.violations().is_empty()
      :assumed => expect 4 * count < length * (length + 1) / 2
    }
  }
}

// Each kind of fault is in a sequence that's far too long for a full check.
type Fault = in_short_stretches | in_long_stretches | slight_everywhere | in_one_item

fn Fault.cost(self, begin: Int, end: Int) -> Int {
  size = end - begin
  match self {
    :in_short_stretches => if size == 2 { 10 } else { size * size }
    :in_long_stretches => min(size, 800_000).pow(2)
    :slight_everywhere => size * size + 2 * (size % 2)
    :in_one_item => if begin <= 654_321 < end { (size - 1_000_000_000).pow(2) } else { size * size }
  }
}

test "a sample finds faults of each size in a million items" {
  fault = each(Fault.all)
  solution = cuts.solve(1_000_000, 1, sampling(10_000, each(1, 2, 3)), (a, b) => fault.cost(a, b))
  expect solution.verdict is :violated(found)
    and fault.cost(found.a, found.c) + fault.cost(found.b, found.d)
      > fault.cost(found.a, found.d) + fault.cost(found.b, found.c)
}

test "the longest sequence can be sampled" {
  solution = cuts.solve(cuts.max_length, 1, sampling(1000, 0), (begin, end) => (end - begin).pow(2))
  expect solution.verdict == :assumed and solution.checking_calls == 4000
  expect solution.total == cuts.max_length * cuts.max_length
}

test "the check alone gives what cutting would" (length: Short, spread: Spread, seed: u64) {
  checks: List<Check> = [:full, :sample(Sample { quadrangles: 3, seed }), :skip]
  for costs in [any_table(length, spread, seed), quadrangle_table(length, spread, seed)] {
    for check in checks {
      cut = costs.solve(length, Options { method: :plain, check })
      expect costs.check(check)
        == Report { verdict: cut.verdict, checking_calls: cut.checking_calls }
    }
  }
}

test "the check alone refuses a bad length without a call" {
  length = each(Int.min_value(), 0, cuts.max_length + 1)
  expect cuts.check_inequality(length, :full, (_, _) => panic("called")) fails :length_out_of_range
}
