// Looking for a violation: in full, by a sample, not at all, and without cutting.

import cuts { Check, Limits, Options, Report, Sample, Violation }
import ./common { all_checks }
import ./tables {
  Short, Spread, Table, any_table, cost_tables, digits, quadrangle_table, score_tables,
  split_scores, squared_sums, table_of,
}

fn expect_right_verdict(costs: Table) {
  report = costs.check(:full)
  if costs.violations().first() is some(earliest) {
    expect report.verdict is :violated(found)
      and costs.is_violation(found)
      and found.d == earliest.d
  } else {
    expect report == Report { verdict: :holds, checking_calls: costs.costs.size }
  }
}

test "the full check agrees with trying every quadrangle" (
  length: Short,
  spread: Spread,
  seed: u64,
) {
  for whole in cost_tables(length, spread, seed) + score_tables(length, spread, seed) {
    for costs in whole.within_all_limits() { expect_right_verdict(costs) }
  }
}

test "the full check notices a cost that's off by one, wherever it is" {
  end = each(1..8)
  odd_one = (each(0..end), end)
  change = each(-1, 1)
  whole = table_of(7, (a, b) => if (a, b) == odd_one { change } else { 0 })
  for costs in whole.within_all_limits() { expect_right_verdict(costs) }
}

test "the full check goes by the reversed inequality for the greatest total" {
  expect split_scores(digits).check(:full) == Report { verdict: :holds, checking_calls: 36 }
  expect squared_sums(digits).for_greatest().check(:full).verdict
    == :violated(Violation { a: 0, b: 1, c: 2, d: 3 })
}

test "the full check asks once about each stretch" (length: Short, spread: Spread, seed: u64) {
  solution = quadrangle_table(length, spread, seed).solve(1, Options { method: :plain })
  expect solution.verdict == :holds
  expect solution.checking_calls == length * (length + 1) / 2
}

test "the full check asks once about each allowed stretch" {
  for costs in quadrangle_table(each(1..10), :wide, 1).within_all_limits() {
    var asked = List<(Int, Int)>()
    report = cuts.check_inequality(costs.length, costs.limits, :full, (begin, end) => {
      asked.push((begin, end))
      costs.cost(begin, end)
    })

    expect asked.sorted() == costs.costs.keys().sorted()
    expect report == Report { verdict: :holds, checking_calls: asked.size }
  }
}

test "the full check spends no time on stretches that aren't allowed" {
  (shortest, calls) =
    each((cuts.max_length - 3, 10), (cuts.max_length + 1, 0), (Int.max_value(), 0))
  expect cuts.check_inequality(cuts.max_length, Limits { shortest }, :full, (_, _) => 0)
    == Report { verdict: :holds, checking_calls: calls }
}

fn sampling(quadrangles: Size, seed: u64) -> Options {
  Options { method: :penalty_search, check: :sample(Sample { quadrangles, seed }) }
}

test "a sample keeps to its calls, and is only sure of what's true" (
  length: Short,
  spread: Spread,
  quadrangles: u8,
  seed: u64,
) {
  count = Int(quadrangles) % 16
  for costs in cost_tables(length, spread, seed) {
    solution = costs.solve(1, sampling(count, seed))
    expect solution.checking_calls <= 4 * count
    expect (solution.method == :plain) == (solution.verdict is :violated(_))
    match solution.verdict {
      :violated(found) => expect costs.is_violation(found)
      :holds => expect costs.violations().is_empty()
      :assumed => expect 4 * count < length * (length + 1) / 2
    }
  }
}

test "a sample goes by the reversed inequality for the greatest total" {
  check = Check.sample(Sample { quadrangles: 5, seed: each(1, 2, 3) })
  convex = table_of(20, (begin, end) => (end - begin).pow(2)).for_greatest()
  expect convex.check(check).verdict is :violated(found) and convex.is_violation(found)

  concave = table_of(20, (begin, end) => -((end - begin).pow(2))).for_greatest()
  expect concave.check(check) == Report { verdict: :assumed, checking_calls: 20 }
}

test "a sample becomes a full check when it could ask about every allowed stretch" {
  for costs in quadrangle_table(each(1..10), :wide, 1).within_all_limits() {
    enough = costs.costs.size.ceil_div(4)
    expect costs.check(:sample(Sample { quadrangles: enough })) == costs.check(:full)
    if enough > 0 {
      has_quadrangles = min(costs.limits.longest, costs.length) - costs.limits.shortest >= 2
      expect costs.check(:sample(Sample { quadrangles: enough - 1 })) == Report {
        verdict: :assumed,
        checking_calls: if has_quadrangles { 4 * (enough - 1) } else { 0 },
      }
    }
  }
}

test "a sample reaches every thin quadrangle that's allowed, and no other" {
  // These costs break the inequality in every quadrangle, so the first that's drawn is reported.
  costs = table_of(9, (begin, end) => -(end - begin) * (end - begin))
    .within(Limits { shortest: 3, longest: 6 })
  var drawn = Set<Violation>()
  for seed in 0..300 {
    :violated(found) =
      costs.check(:sample(Sample { quadrangles: 1, seed: u64(seed) })).verdict else panic("missed")
    expect costs.is_violation(found)
    drawn.add(found)
  }

  // The first of a sample is a thin one.
  expect drawn == Set.of(costs.violations().filter(v => v.b == v.a + 1 and v.d == v.c + 1))
}

// Each kind of fault is in a sequence that's far too long for a full check.
type Fault = in_short_stretches | in_long_stretches | slight_everywhere | in_one_item

fn Fault.cost(self, begin: Int, end: Int) -> Int {
  size = end - begin
  match self {
    :in_short_stretches => if size == 2 { 10 } else { size * size }
    :in_long_stretches => min(size, 800_000).pow(2)
    :slight_everywhere => size * size + 2 * (size % 2)
    :in_one_item => if begin <= 654_321 < end { (size - 1_000_000_000).pow(2) } else { size * size }
  }
}

test "a sample finds faults of each size in a million items" {
  fault = each(Fault.all)
  solution = cuts.solve(1_000_000, 1, sampling(10_000, each(1, 2, 3)), (a, b) => fault.cost(a, b))
  expect solution.verdict is :violated(found)
    and fault.cost(found.a, found.c) + fault.cost(found.b, found.d)
      > fault.cost(found.a, found.d) + fault.cost(found.b, found.c)
}

test "the longest sequence can be sampled" {
  solution = cuts.solve(cuts.max_length, 1, sampling(1000, 0), (begin, end) => (end - begin).pow(2))
  expect solution.verdict == :assumed and solution.checking_calls == 4000
  expect solution.total == cuts.max_length * cuts.max_length
}

test "a skipped check makes no calls, and promises nothing" {
  solution = any_table(6, :wide, 1).solve(2, Options { method: :plain, check: :skip })
  expect solution.verdict == :assumed and solution.checking_calls == 0
}

test "the check alone gives what cutting would" (length: Short, spread: Spread, seed: u64) {
  for costs in cost_tables(length, spread, seed) {
    for check in all_checks(3, seed) {
      cut = costs.solve(length, Options { method: :plain, check })
      expect costs.check(check)
        == Report { verdict: cut.verdict, checking_calls: cut.checking_calls }
    }
  }
}
