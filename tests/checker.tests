import cuts { Options }
import ./tables { Short, Spread, Table, any_table, quadrangle_table, table_of }

fn expect_right_verdict(costs: Table) {
  verdict = costs.solve(1, Options { method: :plain }).verdict
  if costs.violations().first() is some(earliest) {
    expect verdict is :violated(found) and costs.is_violation(found) and found.d == earliest.d
  } else {
    expect verdict == :holds
  }
}

test "the full check agrees with trying every quadrangle" (
  length: Short,
  spread: Spread,
  seed: u64,
) {
  expect_right_verdict(any_table(length, spread, seed))
}

test "the full check asks once about each stretch" (length: Short, spread: Spread, seed: u64) {
  solution = quadrangle_table(length, spread, seed).solve(1, Options { method: :plain })
  expect solution.verdict == :holds
  expect solution.checking_calls == length * (length + 1) / 2
}

test "the full check notices a cost that's off by one, wherever it is" {
  end = each(1..8)
  odd_one = (each(0..end), end)
  change = each(-1, 1)
  expect_right_verdict(table_of(7, (a, b) => if (a, b) == odd_one { change } else { 0 }))
}

test "a skipped check makes no calls, and promises nothing" {
  solution = any_table(6, :wide, 1).solve(2, Options { method: :plain, check: :skip })
  expect solution.verdict == :assumed and solution.checking_calls == 0
}
