// Asking for the greatest total.

import cuts { Report, Sample, Violation }
import random
import ./tables { Short, Spread, Table, any_table, quadrangle_table, table_of }

const digits: List<Int> = [3, 1, 4, 1, 5, 9, 2, 6]

// A piece scores its sum times the sum of all the items after it.
fn split_scores() -> Table {
  table_of(8, (begin, end) => digits[begin..end].sum() * digits[end..].sum()).for_greatest()
}

fn squared_sums() -> Table {
  table_of(8, (begin, end) => digits[begin..end].sum().pow(2)).for_greatest()
}

// Scores that keep the reversed inequality, then some with no structure, and then some from the
// very ends of the 64-bit range.
fn score_tables(length: Int, spread: Spread, seed: u64) -> List<Table> {
  var rng = random.new(seed)
  ends = [Int.min_value(), Int.min_value() + 1, Int.max_value() - 1, Int.max_value()]
  [
    reversed_table(length, spread, seed),
    any_table(length, spread, seed).for_greatest(),
    table_of(length, (_, _) => ends[rng.below(4)]).for_greatest(),
  ]
}

fn reversed_table(length: Int, spread: Spread, seed: u64) -> Table {
  costs = quadrangle_table(length, spread, seed)
  table_of(length, (begin, end) => -costs.cost(begin, end)).for_greatest()
}

test "the check alone goes by the reversed inequality" {
  expect split_scores().check(:full) == Report { verdict: :holds, checking_calls: 36 }
  expect squared_sums().check(:full).verdict == :violated(Violation { a: 0, b: 1, c: 2, d: 3 })
}

test "the full check agrees with trying every quadrangle" (
  length: Short,
  spread: Spread,
  seed: u64,
) {
  for whole in score_tables(length, spread, seed) {
    for scores in whole.within_all_limits() {
      report = scores.check(:full)
      if scores.violations().first() is some(earliest) {
        expect report.verdict is :violated(found)
          and scores.is_violation(found)
          and found.d == earliest.d
      } else {
        expect report == Report { verdict: :holds, checking_calls: scores.costs.size }
      }
    }
  }
}

test "a sample goes by the reversed inequality" {
  check = cuts.Check.sample(Sample { quadrangles: 5, seed: each(1, 2, 3) })
  convex = table_of(20, (begin, end) => (end - begin).pow(2)).for_greatest()
  expect convex.check(check).verdict is :violated(found) and convex.is_violation(found)

  concave = table_of(20, (begin, end) => -((end - begin).pow(2))).for_greatest()
  expect concave.check(check) == Report { verdict: :assumed, checking_calls: 20 }
}
