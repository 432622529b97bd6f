// One round of penalty search.

import ../src/penalized { Penalty }
import ../src/sequence { Sequence }
import ./tables { Short, Spread, quadrangle_table }

test "a penalty gets the least score of any allowed pieces" (
  length: Short,
  spread: Spread,
  amount: i16,
  seed: u64,
) {
  penalty = Penalty { amount, weight: 3 }
  for costs in quadrangle_table(length, spread, seed).within_all_limits() {
    if costs.limits.shortest > length { continue }

    var scores = List<i128>()
    for pieces in 1..=length {
      for total in costs.all_totals(pieces) { scores.push(3 * total + penalty.amount * pieces) }
    }

    var sequence = Sequence.new(length, costs.limits)
    found = penalized.partition(edit sequence, penalty, (begin, end) => costs.cost(begin, end))
    expect found.map(bounds => 3 * costs.total(bounds) + penalty.amount * (bounds.size - 1))
      == scores.min()
  }
}
