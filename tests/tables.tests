// Small cost tables, and slow models that judge an answer without any of the library's code.

import cuts { Check, Goal, Limits, Options, Report, Solution, Violation }
import random

// Short enough to try every partition.
pub type Short = Int where 1 <= it <= 9

// Too long for that, but short enough for the plain method.
pub type Medium = Int where 10 <= it <= 40

// Narrow costs tie often, and the widest overflow an Int when they're added.
pub table Spread | largest: Int {
  flat           | 0
  narrow         | 1
  wide           | 1000
  widest         | 0x7fff_ffff_ffff_ffff
}

pub data Table {
  length: Int,
  costs: Map<(Int, Int), Int>,
  limits: Limits = Limits {},
  goal: Goal = :least,
}

// Panics if it's asked about a stretch that's empty, outside the sequence or outside the limits.
pub fn Table.cost(self, begin: Int, end: Int) -> Int {
  @costs.get((begin, end)) else panic("asked about {begin} to {end}")
}

pub fn Table.solve(self, pieces: Int, options: Options) -> Solution {
  cuts.solve(
    @length,
    pieces,
    Options { ..options, limits: if @limits == Limits {} { none } else { @limits }, goal: @goal },
    (begin, end) => @cost(begin, end),
  )
}

pub fn Table.check(self, check: Check) -> Report {
  cuts.check_inequality(@length, @limits, check, (begin, end) => @cost(begin, end), @goal)
}

// The same table, without the costs of stretches that these limits don't allow.
pub fn Table.within(self, limits: Limits) -> Table {
  var costs = copy @costs
  costs.retain((stretch, _) => limits.shortest <= stretch.1 - stretch.0 <= limits.longest)
  Table { length: @length, costs, limits, goal: @goal }
}

// The same costs, for a caller who wants the greatest total.
pub fn Table.for_greatest(self) -> Table { Table { ..self, goal: :greatest } }

// The same problem with every sign flipped by hand, for a caller who wants the greatest total.
pub fn Table.flipped(self) -> Table {
  table_of(@length, (begin, end) => -@cost(begin, end)).for_greatest()
}

// The table as it is, and within each pair of limits, up to those that are longer than it is.
pub fn Table.within_all_limits(self) -> List<Table> {
  var all: List<Table> = [self]
  for longest in 1..=@length + 1 {
    for shortest in 1..=longest { all.push(@within(Limits { shortest, longest })) }
  }

  all
}

pub fn table_of(length: Int, cost: fn(Int, Int) -> Int) -> Table {
  var costs = Map<(Int, Int), Int>()
  for end in 1..=length {
    for begin in 0..end { costs[(begin, end)] = cost(begin, end) }
  }

  Table { length, costs }
}

pub const digits: List<Int> = [3, 1, 4, 1, 5, 9, 2, 6]

// A piece costs the square of its sum, which keeps the inequality if no item is negative.
pub fn squared_sums(items: [Int]) -> Table {
  table_of(items.size, (begin, end) => items[begin..end].sum().pow(2))
}

// A piece scores its sum times the sum of all the items after it, which keeps the reversed
// inequality if no item is negative.
pub fn split_scores(items: [Int]) -> Table {
  table_of(items.size, (begin, end) => items[begin..end].sum() * items[end..].sum()).for_greatest()
}

// Costs with no structure at all.
pub fn any_table(length: Int, spread: Spread, seed: u64) -> Table {
  var rng = random.new(seed)
  table_of(length, (_, _) => rng.between(1, max(spread.largest, 1)) * rng.between(-1, 1))
}

// Costs that keep the inequality. Each pair of items in a stretch adds an amount that isn't
// negative, and each of its two ends adds any amount. Every such table has this form.
pub fn quadrangle_table(length: Int, spread: Spread, seed: u64) -> Table {
  var rng = random.new(seed)
  max_pair = min(spread.largest, Int.max_value() / (length * length + 1))
  max_end = min(spread.largest, Int.max_value() / 4)

  // Few pairs count in some tables, so that many numbers of pieces tie.
  density = rng.float().powi(3)
  pairs = table_of(length, (_, _) => if rng.chance(density) { rng.between(0, max_pair) } else { 0 })
  openings = List.filled_by(length + 1, _ => rng.between(-max_end, max_end))
  closings = List.filled_by(length + 1, _ => rng.between(-max_end, max_end))

  table_of(length, (begin, end) => {
    var cost = openings[begin] + closings[end]
    for first in begin..end {
      for last in first + 1..end { cost += pairs.cost(first, last + 1) }
    }

    cost
  })
}

// For the least total: costs with no structure, and costs that keep the inequality.
pub fn cost_tables(length: Int, spread: Spread, seed: u64) -> List<Table> {
  [any_table(length, spread, seed), quadrangle_table(length, spread, seed)]
}

// For the greatest total: the same two kinds, and scores from the very ends of the 64-bit range.
pub fn score_tables(length: Int, spread: Spread, seed: u64) -> List<Table> {
  var rng = random.new(seed)
  ends = [Int.min_value(), Int.min_value() + 1, Int.max_value() - 1, Int.max_value()]
  [
    any_table(length, spread, seed).for_greatest(),
    quadrangle_table(length, spread, seed).flipped(),
    table_of(length, (_, _) => ends[rng.below(4)]).for_greatest(),
  ]
}

pub fn Table.is_violation(self, found: Violation) -> Bool {
  Violation { a, b, c, d } = found
  if not 0 <= a < b < c < d <= @length { return false }
  if not [(a, c), (b, d), (a, d), (b, c)].all(stretch => @costs.has(stretch)) { return false }

  left = i128(@cost(a, c)) + @cost(b, d)
  right = i128(@cost(a, d)) + @cost(b, c)
  match @goal {
    :least => left > right
    :greatest => left < right
  }
}

// Tries every four positions, and lists the violations in the order of where they end.
pub fn Table.violations(self) -> List<Violation> {
  var all = List<Violation>()
  for d in 0..=@length {
    for c in 0..d {
      for b in 0..c {
        for a in 0..b { all.push(Violation { a, b, c, d }) }
      }
    }
  }

  all.filter(each => @is_violation(each))
}

// Tries every set of cuts, and returns none if nothing fits.
pub fn Table.best_total(self, pieces: Int) -> i128? {
  match @goal {
    :least => @all_totals(pieces).min()
    :greatest => @all_totals(pieces).max()
  }
}

// The total of each partition whose pieces all have a cost.
pub fn Table.all_totals(self, pieces: Int) -> List<i128> {
  var totals = List<i128>()
  for cut_set in 0..1 << (@length - 1) {
    var bounds: List<Int> = [0]
    for at in 1..@length {
      if (cut_set >> (at - 1)) & 1 == 1 { bounds.push(at) }
    }

    bounds.push(@length)
    if bounds.size == pieces + 1
        and every at in 0..pieces { @costs.has((bounds[at], bounds[at + 1])) } {
      totals.push(@total(bounds))
    }
  }

  totals
}

pub fn Table.total(self, bounds: [Int]) -> i128 {
  var total: i128 = 0
  for at in 1..bounds.size { total += @cost(bounds[at - 1], bounds[at]) }
  total
}

// Whether a solution has exactly this many allowed pieces, and gives their real total.
pub fn Table.is_well_formed(self, solution: Solution, pieces: Int) -> Bool {
  bounds = solution.bounds
  if bounds.size != pieces + 1 or bounds[0] != 0 or bounds[pieces] != @length { return false }
  for at in 0..pieces {
    if not @costs.has((bounds[at], bounds[at + 1])) { return false }
  }

  solution.total == @total(bounds)
}
