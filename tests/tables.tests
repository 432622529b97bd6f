// Small cost tables, and slow models that judge an answer without any of the library's code.

import cuts { Solution }
import random

// Short enough to try every partition.
pub type Short = Int where 1 <= it <= 9

// Narrow costs tie often, and the widest overflow an Int when they're added.
pub table Spread | limit: Int {
  flat           | 0
  narrow         | 1
  wide           | 1000
  widest         | 0x7fff_ffff_ffff_ffff
}

pub data Table { length: Int, costs: Map<(Int, Int), Int> }

// Panics if it's asked about a stretch that's empty or outside the sequence.
pub fn Table.cost(self, begin: Int, end: Int) -> Int {
  @costs.get((begin, end)) else panic("asked about {begin} to {end}")
}

pub fn table_of(length: Int, cost: fn(Int, Int) -> Int) -> Table {
  var costs = Map<(Int, Int), Int>()
  for end in 1..=length {
    for begin in 0..end { costs[(begin, end)] = cost(begin, end) }
  }

  Table { length, costs }
}

// Costs with no structure at all.
pub fn any_table(length: Int, spread: Spread, seed: u64) -> Table {
  var rng = random.new(seed)
  table_of(length, (_, _) => rng.between(1, max(spread.limit, 1)) * rng.between(-1, 1))
}

// Tries every set of cuts.
pub fn Table.least_total(self, pieces: Int) -> i128 {
  var totals = List<i128>()
  for cut_set in 0..1 << (@length - 1) {
    var bounds: List<Int> = [0]
    for at in 1..@length {
      if (cut_set >> (at - 1)) & 1 == 1 { bounds.push(at) }
    }

    bounds.push(@length)
    if bounds.size == pieces + 1 { totals.push(@total(bounds)) }
  }

  totals.min() else panic("there's no partition into {pieces} pieces")
}

pub fn Table.total(self, bounds: [Int]) -> i128 {
  var total: i128 = 0
  for at in 1..bounds.size { total += @cost(bounds[at - 1], bounds[at]) }
  total
}

// Whether a solution has exactly this many nonempty pieces, and gives their real total.
pub fn Table.is_well_formed(self, solution: Solution, pieces: Int) -> Bool {
  bounds = solution.bounds
  if bounds.size != pieces + 1 or bounds[0] != 0 or bounds[pieces] != @length { return false }
  for at in 0..pieces {
    if bounds[at] >= bounds[at + 1] { return false }
  }

  solution.total == @total(bounds)
}
