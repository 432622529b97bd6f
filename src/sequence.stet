// The caller's sequence, which the library knows only by its length and the costs of its stretches.
//
// A position is a gap between items, from 0 to the length. The stretch from `begin` to `end` holds
// the items numbered `begin` to `end - 1`. A partition is a list of bounds, which are the positions
// where its pieces begin, and then the one where the last of them ends.

import ./allowed { Limits }
import ./overflow { is_within, max_cost }
import ./rules { is_allowed, is_partition, total_of }

// Up to this length a position fits in a u32, and no sum of 64-bit costs that a method works out
// can overflow an i128 (overflow.stet).
pub const max_length = 0x7fff_ffff

pub type Length = Int where 1 <= it <= max_length

pub type Sequence {
  pub readonly length: Length,
  pub readonly limits: Limits,
  pub readonly calls: Int = 0,
}
  claim @calls >= 0 and @limits.are_valid()

pub fn Sequence.new(length: Length, limits: Limits) -> Sequence {
  proved require limits.are_valid()

  Sequence { length, limits }
}

// The allowed stretches that end at `end` begin from the first of these positions to the last.
pub fn Sequence.first_begin(self, end: Int) -> Int {
  proved require end >= 0

  max(end - @limits.longest, 0)
}

pub fn Sequence.last_begin(self, end: Int) -> Int {
  proved require end >= 0

  end - @limits.shortest
}

// The most items that an allowed stretch can have.
pub fn Sequence.longest(self) -> Int { min(@limits.longest, @length) }

pub fn Sequence.allowed_stretches(self) -> i128 {
  if @limits.shortest > @length { return 0 }

  // Each size has one stretch fewer than the size before it.
  most = @length - @limits.shortest + 1
  fewest = @length - @longest() + 1
  i128(most + fewest) * (most - fewest + 1) / 2
}

// Every call of the cost function goes through here, so that it's counted.
pub fn Sequence.ask(edit self, begin: Int, end: Int, cost: fn(Int, Int) -> Int) -> Int {
  // The caller's arrays are never read out of bounds, and it may have no cost for other stretches.
  proved require 0 <= begin < end <= @length and is_allowed(begin, end, @limits)
  claim result == cost(begin, end)
  claim @calls == old @calls + 1
  claim before Sequence.count_question(_, b, e) { b == begin and e == end }

  @count_question(begin, end)
  cost(begin, end)
}

// A claim can't name the calls of a function parameter. So this takes the stretch, which lets
// hosts/c.stet claim that the host is asked about no other.
fn Sequence.count_question(edit self, _begin: Int, _end: Int) { @calls += 1 }

// Whether `calls` has gone up by one for each call of `ask` during the function that claims this.
pub spec fn Sequence.has_counted_since(self, start: Sequence) -> Bool {
  @calls == start.calls + Sequence.ask.calls.size
}

// Adds up the costs of a partition's pieces.
pub fn Sequence.total(edit self, bounds: [Int], cost: fn(Int, Int) -> Int) -> i128 {
  proved require is_partition(bounds, @length, bounds.size - 1, @limits)
  claim result == total_of(bounds, cost)
  claim is_within(result, (bounds.size - 1) * max_cost)
  claim @has_counted_since(old self)
  claim @calls == old @calls + bounds.size - 1

  var total: i128 = 0
  for at in 1..bounds.size { total += @ask(bounds[at - 1], bounds[at], cost) }

  total
}
