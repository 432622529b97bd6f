// Searches for the penalty at which the cheapest partition has the wanted number of pieces. This is
// also known as Lagrangian relaxation, or the Aliens trick.
//
// Under the quadrangle inequality, the least total is a convex function of the number of pieces.
// The search keeps a point of that curve on each side of the wanted number. It tries the penalty at
// which those two tie, which finds the point that's furthest below the chord between them. So it
// needs no bounds on the costs, and takes fewer rounds than bisecting the penalty would.

part proofs/penalty_search

import ./allowed { Limits }
import ./layers { widest_layer }
import ./overflow { is_within, max_cost, max_penalty }
import ./penalized { Penalty, twice_most_calls }
import ./proofs/partitions { joined_is_partition, single_items, sizes_add_up }
import ./rules {
  allows_every_stretch, is_allowed, is_partition, is_sound, keeps_inequality, log2, none_is_better,
  total_of,
}
import ./sequence { Sequence, max_length }

// Under the inequality this many rounds are always enough, whatever the 64-bit costs are, as
// proofs/penalty_search.stet shows. Costs that break it could lead the search on for n/8 rounds.
// The curve can be steeper at its start if the limits rule out a single piece.
fn max_rounds(fewest_pieces: Int) -> Int {
  if fewest_pieces == 1 { 64 } else { 80 }
}

type Partition { bounds: List<Int>, total: i128 }
  claim 1 <= @bounds.size <= max_length + 1 and is_within(@total, (@bounds.size - 1) * max_cost)

fn Partition.pieces(self) -> Int { @bounds.size - 1 }

fn Partition.of(
  edit sequence: Sequence,
  take bounds: List<Int>,
  cost: fn(Int, Int) -> Int,
) -> Partition {
  proved require is_partition(bounds, sequence.length, bounds.size - 1, sequence.limits)
  claim result.bounds == old bounds and result.total == total_of(result.bounds, cost)
  claim sequence.calls - old sequence.calls == result.pieces() <= sequence.length

  total = sequence.total(bounds, cost)
  Partition { bounds, total }
}

// Returns the bounds of a cheapest partition into this many pieces.
pub fn partition(edit sequence: Sequence, pieces: Int, cost: fn(Int, Int) -> Int) -> List<Int> {
  proved require 1 <= pieces <= sequence.length and sequence.limits.fit(sequence.length, pieces)
  spec is_justified = keeps_inequality(:least, old sequence.length, old sequence.limits, cost)
  claim is_partition(result, sequence.length, pieces, sequence.limits)
  claim if is_justified {
    none_is_better(:least, total_of(result, cost), sequence.length, pieces, sequence.limits, cost)
  }

  claim before Sequence.ask(_, begin, end) {
    0 <= begin < end <= old sequence.length and is_allowed(begin, end, old sequence.limits)
  }

  claim sequence.has_counted_since(old sequence)
  spec n_log_n = old sequence.length * (log2(old sequence.length) + 2)
  spec is_unlimited = allows_every_stretch(old sequence.length, old sequence.limits)
  claim sequence.calls - old sequence.calls <= (if is_unlimited { 99 } else { 199 }) * n_log_n

  length = sequence.length
  limits = sequence.limits
  fewest = (length - 1) / limits.longest + 1
  most = length / limits.shortest
  proof extremes_are_narrow(fewest, pieces, most, length, limits)
  if pieces == fewest or pieces == most { return partition_at_extreme(edit sequence, pieces, cost) }

  longest_pieces = partition_at_extreme(edit sequence, fewest, cost)
  shortest_pieces = partition_at_extreme(edit sequence, most, cost)
  var few = Partition.of(edit sequence, longest_pieces, cost)
  var many = Partition.of(edit sequence, shortest_pieces, cost)

  rounds = max_rounds(fewest)
  spec var triangle = first_triangle(few.bounds, many.bounds)
  proof if is_justified {
    first_triangle_fits(few.bounds, many.bounds, length, limits, cost)
  }

  for round in 0..rounds {
    // The wanted number is always strictly between the two.
    invariant few.pieces() < pieces < many.pieces()

    // Both are partitions of the whole sequence, with their true totals.
    invariant is_partition(few.bounds, length, few.pieces(), limits)
      and is_partition(many.bounds, length, many.pieces(), limits)
    invariant few.total == total_of(few.bounds, cost) and many.total == total_of(many.bounds, cost)

    // The room below the chord shrinks fast enough to be gone by the last round.
    invariant triangle.few == few.bounds and triangle.many == many.bounds
    invariant if is_justified { triangle.fits(rounds - round, length, limits, cost) }
    invariant 2 * (sequence.calls - old sequence.calls)
      <= if is_unlimited { (6 + 3 * round) * n_log_n } else { (6 + 4 * round) * n_log_n }

    // Under the inequality, a round always finds a partition.
    penalty = chord(few, many)
    bounds = penalized.partition(edit sequence, penalty, cost) else break
    found = bounds.size - 1
    proof if is_justified {
      favored_is_cheapest(penalty, bounds, length, limits, cost)
      round_ends_or_shrinks(triangle, rounds - round, penalty, bounds, length, limits, cost)
    }

    if found == pieces { return bounds }
    if not few.pieces() < found < many.pieces() { break }

    spec triangle = if found < pieces {
      triangle.after(bounds, penalty)
    } else {
      triangle.before(bounds, penalty)
    }

    closer = Partition.of(edit sequence, bounds, cost)
    if found < pieces { few = closer } else { many = closer }
  }

  // Under the inequality nothing is below the chord now. So every number of pieces along it ties,
  // and no penalty would single out the wanted one.
  spliced = splice(few.bounds, many.bounds, pieces, limits)
  proof if is_justified {
    no_room_is_flat(triangle, chord(few, many), length, limits, cost)
    splice_is_favored(chord(few, many), few.bounds, many.bounds, spliced, length, limits, cost)
  }

  spliced
}

// Returns the bounds of a cheapest partition into the fewest or the most pieces that fit, which are
// the two ends of the curve. Each cut can then move by less than a piece's length, so divide and
// conquer only takes O(n log n) calls for all of its layers.
fn partition_at_extreme(
  edit sequence: Sequence,
  pieces: Int,
  cost: fn(Int, Int) -> Int,
) -> List<Int> {
  spec length = old sequence.length
  spec limits = old sequence.limits

  proved require 1 <= pieces <= sequence.length and sequence.limits.fit(sequence.length, pieces)
  claim is_partition(result, length, pieces, limits)
  claim if keeps_inequality(:least, length, limits, cost) {
    none_is_better(:least, total_of(result, cost), length, pieces, limits, cost)
  }

  claim before Sequence.ask(_, begin, end) {
    0 <= begin < end <= length and is_allowed(begin, end, limits)
  }

  claim sequence.has_counted_since(old sequence)
  claim sequence.calls - old sequence.calls + pieces
    <= pieces * widest_layer(pieces, length, limits) * (log2(length) + 2)

  if pieces < sequence.length {
    return layers.partition(edit sequence, pieces, :by_halves, cost)
  }

  singles = List.filled_by(pieces + 1, at => at)
  proof singles_are_cheapest(singles, length, limits, cost)
  singles
}

// The penalty at which these two tie.
fn chord(few: Partition, many: Partition) -> Penalty {
  Penalty { amount: few.total - many.total, weight: many.pieces() - few.pieces() }
}

// Joins a start of `many` to an end of `few`, making exactly this many pieces. It crosses over
// where a piece of `many` lies inside one of `few`. By the inequality, the result and its leftovers
// then cost no more than the two did, so if those tie for the least score, the result does too.
// The one new piece is between those two in length, so it's allowed.
fn splice(few: [Int], many: [Int], pieces: Int, limits: Limits) -> List<Int> {
  proved require 2 <= few.size <= pieces < many.size - 1
  spec length = few[few.size - 1]
  proved require is_partition(few, length, few.size - 1, limits)
    and is_partition(many, length, many.size - 1, limits)
  claim is_partition(result, length, pieces, limits)
  claim any at in 0..few.size - 1 { is_splice(result, few, many, at) }

  extra = pieces - (few.size - 1)
  var at = 0
  while many[at + extra + 1] > few[at + 1] { at += 1 }
  many[..at + extra + 1] + few[at + 1..]
}
