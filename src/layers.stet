// Dynamic programming over the number of pieces. Layer p has the cheapest way to cut each prefix
// into p pieces, and is worked out from layer p - 1.

part proofs/layers

import ./allowed { Limits }
import ./last_piece { Choice, later_gains, none_scores_less, score }
import ./limits { are_within_limits, is_within, piece_limit }
import ./proofs/logarithms { halves_share_work, log2_grows }
import ./proofs/partitions { without_last_piece }
import ./rules { is_partition, keeps_inequality, log2, none_is_cheaper, total_of }
import ./sequence { Sequence, max_length }

// A layer only covers the prefixes that leave an item for each piece still to come, which end from
// `pieces` to `pieces + spare`. `totals` is indexed by that end, and `begins`, which says where the
// last piece begins, by `end - pieces`.
type Layer { pieces: Int, totals: List<i128>, begins: List<u32> }
  claim are_within_limits(@totals)

fn Layer.record(edit self, end: Int, choice: Choice) {
  proved require 0 <= @pieces <= end < min(@totals.size, @pieces + @begins.size)
  proved require 0 <= choice.begin <= max_length and is_within(choice.total, end * piece_limit)

  @totals[end] = choice.total
  @begins[end - @pieces] = u32(choice.begin)
}

// How a layer is filled. Doing it by halves relies on the quadrangle inequality.
pub type Filling = plainly | by_halves

// Returns the bounds of a cheapest partition into this many pieces.
pub fn partition(
  edit sequence: Sequence,
  pieces: Int,
  filling: Filling,
  cost: fn(Int, Int) -> Int,
) -> List<Int> {
  proved require 1 <= pieces <= sequence.length
  spec is_justified =
    filling is :plainly or keeps_inequality(old sequence.length, old sequence.limits, cost)
  claim is_partition(result, sequence.length, pieces, sequence.limits)
  claim if is_justified {
    none_is_cheaper(total_of(result, cost), sequence.length, pieces, sequence.limits, cost)
  }

  claim before Sequence.ask(_, begin, end) { 0 <= begin < end <= old sequence.length }
  claim sequence.has_counted_since(old sequence)
  spec layer_calls = old sequence.length * (log2(old sequence.length) + 2)
  claim if filling is :by_halves {
    sequence.calls - old sequence.calls <= (pieces - 1) * layer_calls
  }

  length = sequence.length
  limits = sequence.limits
  if pieces == 1 { return [0, length] }

  spare = length - pieces
  var totals = List.filled(length + 1, i128(0))
  for end in 1..spare + 2 { totals[end] = sequence.ask(0, end, cost) }

  var layer = Layer { pieces: 1, totals: copy totals, begins: List.filled(spare + 1, u32(0)) }
  var begins = List<List<u32>>()
  for count in 2..pieces {
    invariant begins.size == count - 2 and leads_back(begins, spare)
    invariant sequence.has_counted_since(old sequence)
    invariant if filling is :by_halves {
      sequence.calls - old sequence.calls <= length + (count - 2) * layer_calls
    }

    // Each total so far belongs to a cheapest partition of its prefix.
    invariant if is_justified { is_solved(begins, totals, spare, limits, cost) }

    layer.pieces = count
    proof log2_grows(spare + 1, length)
    match filling {
      :plainly => fill_plainly(edit sequence, totals, edit layer, cost)
      :by_halves => fill_by_halves(
        edit sequence,
        totals,
        edit layer,
        count,
        count + spare + 1,
        count - 1,
        count + spare - 1,
        cost,
      )
    }

    proof if is_justified { next_layer(begins, totals, layer, spare, limits, cost) }
    begins.push(layer.begins)
    swap(edit totals, edit layer.totals)
  }

  // The last layer is only needed for the whole sequence.
  last = last_piece.choose(edit sequence, totals, 1, pieces - 1, length - 1, length, cost)
  proof if is_justified {
    extend(begins, totals, spare, last.begin, last.total, length, limits, cost)
  }

  trace_back(begins, last.begin, limits) + [length]
}

fn fill_plainly(
  edit sequence: Sequence,
  previous: [i128],
  edit layer: Layer,
  cost: fn(Int, Int) -> Int,
) {
  proved require layer.fits(previous, sequence.length) and are_within_limits(previous)
  claim layer.has_shape_of(old layer)
  claim every at, begin in layer.begins { layer.pieces - 1 <= begin < layer.pieces + at }
  claim layer.is_best(previous, layer.pieces, layer.pieces + layer.begins.size, cost)
  claim sequence.has_counted_since(old sequence)

  for end in layer.pieces..layer.pieces + layer.begins.size {
    best = last_piece.choose(edit sequence, previous, 1, layer.pieces - 1, end - 1, end, cost)
    layer.record(end, best)
  }
}

// Fills in the ends in `low..high`, each of which has a best beginning from `first` to `last`.
// Under the inequality, a later end never needs an earlier beginning. So the middle end's choice
// splits the beginnings between the two halves.
fn fill_by_halves(
  edit sequence: Sequence,
  previous: [i128],
  edit layer: Layer,
  low: Int,
  high: Int,
  first: Int,
  last: Int,
  cost: fn(Int, Int) -> Int,
) {
  proved require layer.fits(previous, sequence.length) and are_within_limits(previous)
  proved require layer.pieces - 1 <= first < low <= high <= layer.pieces + layer.begins.size
    and first <= last
  claim layer.has_shape_of(old layer)
  claim every at, begin in layer.begins {
    if low <= layer.pieces + at < high {
      layer.pieces - 1 <= begin < layer.pieces + at
    } else {
      begin == (old layer).begins[at]
    }
  }

  claim every end, total in layer.totals { low <= end < high or total == (old layer).totals[end] }
  spec floor = old layer.pieces - 1
  spec is_justified = keeps_inequality(old sequence.length, old sequence.limits, cost)
    and is_bracketed(previous, floor, low, high, first, last, cost)
  claim if is_justified { layer.is_best(previous, low, high, cost) }
  claim before Sequence.ask(_, begin, end) { 0 <= begin < end <= old sequence.length }
  claim sequence.has_counted_since(old sequence)
  claim sequence.calls - old sequence.calls
    <= if low < high { (log2(high - low) + 1) * (last - first) + high - low } else { 0 }
  decreases high - low

  if low >= high { return }

  middle = low + (high - low) / 2
  best = last_piece.choose(edit sequence, previous, 1, first, min(last, middle - 1), middle, cost)
  proof if is_justified {
    // This is where the inequality is needed.
    split(
      previous, floor, low, middle, high, first, best.begin, last, sequence.length, sequence.limits,
      cost,
    )
  }

  layer.record(middle, best)
  fill_by_halves(edit sequence, previous, edit layer, low, middle, first, best.begin, cost)
  fill_by_halves(edit sequence, previous, edit layer, middle + 1, high, best.begin, last, cost)
  proof if high - low >= 2 {
    halves_share_work(
      high - low,
      middle - low,
      high - middle - 1,
      best.begin - first,
      last - best.begin,
    )
  }
}

// Returns the bounds of the prefix that ends at `end`, given the `begins` of layers 2 and up.
fn trace_back(begins: [List<u32>], end: Int, limits: Limits) -> List<Int> {
  proved require end > begins.size and leads_back(begins, end - begins.size - 1)
  claim is_partition(result, end, begins.size + 1, limits)
  claim result == traced(begins, end)

  var bounds = List.filled(begins.size + 2, 0)
  bounds[begins.size + 1] = end
  for count in reverse 2..begins.size + 2 {
    invariant bounds.size == begins.size + 2 and bounds[0] == 0 and bounds[begins.size + 1] == end
    invariant traced(begins[..count - 2], bounds[count - 1]) + bounds[count..]
      == traced(begins, end)
    invariant every at in count - 1..begins.size + 1 { 0 <= bounds[at] < bounds[at + 1] <= end }

    bounds[count - 1] = begins[count - 2][bounds[count] - count]
  }

  bounds
}
