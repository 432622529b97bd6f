// Dynamic programming over the number of pieces. Layer p has the cheapest way to cut each prefix
// into p pieces, and is worked out from layer p - 1.

part proofs/layers

import ./allowed { Limits }
import ./last_piece { Choice, later_gains, none_scores_less, score }
import ./overflow { are_in_range, is_within, max_piece_score }
import ./proofs/logarithms { halves_share_work, log2_grows }
import ./proofs/partitions { sizes_add_up, without_last_piece }
import ./rules { is_allowed, is_partition, keeps_inequality, log2, none_is_better, total_of }
import ./sequence { Sequence, max_length }

// The positions from `first` to `last`.
data Span { first: Int, last: Int }

fn Span.size(self) -> Int {
  proved require 0 <= @first <= @last <= max_length

  @last - @first + 1
}

// Where the first `count` pieces can end, if the other pieces have to make up the rest.
fn ends_of(count: Int, pieces: Int, length: Int, limits: Limits) -> Span {
  proved require 1 <= count <= pieces <= length <= max_length
  proved require limits.are_valid() and limits.fit(length, pieces)
  claim result.is_layer(count, pieces, length, limits)
  claim count <= result.first <= result.last <= length

  done = i128(count)
  left = i128(pieces - count)
  Span {
    first: Int(max(done * limits.shortest, length - left * limits.longest)),
    last: Int(min(done * limits.longest, length - left * limits.shortest)),
  }
}

// Where the last piece of each prefix begins, for the prefixes that end at `first` and after it.
data Row { first: Int, begins: List<u32> }

// A layer covers the prefixes in `ends`, and the one before it those in `sources`. `totals` is
// indexed by the end, and `begins`, which says where the last piece begins, by `end - ends.first`.
type Layer { sources: Span, ends: Span, totals: List<i128>, begins: List<u32> }
  claim are_in_range(@totals)

fn Layer.record(edit self, end: Int, choice: Choice) {
  proved require 0 <= @ends.first <= end < min(@totals.size, @ends.first + @begins.size)
  proved require 0 <= choice.begin <= max_length and is_within(choice.total, end * max_piece_score)

  @totals[end] = choice.total
  @begins[end - @ends.first] = u32(choice.begin)
}

// How a layer is filled. Doing it by halves relies on the quadrangle inequality.
pub type Filling = plainly | by_halves

// Returns the bounds of a cheapest partition into this many pieces.
pub fn partition(
  edit sequence: Sequence,
  pieces: Int,
  filling: Filling,
  cost: fn(Int, Int) -> Int,
) -> List<Int> {
  proved require 1 <= pieces <= sequence.length and sequence.limits.fit(sequence.length, pieces)
  spec is_justified =
    filling is :plainly or keeps_inequality(:least, old sequence.length, old sequence.limits, cost)
  claim is_partition(result, sequence.length, pieces, sequence.limits)
  claim if is_justified {
    none_is_better(:least, total_of(result, cost), sequence.length, pieces, sequence.limits, cost)
  }

  claim before Sequence.ask(_, begin, end) {
    0 <= begin < end <= old sequence.length and is_allowed(begin, end, old sequence.limits)
  }

  claim sequence.has_counted_since(old sequence)
  spec layer_calls =
    widest_layer(pieces, old sequence.length, old sequence.limits) * (log2(old sequence.length) + 2)
  claim if filling is :by_halves {
    sequence.calls - old sequence.calls <= pieces * (layer_calls - 1)
  }

  length = sequence.length
  limits = sequence.limits
  if pieces == 1 { return [0, length] }

  ends = ends_of(1, pieces, length, limits)
  var totals = List.filled(length + 1, i128(0))
  for end in ends.first..ends.last + 1 { totals[end] = sequence.ask(0, end, cost) }

  var layer = Layer { sources: ends, ends, totals: List.filled(length + 1, i128(0)), begins: [] }
  var rows = List<Row>()
  for count in 2..pieces {
    invariant layer.ends.is_layer(count - 1, pieces, length, limits)
    invariant rows.size == count - 2 and leads_back(rows, limits)
    invariant covers(rows, rows.size, layer.ends.first, limits)
      and covers(rows, rows.size, layer.ends.last, limits)
    invariant sequence.has_counted_since(old sequence)
    invariant if filling is :by_halves {
      sequence.calls - old sequence.calls <= (count - 1) * (layer_calls - 1)
    }

    // Each total so far belongs to a cheapest partition of its prefix.
    invariant if is_justified { is_solved(rows, totals, layer.ends, limits, cost) }

    layer.sources = layer.ends
    layer.ends = ends_of(count, pieces, length, limits)
    layer.begins.truncate(layer.ends.size())
    layer.begins.grow_to(layer.ends.size(), 0)
    proof layers_follow(layer.sources, layer.ends, count, pieces, length, limits)
    match filling {
      :plainly => fill_plainly(edit sequence, totals, edit layer, cost)
      :by_halves => fill_by_halves(
        edit sequence,
        totals,
        edit layer,
        layer.ends.first,
        layer.ends.last + 1,
        layer.sources.first,
        layer.sources.last,
        cost,
      )
    }

    proof if is_justified { next_layer(rows, totals, layer, limits, cost) }
    rows.push(Row { first: layer.ends.first, begins: layer.begins })
    swap(edit totals, edit layer.totals)
  }

  // The last layer is only needed for the whole sequence.
  proof layers_follow(
    layer.ends,
    Span { first: length, last: length },
    pieces,
    pieces,
    length,
    limits,
  )
  last =
    last_piece.choose(edit sequence, totals, 1, layer.ends.first, layer.ends.last, length, cost)
  proof if is_justified {
    extend(rows, totals, layer.ends, last.begin, last.total, length, limits, cost)
  }

  trace_back(rows, last.begin, limits) + [length]
}

// No layer has more prefixes than this. It's small if the pieces all have to be about as short, or
// about as long, as the limits allow.
pub spec fn widest_layer(pieces: Int, length: Int, limits: Limits) -> Int {
  min(length - pieces * limits.shortest, pieces * limits.longest - length) + 1
}

fn fill_plainly(
  edit sequence: Sequence,
  previous: [i128],
  edit layer: Layer,
  cost: fn(Int, Int) -> Int,
) {
  proved require layer.fits(previous, sequence.length, sequence.limits) and are_in_range(previous)
  claim layer.has_shape_of(old layer)
  claim every at, begin in layer.begins {
    layer.can_begin(begin, layer.ends.first + at, sequence.limits)
  }

  claim layer.is_best(previous, layer.ends.first, layer.ends.last + 1, sequence.limits, cost)
  claim sequence.has_counted_since(old sequence)

  for end in layer.ends.first..layer.ends.last + 1 {
    best = last_piece.choose(
      edit sequence,
      previous,
      1,
      layer.sources.first,
      layer.sources.last,
      end,
      cost,
    )
    layer.record(end, best)
  }
}

// Fills in the ends in `low..high`, each of which has a best beginning from `first` to `last`.
// Under the inequality, a later end never needs an earlier beginning. So the middle end's choice
// splits the beginnings between the two halves.
fn fill_by_halves(
  edit sequence: Sequence,
  previous: [i128],
  edit layer: Layer,
  low: Int,
  high: Int,
  first: Int,
  last: Int,
  cost: fn(Int, Int) -> Int,
) {
  proved require layer.fits(previous, sequence.length, sequence.limits) and are_in_range(previous)
  proved require layer.ends.first <= low <= high <= layer.ends.last + 1
  proved require layer.sources.first <= first <= last <= layer.sources.last
  proved require first + sequence.limits.shortest <= low
    and high - 1 <= last + sequence.limits.longest
  claim layer.has_shape_of(old layer)
  claim every at, begin in layer.begins {
    if low <= layer.ends.first + at < high {
      layer.can_begin(begin, layer.ends.first + at, sequence.limits)
    } else {
      begin == (old layer).begins[at]
    }
  }

  claim every end, total in layer.totals { low <= end < high or total == (old layer).totals[end] }
  spec sources = old layer.sources
  spec is_justified = keeps_inequality(:least, old sequence.length, old sequence.limits, cost)
    and is_bracketed(previous, sources, low, high, first, last, old sequence.limits, cost)
  claim if is_justified { layer.is_best(previous, low, high, sequence.limits, cost) }
  claim before Sequence.ask(_, begin, end) {
    0 <= begin < end <= old sequence.length and is_allowed(begin, end, old sequence.limits)
  }

  claim sequence.has_counted_since(old sequence)
  claim sequence.calls - old sequence.calls
    <= if low < high { (log2(high - low) + 1) * (last - first) + high - low } else { 0 }
  decreases high - low

  if low >= high { return }

  middle = low + (high - low) / 2
  best = last_piece.choose(edit sequence, previous, 1, first, last, middle, cost)
  proof if is_justified {
    // This is where the inequality is needed.
    split(
      previous, sources, low, middle, high, first, best.begin, last, sequence.length,
      sequence.limits, cost,
    )
  }

  layer.record(middle, best)
  fill_by_halves(edit sequence, previous, edit layer, low, middle, first, best.begin, cost)
  fill_by_halves(edit sequence, previous, edit layer, middle + 1, high, best.begin, last, cost)
  proof if high - low >= 2 {
    halves_share_work(
      high - low,
      middle - low,
      high - middle - 1,
      best.begin - first,
      last - best.begin,
    )
  }
}

// Returns the bounds of the prefix that ends at `end`, given the rows of layers 2 and up.
fn trace_back(rows: [Row], end: Int, limits: Limits) -> List<Int> {
  proved require limits.are_valid()
    and leads_back(rows, limits)
    and covers(rows, rows.size, end, limits)
  claim is_partition(result, end, rows.size + 1, limits)
  claim result == traced(rows, end)

  var bounds = List.filled(rows.size + 2, 0)
  bounds[rows.size + 1] = end
  for count in reverse 2..rows.size + 2 {
    invariant covers(rows, count - 2, bounds[count - 1], limits) and bounds[count - 1] <= end
    invariant traced(rows[..count - 2], bounds[count - 1]) + bounds[count..] == traced(rows, end)

    row = rows[count - 2]
    bounds[count - 1] = row.begins[bounds[count] - row.first]
  }

  bounds
}
