// Dynamic programming over the number of pieces. Layer p has the cheapest way to cut each prefix
// into p pieces, and is worked out from layer p - 1.

import ./last_piece { Choice }
import ./rules { is_partition }
import ./sequence { Sequence }

// A layer only covers the prefixes that leave an item for each piece still to come, which end from
// `pieces` to `pieces + spare`. `totals` is indexed by that end, and `begins`, which says where the
// last piece begins, by `end - pieces`.
type Layer { pieces: Int, totals: List<i128>, begins: List<u32> }

fn Layer.record(edit self, end: Int, choice: Choice) {
  @totals[end] = choice.total
  @begins[end - @pieces] = u32(choice.begin)
}

// How a layer is filled. Doing it by halves relies on the quadrangle inequality.
pub type Filling = plainly | by_halves

// Returns the bounds of a cheapest partition into this many pieces.
pub fn partition(
  edit sequence: Sequence,
  pieces: Int,
  filling: Filling,
  cost: fn(Int, Int) -> Int,
) -> List<Int> {
  proved require 1 <= pieces <= sequence.length
  claim is_partition(result, sequence.length, pieces)

  length = sequence.length
  if pieces == 1 { return [0, length] }

  spare = length - pieces
  var totals = List.filled(length + 1, i128(0))
  for end in 1..spare + 2 { totals[end] = sequence.ask(0, end, cost) }

  var layer = Layer { pieces: 1, totals: copy totals, begins: List.filled(spare + 1, u32(0)) }
  var begins = List<List<u32>>()
  for count in 2..pieces {
    invariant totals.size == length + 1 and layer.totals.size == length + 1
    invariant layer.begins.size == spare + 1
    invariant begins.size == count - 2 and leads_back(begins, spare)

    layer.pieces = count
    match filling {
      :plainly => fill_plainly(edit sequence, totals, edit layer, cost)
      :by_halves => fill_by_halves(
        edit sequence,
        totals,
        edit layer,
        count,
        count + spare + 1,
        count - 1,
        count + spare - 1,
        cost,
      )
    }

    begins.push(layer.begins)
    swap(edit totals, edit layer.totals)
  }

  // The last layer is only needed for the whole sequence.
  last = last_piece.choose(edit sequence, totals, 1, pieces - 1, length - 1, length, cost)
  trace_back(begins, last.begin) + [length]
}

fn fill_plainly(
  edit sequence: Sequence,
  previous: [i128],
  edit layer: Layer,
  cost: fn(Int, Int) -> Int,
) {
  proved require layer.fits(previous, sequence.length)
  claim layer.has_shape_of(old layer)
  claim every at, begin in layer.begins { layer.pieces - 1 <= begin < layer.pieces + at }

  for end in layer.pieces..layer.pieces + layer.begins.size {
    invariant layer.has_shape_of(old layer)
    invariant every at in 0..end - layer.pieces {
      layer.pieces - 1 <= layer.begins[at] < layer.pieces + at
    }

    best = last_piece.choose(edit sequence, previous, 1, layer.pieces - 1, end - 1, end, cost)
    layer.record(end, best)
  }
}

// Fills in the ends in `low..high`, each of which has a best beginning from `first` to `last`.
// Under the inequality, a later end never needs an earlier beginning. So the middle end's choice
// splits the beginnings between the two halves.
fn fill_by_halves(
  edit sequence: Sequence,
  previous: [i128],
  edit layer: Layer,
  low: Int,
  high: Int,
  first: Int,
  last: Int,
  cost: fn(Int, Int) -> Int,
) {
  proved require layer.fits(previous, sequence.length)
  proved require layer.pieces - 1 <= first < low <= high <= layer.pieces + layer.begins.size
    and first <= last
  claim layer.has_shape_of(old layer)
  claim every at, begin in layer.begins {
    if low <= layer.pieces + at < high {
      layer.pieces - 1 <= begin < layer.pieces + at
    } else {
      begin == (old layer).begins[at]
    }
  }

  decreases high - low

  if low >= high { return }

  middle = low + (high - low) / 2
  best = last_piece.choose(edit sequence, previous, 1, first, min(last, middle - 1), middle, cost)
  layer.record(middle, best)
  fill_by_halves(edit sequence, previous, edit layer, low, middle, first, best.begin, cost)
  fill_by_halves(edit sequence, previous, edit layer, middle + 1, high, best.begin, last, cost)
}

// Returns the bounds of the prefix that ends at `end`, given the `begins` of layers 2 and up.
fn trace_back(begins: [List<u32>], end: Int) -> List<Int> {
  proved require end > begins.size and leads_back(begins, end - begins.size - 1)
  claim is_partition(result, end, begins.size + 1)

  var bounds = List.filled(begins.size + 2, 0)
  bounds[begins.size + 1] = end
  for count in reverse 2..begins.size + 2 {
    invariant bounds.size == begins.size + 2 and bounds[0] == 0 and bounds[begins.size + 1] == end
    invariant 0 <= bounds[count - 1] - (count - 1) <= end - begins.size - 1
    invariant every at in count - 1..begins.size + 1 { 0 <= bounds[at] < bounds[at + 1] <= end }

    bounds[count - 1] = begins[count - 2][bounds[count] - count]
  }

  bounds
}

spec fn Layer.fits(self, previous: [i128], length: Int) -> Bool {
  2 <= @pieces
    and @pieces + @begins.size <= length + 1
    and @totals.size == length + 1
    and previous.size == length + 1
}

spec fn Layer.has_shape_of(self, other: Layer) -> Bool {
  @pieces == other.pieces
    and @totals.size == other.totals.size
    and @begins.size == other.begins.size
}

// Whether each of these layers leads to a shorter prefix that the layer before it covers.
spec fn leads_back(begins: [List<u32>], spare: Int) -> Bool {
  every index, row in begins {
    row.size > spare and every at, begin in row { index + 1 <= begin <= index + 1 + at }
  }
}
