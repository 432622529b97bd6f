// Why the layers lead to a cheapest partition.

part of layers

spec fn Layer.fits(self, previous: [i128], length: Int) -> Bool {
  2 <= @pieces
    and @pieces + @begins.size <= length + 1
    and @totals.size == length + 1
    and previous.size == length + 1
}

spec fn Layer.has_shape_of(self, other: Layer) -> Bool {
  @pieces == other.pieces
    and @totals.size == other.totals.size
    and @begins.size == other.begins.size
}

// Whether each of these layers leads to a shorter prefix that the layer before it covers.
spec fn leads_back(begins: [List<u32>], spare: Int) -> Bool {
  every index, row in begins {
    row.size > spare and every at, begin in row { index + 1 <= begin <= index + 1 + at }
  }
}

// Whether each end in `low..high` has the best choice that the previous layer offers.
spec fn Layer.is_best(
  self,
  previous: [i128],
  low: Int,
  high: Int,
  cost: fn(Int, Int) -> Int,
) -> Bool {
  0 <= @pieces <= low
    and high <= @pieces + @begins.size
    and high <= @totals.size
    and every end in low..high {
      @totals[end] == score(previous, 1, @begins[end - @pieces], end, cost)
        and none_scores_less(@totals[end], previous, 1, @pieces - 1, end, end, cost)
    }
}

// Whether, for each end in `low..high`, a beginning outside `first..=last` is no better than the
// nearest one inside.
spec fn is_bracketed(
  previous: [i128],
  floor: Int,
  low: Int,
  high: Int,
  first: Int,
  last: Int,
  cost: fn(Int, Int) -> Int,
) -> Bool {
  every end in low..high {
    (every begin in floor..first {
      score(previous, 1, first, end, cost) <= score(previous, 1, begin, end, cost)
    })
      and every begin in last + 1..end {
        score(previous, 1, last, end, cost) <= score(previous, 1, begin, end, cost)
      }
  }
}

// The best beginning in the middle end's bracket is its best of all, and brackets both halves.
proof fn split(
  previous: [i128],
  floor: Int,
  low: Int,
  middle: Int,
  high: Int,
  first: Int,
  best: Int,
  last: Int,
  length: Int,
  limits: Limits,
  cost: fn(Int, Int) -> Int,
) {
  spec least = score(previous, 1, best, middle, cost)

  require 0 <= floor <= first <= best <= last, first < low <= middle < high <= length + 1
  require best < middle, length <= max_length, keeps_inequality(length, limits, cost)
  require is_bracketed(previous, floor, low, high, first, last, cost)
  require none_scores_less(least, previous, 1, first, min(last + 1, middle), middle, cost)

  claim none_scores_less(least, previous, 1, floor, middle, middle, cost)
  claim is_bracketed(previous, floor, low, middle, first, best, cost)
  claim is_bracketed(previous, floor, middle + 1, high, best, last, cost)

  prove every end in low..middle {
    every begin in best + 1..end {
      score(previous, 1, best, end, cost) <= score(previous, 1, begin, end, cost)
    }
  } by {
    // A later beginning that loses at the middle loses at each earlier end.
    later_gains(previous, 1, best, begin, end, middle, length, limits, cost)
  }

  prove every end in middle + 1..high {
    every begin in floor..best {
      score(previous, 1, best, end, cost) <= score(previous, 1, begin, end, cost)
    }
  } by {
    // An earlier beginning that loses at the middle loses at each later end.
    later_gains(previous, 1, begin, best, middle, end, length, limits, cost)
  }
}

// The bounds that these layers lead back through from `end`.
spec fn traced(begins: [List<u32>], end: Int) -> [Int] {
  claim result.size == begins.size + 2 and result[begins.size + 1] == end

  row = begins.last() else return [0, end]
  traced(begins[..begins.size - 1], row.get(end - begins.size - 1) else 0) + [end]
}

// Whether each of the latest layer's totals is reached by tracing back, and can't be beaten.
spec fn is_solved(
  begins: [List<u32>],
  totals: [i128],
  spare: Int,
  limits: Limits,
  cost: fn(Int, Int) -> Int,
) -> Bool {
  pieces = begins.size + 1
  pieces + spare < totals.size <= max_length + 1 and every end in pieces..pieces + spare + 1 {
    totals[end] == total_of(traced(begins, end), cost)
      and none_is_cheaper(totals[end], end, pieces, limits, cost)
  }
}

// Any partition is a shorter one and a last piece, so the best last piece gives the cheapest.
proof fn extend(
  begins: [List<u32>],
  totals: [i128],
  spare: Int,
  begin: Int,
  total: Int,
  end: Int,
  limits: Limits,
  cost: fn(Int, Int) -> Int,
) {
  spec pieces = begins.size + 2

  require is_solved(begins, totals, spare, limits, cost)
  require pieces - 1 <= begin < end <= pieces + spare, end <= max_length
  require total == score(totals, 1, begin, end, cost)
  require none_scores_less(total, totals, 1, pieces - 1, end, end, cost)

  claim total == total_of(traced(begins, begin) + [end], cost)
  claim none_is_cheaper(total, end, pieces, limits, cost)

  prove every other: List<Int> {
    if is_partition(other, end, pieces, limits) { total <= total_of(other, cost) }
  } by {
    without_last_piece(other, end, pieces, limits)
  }
}

proof fn next_layer(
  begins: [List<u32>],
  totals: [i128],
  layer: Layer,
  spare: Int,
  limits: Limits,
  cost: fn(Int, Int) -> Int,
) {
  spec pieces = begins.size + 2

  require is_solved(begins, totals, spare, limits, cost)
  require layer.pieces == pieces,
    layer.begins.size == spare + 1,
    layer.totals.size <= max_length + 1
  require every at, begin in layer.begins { pieces - 1 <= begin < pieces + at }
  require layer.is_best(totals, pieces, pieces + spare + 1, cost)

  claim is_solved(begins + [layer.begins], layer.totals, spare, limits, cost)

  prove every end in pieces..pieces + spare + 1 {
    layer.totals[end] == total_of(traced(begins + [layer.begins], end), cost)
      and none_is_cheaper(layer.totals[end], end, pieces, limits, cost)
  } by {
    extend(begins, totals, spare, layer.begins[end - pieces], layer.totals[end], end, limits, cost)
  }
}
