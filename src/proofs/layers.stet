// Why the layers lead to a cheapest partition.

part of layers

// Whether these are the ends of the first `count` pieces.
spec fn Span.is_layer(self, count: Int, pieces: Int, length: Int, limits: Limits) -> Bool {
  @first == max(count * limits.shortest, length - (pieces - count) * limits.longest)
    and @last == min(count * limits.longest, length - (pieces - count) * limits.shortest)
}

// Whether each of these ends has an allowed piece that begins in this span.
spec fn Span.leads_to(self, ends: Span, limits: Limits) -> Bool {
  0 <= @first <= @last
    and @first + limits.shortest <= ends.first <= ends.last <= @last + limits.longest
}

// Whether this span has each position that's `count` pieces from the start, and one from `end`.
spec fn Span.misses_nothing(self, count: Int, end: Int, limits: Limits) -> Bool {
  @first <= max(count * limits.shortest, end - limits.longest)
    and @last >= min(count * limits.longest, end - limits.shortest)
}

proof fn layers_follow(
  sources: Span,
  ends: Span,
  count: Int,
  pieces: Int,
  length: Int,
  limits: Limits,
) {
  require 2 <= count <= pieces <= length <= max_length,
    limits.are_valid(),
    limits.fit(length, pieces)
  require sources.is_layer(count - 1, pieces, length, limits),
    ends.is_layer(count, pieces, length, limits)

  spec widest = widest_layer(pieces, length, limits)
  spec most_calls = widest * (log2(length) + 2) - 1

  claim sources.leads_to(ends, limits), sources.last < length
  claim sources.misses_nothing(count - 1, ends.first, limits),
    sources.misses_nothing(count - 1, ends.last, limits)
  claim sources.last - sources.first + 1 <= most_calls
  claim (log2(ends.last + 1 - ends.first) + 1) * (sources.last - sources.first)
      + ends.last
      + 1
      - ends.first
    <= most_calls

  log2_grows(ends.last + 1 - ends.first, length)
}

spec fn Layer.fits(self, previous: [i128], length: Int, limits: Limits) -> Bool {
  @sources.leads_to(@ends, limits)
    and max(@sources.last, @ends.last) <= length
    and @begins.size == @ends.last - @ends.first + 1
    and @totals.size == length + 1
    and previous.size == length + 1
}

spec fn Layer.has_shape_of(self, other: Layer) -> Bool {
  @sources == other.sources
    and @ends == other.ends
    and @totals.size == other.totals.size
    and @begins.size == other.begins.size
}

spec fn Layer.can_begin(self, begin: Int, end: Int, limits: Limits) -> Bool {
  @sources.first <= begin <= @sources.last and is_allowed(begin, end, limits)
}

// Whether the last of the first `count` rows has this end. The first layer has no row.
spec fn covers(rows: [Row], count: Int, end: Int, limits: Limits) -> Bool {
  row = rows.get(count - 1) else return is_allowed(0, end, limits)
  0 < row.first <= end < row.first + row.begins.size
}

// Whether each row leads, by an allowed piece, to a prefix that the layer before it covers.
spec fn leads_back(rows: [Row], limits: Limits) -> Bool {
  every index, row in rows {
    every at, begin in row.begins {
      is_allowed(begin, row.first + at, limits) and covers(rows, index, begin, limits)
    }
  }
}

// Whether no allowed last piece that begins in this span scores less than `total`.
spec fn Span.has_none_below(
  self,
  total: Int,
  previous: [i128],
  end: Int,
  limits: Limits,
  cost: fn(Int, Int) -> Int,
) -> Bool {
  @last <= max_length and none_scores_less(total, previous, 1, @first, @last + 1, end, limits, cost)
}

// Whether each end in `low..high` has the best choice that the previous layer offers.
spec fn Layer.is_best(
  self,
  previous: [i128],
  low: Int,
  high: Int,
  limits: Limits,
  cost: fn(Int, Int) -> Int,
) -> Bool {
  0 <= @ends.first <= low
    and high <= @ends.first + @begins.size
    and high <= @totals.size
    and every end in low..high {
      @totals[end] == score(previous, 1, @begins[end - @ends.first], end, cost)
        and @sources.has_none_below(@totals[end], previous, end, limits, cost)
    }
}

// Whether, for each end in `low..high`, an allowed beginning outside `first..=last` is no better
// than the nearest one inside.
spec fn is_bracketed(
  previous: [i128],
  sources: Span,
  low: Int,
  high: Int,
  first: Int,
  last: Int,
  limits: Limits,
  cost: fn(Int, Int) -> Int,
) -> Bool {
  every end in low..high {
    (every begin in max(sources.first, end - limits.longest)..first {
      score(previous, 1, first, end, cost) <= score(previous, 1, begin, end, cost)
    })
      and every begin in last + 1..min(sources.last, end - limits.shortest) + 1 {
        score(previous, 1, last, end, cost) <= score(previous, 1, begin, end, cost)
      }
  }
}

// The best beginning in the middle end's bracket is its best of all, and brackets both halves.
proof fn split(
  previous: [i128],
  sources: Span,
  low: Int,
  middle: Int,
  high: Int,
  first: Int,
  best: Int,
  last: Int,
  length: Int,
  limits: Limits,
  cost: fn(Int, Int) -> Int,
) {
  spec least = score(previous, 1, best, middle, cost)

  require 0 <= sources.first <= first <= best <= last <= sources.last,
    low <= middle < high <= length + 1
  require first + limits.shortest <= low, high - 1 <= last + limits.longest
  require sources.last <= length, limits.are_valid(), is_allowed(best, middle, limits)
  require length <= max_length, keeps_inequality(:least, length, limits, cost)
  require is_bracketed(previous, sources, low, high, first, last, limits, cost)
  require Span { first, last }.has_none_below(least, previous, middle, limits, cost)

  claim sources.has_none_below(least, previous, middle, limits, cost)
  claim is_bracketed(previous, sources, low, middle, first, best, limits, cost)
  claim is_bracketed(previous, sources, middle + 1, high, best, last, limits, cost)

  prove every end in low..middle {
    every begin in best + 1..min(sources.last, end - limits.shortest) + 1 {
      score(previous, 1, best, end, cost) <= score(previous, 1, begin, end, cost)
    }
  } by {
    // A later beginning that loses at the middle loses at each earlier end.
    later_gains(previous, 1, best, begin, end, middle, length, limits, cost)
  }

  prove every end in middle + 1..high {
    every begin in max(sources.first, end - limits.longest)..best {
      score(previous, 1, best, end, cost) <= score(previous, 1, begin, end, cost)
    }
  } by {
    // An earlier beginning that loses at the middle loses at each later end.
    later_gains(previous, 1, begin, best, middle, end, length, limits, cost)
  }
}

// The bounds that these rows lead back through from `end`.
spec fn traced(rows: [Row], end: Int) -> [Int] {
  claim result.size == rows.size + 2 and result[rows.size + 1] == end

  row = rows.last() else return [0, end]
  traced(rows[..rows.size - 1], row.begins.get(end - row.first) else 0) + [end]
}

// Whether each of the latest layer's totals is reached by tracing back, and can't be beaten.
spec fn is_solved(
  rows: [Row],
  totals: [i128],
  ends: Span,
  limits: Limits,
  cost: fn(Int, Int) -> Int,
) -> Bool {
  0 <= ends.first
    and ends.last < totals.size <= max_length + 1
    and every end in ends.first..ends.last + 1 {
      totals[end] == total_of(traced(rows, end), cost)
        and none_is_better(:least, totals[end], end, rows.size + 1, limits, cost)
    }
}

// Any partition is a shorter one and a last piece, so the best last piece gives the cheapest.
proof fn extend(
  rows: [Row],
  totals: [i128],
  sources: Span,
  begin: Int,
  total: Int,
  end: Int,
  limits: Limits,
  cost: fn(Int, Int) -> Int,
) {
  spec pieces = rows.size + 2

  require is_solved(rows, totals, sources, limits, cost),
    sources.misses_nothing(pieces - 1, end, limits)
  require sources.first <= begin <= sources.last, begin < end <= max_length
  require total == score(totals, 1, begin, end, cost)
  require sources.has_none_below(total, totals, end, limits, cost)

  claim total == total_of(traced(rows, begin) + [end], cost)
  claim none_is_better(:least, total, end, pieces, limits, cost)

  prove every other: List<Int> {
    if is_partition(other, end, pieces, limits) { total <= total_of(other, cost) }
  } by {
    sizes_add_up(other[..pieces], other[pieces - 1], pieces - 1, limits)
  }
}

proof fn next_layer(
  rows: [Row],
  totals: [i128],
  layer: Layer,
  limits: Limits,
  cost: fn(Int, Int) -> Int,
) {
  spec pieces = rows.size + 2
  spec ends = layer.ends
  spec row = Row { first: ends.first, begins: layer.begins }

  require limits.are_valid(), is_solved(rows, totals, layer.sources, limits, cost)
  require layer.sources.misses_nothing(pieces - 1, ends.first, limits),
    layer.sources.misses_nothing(pieces - 1, ends.last, limits)
  require layer.begins.size == ends.last - ends.first + 1, layer.totals.size <= max_length + 1
  require every at, begin in layer.begins { layer.can_begin(begin, ends.first + at, limits) }
  require layer.is_best(totals, ends.first, ends.last + 1, limits, cost)

  claim is_solved(rows + [row], layer.totals, ends, limits, cost)

  prove every end in ends.first..ends.last + 1 {
    layer.totals[end] == total_of(traced(rows + [row], end), cost)
      and none_is_better(:least, layer.totals[end], end, pieces, limits, cost)
  } by {
    extend(
      rows,
      totals,
      layer.sources,
      layer.begins[end - ends.first],
      layer.totals[end],
      end,
      limits,
      cost,
    )
  }
}
