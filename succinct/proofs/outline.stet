// Why an outline has the open of each value in its range.
part of range_min

// Only opens are between a cut and the last close before it, which is no earlier than the range.
proof fn over_opens(forest: Forest, from_index: Int, cut: Int) {
  require 0 <= from_index <= forest.size(), forest.bit_before(from_index) <= cut

  spec index = forest.closed(cut)
  spec start = forest.bit_before(index)

  claim forest.bit_before(from_index) <= start <= cut
  claim start == forest.bit_before(from_index) or forest.is_close(start - 1)
  claim every bit in start..cut + 1 { forest.closed(bit) == index }

  if from_index > 0 {
    closes_in_order(forest, from_index - 1, cut)
    closes_in_order(forest, from_index - 1, start)
  }
}

proof fn never_below_zero(forest: Forest, from: Int, to: Int) {
  require 0 <= from
  claim forest.stays_above(from, to, 0)
}

// Of the values that are open at `from`, the next to close after `inner` is where a skip ends.
proof fn closes_one(forest: Forest, from: Int, inner: Int, close: Int, to: Int, end: Int) {
  require 0 <= end <= forest.size(), 0 <= from <= inner <= to <= forest.bit_before(end)
  require to <= 2 * forest.size(), forest.depth(to) < forest.depth(inner)
  require forest.stays_above(from, inner, forest.depth(inner)), forest.skips_to(inner, close)

  spec index = forest.closed(close)

  claim close < to and forest.closed(close + 1) == index + 1
  claim forest.closed(inner) <= index < end and forest.open(index) < from
  claim every other in forest.closed(inner)..index { forest.open(other) >= from }

  at_open(forest, index)
  at_bit_before(forest, end, index)
  prove every other in forest.closed(inner)..index { forest.open(other) >= from } by {
    closes_in_order(forest, other, inner)
    closes_in_order(forest, other, close)
    if forest.open(other) < from { stays_open(forest, other, inner, close) }
  }
}

proof fn closes_no_more(forest: Forest, from: Int, inner: Int, end: Int) {
  require 0 <= end <= forest.size(), 0 <= from <= inner
  require forest.stays_above(inner, forest.bit_before(end), forest.depth(inner))
  claim every index in forest.closed(inner)..end { forest.open(index) >= from }

  prove every index in forest.closed(inner)..end { forest.open(index) >= from } by {
    closes_in_order(forest, index, inner)
    at_bit_before(forest, end, index)
    if forest.open(index) < from { stays_open(forest, index, inner, forest.bit_before(end)) }
  }
}
