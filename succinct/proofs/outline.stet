// Why an outline has the open of each value in its range.
part of range_min

proof fn over_opens(forest: Forest, from: Int, to: Int) {
  require 0 <= from <= to, every bit in from..to { not forest.is_close(bit) }
  decreases to - from
  claim every bit in from..to + 1 { forest.closed(bit) == forest.closed(to) }

  if from < to { over_opens(forest, from + 1, to) }
}

proof fn never_below_zero(forest: Forest, from: Int, to: Int) {
  require 0 <= from
  claim forest.stays_above(from, to, 0)
}

// Of the values that are open at `from`, the next to close after `inner` is where a skip ends.
proof fn closes_one(forest: Forest, from: Int, inner: Int, close: Int, to: Int, end: Int) {
  require 0 <= end <= forest.size(), 0 <= from <= inner <= to <= forest.bit_before(end)
  require to <= 2 * forest.size(), forest.depth(to) < forest.depth(inner)
  require forest.stays_above(from, inner, forest.depth(inner)), forest.skips_to(inner, close)

  spec index = forest.closed(close)

  claim close < to and forest.closed(close + 1) == index + 1
  claim forest.closed(inner) <= index < end and forest.open(index) < from
  claim every other in forest.closed(inner)..index { forest.open(other) >= from }

  at_open(forest, index)
  at_bit_before(forest, end, index)
  prove every other in forest.closed(inner)..index { forest.open(other) >= from } by {
    closes_in_order(forest, other, inner)
    closes_in_order(forest, other, close)
    if forest.open(other) < from { stays_open(forest, other, inner, close) }
  }
}

proof fn closes_no_more(forest: Forest, from: Int, inner: Int, end: Int) {
  require 0 <= end <= forest.size(), 0 <= from <= inner
  require forest.stays_above(inner, forest.bit_before(end), forest.depth(inner))
  claim every index in forest.closed(inner)..end { forest.open(index) >= from }

  prove every index in forest.closed(inner)..end { forest.open(index) >= from } by {
    closes_in_order(forest, index, inner)
    at_bit_before(forest, end, index)
    if forest.open(index) < from { stays_open(forest, index, inner, forest.bit_before(end)) }
  }
}
