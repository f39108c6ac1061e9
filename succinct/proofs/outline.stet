// Why an outline has the open of each value in its range.
part of range_min

proof fn run_of_opens(forest: Forest, opens: u64, bit: Int) {
  require every step in 0..64 {
    has_bit(opens, step) == (step < read_before(bit) and not forest.is_close(bit - 1 - step))
  }

  spec count = (~opens).trailing_zeros()

  claim every passed in bit - count..bit { not forest.is_close(passed) }
  claim count >= read_before(bit) or forest.is_close(bit - count - 1)

  prove count == 64 or not has_bit(opens, count) by bits
  prove every step in 0..64 { step >= count or has_bit(opens, step) } by bits
  prove every passed in bit - count..bit { not forest.is_close(passed) } by {
    prove has_bit(opens, bit - 1 - passed)
  }
}

proof fn over_opens(forest: Forest, from: Int, to: Int) {
  require 0 <= from <= to, every bit in from..to { not forest.is_close(bit) }
  decreases to - from
  claim every bit in from..to + 1 { forest.closed(bit) == forest.closed(to) }

  if from < to {
    over_opens(forest, from + 1, to)
    one_more_bit(forest, from)
  }
}

proof fn never_below_zero(forest: Forest, from: Int, to: Int) {
  require 0 <= from
  claim forest.stays_above(from, to, 0)

  prove every bit in from..to + 1 { forest.depth(bit) >= 0 } by { between_closes(forest, bit) }
}

proof fn pieces_reversed(before: [Piece], pieces: [Piece], forest: Forest, start: Int, end: Int) {
  require pieces == before.reversed(), before.size > 0
  require before[0].to.bit == end, before[before.size - 1].from.bit == start
  require every piece in before { start <= piece.from.bit and piece.is_floored(forest, end) }
  require every at in 1..before.size { before[at - 1].follows(before[at].to) }
  claim are_pieces(pieces, forest, start, end)

  prove every at in 1..pieces.size { pieces[at].follows(pieces[at - 1].to) } by {
    prove before[before.size - at - 1].follows(before[before.size - at].to)
  }
}

// Of the values that are open at `from`, the next to close after `inner` is where a skip ends.
proof fn closes_one(forest: Forest, from: Int, inner: Int, close: Int, to: Int, end: Int) {
  require 0 <= end <= forest.size(), 0 <= from <= inner <= to <= forest.bit_before(end)
  require to <= 2 * forest.size(), forest.depth(to) < forest.depth(inner)
  require forest.stays_above(from, inner, forest.depth(inner)), forest.skips_to(inner, close)

  spec index = forest.closed(close)

  claim close < to and forest.closed(close + 1) == index + 1
  claim forest.closed(inner) <= index < end and forest.open(index) < from
  claim every other in forest.closed(inner)..index { forest.open(other) >= from }

  prove close < to
  one_more_bit(forest, close)
  closed_rises(forest, inner, close)
  at_open(forest, index)
  at_bit_before(forest, end, index)
  prove every other in forest.closed(inner)..index { forest.open(other) >= from } by {
    closes_in_order(forest, other, inner)
    closes_in_order(forest, other, close)
    if forest.open(other) < from { stays_open(forest, other, inner, close) }
  }
}

proof fn closes_no_more(forest: Forest, from: Int, inner: Int, end: Int) {
  require 0 <= end <= forest.size(), 0 <= from <= inner
  require forest.stays_above(inner, forest.bit_before(end), forest.depth(inner))
  claim every index in forest.closed(inner)..end { forest.open(index) >= from }

  prove every index in forest.closed(inner)..end { forest.open(index) >= from } by {
    closes_in_order(forest, index, inner)
    at_bit_before(forest, end, index)
    if forest.open(index) < from { stays_open(forest, index, inner, forest.bit_before(end)) }
  }
}
