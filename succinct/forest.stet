// Says what a sequence's shape is, for claims and proofs. None of this is compiled.
//
// A value's parent is the next smaller one, so it and its descendants are the run of larger values
// that ends with it. Its bracket opens where that run starts, and closes where it stands.

pub spec data Forest { values: List<Int> }

pub spec fn Forest.size(self) -> Int { @values.size }

// The first index from this one on whose value is below a limit, or else the size.
spec fn Forest.first_below(self, from: Int, limit: Int) -> Int {
  opaque

  require 0 <= from <= @size()
  decreases @size() - from
  claim from <= result <= @size()
  claim result == @size() or @values[result] < limit
  claim every index in from..result { @values[index] >= limit }

  if from == @size() or @values[from] < limit { from } else { @first_below(from + 1, limit) }
}

// The start of the run of values above a limit that ends before this index.
spec fn Forest.run_above(self, to: Int, limit: Int) -> Int {
  opaque

  require 0 <= to <= @size()
  claim 0 <= result <= to
  claim result == 0 or @values[result - 1] <= limit
  claim every index in result..to { @values[index] > limit }

  if to == 0 or @values[to - 1] <= limit { to } else { @run_above(to - 1, limit) }
}

// A value's parent, or the size if it has none.
pub spec fn Forest.parent(self, index: Int) -> Int {
  require 0 <= index < @size()

  @first_below(index + 1, @values[index])
}

// The first of a value's descendants, or the value itself if it has none.
pub spec fn Forest.start(self, index: Int) -> Int {
  require 0 <= index < @size()

  @run_above(index, @values[index])
}

// How many ancestors a value has. The end of the sequence is one level above the roots.
pub spec fn Forest.level(self, index: Int) -> Int {
  opaque

  decreases @size() - index
  claim if 0 <= index < @size() { 0 <= result < @size() - index } else { result == -1 }

  if 0 <= index < @size() { @level(@parent(index)) + 1 } else { -1 }
}

// The ancestor of a value that's at some level, or the value itself at its own.
pub spec fn Forest.ancestor(self, index: Int, level: Int) -> Int {
  opaque

  require 0 <= index < @size(), 0 <= level <= @level(index)
  decreases @size() - index
  claim index <= result < @size() and @level(result) == level
  claim @start(result) <= index

  if @level(index) == level { return index }
  prove @level(index) == @level(@parent(index)) + 1 by { unfold @level(index) }
  @ancestor(@parent(index), level)
}

// How many values open before this one.
pub spec fn Forest.slot(self, index: Int) -> Int {
  require 0 <= index < @size()

  @start(index) + @level(index)
}

// The bits at which a value opens and closes.
pub spec fn Forest.open(self, index: Int) -> Int {
  require 0 <= index < @size()

  2 * @start(index) + @level(index)
}

pub spec fn Forest.close(self, index: Int) -> Int { 2 * index + 1 + @level(index) }

// How many values close before a bit.
pub spec fn Forest.closed(self, bit: Int) -> Int {
  opaque

  claim 0 <= result <= @size()

  if bit <= 0 { return 0 }
  before = @closed(bit - 1)
  if before < @size() and @close(before) == bit - 1 { before + 1 } else { before }
}

// After the last value's close, all bits count as opens.
pub spec fn Forest.is_close(self, bit: Int) -> Bool {
  @closed(bit) < @size() and @close(@closed(bit)) == bit
}

// How many brackets are open before a bit.
pub spec fn Forest.depth(self, bit: Int) -> Int { bit - 2 * @closed(bit) }

// The depth is at least this much at each cut from one bit through another.
pub spec fn Forest.stays_above(self, from: Int, to: Int, depth: Int) -> Bool {
  every bit in from..to + 1 { @depth(bit) >= depth }
}

// The bit just after the close of the value before this one.
pub spec fn Forest.bit_before(self, index: Int) -> Int {
  if index == 0 { 0 } else { @close(index - 1) + 1 }
}

// The innermost bracket that's open at one cut closes at a bit, or else that's the last cut.
pub spec fn Forest.skips_to(self, from: Int, to: Int) -> Bool {
  from <= to <= 2 * @size()
    and @depth(to) == @depth(from)
    and @stays_above(from, to, @depth(from))
    and (@is_close(to) or to == 2 * @size())
}

// The innermost bracket that's open at a cut opens at this bit.
pub spec fn Forest.encloses(self, open: Int, cut: Int) -> Bool {
  0 <= open < cut and @depth(open) == @depth(cut) - 1 and @stays_above(open + 1, cut, @depth(cut))
}

// Up to its parent, nothing is at a lower level than a value.
pub proof fn level_before_parent(forest: Forest, index: Int, later: Int) {
  require 0 <= index < forest.size(), index <= later < forest.parent(index)
  decreases forest.size() - later
  claim forest.level(later) >= forest.level(index)

  if forest.parent(later) < forest.parent(index) {
    level_before_parent(forest, index, forest.parent(later))
  }
}

pub proof fn descendants_are_deeper(forest: Forest, index: Int, earlier: Int) {
  require 0 <= index < forest.size(), forest.start(index) <= earlier < index
  decreases index - earlier
  claim forest.level(earlier) > forest.level(index)

  if forest.parent(earlier) < index {
    descendants_are_deeper(forest, index, forest.parent(earlier))
  }
}

// From one value to the next, the level falls by one at most. So values close in order.
pub proof fn levels_fall_slowly(forest: Forest, first: Int, last: Int) {
  require 0 <= first <= last <= forest.size()
  decreases last - first
  claim first + forest.level(first) <= last + forest.level(last)

  if first < last {
    levels_fall_slowly(forest, first + 1, last)
    if first + 1 < forest.parent(first) { level_before_parent(forest, first, first + 1) }
  }
}

pub proof fn one_more_bit(forest: Forest, bit: Int) {
  require 0 <= bit
  claim forest.closed(0) == 0
  claim forest.closed(bit + 1) == forest.closed(bit) + Int(forest.is_close(bit))
}

// A cut is after one value's close, and no later than the next one's.
pub proof fn between_closes(forest: Forest, bit: Int) {
  require 0 <= bit

  spec index = forest.closed(bit)

  claim 0 <= forest.depth(bit) and forest.level(index - 1) <= forest.depth(bit)
  claim index == forest.size() or bit <= forest.close(index)

  if bit > 0 {
    between_closes(forest, bit - 1)
    if index > 0 { levels_fall_slowly(forest, index - 1, index) }
  }
}

pub proof fn closes_in_order(forest: Forest, index: Int, bit: Int) {
  require 0 <= index < forest.size(), 0 <= bit
  claim (index < forest.closed(bit)) == (forest.close(index) < bit)

  between_closes(forest, bit)
  if index >= forest.closed(bit) { levels_fall_slowly(forest, forest.closed(bit), index) }
}

pub proof fn closed_rises(forest: Forest, bit: Int, later: Int) {
  require 0 <= bit <= later
  decreases later - bit
  claim forest.closed(bit) <= forest.closed(later) <= forest.closed(bit) + later - bit

  if bit < later { closed_rises(forest, bit, later - 1) }
}

// All values have closed after two bits for each, and no sooner.
pub proof fn at_end(forest: Forest, bit: Int) {
  require 0 <= bit
  claim (forest.closed(bit) == forest.size()) == (bit >= 2 * forest.size())

  if forest.size() > 0 { closes_in_order(forest, forest.size() - 1, bit) }
}

pub proof fn at_close(forest: Forest, index: Int) {
  require 0 <= index < forest.size()
  claim forest.closed(forest.close(index)) == index
  claim forest.closed(forest.close(index) + 1) == index + 1

  closes_in_order(forest, index, forest.close(index) + 1)
}

pub proof fn at_open(forest: Forest, index: Int) {
  require 0 <= index < forest.size()

  spec start = forest.start(index)

  claim forest.level(start - 1) <= forest.level(index) <= forest.level(start)
  claim forest.closed(forest.open(index)) == start and not forest.is_close(forest.open(index))

  if start < index { descendants_are_deeper(forest, index, start) }
  closes_in_order(forest, start, forest.open(index))
  if start > 0 { closes_in_order(forest, start - 1, forest.open(index)) }
}

// Between its brackets, the depth stays above a value's level.
pub proof fn inside_brackets(forest: Forest, index: Int, bit: Int) {
  require 0 <= index < forest.size(), forest.open(index) < bit <= forest.close(index)
  claim forest.depth(bit) > forest.level(index)

  if forest.closed(bit) > forest.start(index) {
    descendants_are_deeper(forest, index, forest.closed(bit) - 1)
  }
}

// No two values have the same slot, and the slots are in the order of the opens.
pub proof fn slots_in_order(forest: Forest, a: Int, b: Int) {
  require 0 <= a < forest.size(), 0 <= b < forest.size()
  claim (forest.slot(a) < forest.slot(b)) == (forest.open(a) < forest.open(b))
  claim if forest.slot(a) == forest.slot(b) or forest.open(a) == forest.open(b) { a == b }

  at_open(forest, a)
  at_open(forest, b)
  if forest.start(a) < forest.start(b) {
    levels_fall_slowly(forest, forest.start(a), forest.start(b) - 1)
  }

  if forest.start(b) < forest.start(a) {
    levels_fall_slowly(forest, forest.start(b), forest.start(a) - 1)
  }

  if forest.start(a) <= b < a { descendants_are_deeper(forest, a, b) }
  if forest.start(b) <= a < b { descendants_are_deeper(forest, b, a) }
}

// The value that opens at a bit.
pub spec fn Forest.opener(self, bit: Int) -> Int {
  opaque

  require 0 <= bit < 2 * @size(), not @is_close(bit)
  claim 0 <= result < @size() and @open(result) == bit
  claim @start(result) == @closed(bit)

  proof at_end(self, bit)
  proof between_closes(self, bit)

  index = @ancestor(@closed(bit), @depth(bit))
  proof if @start(index) < @closed(bit) { descendants_are_deeper(self, index, @closed(bit) - 1) }
  index
}

// What a value does to the chain of the next one and its ancestors: it replaces those that aren't
// smaller than itself.
pub proof fn joins_the_chain(forest: Forest, index: Int, level: Int) {
  require 0 <= index, index + 1 < forest.size(), 0 <= level <= forest.level(index + 1)

  spec other = forest.ancestor(index + 1, level)

  claim (forest.values[other] >= forest.values[index]) == (level >= forest.level(index))
  claim if level < forest.level(index) {
    forest.ancestor(index, level) == other
  } else {
    forest.start(other) == index + 1
  }

  if forest.start(other) <= index {
    descendants_are_deeper(forest, other, index)
    same = forest.ancestor(index, level)
    if same < other { descendants_are_deeper(forest, other, same) }
    if other < same { descendants_are_deeper(forest, same, other) }
  } else {
    at_open(forest, other)
  }
}

// Of the values in a range, the one that opens first is its first minimum. So the brackets lead to
// the minimum, though the values aren't kept.
pub proof fn first_to_open_is_the_minimum(forest: Forest, from: Int, to: Int, first: Int) {
  require 0 <= from <= first < to <= forest.size()
  require every other in from..to { forest.open(first) <= forest.open(other) }
  claim every other in from..to { forest.values[first] <= forest.values[other] }
  claim every earlier in from..first { forest.values[first] < forest.values[earlier] }

  at_open(forest, first)
}

// How many values open before a bit.
pub spec fn Forest.opened(self, bit: Int) -> Int { bit - @closed(bit) }

pub proof fn opens_in_order(forest: Forest, index: Int, bit: Int) {
  require 0 <= index < forest.size(), 0 <= bit
  claim (forest.slot(index) < forest.opened(bit)) == (forest.open(index) < bit)

  at_open(forest, index)
  if forest.open(index) >= bit { closed_rises(forest, bit, forest.open(index)) }
}

pub proof fn at_bit_before(forest: Forest, index: Int, other: Int) {
  require 0 <= index <= forest.size(), 0 <= other < forest.size()

  spec bit = forest.bit_before(index)

  claim 0 <= bit and forest.closed(bit) == index
  claim (forest.close(other) < bit) == (other < index)
  claim (forest.open(other) < bit) == (forest.start(other) < index)

  at_open(forest, other)
  if index > 0 {
    at_close(forest, index - 1)
    closes_in_order(forest, index - 1, forest.open(other))
  }

  closes_in_order(forest, other, bit)
}

// A value that's open at a cut doesn't close while the depth stays at least that cut's.
pub proof fn stays_open(forest: Forest, index: Int, from: Int, to: Int) {
  require 0 <= index < forest.size(), forest.open(index) < from <= forest.close(index)
  require forest.stays_above(from, to, forest.depth(from))
  claim to <= forest.close(index)

  inside_brackets(forest, index, from)
  at_close(forest, index)
}

// A skip from a value's open passes over the run of values that it's the first minimum of.
pub proof fn skip_covers(forest: Forest, index: Int, end: Int, other: Int) {
  require 0 <= index < forest.size(), 0 <= other < forest.size()
  require forest.skips_to(forest.open(index), end)

  spec (slot, next) = (forest.slot(index), forest.opened(end))

  claim index < forest.closed(end)
  claim if other < forest.start(index) {
    forest.slot(other) < slot
  } else if other < forest.closed(end) {
    slot <= forest.slot(other) < next and forest.values[other] >= forest.values[index]
  } else {
    forest.slot(other) < slot
      or (forest.slot(other) >= next and forest.start(other) > forest.closed(end))
  }

  at_open(forest, index)
  at_open(forest, other)
  if forest.open(index) < end <= forest.close(index) { inside_brackets(forest, index, end) }
  closes_in_order(forest, other, end)
  closes_in_order(forest, other, forest.open(index))
  opens_in_order(forest, other, forest.open(index))
  opens_in_order(forest, other, end)
  if forest.start(index) <= other < forest.closed(end) {
    if forest.open(other) < forest.open(index) {
      stays_open(forest, other, forest.open(index), end)
    }

    parent = forest.parent(index)
    if parent <= other { at_close(forest, parent) }
  }

  if other >= forest.closed(end) {
    if forest.open(other) < end { inside_brackets(forest, other, end) }
  }
}
