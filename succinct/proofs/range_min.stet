// Why a Shape has its sequence's brackets.
part of range_min

spec fn has_brackets(bytes: [u8], forest: Forest) -> Bool {
  bytes.size == (forest.size() / 32 + 2) * 8
    and every bit in 0..8 * bytes.size { bit_at(bytes, bit) == forest.is_close(bit) }
}

// The closes of the values from one index on are written, and nothing else is.
spec fn has_closes_from(bytes: [u8], forest: Forest, index: Int) -> Bool {
  bytes.size == (forest.size() / 32 + 2) * 8 and every bit in 0..8 * bytes.size {
    bit_at(bytes, bit) == (forest.is_close(bit) and forest.closed(bit) >= index)
  }
}

proof fn starts_blank(bytes: [u8], forest: Forest) {
  require bytes.size == (forest.size() / 32 + 2) * 8, every byte in bytes { byte == 0 }
  claim has_closes_from(bytes, forest, forest.size())
}

proof fn writes_close(before: [u8], after: [u8], forest: Forest, index: Int) {
  require 0 <= index < forest.size(), has_closes_from(before, forest, index + 1)

  spec close = forest.close(index)

  require after == before.with_item_at(close >> 3, before[close >> 3] | (u8(1) << (close & 7)))

  claim has_closes_from(after, forest, index)

  at_close(forest, index)
}

// A stack starts with the items of a value's ancestors, and then has its own.
spec fn is_stacked<T: Exact>(
  stack: [T],
  depth: Int,
  forest: Forest,
  index: Int,
  items: [T],
) -> Bool {
  items.size == forest.size()
    and depth <= stack.size
    and depth <= forest.level(index) + 1
    and every level in 0..depth {
      identical(stack[level], items[forest.ancestor(index, level)])
    }
}

proof fn stacks_value<T: Exact>(before: [T], after: [T], forest: Forest, index: Int, items: [T]) {
  spec depth = forest.level(index)

  require 0 <= index < forest.size(), is_stacked(before, depth, forest, index + 1, items)
  require depth < after.size, identical(after[depth], items[index])
  require every level in 0..depth { identical(after[level], before[level]) }

  claim is_stacked(after, depth + 1, forest, index, items)

  prove every level in 0..depth {
    forest.ancestor(index, level) == forest.ancestor(index + 1, level)
  } by {
    joins_the_chain(forest, index, level)
  }
}

// The waiting values that aren't smaller than a new one are those above its own level.
proof fn counts_opens(stack: [Int], depth: Int, forest: Forest, index: Int) {
  require 0 <= index < forest.size(), forest.level(index) <= depth, batch <= stack.size
  require is_stacked(stack[batch..], depth, forest, index + 1, forest.values)
  claim every at in batch..batch + depth {
    (stack[at] >= forest.values[index]) == (at - batch >= forest.level(index))
  }

  prove every at in batch..batch + depth {
    (stack[at] >= forest.values[index]) == (at - batch >= forest.level(index))
  } by {
    joins_the_chain(forest, index, at - batch)
  }
}

// The values from level `low` up to `high` open just before this index, and get their slots.
proof fn labels_opens<T: Exact>(
  before: [T],
  after: [T],
  stack: [T],
  forest: Forest,
  labels: [T],
  index: Int,
  low: Int,
  high: Int,
) {
  require 0 <= index <= forest.size(), 0 <= low <= high, forest.level(index - 1) <= low
  require is_stacked(stack, high, forest, index, labels)
  require has_labels_from(before, index + high, forest, labels), after.size == before.size
  require every slot in index + high..after.size { identical(after[slot], before[slot]) }
  require every level in low..high { identical(after[index + level], stack[level]) }
  claim has_labels_from(after, index + low, forest, labels)

  prove every other in 0..forest.size() {
    if index + low <= forest.slot(other) < index + high {
      identical(after[forest.slot(other)], labels[other])
    }
  } by {
    level = forest.slot(other) - index
    opener = forest.ancestor(index, level)
    if forest.start(opener) < index { descendants_are_deeper(forest, opener, index - 1) }
    slots_in_order(forest, opener, other)
  }
}

spec fn is_low(forest: Forest, word: Int, low: Int) -> Bool {
  opaque

  forest.stays_above(word * 64, word * 64 + 64, low)
    and not forest.stays_above(word * 64, word * 64 + 64, low + 1)
}

spec fn is_padded(lows: [Depth]) -> Bool {
  lows.size >= fan_out
    and every at in lows.size - fan_out..lows.size { lows[at] == Depth.max_value() }
}

spec fn has_lows(lows: [Depth], dips: [u8], forest: Forest) -> Bool {
  dips.size == forest.size() / 32 + 2
    and lows.size == dips.size + fan_out
    and is_padded(lows)
    and (every at in 0..dips.size { is_low(forest, at, lows[at]) })
    and every at in 0..dips.size { lows[at] + dips[at] == forest.depth(at * 64) }
}

// One level of the tree has the smallest of each group in the level below it.
spec fn is_above(above: [Depth], lows: [Depth]) -> Bool {
  opaque

  lows.size >= fan_out
    and above.size == (lows.size - 1) / fan_out + fan_out
    and (every at in 0..lows.size - fan_out { above[at / fan_out] <= lows[at] })
    and every group, low in above {
      low == Depth.max_value()
        or any at in 0..lows.size - fan_out { at / fan_out == group and lows[at] == low }
    }
}

// A word with the brackets after a cut walks as the depth does.
proof fn walks_forward(forest: Forest, walk: u64, bit: Int, steps: Int) {
  require 0 <= bit, 0 <= steps <= 64
  require every step in 0..steps { has_bit(walk, step) == forest.is_close(bit + step) }
  claim height_after(walk, steps) == forest.depth(bit + steps) - forest.depth(bit)

  word.one_more_step(walk, max(steps - 1, 0))
  if steps > 0 { walks_forward(forest, walk, bit, steps - 1) }
}

proof fn word_has_brackets(bytes: [u8], forest: Forest, byte: Int) {
  require has_brackets(bytes, forest), 0 <= byte, byte + 8 <= bytes.size
  claim every step in 0..64 {
    has_bit(bytes.load_le64(byte), step) == forest.is_close(byte * 8 + step)
  }
}

proof fn word_walks(bytes: [u8], forest: Forest, at: Int, steps: Int) {
  require has_brackets(bytes, forest), 0 <= at < bytes.size / 8, 0 <= steps <= 64
  claim height_after(bytes.load_le64(at * 8), steps)
    == forest.depth(at * 64 + steps) - forest.depth(at * 64)

  walks_forward(forest, bytes.load_le64(at * 8), at * 64, steps)
}

proof fn word_low(bytes: [u8], forest: Forest, at: Int, dip: Int) {
  require has_brackets(bytes, forest), 0 <= at < bytes.size / 8

  spec loaded = bytes.load_le64(at * 8)

  require every steps in 0..65 { height_after(loaded, steps) >= -dip }
  require any steps in 0..65 { height_after(loaded, steps) == -dip }

  claim is_low(forest, at, forest.depth(at * 64) - dip)
  claim height_after(loaded, 64) == forest.depth(at * 64 + 64) - forest.depth(at * 64)

  prove every steps in 0..65 {
    height_after(loaded, steps) == forest.depth(at * 64 + steps) - forest.depth(at * 64)
  } by {
    word_walks(bytes, forest, at, steps)
  }
}
