// Finds where the minimum of any range of a sequence is, in constant time, without its values.
//
// Pass the values over a stack: each one pops those that are larger, and is then pushed. Write a 0
// for each pop and a 1 for each push, which makes at most two bits for each value. The first
// minimum of a range is the last of its values to be pushed at the range's smallest depth, since it
// pops all that came before it in the range, and nothing after it there pops it. So a query looks
// for the low (see word.stet) of a stretch of those bits.
//
// A directory keeps the low of each word and of each block of eight words, and a sparse table gives
// the lowest of any run of blocks. Ranges are given as Cuts, which know their place in the bits, so
// there's no need for rank or select.
import ./packed { Packed }
import ./word { Low, low_of, rise_of }

const block_words = 8
const block_bits = block_words * 64

// A place between two values: after `index` of them, and after `bit` bits of their shape.
pub data Cut { index: Int, bit: Int }

// Given the cut that `minimum` returned, this is the one on the other side of that value.
pub fn Cut.next(self) -> Cut { Cut { index: @index + 1, bit: @bit + 1 } }

// The size of the stack here: the pushes less the pops.
fn Cut.depth(self) -> Int { 2 * @index - @bit }

// Stands for a stretch with no push in it, and is higher than any real low.
const no_low = Low { depth: 1 << 50, bit: 0 }
const no_word_low: u16 = 0xffff

pub type Shape {
  words: List<u64>,

  // For each word, how far its low is above its block's * 64 + its bit in the word.
  word_lows: List<u16>,

  // For each block, its low's depth * block_bits + its bit in the block.
  block_lows: List<Int>,

  // Row r has, for each run of 2^(r + 1) blocks, how far into the run the lowest one is.
  runs: List<Packed>,
}

pub type Builder { words: List<u64>, stack: List<Int>, pub readonly end: Cut }

pub fn Builder.new() -> Builder {
  Builder { words: [], stack: [], end: Cut { index: 0, bit: 0 } }
}

// Adds a value. To use a place as the end of a range later, save `end` when you reach it.
pub fn Builder.push(edit self, value: Int) {
  var bit = @end.bit
  while @stack.last() is some(top) and top > value {
    _ = @stack.pop()
    bit += 1
  }

  @stack.push(value)
  while @words.size <= bit >> 6 { @words.push(0) }
  @words[bit >> 6] |= u64(1) << (bit & 63)
  @end = Cut { index: @end.index + 1, bit: bit + 1 }
}

pub fn Builder.finish(take self) -> Shape {
  var shape = Shape { words: take @words, word_lows: [], block_lows: [], runs: [] }
  shape.words.grow_to(shape.words.size.round_up(block_words), 0)
  shape.add_lows()
  shape.add_runs()
  shape
}

fn Shape.add_lows(edit self) {
  var depth = 0
  for first in 0..@words.size by block_words {
    var lows = [no_low; block_words], lowest = no_low
    for i in 0..block_words {
      lows[i] = low_in(@words[first + i], depth, i * 64)
      lowest = lower(lowest, lows[i])
      depth += rise_of(@words[first + i])
    }

    @block_lows.push(lowest.depth * block_bits + lowest.bit)
    for low in lows {
      above = low.depth - lowest.depth
      @word_lows.push(if low == no_low { no_word_low } else { u16(above * 64 + low.bit % 64) })
    }
  }
}

// Each row is worked out from the one before it, which `lowest_block` reads.
fn Shape.add_runs(edit self) {
  var half = 1
  while 2 * half <= @block_lows.size {
    var row = Packed.new()
    for first in 0..=@block_lows.size - 2 * half {
      left = @lowest_block(first, @runs.size)
      right = @lowest_block(first + half, @runs.size)
      is_right = @block_low(right).depth <= @block_low(left).depth
      row.push((if is_right { right } else { left }) - first)
    }

    @runs.push(row)
    half *= 2
  }
}

// Returns the cut just before the first minimum of the values between two cuts.
pub fn Shape.minimum(self, from: Cut, to: Cut) -> Cut {
  require from.index < to.index

  first = from.bit >> 6
  last = (to.bit - 1) >> 6
  head = @words[first] >> (from.bit & 63)
  low = if first == last {
    low_in(first_bits(head, to.bit - from.bit), from.depth(), from.bit)
  } else {
    tail_size = to.bit - last * 64
    tail = first_bits(@words[last], tail_size)
    tail_depth = to.depth() - (2 * tail.count_ones() - tail_size)
    before_tail = lower(low_in(head, from.depth(), from.bit), @low_of_words(first + 1, last))
    lower(before_tail, low_in(tail, tail_depth, last * 64))
  }

  Cut { index: (low.bit + low.depth) >> 1, bit: low.bit }
}

// The memory that the shape and its directory take.
pub fn Shape.bits(self) -> Int {
  (@words.size + @block_lows.size) * 64 + @word_lows.size * 16 + @runs.sum(row => row.bits())
}

fn Shape.low_of_words(self, from: Int, to: Int) -> Low {
  if from == to { return no_low }
  first = from / block_words
  last = (to - 1) / block_words
  if first == last { return @low_within_block(from, to) }

  head = @low_within_block(from, (first + 1) * block_words)
  lower(lower(head, @low_of_blocks(first + 1, last)), @low_within_block(last * block_words, to))
}

// The low of one or more words of a single block.
fn Shape.low_within_block(self, from: Int, to: Int) -> Low {
  var lowest = from, lowest_above = no_word_low >> 6
  for at in from..to {
    above = @word_lows[at] >> 6
    lowest = if above <= lowest_above { at } else { lowest }
    lowest_above = min(above, lowest_above)
  }

  code = @word_lows[lowest]
  if code == no_word_low { return no_low }
  depth = @block_low(from / block_words).depth + Int(lowest_above)
  Low { depth, bit: lowest * 64 + Int(code & 63) }
}

// Any run of blocks is covered by two whose length is a power of two.
fn Shape.low_of_blocks(self, from: Int, to: Int) -> Low {
  if from == to { return no_low }
  power = u64(to - from).bit_width() - 1
  left = @lowest_block(from, power)
  right = @lowest_block(to - (1 << power), power)
  lower(@block_low(left), @block_low(right))
}

// The last of the lowest of the 2^power blocks that start at `first`.
fn Shape.lowest_block(self, first: Int, power: Int) -> Int {
  if power == 0 { first } else { first + @runs[power - 1].get(first) }
}

fn Shape.block_low(self, block: Int) -> Low {
  code = @block_lows[block]
  Low { depth: code / block_bits, bit: block * block_bits + code % block_bits }
}

// The low of up to 64 steps that start at the given depth and bit.
inline fn low_in(steps: u64, depth: Int, bit: Int) -> Low {
  if steps == 0 { return no_low }
  low = low_of(steps)
  Low { depth: depth + low.depth, bit: bit + low.bit }
}

fn lower(earlier: Low, later: Low) -> Low {
  if later.depth <= earlier.depth { later } else { earlier }
}

fn first_bits(steps: u64, count: Int) -> u64 {
  require 1 <= count <= 64

  steps & (u64.max_value() >> (64 - count))
}
