// Leads to the minimum of any range of a sequence, and then to those on its left and its right,
// without keeping the values.
//
// The sequence's shape is a forest in which a value's parent is the next smaller one. It's written
// as brackets, which take two bits for each value: a 0 opens it and a 1 closes it. So
// - values close in the order of the sequence,
// - they open in the order in which a search by minimums meets them: the first minimum, then all
//   that's on its left, and then all that's on its right, and
// - a value is no larger than any that opens between it and its parent's close.
//
// A search thus reads the brackets forward. The next minimum is simply the next to open, and work
// is only needed to skip what isn't wanted. A value's *slot* is how many open before it.
//
// Long skips use a tree with the smallest depth in each word, each 16 words, each 256 and so on.
import masks { bitmask_x16 }
import ./bits { bit_at, reverses_bits, shifts_bits }
import ./forest {
  Forest, at_close, at_end, at_open, closed_rises, closes_in_order, joins_the_chain,
  levels_fall_slowly, one_more_bit, at_bit_before, stays_open, slots_in_order,
  descendants_are_deeper,
}
import ./word { backward, dip_of, fall, height_after, rise_of, step_down }

part proofs/range_min, proofs/skips, proofs/outline

const fan_out = 16

// How many brackets are open. It's at most the length of the longest falling subsequence.
type Depth = u32

// A place between two brackets: after `bit` of them, of which `index` were closes.
pub data Cut { index: Int, bit: Int }

// The cut is between two of a forest's brackets, or at one end of them.
pub spec fn Cut.is_in(self, forest: Forest) -> Bool {
  0 <= @bit <= 2 * forest.size() and @index == forest.closed(@bit)
}

// The slot of the next value to open.
pub inline fn Cut.slot(self) -> Int { @bit - @index }

inline fn Cut.depth(self) -> Int { @bit - 2 * @index }
inline fn cut_at(bit: Int, depth: Int) -> Cut { Cut { index: (bit - depth) >> 1, bit } }

pub type Shape {
  // The brackets, in whole words. There's always a word after the one with the last cut, so that
  // one can be read from any byte.
  bytes: List<u8>,

  // The smallest depth at any cut in each word, including both of its ends. Each level of the tree
  // is followed by `fan_out` of the largest Depth, so that a vector can start at any item.
  lows: List<Depth>,
  upper_lows: List<List<Depth>>,

  // How far the depth at each word's start is above its low.
  dips: List<u8>,

  deepest: Int,
  pub readonly size: Size,
  pub readonly forest: ProofOnly<Forest>,
}
  claim @size == @forest.size() and has_brackets(@bytes, @forest)
  claim has_lows(@lows, @dips, @forest)
  claim every height, level in @upper_lows {
    is_above(level, if height == 0 { @lows } else { @upper_lows[height - 1] })
  }

// Each value's label is in its slot, from one slot on.
pub spec fn has_labels_from<T: Exact>(
  by_slot: [T],
  slot: Int,
  forest: Forest,
  labels: [T],
) -> Bool {
  labels.size == forest.size()
    and by_slot.size == forest.size()
    and every index in 0..forest.size() {
      forest.slot(index) < slot or identical(by_slot[forest.slot(index)], labels[index])
    }
}

// How many waiting values a new one is compared with at once.
const batch = 4

// Makes a sequence's shape. Each value has a label, and those are returned in order of slot.
pub simd fn Shape.new<T: Plain>(values: [Int], labels: [T]) -> (Shape, List<T>) {
  require labels.size == values.size
  spec forest = Forest { values }

  claim result.0.forest == forest
  claim result.1.size == values.size and has_labels_from(result.1, 0, forest, labels)

  size = values.size
  var bytes = List<u8>.filled((size / 32 + 2) * 8, 0)
  prove has_closes_from(bytes, forest, size) by { starts_blank(bytes, forest) }
  blank = labels.first() else return (with_lows(bytes, 0, 0, proof_only(forest)), [])

  // The brackets are written from the last. The `depth` values that have their close but not yet
  // their open are on a stack, with the largest on top. A batch of spare items is below the stack,
  // and below the slots.
  var stack = List.filled(batch, Int.min_value()), stack_labels = List.filled(batch, blank)
  var by_slot = List.filled(size + batch, blank)
  var depth = 0, deepest = 0, slot = size
  for index in reverse 0..size {
    invariant depth == forest.level(index) + 1 and slot == index + depth and depth <= deepest
    invariant stack.size == batch + deepest and stack_labels.size == stack.size
    invariant every at in 0..batch { stack[at] == Int.min_value() }
    invariant is_stacked(stack[batch..], depth, forest, index, values)
    invariant is_stacked(stack_labels[batch..], depth, forest, index, labels)
    invariant by_slot.size == size + batch
      and has_labels_from(by_slot[batch..], slot, forest, labels)

    // The closing bracket of each value that's been done is written.
    invariant has_closes_from(bytes, forest, index)

    value = values[index]
    proof levels_fall_slowly(forest, index, index + 1)

    // How many values open here comes in no pattern. So a whole batch is compared and copied, and
    // the excess is written over later.
    loop {
      // As a loop this would be a vector, whose load has to wait for the last value's store.
      top = stack[depth..depth + batch]
      larger =
        Int(top[0] >= value) + Int(top[1] >= value) + Int(top[2] >= value) + Int(top[3] >= value)
      spec before = by_slot[batch..]
      by_slot[slot..slot + batch].copy_from(stack_labels[depth..depth + batch])
      opens = min(larger, depth)
      proof counts_opens(stack, depth, forest, index)
      proof labels_opens(
        before,
        by_slot[batch..],
        stack_labels[batch..],
        forest,
        labels,
        index + 1,
        depth - opens,
        depth,
      )
      depth -= opens
      slot -= opens
      if opens < batch { break }
    }

    spec (old_stack, old_labels, old_bytes) = (stack[batch..], stack_labels[batch..], bytes)
    if depth == deepest {
      deepest += 1
      stack.push(value)
      stack_labels.push(blank)
    }

    stack[depth + batch] = value
    stack_labels[depth + batch] = labels[index]
    depth += 1
    bytes[(slot + index) >> 3] |= u8(1) << ((slot + index) & 7)
    proof {
      stacks_value(old_stack, stack[batch..], forest, index, values)
      writes_close(old_bytes, bytes, forest, index)
    }
  }

  spec before = by_slot[batch..]
  by_slot[batch..batch + depth].copy_from(stack_labels[batch..batch + depth])
  proof labels_opens(before, by_slot[batch..], stack_labels[batch..], forest, labels, 0, 0, depth)
  by_slot.remove_range(0, batch)
  (with_lows(bytes, size, deepest, proof_only(forest)), by_slot)
}

simd fn with_lows(
  take bytes: List<u8>,
  size: Size,
  deepest: Int,
  forest: ProofOnly<Forest>,
) -> Shape {
  proved require size == forest.size() and has_closes_from(bytes, forest, 0)
  claim result.forest == forest

  words = bytes.size / 8
  var lows = List<Depth>.filled(words + fan_out, Depth.max_value())
  var dips = List<u8>.filled(words, 0), depth = 0
  for at in 0..words {
    invariant depth == forest.depth(at * 64) and lows.size == words + fan_out and dips.size == words

    // Each word so far has its lowest depth, and how far its start is above that.
    invariant every done in 0..at { is_low(forest, done, lows[done]) }
    invariant every done in 0..at { lows[done] + dips[done] == forest.depth(done * 64) }

    word = bytes.load_le64(at * 8)
    dip = dip_of(word)
    lows[at] = Depth(depth - dip)
    dips[at] = u8(dip)
    proof word_low(bytes, forest, at, dip)
    depth += rise_of(word)
  }

  var upper_lows = List<List<Depth>>(), level = level_above(lows)
  while level.size > fan_out + 1 {
    above = level_above(level)
    upper_lows.push(replace(edit level, above))
  }

  Shape { bytes, lows, upper_lows, dips, deepest, size, forest }
}

fn level_above(lows: [Depth]) -> List<Depth> {
  proved require is_padded(lows)
  claim is_above(result, lows) and is_padded(result)

  var above =
    List<Depth>.filled((lows.size - fan_out).ceil_div(fan_out) + fan_out, Depth.max_value())
  for at in 0..lows.size - fan_out { above[at / fan_out] = min(above[at / fan_out], lows[at]) }

  above
}

inline fn Shape.word(self, at: Int) -> u64 { @bytes.load_le64(at * 8) }

// Has a bit for each of the brackets after a cut, which is set if it opens. Any such read gets at
// least 57 brackets, and reaches the edge of the cut's word.
pub inline fn Shape.opens_from(self, bit: Int) -> u64 {
  claim every step in 0..64 {
    has_bit(result, step) == (step < 64 - (bit & 7) and not @forest.is_close(bit + step))
  }

  loaded = @bytes.load_le64(bit >> 3)
  proof word_has_brackets(@bytes, @forest, bit >> 3)
  proof shifts_bits(loaded, bit & 7)
  (~loaded) >> (bit & 7)
}

// The same for closes.
inline fn Shape.closes_from(self, bit: Int) -> u64 {
  claim every step in 0..64 {
    has_bit(result, step) == (step < 64 - (bit & 7) and @forest.is_close(bit + step))
  }

  loaded = @bytes.load_le64(bit >> 3)
  proof word_has_brackets(@bytes, @forest, bit >> 3)
  loaded >> (bit & 7)
}

// Has a bit for each of the brackets before a cut, nearest first, which is set if it opens.
inline fn Shape.opens_before(self, bit: Int) -> u64 {
  require bit > 0
  claim every step in 0..64 {
    has_bit(result, step) == (step < read_before(bit) and not @forest.is_close(bit - 1 - step))
  }

  first = max(((bit + 7) >> 3) - 8, 0)
  loaded = @bytes.load_le64(first)
  proof word_has_brackets(@bytes, @forest, first)
  proof reverses_bits(loaded, first * 8 + 64 - bit)
  ((~loaded) <<% (first * 8 + 64 - bit)).reverse_bits()
}

// The cut just after the close of the value before this one.
inline fn Shape.cut_before(self, index: Int) -> Cut {
  require 0 <= index <= @size
  claim result.is_in(@forest) and result.index == index and result.bit == @forest.bit_before(index)

  if index == 0 { return Cut { index, bit: 0 } }

  // A close's bit is twice its index plus the depth, so only a few words can hold it.
  first = (2 * index - 1) >> 6
  last = min(2 * index + @deepest, 2 * @size) >> 6
  at = first + (last - first).partition_point(i => @word_start(first + i + 1).index < index)
  close = step_down(@word(at), index - 1 - @word_start(at).index)
  proof finds_close(self, at, close, index - 1)
  Cut { index, bit: at * 64 + close + 1 }
}

// The cut before the close of the innermost bracket that's open at this one, or else the last cut.
// If a value opens here, that skips it with all that it's the minimum of.
pub inline fn Shape.skip(self, cut: Cut) -> Cut {
  proved require cut.is_in(@forest)
  claim result.is_in(@forest) and @forest.skips_to(cut.bit, result.bit)

  closes = @closes_from(cut.bit)
  near = fall(closes, 1)
  proof skips_near(@forest, closes, cut.bit)
  if near < 63 {
    return Cut { index: cut.index + (near >> 1), bit: cut.bit + near }
  }

  depth = cut.depth()
  proof skips_all(@forest, cut.bit)
  if depth == 0 { return Cut { index: @size, bit: 2 * @size } }
  at = @next_word_below((cut.bit >> 6) + 1, Depth(depth))
  proof skips_far(self, cut.bit, at)
  cut_at(at * 64 + fall(@word(at), @start_depth(at) - depth + 1), depth)
}

// The cut before the innermost bracket that's open at this one.
inline fn Shape.enclosing(self, cut: Cut) -> Cut {
  require cut.depth() > 0
  proved require cut.is_in(@forest)
  claim result.is_in(@forest) and @forest.encloses(result.bit, cut.bit)

  depth = cut.depth()
  opens = @opens_before(cut.bit)
  near = fall(opens, 1)
  proof encloses_near(@forest, opens, cut.bit)
  if near < 63 { return cut_at(cut.bit - near - 1, depth - 1) }

  at = @last_word_below((cut.bit >> 6) - 1, Depth(depth))
  proof encloses_far(self, cut.bit, at)
  cut_at(at * 64 + 63 - fall(backward(@word(at)), @start_depth(at + 1) - depth + 1), depth - 1)
}

// The brackets between two cuts.
pub data Piece { from: Cut, to: Cut }

// Where a range's brackets are. The pieces are in order, and hold all of them except the opens of
// the values in `outer`. Those are indexes, in order. Each of those values is smaller than the one
// before the range, and than all before it in the range.
pub data Outline { outer: List<Int>, pieces: List<Piece> }

// Each piece is in a range's brackets, and from its start on the depth stays at least that at its
// end. Only opens of values after the range are between two pieces.
pub spec fn are_pieces(pieces: [Piece], forest: Forest, from_bit: Int, to_bit: Int) -> Bool {
  pieces.size > 0
    and pieces[0].from.bit == from_bit
    and pieces[pieces.size - 1].to.bit == to_bit
    and (every piece in pieces {
      from_bit <= piece.from.bit and piece.is_floored(forest, to_bit)
    })
    and every at in 1..pieces.size { pieces[at].follows(pieces[at - 1].to) }
}

pub spec fn Piece.is_floored(self, forest: Forest, end: Int) -> Bool {
  @from.is_in(forest)
    and @to.is_in(forest)
    and @from.bit <= @to.bit <= end
    and forest.stays_above(@from.bit, end, forest.depth(@to.bit))
}

pub spec fn Piece.follows(self, cut: Cut) -> Bool {
  cut.index == @from.index
    and @from.index < @to.index
    and cut.bit < @from.bit
    and @from.bit - 2 * @from.index == @to.bit - 2 * @to.index
}

pub spec fn are_rising(indexes: [Int]) -> Bool {
  every at in 1..indexes.size { indexes[at - 1] < indexes[at] }
}

// How many times a call has skipped forward or back, to the end of a bracket.
pub spec fn moves() -> Int { Shape.skip.calls.size + Shape.enclosing.calls.size }

// Outlines the values from one index up to another.
pub simd fn Shape.outline(self, from_index: Int, to_index: Int) -> Outline {
  require 0 <= from_index <= to_index <= @size
  spec start = @forest.bit_before(from_index)
  spec end = @forest.bit_before(to_index)

  claim are_pieces(result.pieces, @forest, start, end) and are_rising(result.outer)
  claim if succeeds { moves() <= result.pieces.size + result.outer.size }

  // However many brackets are between the pieces, it doesn't read its way through them.
  claim if succeeds { Shape.opens_before.calls.size <= result.pieces.size }
  claim every index in result.outer {
    from_index <= index < to_index and @forest.open(index) < start
  }

  claim every index in from_index..to_index {
    @forest.open(index) >= start or result.outer.has(index)
  }

  from = @cut_before(from_index)
  var to = @cut_before(to_index), pieces = List<Piece>()

  proof if to_index > 0 { at_close(@forest, to_index - 1) }
  proof if from_index < to_index { closes_in_order(@forest, to_index - 1, start) }

  // A bracket that's still open at the end is that of a value after the range, so it's cut out.
  while to.depth() > 0 and to.bit > from.bit {
    invariant moves() == pieces.size and Shape.opens_before.calls.size == pieces.size
    invariant to.bit == start or @forest.is_close(to.bit - 1)
    invariant @forest.stays_above(to.bit, end, @forest.depth(to.bit))
    invariant every piece in pieces { start <= piece.from.bit and piece.is_floored(@forest, end) }
    invariant every at in 1..pieces.size { pieces[at - 1].follows(pieces[at].to) }
    invariant if pieces.is_empty() {
      to.bit == end
    } else {
      pieces[0].to.bit == end and pieces[pieces.size - 1].follows(to)
    }

    open = @enclosing(to)
    if open.bit < from.bit { break }
    proof one_more_bit(@forest, open.bit)
    pieces.push(Piece { from: Cut { ..open, bit: open.bit + 1 }, to })

    // Any number of them may open together, so the close before them is looked up by its index.
    to = @cut_before(open.index)
    proof over_opens(@forest, from_index, open.bit)
  }

  proof if to.depth() <= 0 { never_below_zero(@forest, start, end) }
  pieces.push(Piece { from, to })
  pieces.reverse()

  Outline { outer: @closes_down_to(from, to, proof_only(to_index)), pieces }
}

// The values that are open at one cut and closed by a later one, which is as low as any up to the
// end of a range.
inline fn Shape.closes_down_to(self, from: Cut, to: Cut, end: ProofOnly<Int>) -> List<Int> {
  proved require 0 <= end <= @size
    and Piece { from, to }.is_floored(@forest, @forest.bit_before(end))
  claim every index in result { from.index <= index < end and @forest.open(index) < from.bit }
  claim every index in from.index..end { @forest.open(index) >= from.bit or result.has(index) }
  claim are_rising(result)
  claim if succeeds { moves() == result.size }

  var indexes = List<Int>(), inner = from
  count = from.depth() - to.depth()
  indexes.reserve_exact(count)
  for closed in 0..count {
    invariant indexes.size == closed and moves() == closed
    invariant are_rising(indexes) and (closed == 0 or indexes[closed - 1] < inner.index)
    invariant @forest.depth(inner.bit) == @forest.depth(from.bit) - closed

    invariant every index in from.index..inner.index {
      @forest.open(index) >= from.bit or indexes.has(index)
    }

    close = @skip(inner)
    proof closes_one(@forest, from.bit, inner.bit, close.bit, to.bit, end)
    inner = Cut { index: close.index + 1, bit: close.bit + 1 }
    indexes.push(close.index)
  }

  proof closes_no_more(@forest, from.bit, inner.bit, end)
  indexes
}

// Starts to load what's kept about the values from one index up to another.
pub inline fn Shape.prefetch(self, from: Size, to: Size) {
  (first, last) = (from / 32, to / 32 + 1)
  for at in first..last + 8 by 8 { @bytes.prefetch(at * 8) }
  for at in first..last + 16 by 16 { @lows.prefetch(at) }
  for at in first..last + 64 by 64 { @dips.prefetch(at) }
}

// Starts to load what's kept about the brackets near one.
pub inline fn Shape.prefetch_at(self, bit: Int) {
  @bytes.prefetch(bit >> 3)
  @lows.prefetch(bit >> 6)
}

// The memory that the shape and its tree take.
pub fn Shape.bits(self) -> Int {
  (@bytes.size + @dips.size) * 8 + (@lows.size + @upper_lows.sum(level => level.size)) * 32
}

inline fn Shape.start_depth(self, at: Int) -> Int { Int(@lows[at]) + Int(@dips[at]) }
inline fn Shape.word_start(self, at: Int) -> Cut { cut_at(at * 64, @start_depth(at)) }

inline fn Shape.level(self, height: Int) -> [Depth] {
  if height == 0 { @lows } else { @upper_lows[height - 1] }
}

// The first word from this one on that goes below a depth. There has to be one.
inline fn Shape.next_word_below(self, first: Int, depth: Depth) -> Int {
  claim 0 <= first <= result < @dips.size and @lows[result] < depth
  claim every word in first..result { @lows[word] >= depth }

  var at = first, height = 0, found = below(@lows, at, depth)
  while found == 0 {
    invariant is_scanned(@lows_at(height), at, depth, found)

    proof passes_forward(self, first, height, at, at + fan_out, depth)
    at = at / fan_out + 1
    height += 1
    found = below(@level(height), at, depth)
  }

  proof passes_forward(self, first, height, at, at + found.trailing_zeros(), depth)
  at += found.trailing_zeros()
  for lower in reverse 0..height {
    invariant @is_passed_before(first, lower, at, depth)

    lane = below(@level(lower), at * fan_out, depth).trailing_zeros()
    proof has_child_below(self, lower, at, depth)
    proof groups_nest(self, lower)
    proof passes_forward(self, first, lower, at * fan_out, at * fan_out + lane, depth)
    at = at * fan_out + lane
  }

  proof ends_at_words(self, first, at, depth)
  at
}

// The last word up to this one that goes below a depth. There has to be one.
inline fn Shape.last_word_below(self, last: Int, depth: Depth) -> Int {
  claim 0 <= result <= last and result < @dips.size and @lows[result] < depth
  claim every word in result + 1..min(last + 1, @dips.size) { @lows[word] >= depth }

  var at = last, height = 0
  loop {
    first = at & -fan_out
    lanes = below(@level(height), first, depth)
    found = lanes <<% (15 - (at & 15))
    proof last_lane(@lows_at(height), first, at & 15, depth, lanes)
    proof passes_backward(self, last, height, at, max(at - found.leading_zeros(), first - 1), depth)
    if found != 0 {
      at -= found.leading_zeros()
      break
    }

    proof groups_nest(self, height)
    at = at / fan_out - 1
    height += 1
  }

  for lower in reverse 0..height {
    invariant @is_passed_after(last, lower, at, depth)

    lanes = below(@level(lower), at * fan_out, depth)
    child = at * fan_out + 15 - lanes.leading_zeros()
    proof has_child_below(self, lower, at, depth)
    proof last_lane(@lows_at(lower), at * fan_out, 15, depth, lanes)
    proof groups_nest(self, lower)
    proof passes_backward(self, last, lower, at * fan_out + 15, child, depth)
    at = child
  }

  proof ends_at_words(self, last, at, depth)
  at
}

// Has a bit for each of 16 lows, which is set if it's below a depth.
inline fn below(lows: [Depth], first: Int, depth: Depth) -> u16 {
  claim is_scanned(lows, first, depth, result)

  row = lows[first..first + fan_out]
  bitmask_x16(lane => row[lane] < depth)
}
