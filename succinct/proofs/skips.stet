// Why a skip, forward or back, ends at the right bracket.
part of range_min

// How many brackets `opens_before` reads.
spec fn read_before(bit: Int) -> Int { bit - max(((bit + 7) >> 3) - 8, 0) * 8 }

proof fn walks_backward(forest: Forest, walk: u64, bit: Int, steps: Int) {
  require 0 <= steps <= 64, steps <= bit
  require every step in 0..steps { has_bit(walk, step) != forest.is_close(bit - 1 - step) }
  claim height_after(walk, steps) == forest.depth(bit - steps) - forest.depth(bit)

  word.one_more_step(walk, max(steps - 1, 0))
  if steps > 0 { walks_backward(forest, walk, bit, steps - 1) }
}

// A walk stays above its drop until the step that `fall` returns, which is one down.
proof fn first_fall(walk: u64, drop: Int, steps: Int) {
  require 1 <= drop <= 64, 0 <= steps <= 64

  spec falls = fall(walk, drop) < 64 - (drop & 1)

  claim if steps <= fall(walk, drop) or not falls { height_after(walk, steps) > -drop }
  claim if falls { has_bit(walk, fall(walk, drop)) }

  word.falls_no_sooner(walk, drop)
  word.one_more_step(walk, max(steps - 1, 0))
  if falls { word.one_more_step(walk, fall(walk, drop)) }
}

proof fn finds_close(shape: Shape, at: Int, step: Int, index: Int) {
  require 0 <= at < shape.dips.size, 0 <= step < 64

  spec (forest, loaded) = (shape.forest, shape.bytes.load_le64(at * 8))

  require has_bit(loaded, step), word.downs_in(loaded, step) == index - forest.closed(at * 64)

  claim 0 <= index < forest.size() and forest.close(index) == at * 64 + step
  claim forest.closed(at * 64 + step + 1) == index + 1

  word_has_brackets(shape.bytes, forest, at * 8)
  word_walks(shape.bytes, forest, at, step)
}

proof fn skips_near(forest: Forest, closes: u64, bit: Int) {
  require 0 <= bit
  require every step in 0..64 {
    has_bit(closes, step) == (step < 64 - (bit & 7) and forest.is_close(bit + step))
  }

  spec near = fall(closes, 1)

  claim if near < 63 {
    forest.skips_to(bit, bit + near)
  } else {
    forest.stays_above(bit, ((bit >> 6) + 1) * 64, forest.depth(bit))
  }

  first_fall(closes, 1, 0)
  last = if near < 63 { bit + near } else { bit + 64 - (bit & 7) }
  prove every cut in bit..last + 1 { forest.depth(cut) >= forest.depth(bit) } by {
    first_fall(closes, 1, cut - bit)
    walks_forward(forest, closes, bit, cut - bit)
  }

  if near < 63 { walks_forward(forest, closes, bit, near + 1) }
}

proof fn skips_all(forest: Forest, bit: Int) {
  require 0 <= bit <= 2 * forest.size()
  claim forest.closed(2 * forest.size()) == forest.size()
  claim if forest.depth(bit) == 0 { forest.skips_to(bit, 2 * forest.size()) }

  at_end(forest, 2 * forest.size())
}

proof fn words_stay_above(shape: Shape, first: Int, end: Int, depth: Int) {
  require 0 <= first < end <= shape.dips.size
  require every at in first..end { shape.lows[at] >= depth }
  claim shape.forest.stays_above(first * 64, end * 64, depth)
}

proof fn skips_far(shape: Shape, bit: Int, at: Int) {
  spec (forest, first) = (shape.forest, (bit >> 6) + 1)
  spec depth = forest.depth(bit)

  require 0 <= bit, first <= at < shape.dips.size, forest.stays_above(bit, first * 64, depth)
  require shape.lows[at] < depth, every passed in first..at { shape.lows[passed] >= depth }

  spec (loaded, drop) = (shape.bytes.load_le64(at * 8), forest.depth(at * 64) - depth + 1)

  claim 1 <= drop <= 64 and forest.skips_to(bit, at * 64 + fall(loaded, drop))

  if first < at { words_stay_above(shape, first, at, depth) }
  unfold is_low(forest, at, shape.lows[at])
  prove every cut in at * 64..at * 64 + 65 {
    forest.depth(cut) == forest.depth(at * 64) + height_after(loaded, cut - at * 64)
  } by {
    word_walks(shape.bytes, forest, at, cut - at * 64)
  }

  prove every cut in at * 64..at * 64 + 65 { forest.depth(cut) >= forest.depth(at * 64) - 64 } by {
    closed_rises(forest, at * 64, cut)
  }

  end = at * 64 + fall(loaded, drop)
  prove every cut in at * 64..at * 64 + 65 {
    if cut <= end or fall(loaded, drop) >= 64 - (drop & 1) { forest.depth(cut) >= depth }
  } by {
    first_fall(loaded, drop, cut - at * 64)
  }

  prove forest.depth(end + 1) == depth - 1
}

proof fn encloses_near(forest: Forest, opens: u64, bit: Int) {
  require 0 < bit
  require every step in 0..64 {
    has_bit(opens, step) == (step < read_before(bit) and not forest.is_close(bit - 1 - step))
  }

  spec near = fall(opens, 1)

  claim if near < 63 {
    forest.encloses(bit - near - 1, bit)
  } else {
    forest.stays_above((bit >> 6) * 64, bit, forest.depth(bit))
  }

  first_fall(opens, 1, 0)
  first = if near < 63 { bit - near } else { bit - read_before(bit) }
  prove every cut in first..bit + 1 { forest.depth(cut) >= forest.depth(bit) } by {
    first_fall(opens, 1, bit - cut)
    walks_backward(forest, opens, bit, bit - cut)
  }

  if near < 63 { walks_backward(forest, opens, bit, near + 1) }
}

proof fn encloses_far(shape: Shape, bit: Int, at: Int) {
  spec (forest, after) = (shape.forest, bit >> 6)
  spec depth = forest.depth(bit)

  require 0 <= at < after < shape.dips.size, forest.stays_above(after * 64, bit, depth)
  require shape.lows[at] < depth, every passed in at + 1..after { shape.lows[passed] >= depth }

  spec (walk, end) = (backward(shape.bytes.load_le64(at * 8)), at * 64 + 64)
  spec drop = forest.depth(end) - depth + 1

  claim 1 <= drop <= 64 and forest.encloses(end - 1 - fall(walk, drop), bit)

  if at + 1 < after { words_stay_above(shape, at + 1, after, depth) }
  unfold is_low(forest, at, shape.lows[at])
  word_has_brackets(shape.bytes, forest, at * 8)
  prove every cut in at * 64..end + 1 {
    forest.depth(cut) == forest.depth(end) + height_after(walk, end - cut)
  } by {
    walks_backward(forest, walk, end, end - cut)
  }

  prove every cut in at * 64..end + 1 { forest.depth(cut) >= forest.depth(end) - 64 } by {
    closed_rises(forest, cut, end)
  }

  open = end - 1 - fall(walk, drop)
  prove every cut in at * 64..end + 1 {
    if cut > open or fall(walk, drop) >= 64 - (drop & 1) { forest.depth(cut) >= depth }
  } by {
    first_fall(walk, drop, end - cut)
  }
}

// The rest is about the tree of lows.
spec fn Shape.lows_at(self, height: Int) -> [Depth] {
  if 0 < height <= @upper_lows.size { @upper_lows[height - 1] } else { @lows }
}

// Which of the lows at some height covers a word.
spec fn group_of(at: Int, height: Int) -> Int {
  opaque

  if height <= 0 { at } else { group_of(at, height - 1) / fan_out }
}

proof fn covers_word(shape: Shape, at: Int, height: Int) {
  require 0 <= at < shape.dips.size, 0 <= height <= shape.upper_lows.size
  claim 0 <= group_of(at, height) < shape.lows_at(height).size - fan_out
  claim shape.lows_at(height)[group_of(at, height)] <= shape.lows[at]

  if height > 0 { covers_word(shape, at, height - 1) }
}

proof fn has_child_below(shape: Shape, height: Int, at: Int, depth: Depth) {
  require 0 <= height < shape.upper_lows.size
  require 0 <= at < shape.lows_at(height + 1).size, shape.lows_at(height + 1)[at] < depth
  claim any child in at * fan_out..at * fan_out + fan_out {
    child < shape.lows_at(height).size and shape.lows_at(height)[child] < depth
  }
}

// `lanes` has a bit for each of 16 lows that's below a depth.
spec fn is_scanned(lows: [Depth], first: Int, depth: Depth, lanes: u16) -> Bool {
  0 <= first <= lows.size - fan_out
    and (every at in first..first + fan_out { has_bit(lanes, at - first) == (lows[at] < depth) })
    and (every at in first..first + lanes.trailing_zeros() { lows[at] >= depth })
    and (lanes == 0 or lows[first + lanes.trailing_zeros()] < depth)
}

proof fn last_lane(lows: [Depth], first: Int, top: Int, depth: Depth, lanes: u16) {
  require is_scanned(lows, first, depth, lanes), 0 <= top < 16

  spec found = lanes <<% (15 - top)
  spec last = top - found.leading_zeros()

  claim found == 0 or (0 <= last and lows[first + last] < depth)
  claim every at in max(first + last + 1, first)..first + top + 1 { lows[at] >= depth }

  prove (found == 0) != has_bit(lanes, last) by bits
  prove every lane in 0..16 {
    if last < lane <= top { not has_bit(lanes, lane) }
  } by bits
}

// A search forward from word `first` has passed the lows before `at`, and found no word below.
spec fn Shape.is_passed_before(self, first: Int, height: Int, at: Int, depth: Int) -> Bool {
  every other in 0..@dips.size {
    if group_of(other, height) < at {
      other < first or @lows[other] >= depth
    } else {
      other >= first
    }
  }
}

// The same for a search back from word `last`, and the lows after `at`.
spec fn Shape.is_passed_after(self, last: Int, height: Int, at: Int, depth: Int) -> Bool {
  every other in 0..@dips.size {
    if group_of(other, height) > at { other > last or @lows[other] >= depth } else { other <= last }
  }
}

proof fn ends_at_words(shape: Shape, start: Int, at: Int, depth: Depth) {
  require 0 <= at < shape.lows.size, shape.lows[at] < depth
  claim at < shape.dips.size
  claim every other in 0..shape.dips.size { group_of(other, 0) == other }
  claim if shape.is_passed_before(start, 0, at, depth) { start <= at }
  claim if shape.is_passed_after(start, 0, at, depth) { at <= start }
}

proof fn passes_forward(shape: Shape, first: Int, height: Int, from: Int, to: Int, depth: Int) {
  require 0 <= height <= shape.upper_lows.size, 0 <= from <= to <= shape.lows_at(height).size
  require every at in from..to { shape.lows_at(height)[at] >= depth }
  require shape.is_passed_before(first, height, from, depth)
  claim shape.is_passed_before(first, height, to, depth)

  prove every at in 0..shape.dips.size {
    if from <= group_of(at, height) < to { shape.lows[at] >= depth }
  } by {
    covers_word(shape, at, height)
  }
}

proof fn passes_backward(shape: Shape, last: Int, height: Int, from: Int, to: Int, depth: Int) {
  require 0 <= height <= shape.upper_lows.size, -1 <= to <= from < shape.lows_at(height).size
  require every at in to + 1..from + 1 { shape.lows_at(height)[at] >= depth }
  require shape.is_passed_after(last, height, from, depth)
  claim shape.is_passed_after(last, height, to, depth)

  prove every at in 0..shape.dips.size {
    if to < group_of(at, height) <= from { shape.lows[at] >= depth }
  } by {
    covers_word(shape, at, height)
  }
}

proof fn groups_nest(shape: Shape, height: Int) {
  require 0 <= height <= shape.upper_lows.size
  claim every at in 0..shape.dips.size {
    0 <= group_of(at, height) and group_of(at, height + 1) == group_of(at, height) / fan_out
  }
}
