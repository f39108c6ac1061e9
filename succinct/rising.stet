// A list of numbers that never go down. Each is stored as its distance from the first in its block,
// which takes only a few bits where they rise slowly.
import ./packed { Number, Packed, fetch }

const block_size = 64

// There's about one sign for this many blocks.
const blocks_per_sign = 4

pub type Rising {
  firsts: List<Number>,
  distances: Packed,

  // Sign i is how many blocks start below lowest + (i << sign_shift). A search of all the blocks
  // would wait for memory at most of its steps, and this leaves it only a few.
  signs: Packed,
  lowest: Number,
  sign_shift: Int where 0 <= it <= 63,
}
  claim @firsts.size == (@distances.size + 63) / block_size
  claim every block in 0..@firsts.size { @distances.numbers[block * block_size] == 0 }
  claim @lowest == (@firsts.first() else 0) and @signs.size >= 2
  claim every sign, below in @signs.numbers { is_sign(below, sign, @firsts, @lowest, @sign_shift) }
  claim @signs.numbers[@signs.size - 1] == @firsts.size
    or any first in @firsts { first < @lowest or first > @firsts[@firsts.size - 1] }

pub spec fn Rising.size(self) -> Int { @distances.size }

pub spec fn Rising.number(self, at: Int) -> Int {
  opaque

  if 0 <= at < @size() { @firsts[at / block_size] + @distances.numbers[at] } else { 0 }
}

// Nothing checks that the numbers rise, so a search is only claimed to be right if they do.
pub spec fn Rising.never_falls(self) -> Bool {
  every later in 0..@size() {
    every earlier in 0..later { @number(earlier) <= @number(later) }
  }
}

proof fn block_starts(rising: Rising, block: Int) {
  require 0 <= block < rising.firsts.size
  claim rising.number(block * block_size) == rising.firsts[block]
}

proof fn firsts_rise(rising: Rising) {
  require rising.never_falls()

  spec firsts = rising.firsts

  claim every first in firsts { firsts[0] <= first <= firsts[firsts.size - 1] }
}

// The first few blocks start below a sign, and the next one doesn't.
spec fn is_sign(below: Int, sign: Int, firsts: [Number], lowest: Number, shift: Int) -> Bool {
  0 <= below <= firsts.size
    and 0 <= shift <= 63
    and (below == 0 or (firsts[below - 1] - lowest) >> shift < sign)
    and (below == firsts.size or (firsts[below] - lowest) >> shift >= sign)
}

// Keeps `number_at(0)` and those after it.
pub inline fn Rising.new(size: Size, number_at: fn(Int) -> Number) -> Rising {
  claim result.size() == size
  claim every at in 0..size {
    fetch(number_at, at) returns _ and result.number(at) == fetch(number_at, at)
  }

  firsts = List.filled_by(size.ceil_div(block_size), block => number_at(block * block_size))
  var largest = 0
  for block, first in firsts {
    largest = max(largest, number_at(min((block + 1) * block_size, size) - 1) - first)
  }

  distances = Packed.new(size, largest, at => number_at(at) - firsts[at / block_size])

  lowest = firsts.first() else 0
  span = Number((firsts.last() else 0) - lowest)
  sign_shift = u64(span / (firsts.size / blocks_per_sign + 1)).bit_width()
  signs = signs_of(firsts, lowest, sign_shift, (span >> sign_shift) + 2)

  Rising { firsts, distances, signs, lowest, sign_shift }
}

fn signs_of(firsts: [Number], lowest: Number, shift: Int, count: Size) -> Packed {
  require 0 <= shift <= 63
  claim result.size == count
  claim every sign, below in result.numbers { is_sign(below, sign, firsts, lowest, shift) }

  var signs = List<Number>(), below = 0
  signs.reserve_exact(count)
  for sign in 0..count {
    invariant 0 <= below <= firsts.size and signs.size == sign
    invariant below == 0 or (firsts[below - 1] - lowest) >> shift < sign
    invariant every done, blocks in signs { is_sign(blocks, done, firsts, lowest, shift) }

    while below < firsts.size and (firsts[below] - lowest) >> shift < sign { below += 1 }
    signs.push(below)
  }

  Packed.of(signs)
}

pub inline fn Rising.get(self, index: Size) -> Number {
  claim index < @size() and result == @number(index)

  @firsts[index / block_size] + @distances.get(index)
}

// A search takes two steps, so that the caller can start to load what it'll need between them. The
// first gives a part of a block, which holds the answer or ends just before it.
pub data Near { from: Size, to: Size, wanted: Int }

// What's before a part of a range is below the wanted number, and what's after it isn't.
pub spec fn Rising.is_narrowed(self, near: Near, from: Int, to: Int) -> Bool {
  0 <= from <= near.from <= near.to <= to <= @size()
    and (every at in from..near.from { @number(at) < near.wanted })
    and (every at in near.to..to { @number(at) >= near.wanted })
    and (near.from == near.to or near.from / block_size == (near.to - 1) / block_size)
}

// Starts a search from `from` up to `to`, for the first number that's at least `wanted`.
pub inline fn Rising.near(self, from: Size, to: Size, wanted: Int) -> Near {
  claim result.wanted == wanted
  claim if @never_falls() and from <= to <= @size() { @is_narrowed(result, from, to) }

  if from >= to or wanted <= @lowest {
    proof if @firsts.size > 0 { block_starts(self, 0) }
    return Near { from, to: from, wanted }
  }

  sign = min((wanted - @lowest) >> @sign_shift, @signs.size - 2)
  low = @signs.get(sign)
  below = low + @firsts[low..@signs.get(sign + 1)].partition_point(first => first < wanted)
  proof if @never_falls() and @firsts.size > 0 {
    firsts_rise(self)
    block_starts(self, below - 1)
    if below < @firsts.size { block_starts(self, below) }
  }

  start = (below - 1) * block_size
  Near { from: start.clamp(from, to), to: (start + block_size).clamp(from, to), wanted }
}

// Ends a search, and returns the number's index, or the search's `to` if there's no such number.
pub inline fn Rising.exactly(self, near: Near) -> Size {
  claim if @never_falls() and @is_narrowed(near, near.from, near.to) {
    near.from <= result <= near.to
      and every at in near.from..near.to { (at < result) == (@number(at) < near.wanted) }
  }

  if near.from >= near.to { return near.from }
  prove if @is_narrowed(near, near.from, near.to) {
    every at in near.from..near.to {
      @number(at) == @firsts[near.from / block_size] + @distances.numbers[at]
    }
  }

  distance = near.wanted - @firsts[near.from / block_size]
  near.from + (near.to - near.from).partition_point(i => @distances.get(near.from + i) < distance)
}

pub inline fn Rising.prefetch(self, index: Size) { @distances.prefetch(index) }

// The memory that the numbers take.
pub fn Rising.bits(self) -> Int { @firsts.size * 64 + @distances.bits() + @signs.bits() }
