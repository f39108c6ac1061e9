// A list of numbers that never go down. Each is stored as its distance from the first in its block,
// which takes only a few bits where they rise slowly.
import ./packed { Number, Packed }

const block_size = 64

// There's about one sign for this many blocks.
const blocks_per_sign = 4

pub type Rising {
  firsts: List<Number>,
  distances: Packed,

  // Sign i is how many blocks start below lowest + (i << sign_shift). A search of all the blocks
  // would wait for memory at most of its steps, and this leaves it only a few.
  signs: Packed,
  lowest: Number,
  sign_shift: Int where 0 <= it <= 63,
}

// Keeps `number_at(0)` and those after it.
pub inline fn Rising.new(size: Size, number_at: fn(Int) -> Number) -> Rising {
  var largest = 0
  firsts = List.filled_by(size.ceil_div(block_size), block => {
    first = number_at(block * block_size)
    largest = max(largest, number_at(min((block + 1) * block_size, size) - 1) - first)
    first
  })

  distances = Packed.new(size, largest, at => number_at(at) - firsts[at / block_size])

  lowest = firsts.first() else 0
  span = (firsts.last() else 0) - lowest
  sign_shift = u64(span / (firsts.size / blocks_per_sign + 1)).bit_width()
  var below = 0
  signs = Packed.new((span >> sign_shift) + 2, firsts.size, sign => {
    while below < firsts.size and (firsts[below] - lowest) >> sign_shift < sign { below += 1 }
    below
  })

  Rising { firsts, distances, signs, lowest, sign_shift }
}

pub inline fn Rising.get(self, index: Size) -> Number {
  @firsts[index / block_size] + @distances.get(index)
}

// A search takes two steps, so that the caller can start to load what it'll need between them. The
// first gives a part of a block, which holds the answer or ends just before it.
pub data Near { from: Size, to: Size, wanted: Int }

// Starts a search from `from` up to `to`, for the first number that's at least `wanted`.
pub inline fn Rising.near(self, from: Size, to: Size, wanted: Int) -> Near {
  if from >= to or wanted <= @lowest { return Near { from, to: from, wanted } }

  sign = min((wanted - @lowest) >> @sign_shift, @signs.size - 2)
  low = @signs.get(sign)
  below = low + @firsts[low..@signs.get(sign + 1)].partition_point(first => first < wanted)
  start = (below - 1) * block_size
  Near { from: start.clamp(from, to), to: (start + block_size).clamp(from, to), wanted }
}

// Ends a search, and returns the number's index, or the search's `to` if there's no such number.
pub inline fn Rising.exactly(self, near: Near) -> Size {
  if near.from >= near.to { return near.from }
  distance = near.wanted - @firsts[near.from / block_size]
  near.from + (near.to - near.from).partition_point(i => @distances.get(near.from + i) < distance)
}

pub inline fn Rising.prefetch(self, index: Size) { @distances.prefetch(index) }

// The memory that the numbers take.
pub fn Rising.bits(self) -> Int { @firsts.size * 64 + @distances.bits() + @signs.bits() }
