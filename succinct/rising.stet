// A list of numbers that never go down. Each is stored as its distance from the first in its block,
// which takes only a few bits where they rise slowly.
import ./packed { Number, Packed }

const block_size = 64

pub type Rising { firsts: List<Number>, distances: Packed }

pub fn Rising.of(numbers: [Number]) -> Rising {
  var firsts = List<Number>(), largest = 0
  firsts.reserve_exact(numbers.size.ceil_div(block_size))
  for block in numbers.chunks(block_size) {
    firsts.push(block[0])
    largest = max(largest, block[block.size - 1] - block[0])
  }

  distances = Packed.new(numbers.size, largest, at => numbers[at] - firsts[at / block_size])
  Rising { firsts, distances }
}

pub inline fn Rising.get(self, index: Size) -> Number {
  @firsts[index / block_size] + @distances.get(index)
}

// The first index from `from` up to `to` whose number is at least `wanted`, or else `to`.
pub inline fn Rising.first_at_least(self, from: Size, to: Size, wanted: Int) -> Size {
  require from <= to

  if from == to { return to }
  later_firsts = @firsts[from / block_size + 1..(to - 1) / block_size + 1]
  block = from / block_size + later_firsts.partition_point(first => first < wanted)
  start = max(from, block * block_size)
  end = min(to, (block + 1) * block_size)
  distance = wanted - @firsts[block]
  start + (end - start).partition_point(i => @distances.get(start + i) < distance)
}

// The memory that the numbers take.
pub fn Rising.bits(self) -> Int { @firsts.size * 64 + @distances.bits() }
