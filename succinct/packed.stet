// A list of numbers, each stored in as many bits as the largest of them needs.
import ./bits { bit_at }

part proofs/packed

// One load has to reach a whole number from the start of its first byte, so any that's wider than
// 56 bits gets 64, and starts a byte.
type Width = Int where 0 <= it <= 56 or it == 64

// Whatever is stored fits in an Int.
pub type Number = Int where 0 <= it

// Number i starts at bit i * width, lowest bit first. Eight bytes can be read from any number's
// first. `mask` has a number's bits set.
pub type Packed {
  bytes: List<u8>,
  width: Width,
  mask: Number,
  pub readonly size: Size,
  pub readonly numbers: ProofOnly<List<Number>>,
}
  claim @numbers.size == @size and are_stored(@bytes, @width, @numbers)
  claim @bytes.size == @size * @width / 8 + 8
  claim is_mask(@mask, @width) and every number in @numbers { number & @mask == number }

// A claim can say that this returns, and can't say so of a closure. An importer's release has to be
// told, since it won't assume it as the package's own does.
pub inline fn fetch(number_at: fn(Int) -> Number, index: Int) -> Number { number_at(index) }

// Packs `number_at(0)` and those after it, none of which may be above `largest`.
pub inline fn Packed.new(size: Size, largest: Number, number_at: fn(Int) -> Number) -> Packed {
  claim result.size == size
  claim every index in 0..size {
    fetch(number_at, index) returns _ and result.numbers[index] == fetch(number_at, index)
  }

  needed = u64(largest).bit_width()
  width = if needed <= 56 { needed } else { 64 }
  mask = Int.max_value() >> (63 - needed)
  var bytes = List<u8>.filled(size * width / 8 + 8, 0)

  // `unfinished` has the bits before `bit` in its byte.
  var bit = 0, unfinished = u64(0)
  spec var numbers = List<Number>()
  for index in 0..size {
    invariant numbers.size == index and bit == index * width
    invariant every done in 0..index {
      fetch(number_at, done) returns _ and numbers[done] == fetch(number_at, done)
    }

    // The prover can do without this one, but it's why the loop works: a write spoils no earlier
    // number, because `unfinished` puts back the bits of the byte that they share.
    invariant are_stored(bytes, width, numbers) and is_unfinished(unfinished, bytes, bit)

    number = fetch(number_at, index)
    if number > largest { panic("a number is above the largest") }
    word = unfinished | (u64(number) <<% (bit & 7))
    spec before = bytes
    bytes.store_le64(bit >> 3, word)
    proof {
      mask_covers(largest, number)
      stores_number(before, bytes, bit, width, mask, number, unfinished)
      keeps_numbers(before, bytes, width, numbers)
    }

    spec numbers = numbers + [number]
    unfinished = if width == 64 { 0 } else { word >> (((bit & 7) + width) & 56) }
    bit += width
  }

  Packed { bytes, width, mask, size, numbers: proof_only(numbers) }
}

pub fn Packed.of(numbers: [Number]) -> Packed {
  claim result.numbers == numbers

  Packed.new(numbers.size, numbers.max() else 0, index => numbers[index])
}

pub inline fn Packed.get(self, index: Int) -> Number {
  require 0 <= index < @size
  claim result == @numbers[index]
  claim never panics

  bit = index * @width
  loaded = @bytes.load_le64(bit >> 3)
  proof reads_number(@bytes, bit, @width, @mask, @numbers[index])
  Int((loaded >> (bit & 7)) & u64(@mask))
}

// Starts to load a number, or does nothing if there's none at that index.
pub inline fn Packed.prefetch(self, index: Size) { @bytes.prefetch((index * @width) >> 3) }

// The memory that the numbers take.
pub fn Packed.bits(self) -> Int { @bytes.size * 8 }
