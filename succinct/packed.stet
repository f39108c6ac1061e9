// A list of numbers, each stored in as many bits as the largest of them needs.

// One load has to reach a whole number from the start of its first byte, so any that's wider than
// 56 bits gets 64, and starts a byte.
type Width = Int where 0 <= it <= 56 or it == 64

// Whatever is stored fits in an Int.
pub type Number = Int where 0 <= it

// Number i starts at bit i * width, lowest bit first. Eight bytes can be read from any number's
// first. `mask` has a number's bits set.
pub type Packed { bytes: List<u8>, width: Width, mask: Number, pub readonly size: Size }

// Packs `number_at(0)` and those after it, none of which may be above `largest`.
pub inline fn Packed.new(size: Size, largest: Number, number_at: fn(Int) -> Number) -> Packed {
  needed = u64(largest).bit_width()
  width = if needed <= 56 { needed } else { 64 }
  var bytes = List<u8>.filled(size * width / 8 + 8, 0)

  // `unfinished` has the bits before `bit` in its byte.
  var bit = 0, unfinished = u64(0)
  for index in 0..size {
    number = number_at(index)
    if number > largest { panic("a number is above the largest") }
    word = unfinished | (u64(number) <<% (bit & 7))
    bytes.store_le64(bit >> 3, word)
    unfinished = if width == 64 { 0 } else { word >> (((bit & 7) + width) & 56) }
    bit += width
  }

  Packed { bytes, width, mask: Int.max_value() >> (63 - needed), size }
}

pub fn Packed.of(numbers: [Number]) -> Packed {
  Packed.new(numbers.size, numbers.max() else 0, index => numbers[index])
}

pub inline fn Packed.get(self, index: Int) -> Number {
  require 0 <= index < @size

  bit = index * @width
  Int((@bytes.load_le64(bit >> 3) >> (bit & 7)) & u64(@mask))
}

// Starts to load a number, or does nothing if there's none at that index.
pub inline fn Packed.prefetch(self, index: Size) { @bytes.prefetch((index * @width) >> 3) }

// The memory that the numbers take.
pub fn Packed.bits(self) -> Int { @bytes.size * 8 }
