// Why a packed number reads back as it was written.
part of packed

// A number's bits are stored from one bit on.
spec fn is_stored(bytes: [u8], at: Int, width: Int, number: Number) -> Bool {
  opaque

  every bit in 0..width { bit_at(bytes, at + bit) == has_bit(u64(number), bit) }
}

spec fn are_stored(bytes: [u8], width: Int, numbers: [Number]) -> Bool {
  every index, number in numbers { is_stored(bytes, index * width, width, number) }
}

// A word has just the bits that come before one in its byte.
spec fn is_unfinished(word: u64, bytes: [u8], at: Int) -> Bool {
  every bit in 0..64 {
    has_bit(word, bit) == (bit < at & 7 and bit_at(bytes, (at >> 3) * 8 + bit))
  }
}

spec fn is_mask(mask: Number, width: Width) -> Bool { width == 64 or u64(mask) >> width == 0 }

proof fn mask_covers(largest: Number, number: Number) {
  require number <= largest

  spec needed = u64(largest).bit_width()
  spec mask = Int.max_value() >> (63 - needed)

  claim number & mask == number by bits
  claim u64(mask) >> needed == 0 by bits
}

proof fn stores_number(
  before: [u8],
  after: [u8],
  at: Int,
  width: Width,
  mask: Number,
  number: Number,
  unfinished: u64,
) {
  require 0 <= at, (at >> 3) + 8 <= after.size, before.size == after.size
  require is_mask(mask, width), number & mask == number, width < 64 or at & 7 == 0
  require is_unfinished(unfinished, before, at)

  spec word = unfinished | (u64(number) <<% (at & 7))

  require after.load_le64(at >> 3) == word, every byte in 0..at >> 3 { after[byte] == before[byte] }

  claim every bit in 0..at { bit_at(after, bit) == bit_at(before, bit) }
  claim is_stored(after, at, width, number)
  claim is_unfinished(
    if width == 64 { 0 } else { word >> (((at & 7) + width) & 56) },
    after,
    at + width,
  )

  first = (at >> 3) * 8
  prove every bit in first..first + 64 { bit_at(after, bit) == has_bit(word, bit - first) } by {
    bits.loads_bits(after, at >> 3, bit - first)
  }
}

proof fn keeps_numbers(before: [u8], after: [u8], width: Width, numbers: [Number]) {
  require are_stored(before, width, numbers)
  require every bit in 0..numbers.size * width { bit_at(after, bit) == bit_at(before, bit) }
  claim are_stored(after, width, numbers)
}

proof fn reads_number(bytes: [u8], at: Int, width: Width, mask: Number, number: Number) {
  require 0 <= at, (at >> 3) + 8 <= bytes.size, is_stored(bytes, at, width, number)
  require is_mask(mask, width), number & mask == number, width < 64 or at & 7 == 0

  spec word = bytes.load_le64(at >> 3) >> (at & 7)

  claim word & u64(mask) == u64(number)

  prove every bit in 0..width { has_bit(word, bit) == has_bit(u64(number), bit) } by {
    bits.loads_bits(bytes, at >> 3, bit + (at & 7))
  }
}
