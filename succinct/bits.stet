// Lets a proof read bytes as a row of bits, lowest first. None of this is compiled.

pub spec fn bit_at(bytes: [u8], bit: Int) -> Bool {
  opaque

  0 <= bit < 8 * bytes.size and has_bit(bytes[bit >> 3], bit & 7)
}

// A load has the 64 bits from the start of its first byte.
pub proof fn loads_bits(bytes: [u8], at: Int, bit: Int) {
  require 0 <= at, at + 8 <= bytes.size, 0 <= bit < 64
  claim has_bit(bytes.load_le64(at), bit) == bit_at(bytes, at * 8 + bit)

  prove u8.wrap(bytes.load_le64(at) >> ((bit >> 3) * 8)) == bytes[at + (bit >> 3)]
}

pub proof fn bit_of_byte(word: u64, bit: Int) {
  require 0 <= bit < 64
  claim has_bit(word, bit) == has_bit(u8.wrap(word >> ((bit >> 3) * 8)), bit & 7) by bits
}

pub proof fn sets_bit(before: [u8], after: [u8], bit: Int, other: Int) {
  require 0 <= bit < 8 * before.size
  require after == before.with_item_at(bit >> 3, before[bit >> 3] | (u8(1) << (bit & 7)))
  claim bit_at(after, other) == (bit_at(before, other) or other == bit)
}

pub proof fn shifts_bits(word: u64, shift: Int) {
  require 0 <= shift < 8
  claim every bit in 0..64 { has_bit(word >> shift, bit) == has_bit(word, bit + shift) } by bits
  claim every bit in 0..64 {
    has_bit((~word) >> shift, bit) == (bit + shift < 64 and not has_bit(word, bit + shift))
  } by bits
}

pub proof fn reverses_bits(word: u64, shift: Int) {
  require 0 <= shift < 64
  claim every bit in 0..64 {
    has_bit(((~word) <<% shift).reverse_bits(), bit)
      == (bit + shift < 64 and not has_bit(word, 63 - shift - bit))
  } by bits
}

pub proof fn lowest_bit(word: u64) {
  spec lowest = word.trailing_zeros()

  claim (word == 0) != has_bit(word, lowest) by bits
  claim every bit in 0..64 { bit >= lowest or not has_bit(word, bit) } by bits
  claim every bit in 0..64 {
    has_bit(word & (word -% 1), bit) == (has_bit(word, bit) and bit != lowest)
  } by bits
}

pub proof fn sets_one(word: u64, bit: Int) {
  require 0 <= bit < 64
  claim every other in 0..64 {
    has_bit(word | (u64(1) << bit), other) == (has_bit(word, other) or other == bit)
  } by bits
}
