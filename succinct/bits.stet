// Lets a proof read bytes as a row of bits, lowest first. None of this is compiled.

pub spec fn bit_at(bytes: [u8], bit: Int) -> Bool {
  opaque

  0 <= bit < 8 * bytes.size and has_bit(bytes[bit >> 3], bit & 7)
}

// A load has the 64 bits from the start of its first byte.
pub proof fn loads_bits(bytes: [u8], at: Int, bit: Int) {
  require 0 <= at, at + 8 <= bytes.size, 0 <= bit < 64
  claim has_bit(bytes.load_le64(at), bit) == bit_at(bytes, at * 8 + bit)

  prove u8.wrap(bytes.load_le64(at) >> ((bit >> 3) * 8)) == bytes[at + (bit >> 3)]
}

pub proof fn shifts_bits(word: u64, shift: Int) {
  require 0 <= shift < 8
  claim every bit in 0..64 { has_bit(word >> shift, bit) == has_bit(word, bit + shift) } by bits
  claim every bit in 0..64 {
    has_bit((~word) >> shift, bit) == (bit + shift < 64 and not has_bit(word, bit + shift))
  } by bits
}

pub proof fn reverses_bits(word: u64, shift: Int) {
  require 0 <= shift < 64
  claim every bit in 0..64 {
    has_bit(((~word) <<% shift).reverse_bits(), bit)
      == (bit + shift < 64 and not has_bit(word, 63 - shift - bit))
  } by bits
}

pub proof fn lowest_bit(word: u64) {
  spec lowest = word.trailing_zeros()

  claim (word == 0) != has_bit(word, lowest) by bits
  claim every bit in 0..64 { bit >= lowest or not has_bit(word, bit) } by bits
  claim every bit in 0..64 {
    has_bit(word & (word -% 1), bit) == (has_bit(word, bit) and bit != lowest)
  } by bits
}
