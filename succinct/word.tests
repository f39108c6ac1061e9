fn plain_low(word: u64) -> Low? {
  var depth = 0, lowest: Low? = none
  for bit in 0..64 {
    if (word >> bit) & 1 == 1 {
      if lowest is none or (lowest is some(low) and depth <= low.depth) {
        lowest = Low { depth, bit }
      }

      depth += 1
    } else {
      depth -= 1
    }
  }

  lowest
}

expect low_of(0b1) == Low { depth: 0, bit: 0 }
expect low_of(0b10101) == Low { depth: 0, bit: 4 }
expect low_of(u64(1) << 63) == Low { depth: -63, bit: 63 }
expect rise_of(0) == -64 and rise_of(0xffff_ffff) == 0 and rise_of(u64.max_value()) == 64

test "a word's low is the one that a walk bit by bit finds" (word: u64) {
  if word != 0 { expect low_of(word) == plain_low(word) }
}

test "every byte in every position, among steps up, steps down and ties" {
  others: u64 = each(0, 0x5555_5555_5555_5555, 0xaaaa_aaaa_aaaa_aaaa, u64.max_value())
  for shift in 0..64 by 8 {
    for byte in 1..256 {
      word = (others & ~(u64(255) << shift)) | (u64(byte) << shift)
      expect low_of(word) == plain_low(word)
    }
  }
}
