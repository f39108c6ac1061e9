// The walk's height after each step.
fn heights(word: u64) -> List<Int> {
  var height = 0
  List.filled_by(64, bit => {
    height += if (word >> bit) & 1 == 1 { -1 } else { 1 }
    height
  })
}

fn expect_plain_answers(word: u64, drops: [Int]) {
  plain = heights(word)
  expect rise_of(word) == plain[63]
  expect dip_of(word) == max(0, -(plain.min() else 0))
  for drop in drops {
    expect fall(word, drop) == (plain.find(-drop) else (64 - drop % 2))
  }
}

expect fall(0b1, 1) == 0 and fall(0b110, 1) == 2 and fall(u64.max_value(), 64) == 63
expect fall(0, 1) == 63 and fall(0, 2) == 64
expect backward(0b1) == u64.max_value() >> 1
expect rise_of(0) == 64 and rise_of(0xffff_ffff) == 0 and rise_of(u64.max_value()) == -64

test "a word's falls and dip are those that a walk bit by bit finds" (word: u64, more_downs: u64) {
  drops = List.filled_by(64, i => i + 1)
  expect_plain_answers(word, drops)
  expect_plain_answers(word | more_downs, drops)
}

test "every byte in every position, among steps up, steps down and ties" {
  others: u64 = each(0, 0x5555_5555_5555_5555, 0xaaaa_aaaa_aaaa_aaaa, u64.max_value())
  for shift in 0..64 by 8 {
    for byte in 0..256 {
      word = (others & ~(u64(255) << shift)) | (u64(byte) << shift)
      expect_plain_answers(word, [1, 2, 3, shift + 1, shift + 8])
    }
  }
}

test "each step down is found by its number" (word: u64) {
  downs = List.filled_by(64, bit => bit).filter(bit => (word >> bit) & 1 == 1)
  for earlier, bit in downs { expect step_down(word, earlier) == bit }
}
