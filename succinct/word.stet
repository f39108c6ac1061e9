// Reads a 64-bit word as a walk, lowest bit first, in which a 0 is a step up and a 1 a step down.

const each_byte: u64 = 0x0101_0101_0101_0101

// How many of a word's first steps are down.
pub spec fn downs_in(word: u64, steps: Int) -> Int {
  opaque

  require 0 <= steps <= 64

  if steps == 64 { word.count_ones() } else { (word & ((u64(1) << steps) - 1)).count_ones() }
}

// How far above its start the walk is after some steps.
pub spec fn height_after(word: u64, steps: Int) -> Int {
  require 0 <= steps <= 64

  steps - 2 * downs_in(word, steps)
}

pub proof fn one_more_step(word: u64, steps: Int) {
  require 0 <= steps < 64
  claim downs_in(word, 0) == 0
  claim downs_in(word, steps + 1) == downs_in(word, steps) + Int(has_bit(word, steps))
}

// Returns the bit whose step first takes the walk `drop` below its start, or 63 or more if none
// does. For an odd drop, 63 is never the bit.
//
// Steps are taken in pairs, after one more step up if the drop is odd. The drop is reached in the
// first pair n at which n + drop / 2 of the steps so far were down. Each byte counts its own four
// pairs, starting from a number that makes its top bit turn on at that count.
pub inline fn fall(word: u64, drop: Int) -> Int {
  require 1 <= drop <= 64
  claim 0 <= result <= 64
  claim if result < 64 - (drop & 1) { height_after(word, result + 1) == -drop } by bits

  steps = word <<% (drop & 1)
  downs = steps -% ((steps >> 1) & (0x55 * each_byte))
  pair = 3 * each_byte
  last_one = (downs >> 6) & pair
  last_two = last_one +% ((downs >> 4) & pair)
  last_three = last_two +% ((downs >> 2) & pair)
  start = 0x6064_686c_7074_787c -% u64(drop >> 1) *% each_byte
  totals = (last_three +% (downs & pair)) *% each_byte +% start

  top = 0x80 * each_byte
  first = (totals +% (3 * each_byte -% last_three)) & top
  second = (totals +% (2 * each_byte -% last_two)) & top
  third = (totals +% (each_byte -% last_one)) & top
  ((first >> 6) | (second >> 4) | (third >> 2) | (totals & top)).trailing_zeros() - (drop & 1)
}

// No step before the one that `fall` returns gets as low.
pub proof fn falls_no_sooner(word: u64, drop: Int) {
  require 1 <= drop <= 64
  claim every bit in 0..64 {
    if bit < fall(word, drop) { height_after(word, bit + 1) > -drop }
  } by bits
}

// The same walk, taken from its end back to its start.
pub inline fn backward(word: u64) -> u64 {
  claim every bit in 0..64 { has_bit(result, bit) != has_bit(word, 63 - bit) }

  ~word.reverse_bits()
}

// How much higher a whole word ends than it starts.
pub inline fn rise_of(word: u64) -> Int {
  claim result == height_after(word, 64)

  64 - 2 * word.count_ones()
}

// For each byte, how far below its start it ever goes, and how much higher it ends.
data ByteWalk { dip: i8, rise: i8 }

const byte_walks: [ByteWalk; 256] = walk_every_byte()

fn walk_every_byte() -> [ByteWalk; 256] {
  var walks = [ByteWalk { dip: 0, rise: 0 }; 256]
  for byte in 0..256 {
    var height = 0, dip = 0
    for bit in 0..8 {
      height += 1 - 2 * ((byte >> bit) & 1)
      dip = max(dip, -height)
    }

    walks[byte] = ByteWalk { dip: i8(dip), rise: i8(height) }
  }

  walks
}

// After how many steps a byte's walk is lowest.
spec fn lowest_step(byte: u8) -> Int {
  claim 0 <= result <= 8
  claim every steps in 0..9 { height_after(byte, result) <= height_after(byte, steps) }

  var lowest = 0
  for steps in 1..9 {
    invariant 0 <= lowest < steps
    invariant every fewer in 0..steps { height_after(byte, lowest) <= height_after(byte, fewer) }

    if height_after(byte, steps) < height_after(byte, lowest) { lowest = steps }
  }

  lowest
}

proof fn walks_are_right(byte: u8) {
  claim byte_walks[byte].rise == height_after(byte, 8)
  claim every steps in 0..9 { height_after(byte, steps) >= -byte_walks[byte].dip }
  claim any steps in 0..9 { height_after(byte, steps) == -byte_walks[byte].dip }
}

proof fn walk_from_byte(word: u64, byte: Int, steps: Int) {
  require 0 <= byte < 8, 0 <= steps <= 8
  claim downs_in(word, byte * 8 + steps)
    == downs_in(word, byte * 8) + downs_in(u8.wrap(word >> (byte * 8)), steps) by bits
}

// How far below its start a word ever goes.
pub inline fn dip_of(word: u64) -> Int {
  claim every steps in 0..65 { height_after(word, steps) >= -result }
  claim any steps in 0..65 { height_after(word, steps) == -result }

  var height = 0, dip = 0
  spec var lowest = 0
  for byte in 0..8 {
    invariant height == height_after(word, byte * 8)
    invariant every steps in 0..byte * 8 + 1 { height_after(word, steps) >= -dip }

    walk = byte_walks[u8.wrap(word >> (byte * 8))]
    spec bits = u8.wrap(word >> (byte * 8))
    proof walks_are_right(bits)
    prove every steps in byte * 8..byte * 8 + 9 {
      height_after(word, steps) == height + height_after(bits, steps - byte * 8)
    } by {
      walk_from_byte(word, byte, steps - byte * 8)
    }

    spec lowest = if Int(walk.dip) - height > dip { byte * 8 + lowest_step(bits) } else { lowest }
    dip = max(dip, Int(walk.dip) - height)
    height += Int(walk.rise)
  }

  dip
}

// Returns the bit of the step down that has `earlier` others before it.
pub inline fn step_down(word: u64, earlier: Int) -> Int {
  require 0 <= earlier < word.count_ones()
  claim 0 <= result < 64 and has_bit(word, result) and downs_in(word, result) == earlier

  var bit = 0
  for power in reverse 0..6 {
    invariant 0 <= bit and bit + (1 << power) <= 64
    invariant downs_in(word, bit) <= earlier < downs_in(word, bit + (1 << power))

    further = bit + (1 << power)
    bit = if (word & ((u64(1) << further) - 1)).count_ones() <= earlier { further } else { bit }
  }

  proof one_more_step(word, bit)
  bit
}
