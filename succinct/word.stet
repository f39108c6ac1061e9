// Reads a 64-bit word as a walk, lowest bit first, in which a 0 is a step up and a 1 a step down.

const each_byte: u64 = 0x0101_0101_0101_0101

// Returns the bit whose step first takes the walk `drop` below its start, or 63 or more if none
// does. For an odd drop, 63 is never the bit.
//
// Steps are taken in pairs, after one more step up if the drop is odd. The drop is reached in the
// first pair n at which n + drop / 2 of the steps so far were down. Each byte counts its own four
// pairs, starting from a number that makes its top bit turn on at that count.
pub inline fn fall(word: u64, drop: Int) -> Int {
  require 1 <= drop <= 64

  steps = word <<% (drop & 1)
  downs = steps -% ((steps >> 1) & (0x55 * each_byte))
  pair = 3 * each_byte
  last_one = (downs >> 6) & pair
  last_two = last_one +% ((downs >> 4) & pair)
  last_three = last_two +% ((downs >> 2) & pair)
  start = 0x6064_686c_7074_787c -% u64(drop >> 1) *% each_byte
  totals = (last_three +% (downs & pair)) *% each_byte +% start

  top = 0x80 * each_byte
  first = (totals +% (3 * each_byte -% last_three)) & top
  second = (totals +% (2 * each_byte -% last_two)) & top
  third = (totals +% (each_byte -% last_one)) & top
  ((first >> 6) | (second >> 4) | (third >> 2) | (totals & top)).trailing_zeros() - (drop & 1)
}

// The same walk, taken from its end back to its start.
pub inline fn backward(word: u64) -> u64 { ~word.reverse_bits() }

// How much higher a whole word ends than it starts.
pub inline fn rise_of(word: u64) -> Int { 64 - 2 * word.count_ones() }

// For each byte, how far below its start it ever goes, and how much higher it ends.
data ByteWalk { dip: i8, rise: i8 }

const byte_walks: [ByteWalk; 256] = walk_every_byte()

fn walk_every_byte() -> [ByteWalk; 256] {
  var walks = [ByteWalk { dip: 0, rise: 0 }; 256]
  for byte in 0..256 {
    var height = 0, dip = 0
    for bit in 0..8 {
      height += 1 - 2 * ((byte >> bit) & 1)
      dip = max(dip, -height)
    }

    walks[byte] = ByteWalk { dip: i8(dip), rise: i8(height) }
  }

  walks
}

// How far below its start a word ever goes.
pub inline fn dip_of(word: u64) -> Int {
  var height = 0, dip = 0
  for byte in 0..8 {
    walk = byte_walks[u8.wrap(word >> (byte * 8))]
    dip = max(dip, Int(walk.dip) - height)
    height += Int(walk.rise)
  }

  dip
}

// Returns the bit of the step down that has `earlier` others before it.
pub inline fn step_down(word: u64, earlier: Int) -> Int {
  require 0 <= earlier < word.count_ones()

  var bit = 0
  for power in reverse 0..6 {
    further = bit + (1 << power)
    bit = if (word & ((u64(1) << further) - 1)).count_ones() <= earlier { further } else { bit }
  }

  bit
}
