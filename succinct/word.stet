// Reads a 64-bit word as a walk, lowest bit first, in which a 1 is a step up and a 0 a step down.
//
// A *low* is the step up that starts from the smallest depth, or the last such step if several do.
// A step's key is its depth * 64 + (63 - its bit), so the low is the one with the smallest key.

// The key of a byte with no step up. It's larger than any real key, wherever the byte is in a word.
const no_step = 1 << 14

// For each byte, the key of its low, and what the byte adds to the keys of the steps after it.
data ByteWalk { low: i16, carry: i16 }

const byte_walks: [ByteWalk; 256] = walk_every_byte()

fn walk_every_byte() -> [ByteWalk; 256] {
  var walks = [ByteWalk { low: 0, carry: 0 }; 256]
  for byte in 0..256 {
    var depth = 0, low = no_step
    for bit in 0..8 {
      is_up = (byte >> bit) & 1 == 1
      if is_up { low = min(low, depth * 64 + 63 - bit) }
      depth += if is_up { 1 } else { -1 }
    }

    walks[byte] = ByteWalk { low: i16(low), carry: i16(depth * 64 - 8) }
  }

  walks
}

// The depth is counted from the start of the word.
pub data Low { depth: Int, bit: Int }

// Returns the low of a word that has at least one step up.
pub inline fn low_of(word: u64) -> Low {
  require word != 0

  var key = no_step, carried = 0
  for byte in 0..8 {
    walk = byte_walks[u8.wrap(word >> (byte * 8))]
    key = min(key, carried + Int(walk.low))
    carried += Int(walk.carry)
  }

  Low { depth: key >> 6, bit: 63 - (key & 63) }
}

// How much higher a whole word ends than it starts.
pub fn rise_of(word: u64) -> Int { 2 * word.count_ones() - 64 }
