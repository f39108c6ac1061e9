// A list of numbers, each stored in as many bits as the largest of them needs.

type Width = Int where 0 <= it <= 63

// Whatever is stored fits in an Int.
pub type Number = Int where 0 <= it

// Number i starts at bit i * width, lowest bit first. There's always a word after the one in which
// a number starts, so that reading one takes no branch. The bits after the last number are 0.
pub type Packed { words: List<u64>, width: Width, pub readonly size: Size }

pub fn Packed.new() -> Packed { Packed { words: [], width: 0, size: 0 } }

pub inline fn Packed.get(self, index: Int) -> Number {
  require 0 <= index < @size

  bit = index * @width
  low = @words[bit >> 6] >> (bit & 63)

  // This takes two shifts, since a single one would be by 64 if the number starts a word.
  high = (@words[(bit >> 6) + 1] <<% 1) <<% (63 - (bit & 63))
  Int((low | high) & ((u64(1) << @width) - 1))
}

// Adds a number at the end. If it's wider than those before it, they're all packed again, which can
// happen at most 63 times.
pub fn Packed.push(edit self, number: Number) {
  if number >> @width != 0 { @widen(u64(number).bit_width()) }
  @append(number)
}

// The memory that the numbers take.
pub fn Packed.bits(self) -> Int { @words.size * 64 }

fn Packed.append(edit self, number: Number) {
  bit = @size * @width
  while @words.size < (bit >> 6) + 2 { @words.push(0) }
  @words[bit >> 6] |= u64(number) <<% (bit & 63)
  @words[(bit >> 6) + 1] |= (u64(number) >> 1) >> (63 - (bit & 63))
  @size += 1
}

fn Packed.widen(edit self, width: Width) {
  var wider = Packed { words: [], width, size: 0 }
  for index in 0..@size { wider.append(@get(index)) }
  self = wider
}
