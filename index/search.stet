// Finds the first appearance of each species in a range of rows, from the shape of their notes.
import ../succinct/range_min { Cut, Outline, Shape }

// With more species than this, clearing a byte for each would cost more than a short search.
const few_species = 1 << 14

// The species of each row, in order of the shape's slots, and then one that's ignored. A probe
// reads only this, so it needn't know the row's position.
pub type BySlot = few(List<u16>) | many(List<u32>)

pub fn BySlot.new(take species: List<u32>, species_count: Size) -> BySlot {
  species.push(0)
  if species_count <= few_species {
    :few(species.map(number => u16(number)))
  } else {
    :many(species)
  }
}

// Starts to load the species from one slot up to another.
pub inline fn BySlot.prefetch(self, from: Size, to: Size) {
  match self {
    :few(species) => {
      for slot in from..to + 32 by 32 { species.prefetch(slot) }
    }
    :many(species) => {
      for slot in from..to + 16 by 16 { species.prefetch(slot) }
    }
  }
}

pub fn BySlot.bits(self) -> Int {
  match self {
    :few(species) => species.size * 16
    :many(species) => species.size * 32
  }
}

trait Stored { number(self) -> u32 }

u16 is Stored {
  inline fn number(self) -> u32 { self }
}

u32 is Stored {
  inline fn number(self) -> u32 { self }
}

// A set of species' numbers.
trait Marks {
  has(self, species: u32) -> Bool
  add_if(edit self, is_added: Bool, species: u32)
}

type Bytes { marks: List<u8> }

Bytes is Marks {
  inline fn has(self, species: u32) -> Bool { @marks[species] != 0 }
  inline fn add_if(edit self, is_added: Bool, species: u32) { @marks[species] |= u8(is_added) }
}

type Hashed { marks: Set<u32> }

Hashed is Marks {
  inline fn has(self, species: u32) -> Bool { @marks.has(species) }
  inline fn add_if(edit self, is_added: Bool, species: u32) {
    if is_added { @marks.add(species) }
  }
}

pub type SpeciesSet = few(Bytes) | many(Hashed)

pub fn SpeciesSet.new(species_count: Size) -> SpeciesSet {
  if species_count > few_species { return :many(Hashed { marks: Set() }) }
  :few(Bytes { marks: List.filled(species_count, 0) })
}

pub inline fn SpeciesSet.has(self, species: u32) -> Bool {
  match self {
    :few(marks) => marks.has(species)
    :many(marks) => marks.has(species)
  }
}

pub inline fn SpeciesSet.add(edit self, species: u32) {
  match edit self {
    :few(marks) => marks.add_if(true, species)
    :many(marks) => marks.add_if(true, species)
  }
}

pub data Find { position: Int, species: u32 }

// The finds are in order. A probe is a look at the row with the smallest note in a part of the
// range.
pub data Appearances { finds: List<Find>, probes: Int }

// Finds each species' first row in a range.
pub fn first_appearances(
  shape: Shape,
  outline: Outline,
  by_slot: BySlot,
  species_count: Size,
  most_finds: Size,
) -> Appearances {
  tested claim result.probes <= 2 * result.finds.size + 1
  tested claim every i, find in result.finds {
    every j in 0..i { result.finds[j].species != find.species }
  }

  var finds = List.filled(most_finds + 1, Find { position: 0, species: 0 })
  match by_slot {
    :few(species) => {
      var seen = Bytes { marks: List.filled(species_count, 0) }
      probes = search(shape, outline, species, edit seen, edit finds)
      Appearances { finds, probes }
    }
    :many(species) => {
      var seen = Hashed { marks: Set() }
      probes = search(shape, outline, species, edit seen, edit finds)
      Appearances { finds, probes }
    }
  }
}

// Reads a range's brackets, and probes each row as it opens. If its species is new, the row is
// listed when it closes. If not, nothing that it's the minimum of is a first appearance. That's
// only so because the parts are met from left to right, so that whatever first appeared before a
// part is known. Returns the number of probes. `finds` has to start with room for one more than it
// gets.
simd fn search<S: Stored, M: Marks>(
  shape: Shape,
  outline: Outline,
  by_slot: [S],
  edit seen: M,
  edit finds: List<Find>,
) -> Int {
  // The species of the finds that haven't closed yet, from 1 to `depth`.
  var open = List<u32>.filled(finds.size + 1, 0)
  var depth: Size = 0, found: Size = 0, wasted = 0

  // These are first appearances, since their notes are below that of the row before the range.
  for slot in outline.outer {
    depth += 1
    open[depth] = by_slot[slot].number()
    seen.add_if(true, open[depth])
  }

  for piece in outline.pieces {
    var bit = Size(piece.from.bit), index = Size(piece.from.index)
    end = Size(piece.to.bit)
    while bit < end {
      closes = Int(shape.is_close(bit))
      species = by_slot[bit - index].number()
      if (closes == 0) & seen.has(species) {
        wasted += 1
        cut = shape.skip(Cut { bit, index })

        // If the row's parent is after the range, the rest of the range has been skipped.
        if cut.bit >= end {
          finds.truncate(found)
          return found + wasted
        }

        finds[found] = Find { position: cut.index, species: open[depth] }
        found += 1
        depth -= 1
        bit = cut.bit + 1
        index = cut.index + 1
        continue
      }

      // Opens and closes come in no pattern, so both are written down and one is kept.
      seen.add_if(closes == 0, species)
      finds[found] = Find { position: index, species: open[depth] }
      open[depth + 1] = species
      found += closes
      depth += 1 - 2 * closes
      index += closes
      bit += 1
    }
  }

  finds.truncate(found)
  found + wasted
}
