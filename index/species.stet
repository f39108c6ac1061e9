// Lists and sets of species' numbers, in one form for the usual few species and one for any number.
import ../succinct/range_min { Shape }

// With more species than this, clearing a byte for each would cost more than a short search.
const few_species = 1 << 14

fn are_few(species_count: Size) -> Bool { species_count <= few_species }

// The species of each row, in two orders. A probe reads `by_slot`, so it needn't know the row's
// position.
pub data Orders<S: Plain> { by_position: List<S>, by_slot: List<S> }

pub type Columns = few(Orders<u16>) | many(Orders<u32>)

// Starts with just the rows' own order.
pub simd fn Columns.new(species_count: Size, size: Size, species_at: fn(Int) -> u32) -> Columns {
  if are_few(species_count) {
    :few(Orders { by_position: List.filled_by(size, at => u16(species_at(at))), by_slot: [] })
  } else {
    :many(Orders { by_position: List.filled_by(size, species_at), by_slot: [] })
  }
}

// Adds the order of slots in the notes' shape, and returns that shape.
pub fn Columns.add_slots(edit self, notes: [Int]) -> Shape {
  match edit self {
    :few(orders) => orders.add_slots(notes)
    :many(orders) => orders.add_slots(notes)
  }
}

fn Orders.add_slots(edit self, notes: [Int]) -> Shape {
  (shape, by_slot) = Shape.new(notes, @by_position)
  @by_slot = by_slot
  shape
}

pub trait Stored: Plain { number(self) -> u32 }

pub u16 is Stored {
  inline fn number(self) -> u32 { self }
}

pub u32 is Stored {
  inline fn number(self) -> u32 { self }
}

pub inline fn Columns.at(self, position: Int) -> u32 {
  match self {
    :few(orders) => orders.by_position[position]
    :many(orders) => orders.by_position[position]
  }
}

// The memory that the columns take.
pub fn Columns.bits(self) -> Int {
  match self {
    :few(orders) => orders.by_slot.size * 2 * 16
    :many(orders) => orders.by_slot.size * 2 * 32
  }
}

pub trait Marks {
  has(self, species: u32) -> Bool
  add(edit self, species: u32)
}

pub type Bytes { marks: List<u8> }

pub Bytes is Marks {
  inline fn has(self, species: u32) -> Bool { @marks[species] != 0 }
  inline fn add(edit self, species: u32) { @marks[species] = 1 }
}

pub type Hashed { marks: Set<u32> }

pub Hashed is Marks {
  inline fn has(self, species: u32) -> Bool { @marks.has(species) }
  inline fn add(edit self, species: u32) { @marks.add(species) }
}

pub type SpeciesSet = few(Bytes) | many(Hashed)

pub fn SpeciesSet.new(species_count: Size) -> SpeciesSet {
  if not are_few(species_count) { return :many(Hashed { marks: Set() }) }
  :few(Bytes { marks: List.filled(species_count, 0) })
}

pub inline fn SpeciesSet.has(self, species: u32) -> Bool {
  match self {
    :few(marks) => marks.has(species)
    :many(marks) => marks.has(species)
  }
}

pub inline fn SpeciesSet.add(edit self, species: u32) {
  match edit self {
    :few(marks) => marks.add(species)
    :many(marks) => marks.add(species)
  }
}
