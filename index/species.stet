// Lists and sets of species' numbers, in one form for the usual few species and one for any number.
import ../succinct/forest { Forest }
import ../succinct/range_min { Shape, has_labels_from }
import ./rows { Row }

// With more species than this, clearing a byte for each would cost more than a short search.
const few_species = 1 << 14

fn are_few(species_count: Size) -> Bool { species_count <= few_species }

// The species of each row, in two orders. A probe reads `by_slot`, so it needn't know the row's
// position.
pub data Orders<S: Plain> { by_position: List<S>, by_slot: List<S> }

pub type Columns = few(Orders<u16>) | many(Orders<u32>)

pub spec fn Orders.has_positions<S: Stored>(self, rows: [Row]) -> Bool {
  @by_position.size == rows.size
    and every at, row in rows { @by_position[at].number() == row.species }
}

// Both orders have the species of these rows, whose notes have this shape.
pub spec fn Orders.holds<S: Stored>(self, rows: [Row], forest: Forest) -> Bool {
  @has_positions(rows) and has_labels_from(@by_slot, 0, forest, @by_position)
}

pub spec fn Columns.size(self) -> Int {
  match self {
    :few(orders) => orders.by_position.size
    :many(orders) => orders.by_position.size
  }
}

pub spec fn Columns.number(self, at: Int) -> u32 {
  require 0 <= at < @size()

  match self {
    :few(orders) => orders.by_position[at]
    :many(orders) => orders.by_position[at]
  }
}

pub spec fn Columns.has_positions(self, rows: [Row]) -> Bool {
  match self {
    :few(orders) => orders.has_positions(rows)
    :many(orders) => orders.has_positions(rows)
  }
}

pub spec fn Columns.holds(self, rows: [Row], forest: Forest) -> Bool {
  match self {
    :few(orders) => orders.holds(rows, forest)
    :many(orders) => orders.holds(rows, forest)
  }
}

// Starts with just the rows' own order.
pub simd fn Columns.new(species_count: Size, size: Size, species_at: fn(Int) -> u32) -> Columns {
  claim result.size() == size and every at in 0..size { result.number(at) == species_at(at) }

  if are_few(species_count) {
    :few(Orders { by_position: List.filled_by(size, at => u16(species_at(at))), by_slot: [] })
  } else {
    :many(Orders { by_position: List.filled_by(size, species_at), by_slot: [] })
  }
}

// Adds the order of slots in the notes' shape, and returns that shape.
pub fn Columns.add_slots(edit self, notes: [Int], rows: ProofOnly<List<Row>>) -> Shape {
  proved require @has_positions(rows)
  claim result.forest.values == notes and @holds(rows, result.forest)

  match edit self {
    :few(orders) => orders.add_slots(notes)
    :many(orders) => orders.add_slots(notes)
  }
}

fn Orders.add_slots(edit self, notes: [Int]) -> Shape {
  (shape, by_slot) = Shape.new(notes, @by_position)
  @by_slot = by_slot
  shape
}

pub trait Stored: Plain { number(self) -> u32 }

pub u16 is Stored {
  inline fn number(self) -> u32 { self }
}

pub u32 is Stored {
  inline fn number(self) -> u32 { self }
}

pub inline fn Columns.at(self, position: Int) -> u32 {
  match self {
    :few(orders) => orders.by_position[position]
    :many(orders) => orders.by_position[position]
  }
}

// The memory that the columns take.
pub fn Columns.bits(self) -> Int {
  match self {
    :few(orders) => orders.by_slot.size * 2 * 16
    :many(orders) => orders.by_slot.size * 2 * 32
  }
}

pub trait Marks {
  spec holds(self, species: u32) -> Bool

  has(self, species: u32) -> Bool
    claim result == @holds(species)

  add(edit self, species: u32)
    claim every other: u32 {
      @holds(other) == ((old self).holds(other) or other == species)
    }
}

pub type Bytes { marks: List<u8> }

pub Bytes is Marks {
  spec fn holds(self, species: u32) -> Bool { species < @marks.size and @marks[species] != 0 }
  inline fn has(self, species: u32) -> Bool { @marks[species] != 0 }
  inline fn add(edit self, species: u32) { @marks[species] = 1 }
}

pub type Hashed { marks: Set<u32> }

pub Hashed is Marks {
  spec fn holds(self, species: u32) -> Bool { @marks.has(species) }
  inline fn has(self, species: u32) -> Bool { @marks.has(species) }
  inline fn add(edit self, species: u32) { @marks.add(species) }
}

pub type SpeciesSet = few(Bytes) | many(Hashed)

pub spec fn SpeciesSet.holds(self, species: u32) -> Bool {
  match self {
    :few(marks) => marks.holds(species)
    :many(marks) => marks.holds(species)
  }
}

pub fn SpeciesSet.new(species_count: Size) -> SpeciesSet {
  claim every species: u32 { not result.holds(species) }

  if not are_few(species_count) { return :many(Hashed { marks: Set() }) }
  :few(Bytes { marks: List.filled(species_count, 0) })
}

// A set of just these. Unlike `new`, it takes no time for the species that it doesn't have.
pub fn SpeciesSet.of(numbers: [u32]) -> SpeciesSet {
  claim every species: u32 { result.holds(species) == numbers.has(species) }

  :many(Hashed { marks: Set.of(numbers) })
}

pub inline fn SpeciesSet.has(self, species: u32) -> Bool {
  claim result == @holds(species)

  match self {
    :few(marks) => marks.has(species)
    :many(marks) => marks.has(species)
  }
}

pub inline fn SpeciesSet.add(edit self, species: u32) {
  claim every other: u32 {
    @holds(other) == ((old self).holds(other) or other == species)
  }

  match edit self {
    :few(marks) => marks.add(species)
    :many(marks) => marks.add(species)
  }
}
