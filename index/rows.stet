// A row is what the index keeps of a species on one day at one place. While the index is built,
// it's held as a *record*, which is a single word if all the rows fit in one.
import ../succinct/packed { Number }
import ./days { Day }

// Species are numbered from 0, in the order of their ids.
pub data Row { day: Day, species: u32, sighting: Number }

// A place's rows are in order of day and then of species, with no two alike in both.
pub spec fn Row.is_before(self, other: Row) -> Bool {
  @day < other.day or (@day == other.day and @species < other.species)
}

pub spec fn is_in_order(rows: [Row], from: Int, to: Int) -> Bool {
  0 <= from <= to <= rows.size and every later in from..to {
    every earlier in from..later { rows[earlier].is_before(rows[later]) }
  }
}

// What all the rows are within.
pub data Extent { first_day: Day, last_day: Day, species_count: Size, largest_sighting: Number }

// A record's key puts it in order of day and then of species. If it were by site or by sighting,
// the neighbors of a sensitive species on a list would show where it was seen.
pub type Keys {
  first_day: Day,
  species_bits: Int where 0 <= it <= 32,
  pub readonly bits: Int where 0 <= it <= 54,
}

pub fn Keys.new(extent: Extent) -> Keys {
  species_bits = u32(max(extent.species_count - 1, 0)).bit_width()
  day_bits = (extent.last_day - extent.first_day).bit_width()
  Keys { first_day: extent.first_day, species_bits, bits: day_bits + species_bits }
}

inline fn Keys.of(self, row: Row) -> u64 {
  (u64(row.day - @first_day) << @species_bits) | u64(row.species)
}

pub trait Format: Plain {
  type Record: Plain

  // The row that a record stands for.
  spec meaning(self, record: Self.Record) -> Row

  keys(self) -> Keys
  blank(self) -> Self.Record
  record(self, row: Row) -> Self.Record

  row(self, record: Self.Record) -> Row
    claim result == @meaning(record)

  key(self, record: Self.Record) -> u64

  // The second of two records, unless the first has the same key and a lower sighting.
  winner(self, first: Self.Record, second: Self.Record) -> Self.Record
}

pub spec fn rows_in<F: Format>(format: F, records: [F.Record]) -> List<Row> {
  records.map(record => format.meaning(record))
}

// A word with the key above the sighting.
pub type Narrow { order: Keys, sighting_bits: Int where 0 <= it <= 63 }

// Returns none if some row wouldn't fit.
pub fn Narrow.of(extent: Extent) -> Narrow? {
  order = Keys.new(extent)
  sighting_bits = u64(extent.largest_sighting).bit_width()
  if order.bits + sighting_bits <= 64 { Narrow { order, sighting_bits } } else { none }
}

pub Narrow is Format {
  Record = u64

  spec fn meaning(self, record: u64) -> Row {
    opaque
    key = record >> @sighting_bits
    Row {
      day: Day.of(@order.first_day + (key >> @order.species_bits)) else 0,
      species: u32.wrap(key & ((u64(1) << @order.species_bits) - 1)),
      sighting: Number.of(record & ((u64(1) << @sighting_bits) - 1)) else 0,
    }
  }

  inline fn keys(self) -> Keys { @order }
  inline fn blank(self) -> u64 { 0 }
  inline fn key(self, record: u64) -> u64 { record >> @sighting_bits }

  inline fn record(self, row: Row) -> u64 { (@order.of(row) << @sighting_bits) | u64(row.sighting) }

  inline fn row(self, record: u64) -> Row {
    key = record >> @sighting_bits
    Row {
      day: Day(u64(@order.first_day) + (key >> @order.species_bits)),
      species: u32(key & ((u64(1) << @order.species_bits) - 1)),
      sighting: Int(record & ((u64(1) << @sighting_bits) - 1)),
    }
  }

  inline fn winner(self, first: u64, second: u64) -> u64 {
    is_same = (first ^ second) >> @sighting_bits == 0
    min(second, first | (u64(is_same) -% 1))
  }
}

// The row as it is.
pub data Wide { order: Keys }

pub Wide is Format {
  Record = Row

  spec fn meaning(self, record: Row) -> Row { record }

  inline fn keys(self) -> Keys { @order }
  inline fn blank(self) -> Row { Row { day: 0, species: 0, sighting: 0 } }
  inline fn key(self, record: Row) -> u64 { @order.of(record) }
  inline fn record(self, row: Row) -> Row { row }
  inline fn row(self, record: Row) -> Row { record }

  inline fn winner(self, first: Row, second: Row) -> Row {
    is_same = (first.day == second.day) & (first.species == second.species)
    Row {
      ..second,
      sighting: min(second.sighting, if is_same { first.sighting } else { second.sighting }),
    }
  }
}
