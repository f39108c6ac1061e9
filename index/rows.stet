// A row is what the index keeps of a species on one day at one place. While the index is built,
// it's held as a *record*, which is a single word if all the rows fit in one.
import ../succinct/packed { Number }
import ./days { Day }

part proofs/rows

// Species are numbered from 0, in the order of their ids. `origin` leads to what the row was made
// from. That's a sighting's id, or for a folded row the position of a dated one (folding.stet).
pub data Row { day: Day, species: u32, origin: Number }

// A place's rows are in order of day and then of species, with no two alike in both.
pub spec fn Row.is_before(self, other: Row) -> Bool {
  @day < other.day or (@day == other.day and @species < other.species)
}

pub spec fn is_in_order(rows: [Row], from: Int, to: Int) -> Bool {
  0 <= from <= to <= rows.size and every later in from..to {
    every earlier in from..later { rows[earlier].is_before(rows[later]) }
  }
}

// What all the rows are within.
pub data Extent { first_day: Day, last_day: Day, species_count: Size, largest_origin: Number }

pub spec fn Extent.holds(self, row: Row) -> Bool {
  @first_day <= row.day <= @last_day
    and row.species < @species_count
    and row.origin <= @largest_origin
}

// A record's key puts it in order of day and then of species. If it were by site or by sighting,
// the neighbors of a sensitive species on a list would show where it was seen.
pub type Keys {
  first_day: Day,
  species_bits: Int where 0 <= it <= 32,
  pub readonly bits: Int where 0 <= it <= 54,
}

pub spec fn Keys.rank(self, row: Row) -> u64 {
  (u64(u32(row.day) -% u32(@first_day)) <<% @species_bits) | u64(row.species)
}

pub spec fn Keys.fits(self, row: Row) -> Bool {
  @first_day <= row.day and u64(row.species) >> @species_bits == 0 and @rank(row) >> @bits == 0
}

pub fn Keys.new(extent: Extent) -> Keys {
  claim every row: Row {
    if extent.holds(row) { result.fits(row) }
  }

  species_bits = u32(max(extent.species_count - 1, 0)).bit_width()
  day_bits = (extent.last_day - extent.first_day).bit_width()
  keys = Keys { first_day: extent.first_day, species_bits, bits: day_bits + species_bits }
  prove every row: Row {
    if extent.holds(row) { keys.fits(row) }
  } by {
    if extent.holds(row) {
      key_fits(
        row.day - extent.first_day,
        extent.last_day - extent.first_day,
        row.species,
        u32(extent.species_count - 1),
      )
    }
  }

  keys
}

inline fn Keys.of(self, row: Row) -> u64 {
  claim result == @rank(row)

  (u64(u32(row.day) -% u32(@first_day)) <<% @species_bits) | u64(row.species)
}

pub trait Format: Plain {
  type Record: Plain

  // The row that a record stands for.
  spec meaning(self, record: Self.Record) -> Row

  // Its key, what that's made by, and whether a row can have a record at all.
  spec rank(self, record: Self.Record) -> u64
  spec ordering(self) -> Keys
  spec fits(self, row: Row) -> Bool

  keys(self) -> Keys
    claim result == @ordering()

  blank(self) -> Self.Record

  record(self, row: Row) -> Self.Record
    claim if @fits(row) { is_valid(self, result) and @meaning(result) == row }

  row(self, record: Self.Record) -> Row
    claim result == @meaning(record)

  key(self, record: Self.Record) -> u64
    claim result == @rank(record)

  // The second of two records, unless the first has the same key and a lower origin.
  winner(self, first: Self.Record, second: Self.Record) -> Self.Record
    claim if is_valid(self, first) and is_valid(self, second) {
      result == if beats(self, first, second) { first } else { second }
    }
}

// A record has the key of the row that it stands for.
pub spec fn is_valid<F: Format>(format: F, record: F.Record) -> Bool {
  opaque
  spec row = format.meaning(record)

  format.ordering().fits(row) and format.rank(record) == format.ordering().rank(row)
}

// One record has the same key as another, and an origin that's no higher.
pub spec fn beats<F: Format>(format: F, first: F.Record, second: F.Record) -> Bool {
  format.rank(first) == format.rank(second)
    and format.meaning(first).origin <= format.meaning(second).origin
}

pub proof fn keys_keep_order<F: Format>(format: F, a: F.Record, b: F.Record) {
  require is_valid(format, a), is_valid(format, b)
  claim (format.rank(a) < format.rank(b)) == format.meaning(a).is_before(format.meaning(b))
  claim (format.rank(b) < format.rank(a)) == format.meaning(b).is_before(format.meaning(a))
  claim format.rank(a) >> format.ordering().bits == 0

  unfold is_valid(format, a)
  unfold is_valid(format, b)
  ranks_keep_order(format.ordering(), format.meaning(a), format.meaning(b))
}

pub spec fn rows_in<F: Format>(format: F, records: [F.Record]) -> List<Row> {
  records.map(record => format.meaning(record))
}

// A word with the key above the origin.
pub type Narrow { order: Keys, origin_bits: Int where 0 <= it <= 63 }

// Returns none if some row wouldn't fit.
pub fn Narrow.of(extent: Extent) -> Narrow? {
  claim if result is some(narrow) {
    every row: Row {
      if extent.holds(row) { narrow.fits(row) }
    }
  }

  order = Keys.new(extent)
  origin_bits = u64(extent.largest_origin).bit_width()

  if order.bits + origin_bits <= 64 { Narrow { order, origin_bits } } else { none }
}

pub Narrow is Format {
  Record = u64

  spec fn meaning(self, record: u64) -> Row {
    opaque
    key = record >> @origin_bits
    Row {
      day: Day.of(@order.first_day + (key >> @order.species_bits)) else 0,
      species: u32.wrap(key & ((u64(1) << @order.species_bits) - 1)),
      origin: Number.of(record & ((u64(1) << @origin_bits) - 1)) else 0,
    }
  }

  spec fn rank(self, record: u64) -> u64 { record >> @origin_bits }
  spec fn ordering(self) -> Keys { @order }

  spec fn fits(self, row: Row) -> Bool {
    @order.fits(row) and u64(row.origin) >> @origin_bits == 0 and @order.bits + @origin_bits <= 64
  }

  inline fn keys(self) -> Keys { @order }
  inline fn blank(self) -> u64 { 0 }
  inline fn key(self, record: u64) -> u64 { record >> @origin_bits }

  inline fn record(self, row: Row) -> u64 {
    proof if @fits(row) { narrow_reads_back(self, row) }
    (@order.of(row) << @origin_bits) | u64(row.origin)
  }

  inline fn row(self, record: u64) -> Row {
    key = record >> @origin_bits
    Row {
      day: Day(u64(@order.first_day) + (key >> @order.species_bits)),
      species: u32(key & ((u64(1) << @order.species_bits) - 1)),
      origin: Int(record & ((u64(1) << @origin_bits) - 1)),
    }
  }

  inline fn winner(self, first: u64, second: u64) -> u64 {
    proof lower_word_wins(self, first, second)
    is_same = (first ^ second) >> @origin_bits == 0
    min(second, first | (u64(is_same) -% 1))
  }
}

// The row as it is.
pub data Wide { order: Keys }

pub Wide is Format {
  Record = Row

  spec fn meaning(self, record: Row) -> Row { record }
  spec fn rank(self, record: Row) -> u64 { @order.rank(record) }
  spec fn ordering(self) -> Keys { @order }
  spec fn fits(self, row: Row) -> Bool { @order.fits(row) }

  inline fn keys(self) -> Keys { @order }
  inline fn blank(self) -> Row { Row { day: 0, species: 0, origin: 0 } }
  inline fn key(self, record: Row) -> u64 { @order.of(record) }
  inline fn record(self, row: Row) -> Row { row }
  inline fn row(self, record: Row) -> Row { record }

  inline fn winner(self, first: Row, second: Row) -> Row {
    proof if is_valid(self, first) and is_valid(self, second) {
      keys_keep_order(self, first, second)
    }

    is_same = (first.day == second.day) & (first.species == second.species)
    Row { ..second, origin: min(second.origin, if is_same { first.origin } else { second.origin }) }
  }
}
