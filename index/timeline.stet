// Holds each place's sightings in order of date, one place after another, and finds the first
// appearance of each species in a stretch of them.
//
// While it's built, each row gets a note of where its species last appeared. A row is a first
// appearance in a stretch exactly when its note points to before the stretch, so the smallest note
// in any part of the stretch is a first appearance if that part has one. Only the notes' shape is
// kept, which is enough to find the smallest. (This is Muthukrishnan's document listing, in
// Sadakane's succinct form.)
import ../succinct/packed { Number, Packed }
import ../succinct/range_min { Shape }
import ./search { Appearances, BySlot, Find }

// Days are counted from whichever day the caller likes, as long as no row is before it.
pub type Day = u32 where it < 1 << 31

// Species are numbered from 0, in the order of their ids.
pub data Row { day: Day, species: u32, sighting: Number }

// One place's part of the calendar.
pub type Section { from: Size, to: Size }

// The rows from one position up to another.
pub data Stretch { from: Int, to: Int }

// The rows, a column at a time.
type Columns { days: Packed, sightings: Packed }

// Each day on which a place has a row, and the position of that day's first row. There's one more
// position, which is the end of the last day.
type Calendar { days: Packed, positions: Packed }

pub type Timeline {
  columns: Columns,
  calendar: Calendar,
  species: BySlot,
  shape: Shape,
  species_count: Size,
}

pub type Builder {
  columns: Columns,
  calendar: Calendar,
  species: List<u32>,
  notes: List<Int>,

  // For each species, the position of its last row so far, or -1.
  last_seen: List<Int>,
}

pub fn Builder.new(species_count: Size) -> Builder {
  Builder {
    columns: Columns { days: Packed(), sightings: Packed() },
    calendar: Calendar { days: Packed(), positions: Packed() },
    species: [],
    notes: [],
    last_seen: List.filled(species_count, -1),
  }
}

// Adds a place's rows, which may be in any order. Of a species' rows on one day it keeps the one
// with the lowest sighting, since no stretch of whole days could have another as its earliest.
pub fn Builder.add_place(edit self, take rows: List<Row>) -> Section {
  // Within a day the order is by species alone. If it were by site or by sighting, the neighbors of
  // a sensitive species on a list would show where it was seen.
  rows.sort_by_int(row => (Int(row.day) << 32) | Int(row.species))

  from = @calendar.days.size
  var at = 0
  while at < rows.size {
    var row = copy rows[at]
    if at == 0 or rows[at - 1].day != row.day {
      @calendar.days.push(row.day)
      @calendar.positions.push(@notes.size)
    }

    while at < rows.size and rows[at].day == row.day and rows[at].species == row.species {
      row.sighting = min(row.sighting, rows[at].sighting)
      at += 1
    }

    @add_row(row)
  }

  Section { from, to: @calendar.days.size }
}

fn Builder.add_row(edit self, row: Row) {
  edit last_seen = @last_seen[row.species]
  @notes.push(last_seen)
  last_seen = @species.size
  @columns.days.push(row.day)
  @species.push(row.species)
  @columns.sightings.push(row.sighting)
}

pub fn Builder.finish(take self) -> Timeline {
  @calendar.positions.push(@notes.size)
  var by_slot = List<u32>.filled(@species.size, 0)
  shape = Shape.new(@notes, (slot, position) => { by_slot[slot] = @species[position] })
  Timeline {
    columns: take @columns,
    calendar: take @calendar,
    species: BySlot.new(by_slot, @last_seen.size),
    shape,
    species_count: @last_seen.size,
  }
}

// The position of a place's first row on or after a day. The search is over days, and not rows, so
// the calendar limits its length.
fn Calendar.first_from(self, section: Section, day: Int) -> Int {
  earlier = (section.to - section.from).partition_point(i => @days.get(section.from + i) < day)
  @positions.get(section.from + earlier)
}

// A place's rows from one day to another, including both.
pub fn Timeline.stretch(self, section: Section, first_day: Int, last_day: Int) -> Stretch {
  Stretch {
    from: @calendar.first_from(section, first_day),
    to: @calendar.first_from(section, last_day + 1),
  }
}

pub fn Timeline.row(self, find: Find) -> Row {
  Row {
    day: Day(@columns.days.get(find.position)),
    species: find.species,
    sighting: @columns.sightings.get(find.position),
  }
}

pub fn Timeline.size(self) -> Size { @shape.size }
pub fn Timeline.shape_bits(self) -> Int { @shape.bits() }

pub fn Timeline.table_bits(self) -> Int {
  rows = @columns.days.bits() + @species.bits() + @columns.sightings.bits()
  rows + @calendar.days.bits() + @calendar.positions.bits()
}

// Finds each species' first row in a stretch.
pub fn Timeline.first_appearances(self, stretch: Stretch) -> Appearances {
  search.first_appearances(@shape, @species, @species_count, stretch.from, stretch.to)
}
