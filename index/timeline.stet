// Holds each place's sightings in order of date, one place after another, and finds the first
// appearance of each species in a stretch of them.
//
// While it's built, each row gets a note of where its species last appeared. A row is a first
// appearance in a stretch exactly when its note points to before the stretch, so the smallest note
// in any part of the stretch is a first appearance if that part has one. Only the notes' shape is
// kept, which is enough to find the smallest. (This is Muthukrishnan's document listing, in
// Sadakane's succinct form.)
import ../succinct/packed { Number, Packed }
import ../succinct/range_min { Cut, Shape }

// Days are counted from whichever day the caller likes, as long as no row is before it.
pub type Day = u32 where it < 1 << 31

pub data Row { day: Day, species: u32, sighting: Number }

// One place's part of the calendar.
pub type Section { from: Size, to: Size }

// The rows from one position up to another.
pub type Stretch { from: Int, to: Int }

// The rows, a column at a time. A probe reads only `species`, which is in order of the shape's
// slots, so that it needn't know the row's position.
type Columns { days: Packed, species: Packed, sightings: Packed }

// Each day on which a place has a row, and the position of that day's first row. There's one more
// position, which is the end of the last day.
type Calendar { days: Packed, positions: Packed }

pub type Timeline { columns: Columns, calendar: Calendar, shape: Shape }

pub type Builder {
  columns: Columns,
  calendar: Calendar,
  species: List<u32>,
  notes: List<Int>,

  // For each species, the position of its last row so far, or -1.
  last_seen: Map<u32, Int>,
}

pub fn Builder.new() -> Builder {
  Builder {
    columns: Columns { days: Packed(), species: Packed(), sightings: Packed() },
    calendar: Calendar { days: Packed(), positions: Packed() },
    species: [],
    notes: [],
    last_seen: Map(),
  }
}

// Adds a place's rows, which may be in any order. Of a species' rows on one day it keeps the one
// with the lowest sighting, since no stretch of whole days could have another as its earliest.
pub fn Builder.add_place(edit self, take rows: List<Row>) -> Section {
  // Within a day the order is by species alone. If it were by site or by sighting, the neighbors of
  // a sensitive species on a list would show where it was seen.
  rows.sort_by_int(row => (Int(row.day) << 32) | Int(row.species))

  from = @calendar.days.size
  var at = 0
  while at < rows.size {
    var row = copy rows[at]
    if at == 0 or rows[at - 1].day != row.day {
      @calendar.days.push(row.day)
      @calendar.positions.push(@notes.size)
    }

    while at < rows.size and rows[at].day == row.day and rows[at].species == row.species {
      row.sighting = min(row.sighting, rows[at].sighting)
      at += 1
    }

    @add_row(row)
  }

  Section { from, to: @calendar.days.size }
}

fn Builder.add_row(edit self, row: Row) {
  edit last_seen = @last_seen.get_or_insert(row.species, -1)
  @notes.push(last_seen)
  last_seen = @species.size
  @columns.days.push(row.day)
  @species.push(row.species)
  @columns.sightings.push(row.sighting)
}

pub fn Builder.finish(take self) -> Timeline {
  @calendar.positions.push(@notes.size)
  var by_slot = List<u32>.filled(@species.size, 0)
  shape = Shape.new(@notes, (slot, position) => { by_slot[slot] = @species[position] })
  for species in by_slot { @columns.species.push(species) }
  Timeline { columns: take @columns, calendar: take @calendar, shape }
}

// The position of a place's first row on or after a day. The search is over days, and not rows, so
// the calendar limits its length.
fn Calendar.first_from(self, section: Section, day: Int) -> Int {
  earlier = (section.to - section.from).partition_point(i => @days.get(section.from + i) < day)
  @positions.get(section.from + earlier)
}

// A place's rows from one day to another, including both.
pub fn Timeline.stretch(self, section: Section, first_day: Int, last_day: Int) -> Stretch {
  Stretch {
    from: @calendar.first_from(section, first_day),
    to: @calendar.first_from(section, last_day + 1),
  }
}

pub fn Timeline.row(self, find: Find) -> Row {
  Row {
    day: Day(@columns.days.get(find.position)),
    species: find.species,
    sighting: @columns.sightings.get(find.position),
  }
}

pub fn Timeline.size(self) -> Size { @columns.species.size }
pub fn Timeline.shape_bits(self) -> Int { @shape.bits() }

pub fn Timeline.table_bits(self) -> Int {
  rows = @columns.days.bits() + @columns.species.bits() + @columns.sightings.bits()
  rows + @calendar.days.bits() + @calendar.positions.bits()
}

pub data Find { position: Int, species: u32 }

// The finds are in order. A probe is a look at the row with the smallest note in a part of the
// stretch.
pub data Appearances { finds: List<Find> = [], species: Set<u32> = Set(), probes: Int = 0 }

// Finds each species' first row in a stretch.
//
// It reads the stretch's brackets, and probes each row as it opens. If its species is new, the row
// is listed when it closes. If not, nothing that it's the minimum of is a first appearance. That's
// only so because the parts are met from left to right, so that whatever first appeared before a
// part is known.
pub simd fn Timeline.first_appearances(self, stretch: Stretch) -> Appearances {
  tested claim result.probes <= 2 * result.finds.size + 1
  tested claim every species: u32 {
    result.species.has(species) == any find in result.finds { find.species == species }
  }

  tested claim every i, find in result.finds {
    every j in 0..i { result.finds[j].species != find.species }
  }

  outline = @shape.outline(stretch.from, stretch.to)

  // The species of the finds that haven't closed yet. The outer rows are all first appearances,
  // since their notes are smaller than that of the row before the stretch.
  var open = outline.outer.map(slot => u32(@columns.species.get(slot)))
  var found = Appearances { species: Set.of(open), probes: open.size }
  for piece in outline.pieces {
    var cut = copy piece.from
    while cut.bit < piece.to.bit {
      if @shape.brackets(cut.bit) & 1 == 1 {
        species = open.pop() else panic("each close has its open")
        found.finds.push(Find { position: cut.index, species })
        cut = Cut { index: cut.index + 1, bit: cut.bit + 1 }
        continue
      }

      species = u32(@columns.species.get(cut.slot()))
      found.probes += 1
      if found.species.add(species) {
        open.push(species)
        cut.bit += 1
      } else {
        cut = @shape.skip(cut)

        // The row's parent is after the stretch, so the rest of the stretch has been skipped.
        if cut.bit >= piece.to.bit { return found }
      }
    }
  }

  found
}
