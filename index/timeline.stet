// Holds each place's sightings in order of date, one place after another, and finds the first
// appearance of each species in a stretch of them.
//
// While it's built, each row gets a note of where its species last appeared. A row is a first
// appearance in a stretch exactly when its note points to before the stretch, so the smallest note
// in any part of the stretch is a first appearance if that part has one. Only the notes' shape is
// kept, which is enough to find the smallest. (This is Muthukrishnan's document listing, in
// Sadakane's succinct form.)
import ../succinct/packed { Number, Packed }
import ../succinct/range_min { Cut, Shape }

// Days are counted from whichever day the caller likes, as long as no row is before it.
pub type Day = u32 where it < 1 << 31

pub data Row { day: Day, species: u32, sighting: Number }

// One place's part of the calendar.
pub type Section { from: Size, to: Size }

// The rows between two cuts.
pub type Stretch { from: Cut, to: Cut }

// The rows, a column at a time. A probe reads only `species`.
type Columns { days: Packed, species: Packed, sightings: Packed }

// Each day on which a place has a row, and the cut before that day's first row. The two columns of
// cuts have one more item, which is the end of the last day.
type Calendar { days: Packed, indexes: Packed, bits: Packed }

pub type Timeline { columns: Columns, calendar: Calendar, shape: Shape }

pub type Builder {
  columns: Columns,
  calendar: Calendar,
  notes: range_min.Builder,

  // For each species, the position of its last row so far, or -1.
  last_seen: Map<u32, Int>,
}

pub fn Builder.new() -> Builder {
  Builder {
    columns: Columns { days: Packed(), species: Packed(), sightings: Packed() },
    calendar: Calendar { days: Packed(), indexes: Packed(), bits: Packed() },
    notes: range_min.Builder.new(),
    last_seen: Map(),
  }
}

// Adds a place's rows, which may be in any order. Of a species' rows on one day it keeps the one
// with the lowest sighting, since no stretch of whole days could have another as its earliest.
pub fn Builder.add_place(edit self, take rows: List<Row>) -> Section {
  // Within a day the order is by species alone. If it were by site or by sighting, the neighbors of
  // a sensitive species on a list would show where it was seen.
  rows.sort_by_int(row => (Int(row.day) << 32) | Int(row.species))

  from = @calendar.days.size
  var at = 0
  while at < rows.size {
    var row = copy rows[at]
    if at == 0 or rows[at - 1].day != row.day {
      @calendar.days.push(row.day)
      @calendar.add_cut(@notes.end)
    }

    while at < rows.size and rows[at].day == row.day and rows[at].species == row.species {
      row.sighting = min(row.sighting, rows[at].sighting)
      at += 1
    }

    @add_row(row)
  }

  Section { from, to: @calendar.days.size }
}

fn Builder.add_row(edit self, row: Row) {
  edit last_seen = @last_seen.get_or_insert(row.species, -1)
  @notes.push(last_seen)
  last_seen = @columns.species.size
  @columns.days.push(row.day)
  @columns.species.push(row.species)
  @columns.sightings.push(row.sighting)
}

pub fn Builder.finish(take self) -> Timeline {
  @calendar.add_cut(@notes.end)
  Timeline { columns: take @columns, calendar: take @calendar, shape: (take @notes).finish() }
}

fn Calendar.add_cut(edit self, cut: Cut) {
  @indexes.push(cut.index)
  @bits.push(cut.bit)
}

// The cut before a place's first row on or after a day. The search is over days, and not rows, so
// the calendar limits its length.
fn Calendar.cut_before(self, section: Section, day: Int) -> Cut {
  earlier = (section.to - section.from).partition_point(i => @days.get(section.from + i) < day)
  Cut { index: @indexes.get(section.from + earlier), bit: @bits.get(section.from + earlier) }
}

// A place's rows from one day to another, including both.
pub fn Timeline.stretch(self, section: Section, first_day: Int, last_day: Int) -> Stretch {
  Stretch {
    from: @calendar.cut_before(section, first_day),
    to: @calendar.cut_before(section, last_day + 1),
  }
}

pub fn Timeline.species_at(self, position: Int) -> u32 { u32(@columns.species.get(position)) }

pub fn Timeline.row(self, position: Int) -> Row {
  Row {
    day: Day(@columns.days.get(position)),
    species: @species_at(position),
    sighting: @columns.sightings.get(position),
  }
}

pub fn Timeline.size(self) -> Size { @columns.species.size }
pub fn Timeline.shape_bits(self) -> Int { @shape.bits() }

pub fn Timeline.table_bits(self) -> Int {
  rows = @columns.days.bits() + @columns.species.bits() + @columns.sightings.bits()
  rows + @calendar.days.bits() + @calendar.indexes.bits() + @calendar.bits.bits()
}

// The positions are in order. A probe is one range-minimum query and a look at the row it finds.
pub data Appearances { positions: List<Int> = [], species: Set<u32> = Set(), probes: Int = 0 }

// Finds each species' first row in a stretch.
//
// Each probe takes the row with the smallest note in a part of the stretch. If its species is new,
// it splits that part in two. If not, the part has no first appearance. That's only so because the
// parts are searched from left to right, so that whatever first appeared before a part is known.
pub fn Timeline.first_appearances(self, stretch: Stretch) -> Appearances {
  claim result.probes <= 2 * result.positions.size + 1
  claim every species: u32 {
    result.species.has(species)
      == any position in result.positions { @species_at(position) == species }
  }

  claim every i, position in result.positions {
    every j in 0..i { @species_at(result.positions[j]) != @species_at(position) }
  }

  var found = Appearances {}, part = stretch

  // The parts to the right of `part`, nearest last. Each begins with a first appearance.
  var waiting = List<Stretch>()
  loop {
    // Each find takes a probe, and at most one more is wasted just before it's listed.
    invariant found.probes <= 2 * found.positions.size + waiting.size

    // Whatever is marked is listed or waiting.
    invariant every species in found.species {
      (any position in found.positions { @species_at(position) == species })
        or any right in waiting { @species_at(right.from.index) == species }
    }

    // Every find is marked, whether it's listed or waiting.
    invariant every position in found.positions { found.species.has(@species_at(position)) }
    invariant every right in waiting { found.species.has(@species_at(right.from.index)) }

    // So no two finds are of the same species.
    invariant every i, position in found.positions {
      every j in 0..i { @species_at(found.positions[j]) != @species_at(position) }
    }

    invariant every i, right in waiting {
      (every j in 0..i {
        @species_at(waiting[j].from.index) != @species_at(right.from.index)
      })
        and every position in found.positions {
          @species_at(position) != @species_at(right.from.index)
        }
    }

    if part.from.index < part.to.index {
      smallest = @shape.minimum(part.from, part.to)
      found.probes += 1
      if found.species.add(@species_at(smallest.index)) {
        waiting.push(Stretch { from: smallest, to: part.to })
        part.to = smallest
        continue
      }
    }

    next = waiting.pop() else return found
    found.positions.push(next.from.index)
    part = Stretch { from: next.from.next(), to: next.to }
  }
}
