// Holds each place's sightings in order of date, one place after another, and finds the first
// appearance of each species in a stretch of them.
//
// While it's built, each row gets a note of where its species last appeared. A row is a first
// appearance in a stretch exactly when its note points to before the stretch, so the smallest note
// in any part of the stretch is a first appearance if that part has one. Only the notes' shape is
// kept, which is enough to find the smallest. (This is Muthukrishnan's document listing, in
// Sadakane's succinct form.)
import ../succinct/packed { Number, Packed }
import ../succinct/range_min { Shape }
import ../succinct/rising { Rising }
import ./days { Day }
import ./search { Appearances, BySlot, Find }

// Species are numbered from 0, in the order of their ids.
pub data Row { day: Day, species: u32, sighting: Number }

// One place's rows. A row's day plus `offset` is its time.
type Section { from: Size, to: Size, offset: Int }

// The rows are kept a column at a time. Each place's times start where the last one's ended, so
// that the whole column rises.
pub type Timeline {
  sections: List<Section>,
  times: Rising,
  sightings: Packed,
  species: BySlot,
  shape: Shape,
  species_count: Size,
}

// Sorts a place's rows. Of a species' rows on one day it keeps the one with the lowest sighting,
// since no stretch of whole days could have another as its earliest.
pub fn in_order(take rows: List<Row>) -> List<Row> {
  // Within a day the order is by species alone. If it were by site or by sighting, the neighbors of
  // a sensitive species on a list would show where it was seen.
  rows.sort_by_int(row => (Int(row.day) << 32) | Int(row.species))

  var kept = List<Row>()
  for row in rows {
    if edit kept.last() is some(last) and last.day == row.day and last.species == row.species {
      last.sighting = min(last.sighting, row.sighting)
    } else {
      kept.push(row)
    }
  }

  kept
}

// Indexes the rows of some places, which are numbered from 0. Each place's rows are in order, and
// run from one of the bounds up to the next.
pub fn Timeline.new(rows: [Row], bounds: [Int], species_count: Size) -> Timeline {
  var sections = List<Section>(), times = List<Number>()
  for place in 0..bounds.size - 1 {
    own = rows[bounds[place]..bounds[place + 1]]
    offset = (times.last() else 0) - Int(own.first()?.day else 0)
    sections.push(Section { from: bounds[place], to: bounds[place + 1], offset })
    for row in own { times.push(Int(row.day) + offset) }
  }

  var last_seen = List.filled(species_count, -1), largest = 0
  notes = List.filled_by(rows.size, position => {
    largest = max(largest, rows[position].sighting)
    replace(edit last_seen[rows[position].species], position)
  })

  var by_slot = List<u32>.filled(rows.size, 0)
  shape = Shape.new(notes, (slot, position) => { by_slot[slot] = rows[position].species })
  Timeline {
    sections,
    times: Rising.of(times),
    sightings: Packed.new(rows.size, largest, position => rows[position].sighting),
    species: BySlot.new(by_slot, species_count),
    shape,
    species_count,
  }
}

// Finds each species' first row at a place from one day to another, including both.
pub fn Timeline.first_appearances(self, place: Int, first: Day, last: Day) -> Appearances {
  require first <= last

  section = @sections[place]
  from = @times.first_at_least(section.from, section.to, Int(first) + section.offset)
  to = @times.first_at_least(section.from, section.to, Int(last) + 1 + section.offset)
  search.first_appearances(@shape, @species, @species_count, from, to)
}

pub inline fn Timeline.row(self, place: Int, find: Find) -> Row {
  Row {
    day: Day(@times.get(find.position) - @sections[place].offset),
    species: find.species,
    sighting: @sightings.get(find.position),
  }
}

pub fn Timeline.size(self) -> Size { @shape.size }
pub fn Timeline.shape_bits(self) -> Int { @shape.bits() }
pub fn Timeline.table_bits(self) -> Int { @times.bits() + @species.bits() + @sightings.bits() }
