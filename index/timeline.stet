// Holds each place's sightings in order of date, one place after another, and finds the first
// appearance of each species in a stretch of them.
//
// While it's built, each row gets a note of where its species last appeared. A row is a first
// appearance in a stretch exactly when its note points to before the stretch, so the smallest note
// in any part of the stretch is a first appearance if that part has one. Only the notes' shape is
// kept, which is enough to find the smallest. (This is Muthukrishnan's document listing, in
// Sadakane's succinct form.)
import ../succinct/packed { Number, Packed }
import ../succinct/range_min { Outline, Shape }
import ../succinct/rising { Rising }
import ./days { Day }
import ./life_list { LifeLists, Part }
import ./rows { Row }
import ./scan
import ./search { BySlot, Find }

// How many rows' shape and species are loaded ahead of a search. Its probes are close together at
// first, and further on most of what was loaded wouldn't be read.
const rows_ahead = 2048

// One place's rows. A row's day plus `offset` is its time.
type Section {
  from: Size,
  to: Size,
  offset: Int,
  first_day: Day,
  last_day: Day,
  species_count: Size,
  life_list: Part,
}

// The rows are kept a column at a time. Each place's times start where the last one's ended, so
// that the whole column rises.
pub type Timeline {
  sections: List<Section>,
  times: Rising,
  sightings: Packed,
  species: BySlot,
  shape: Shape,
  life_lists: LifeLists,
  species_count: Size,
}

// Indexes the rows of some places, which are numbered from 0. Each place's rows are in order, and
// run from one of the bounds up to the next.
pub simd fn Timeline.new(bounds: [Int], species_count: Size, row_at: fn(Int) -> Row) -> Timeline {
  size = bounds[bounds.size - 1]
  var sections = List<Section>(), life_lists = life_list.Builder.new()
  var times = List<Number>(), notes = List<Int>(), largest = 0
  var last_seen = List.filled(species_count, -1), firsts = List<Number>()
  for place in 0..bounds.size - 1 {
    (from, to) = (bounds[place], bounds[place + 1])
    (first_day, last_day) = if from < to {
      (row_at(from).day, row_at(to - 1).day)
    } else {
      (Day(0), Day(0))
    }

    offset = (times.last() else 0) - Int(first_day)
    firsts.clear()
    for position in from..to {
      row = row_at(position)
      note = replace(edit last_seen[row.species], position)
      if note < from { firsts.push(position) }
      notes.push(note)
      times.push(Int(row.day) + offset)
      largest = max(largest, row.sighting)
    }

    part = life_lists.add(to - from, firsts, row_at)
    sections.push(Section {
      from,
      to,
      offset,
      first_day,
      last_day,
      species_count: firsts.size,
      life_list: part,
    })
  }

  var by_slot = List<u32>.filled(size, 0)
  shape = Shape.new(notes, (slot, position) => { by_slot[slot] = row_at(position).species })
  Timeline {
    sections,
    times: Rising.of(times),
    sightings: Packed.new(size, largest, position => row_at(position).sighting),
    species: BySlot.new(by_slot, species_count),
    shape,
    life_lists: life_lists.finish(),
    species_count,
  }
}

// Each species' first row in a stretch, in order, and how many probes a search for them takes.
pub type Listing { source: Source, pub readonly probes: Int }

// The days of a search's finds are their times less the offset.
type Source = life_list([Row]) | searched(List<Find>, Int)

// A place's rows from one position up to another, which are those of some whole days.
pub type Stretch { section: Section, from: Size, to: Size, last_day: Day }

// A place's rows from one day to another, including both.
pub simd fn Timeline.stretch(self, place: Int, first: Day, last: Day) -> Stretch {
  require first <= last

  section = @sections[place]
  if first <= section.first_day and last >= section.last_day {
    return Stretch { section, from: section.from, to: section.to, last_day: last }
  }

  start = @times.near(section.from, section.to, Int(first) + section.offset)
  end = @times.near(section.from, section.to, Int(last) + 1 + section.offset)
  @times.prefetch(start.from)
  @times.prefetch(end.from)
  if first > section.first_day {
    @shape.prefetch(end.from, end.to)
    @shape.prefetch(start.from, min(end.to, start.from + rows_ahead))
  }

  Stretch { section, from: @times.exactly(start), to: @times.exactly(end), last_day: last }
}

fn Stretch.is_on_life_list(self) -> Bool {
  @from == @section.from and not @section.life_list.is_empty()
}

// Lists each species' first row in a stretch.
pub fn Timeline.listing(self, stretch: Stretch) -> Listing {
  if stretch.is_on_life_list() {
    start = @life_lists.up_to(stretch.section.life_list, stretch.last_day, stretch.to)
    return Listing { source: :life_list(start.rows), probes: start.probes }
  }

  var found = @search(stretch, @outline(stretch))
  Listing { probes: found.probes, source: :searched(take found.finds, stretch.section.offset) }
}

fn Timeline.outline(self, stretch: Stretch) -> Outline { @shape.outline(stretch.from, stretch.to) }

fn Timeline.search(self, stretch: Stretch, outline: Outline) -> search.Appearances {
  @species.prefetch(stretch.from, min(stretch.to, stretch.from + rows_ahead))
  most_finds = min(stretch.to - stretch.from, stretch.section.species_count)
  search.first_appearances(@shape, outline, @species, @species_count, most_finds)
}

// The size of a stretch's listing.
pub fn Timeline.count(self, stretch: Stretch) -> Size {
  if stretch.is_on_life_list() { return @listing(stretch).size() }

  outline = @outline(stretch)
  if @species is :few(species)
      and scan.may_count(stretch.to - stretch.from, stretch.section.species_count) {
    if scan.count(outline, species, @species_count) is some(count) { return count }
  }

  @search(stretch, outline).finds.size
}

// The day that a stretch's listing has for a species.
pub fn Timeline.first_day(self, stretch: Stretch, wanted: u32) -> Day? {
  if stretch.is_on_life_list() {
    return @life_lists.day_of(stretch.section.life_list, wanted, stretch.last_day)
  }

  outline = @outline(stretch)
  sought = if @species is :few(species) {
    scan.seek(outline, species, u16(wanted))
  } else {
    scan.Sought.too_far
  }

  position = match sought {
    :in_slot(slot) => @shape.index_of(slot)
    :absent => return none
    :too_far =>
      (try @search(stretch, outline).finds.first_where(find => find.species == wanted)).position
  }

  Day(@times.get(position) - stretch.section.offset)
}

pub fn Listing.size(self) -> Size {
  match @source {
    :life_list(rows) => rows.size
    :searched(finds, _) => finds.size
  }
}

pub inline fn Listing.each_species(self, visit: fn(u32)) {
  match @source {
    :life_list(rows) => {
      for row in rows { visit(row.species) }
    }
    :searched(finds, _) => {
      for find in finds { visit(find.species) }
    }
  }
}

// Visits the rows of one of this timeline's listings whose species are wanted.
pub inline fn Timeline.each_row(
  self,
  listing: Listing,
  is_wanted: fn(u32) -> Bool,
  visit: fn(Row),
) {
  match listing.source {
    :life_list(rows) => {
      for row in rows {
        if is_wanted(row.species) { visit(row) }
      }
    }
    :searched(finds, offset) => {
      for find in finds {
        if not is_wanted(find.species) { continue }
        day = Day(@times.get(find.position) - offset)
        visit(Row { day, species: find.species, sighting: @sightings.get(find.position) })
      }
    }
  }
}

pub fn Timeline.size(self) -> Size { @shape.size }
pub fn Timeline.shape_bits(self) -> Int { @shape.bits() }

pub fn Timeline.table_bits(self) -> Int {
  @times.bits() + @species.bits() + @sightings.bits() + @life_lists.bits()
}
