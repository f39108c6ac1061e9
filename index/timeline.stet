// Holds each place's sightings in order of date, one place after another, and finds the first
// appearance of each species in a stretch of them.
//
// While it's built, each row gets a note of where its species last appeared. A row is a first
// appearance in a stretch exactly when its note points to before the stretch, so the smallest note
// in any part of the stretch is a first appearance if that part has one. Only the notes' shape is
// kept, which is enough to find the smallest. (This is Muthukrishnan's document listing, in
// Sadakane's succinct form.)
import ../succinct/packed { Number, Packed }
import ../succinct/range_min { Shape }
import ../succinct/rising { Rising }
import ./days { Day }
import ./life_list { LifeLists, Part }
import ./rows { Extent, Format, Row }
import ./scan
import ./search { Appearances, Run }
import ./species { Columns, SpeciesSet }

// One place's rows. A row's day plus `offset` is its time.
type Section {
  from: Size,
  to: Size,
  offset: Int,
  first_day: Day,
  last_day: Day,
  species_count: Size = 0,
  life_list: Part = Part.empty(),
}

// The rows are kept a column at a time. Each place's times start where the last one's ended, so
// that the whole column rises.
pub type Timeline {
  sections: List<Section>,
  times: Rising,
  sightings: Packed,
  species: Columns,
  shape: Shape,
  life_lists: LifeLists,
  species_count: Size,
  pub readonly rows: ProofOnly<List<Row>>,
}

// Indexes the rows of some places, which are numbered from 0. Each place's rows are in order, and
// run from one of the bounds up to the next.
pub fn Timeline.new<F: Format>(
  format: F,
  take records: List<F.Record>,
  bounds: [Int],
  extent: Extent,
) -> Timeline {
  rows: ProofOnly<List<Row>> = proof_only(records.map(record => format.row(record)))
  var sections = List<Section>(), time = 0
  sections.reserve_exact(bounds.size - 1)
  for place in 0..bounds.size - 1 {
    (from, to) = (bounds[place], bounds[place + 1])
    first_day = if from < to { format.row(records[from]).day } else { 0 }
    last_day = if from < to { format.row(records[to - 1]).day } else { 0 }
    sections.push(Section { from, to, offset: time - Int(first_day), first_day, last_day })
    time += Int(last_day - first_day)
  }

  times = times_of(format, records, sections)
  sightings = sightings_of(format, records, extent.largest_sighting)

  // The records are dropped before the notes are made, which take as much room.
  var columns = Columns.new(
    extent.species_count,
    records.size,
    position => format.row(records[position]).species,
  )
  records = []
  var life_lists = life_list.Builder.new()
  notes = notes_of(columns, extent.species_count, edit sections, (section, firsts) => {
    life_lists.add(section.to - section.from, firsts, position => Row {
      day: Day(times.get(position) - section.offset),
      species: columns.at(position),
      sighting: sightings.get(position),
    })
  })

  shape = columns.add_slots(notes)
  Timeline {
    sections,
    times,
    sightings,
    species: columns,
    shape,
    life_lists: life_lists.finish(),
    species_count: extent.species_count,
    rows,
  }
}

simd fn times_of<F: Format>(format: F, records: [F.Record], sections: [Section]) -> Rising {
  // A row's place is at or soon after that of the first row in its eight.
  var places = List<Int>()
  places.reserve_exact(records.size.ceil_div(8))
  for place, section in sections { places.grow_to(section.to.ceil_div(8), place) }
  Rising.new(records.size, position => {
    section = sections[place_of(position, sections, places[position / 8])]
    Int(format.row(records[position]).day) + section.offset
  })
}

inline fn place_of(position: Int, sections: [Section], guess: Int) -> Int {
  var place = guess
  while position >= sections[place].to { place += 1 }
  place
}

simd fn sightings_of<F: Format>(format: F, records: [F.Record], largest: Number) -> Packed {
  Packed.new(records.size, largest, position => format.row(records[position]).sighting)
}

// Notes where each row's species last appeared, or -1. The rows whose notes are before their place
// are its life list, which `keep` is given.
fn notes_of(
  columns: Columns,
  species_count: Size,
  edit sections: [Section],
  keep: fn(Section, [Number]) -> Part,
) -> List<Int> {
  var notes = List.filled(sections[sections.size - 1].to, 0)
  var last_seen = List.filled(species_count, -1), firsts = List<Number>()
  for edit section in sections {
    firsts.clear()
    for position in section.from..section.to {
      note = replace(edit last_seen[columns.at(position)], position)
      if note < section.from { firsts.push(position) }
      notes[position] = note
    }

    section.species_count = firsts.size
    section.life_list = keep(section, firsts)
  }

  notes
}

// Each species' first row in a stretch, in order, and how many probes a search for them takes.
pub type Listing { source: Source, pub readonly probes: Int }

type Source = kept([Row]) | made(List<Row>)

pub fn Listing.rows(self) -> [Row] {
  match @source {
    :kept(rows) => rows
    :made(rows) => rows
  }
}

// A place's rows from one position up to another, which are those of some whole days.
pub type Stretch { section: Section, from: Size, to: Size, last_day: Day }

// A place's rows from one day to another, including both.
pub simd fn Timeline.stretch(self, place: Int, first: Day, last: Day) -> Stretch {
  require first <= last

  section = @sections[place]
  if first <= section.first_day and last >= section.last_day {
    return Stretch { section, from: section.from, to: section.to, last_day: last }
  }

  start = @times.near(section.from, section.to, Int(first) + section.offset)
  end = @times.near(section.from, section.to, Int(last) + 1 + section.offset)
  @times.prefetch(start.from)
  @times.prefetch(end.from)
  if first > section.first_day {
    @shape.prefetch(end.from, end.to)
    @shape.prefetch(start.from, min(end.to, start.from + search.rows_ahead))
  }

  Stretch { section, from: @times.exactly(start), to: @times.exactly(end), last_day: last }
}

fn Stretch.is_on_life_list(self) -> Bool {
  @from == @section.from and not @section.life_list.is_empty()
}

// Lists each species' first row in a stretch.
pub fn Timeline.listing(self, stretch: Stretch) -> Listing {
  if stretch.is_on_life_list() {
    start = @life_lists.up_to(stretch.section.life_list, stretch.last_day, stretch.to)
    return Listing { source: :kept(start.rows), probes: start.probes }
  }

  found = @search(stretch)
  Listing { probes: found.probes(), source: :made(@rows_at(found.positions(), stretch)) }
}

// A stretch's listing without some species.
pub simd fn Timeline.listing_except(self, stretch: Stretch, known: SpeciesSet) -> Listing {
  if stretch.is_on_life_list() {
    whole = @listing(stretch)
    return Listing {
      probes: whole.probes,
      source: :made(whole.rows().filter(row => not known.has(row.species))),
    }
  }

  found = @search(stretch)

  // The new ones come in no pattern, so each position is written, and then kept or written over.
  var positions = found.positions(), kept = 0
  for at in 0..positions.size {
    position = positions[at]
    positions[kept] = position
    kept += Int(not known.has(@species.at(position)))
  }

  Listing { probes: found.probes(), source: :made(@rows_at(positions[..kept], stretch)) }
}

simd fn Timeline.rows_at(self, positions: [Int], stretch: Stretch) -> List<Row> {
  positions.map(position => Row {
    day: Day(@times.get(position) - stretch.section.offset),
    species: @species.at(position),
    sighting: @sightings.get(position),
  })
}

fn Stretch.run(self) -> Run { Run { from: @from, to: @to } }

// A species has only one row in a day, so such a stretch needs no search.
inline fn Timeline.is_one_day(self, stretch: Stretch) -> Bool {
  stretch.to - stretch.from < 2 or @times.get(stretch.from) == @times.get(stretch.to - 1)
}

// Searches a stretch whose rows will be wanted, and loads them meanwhile.
fn Timeline.search(self, stretch: Stretch) -> Appearances {
  if @is_one_day(stretch) { return search.all_of(stretch.run(), @rows) }
  for at in stretch.from..min(stretch.to, stretch.from + 64) by 16 { @sightings.prefetch(at) }
  by_position: [u16] = if @species is :few(orders) { orders.by_position } else { [] }
  var seen = SpeciesSet.new(@species_count)
  search.first_appearances(@shape, @species, stretch.run(), @rows, edit seen, position => {
    @times.prefetch(position)
    by_position.prefetch(position)
    @sightings.prefetch(position)
  })
}

// The species of a stretch's listing, how many they are, and its probes.
pub data Census { species: SpeciesSet, size: Size, probes: Int }

pub fn Timeline.census(self, stretch: Stretch) -> Census {
  var seen = SpeciesSet.new(@species_count)
  if stretch.is_on_life_list() {
    start = @life_lists.up_to(stretch.section.life_list, stretch.last_day, stretch.to)
    for row in start.rows { seen.add(row.species) }
    return Census { species: seen, size: start.rows.size, probes: start.probes }
  }

  found = search.first_appearances(@shape, @species, stretch.run(), @rows, edit seen, _ => {})
  Census { species: seen, size: found.size, probes: found.probes() }
}

// The size of a stretch's listing.
pub fn Timeline.count(self, stretch: Stretch) -> Size {
  if stretch.is_on_life_list() { return @listing(stretch).rows().size }
  if @is_one_day(stretch) { return stretch.to - stretch.from }
  if @species is :few(orders) {
    numbers = orders.by_position[stretch.from..stretch.to]
    if scan.count(numbers, stretch.section.species_count, @species_count) is some(count) {
      return count
    }
  }

  @census(stretch).size
}

// The day that a stretch's listing has for a species.
pub fn Timeline.first_day(self, stretch: Stretch, wanted: u32) -> Day? {
  if stretch.is_on_life_list() {
    return @life_lists.day_of(stretch.section.life_list, wanted, stretch.last_day)
  }

  if @species is :few(orders) {
    match scan.seek(orders.by_position[stretch.from..stretch.to], u16(wanted)) {
      :at(row) => return Day(@times.get(stretch.from + row) - stretch.section.offset)
      :absent => return none
      :too_far => {}
    }
  }

  @listing(stretch).rows().first_where(row => row.species == wanted)?.day
}

pub fn Timeline.size(self) -> Size { @shape.size }
pub fn Timeline.shape_bits(self) -> Int { @shape.bits() }

pub fn Timeline.table_bits(self) -> Int {
  @times.bits() + @species.bits() + @sightings.bits() + @life_lists.bits()
}
