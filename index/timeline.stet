// Holds the rows of some places, each in a numbered *section* and in order of date, and finds the
// first appearance of each species in a stretch of them.
//
// While it's built, each row gets a note of where its species last appeared. A row is a first
// appearance in a stretch exactly when its note points to before the stretch, so the smallest note
// in any part of the stretch is a first appearance if that part has one. Only the notes' shape is
// kept, which is enough to find the smallest. (This is Muthukrishnan's document listing, in
// Sadakane's succinct form.)
import ../succinct/packed { Number, Packed }
import ../succinct/range_min { Shape }
import ../succinct/rising { Rising }
import ./baseline { Baseline }
import ./days { Day, Days }
import ./firsts {
  Span, are_notes, first_rows, is_first, is_period, is_first_day, is_note, probes_for,
}
import ./life_list { Builder, LifeLists, Part, is_worth_keeping }
import ./rows { Extent, Format, Row, is_in_order, rows_in }
import ./scan
import ./search { Appearances, Run }
import ./species { Columns, SpeciesSet }

part proofs/timeline

// Where a section's rows are, and what's known of them. A row's day plus `offset` is its time.
type Header {
  from: Size,
  to: Size,
  offset: Int,
  first_day: Day,
  last_day: Day,
  species_count: Size = 0,
  life_list: Part = Part.empty(),
}

// The rows are kept a column at a time. Each section's times start where the last one's ended, so
// that the whole column rises.
pub type Timeline {
  headers: List<Header>,
  times: Rising,
  origins: Packed,
  species: Columns,
  shape: Shape,
  life_lists: LifeLists,
  species_count: Size,
  pub readonly rows: ProofOnly<List<Row>>,
}
  claim @origins.numbers == @rows.map(row => row.origin) and @species.holds(@rows, @shape.forest)
  claim are_notes(@rows, @shape.forest.values)
  claim @times.size() == @rows.size and @times.never_falls()
  claim every header in @headers { header.is_timed(@rows, @times) }
  claim every header in @headers { @life_lists.lists(header.life_list, header.span(@rows)) }

pub spec fn Timeline.section_count(self) -> Int { @headers.size }

// Where a section's rows are.
pub spec fn Timeline.span(self, section: Int) -> Span {
  require 0 <= section < @section_count()

  @headers[section].span(@rows)
}

pub spec fn Timeline.rows_of(self, section: Int) -> [Row] {
  if 0 <= section < @section_count() { @rows[@span(section).from..@span(section).to] } else { [] }
}

// Indexes the rows of some sections, which are numbered from 0. Each section's rows are in order,
// and run from one of the bounds up to the next.
pub fn Timeline.new<F: Format>(
  format: F,
  take records: List<F.Record>,
  bounds: [Int],
  extent: Extent,
) -> Timeline {
  proved require are_bounds(bounds, rows_in(format, records))
  claim result.rows == rows_in(format, records) and result.section_count() == bounds.size - 1
  claim every section in 0..bounds.size - 1 {
    result.span(section).from == bounds[section] and result.span(section).to == bounds[section + 1]
  }

  rows: ProofOnly<List<Row>> = proof_only(rows_in(format, records))
  var headers = headers_of(format, records, bounds)
  times = times_of(format, records, headers)
  origins = origins_of(format, records, extent.largest_origin)

  // The records are dropped before the notes are made, which take as much room.
  var columns = Columns.new(
    extent.species_count,
    records.size,
    position => format.row(records[position]).species,
  )
  records = []
  table = Table { times, origins, species: columns }
  var life_lists = Builder.new()
  notes = notes_of(table, extent.species_count, edit headers, edit life_lists, rows)
  shape = columns.add_slots(notes, rows)
  Timeline {
    headers,
    times,
    origins,
    species: columns,
    shape,
    life_lists: life_lists.finish(),
    species_count: extent.species_count,
    rows,
  }
}

// The bounds divide all the rows among some sections, and each section's are in order.
pub spec fn are_bounds(bounds: [Int], rows: [Row]) -> Bool {
  bounds.size >= 1
    and bounds[0] == 0
    and bounds[bounds.size - 1] == rows.size
    and every section in 0..bounds.size - 1 {
      is_in_order(rows, bounds[section], bounds[section + 1])
    }
}

fn headers_of<F: Format>(format: F, records: [F.Record], bounds: [Int]) -> List<Header> {
  spec rows = rows_in(format, records)

  proved require are_bounds(bounds, rows)
  claim result.size == bounds.size - 1 and are_laid_out(result, rows, rows.size)
  claim every section, header in result {
    header.from == bounds[section] and header.to == bounds[section + 1]
  }

  claim every header in result { header.life_list.is_empty() }

  var headers = List<Header>(), time = 0
  headers.reserve_exact(bounds.size - 1)
  for section in 0..bounds.size - 1 {
    invariant headers.size == section and are_laid_out(headers, rows, bounds[section])
    invariant every done, header in headers {
      header.from == bounds[done]
        and header.to == bounds[done + 1]
        and header.offset + header.last_day <= time
        and header.life_list.is_empty()
    }

    (from, to) = (bounds[section], bounds[section + 1])
    first_day = if from < to { format.row(records[from]).day } else { 0 }
    last_day = if from < to { format.row(records[to - 1]).day } else { 0 }
    headers.push(Header { from, to, offset: time - Int(first_day), first_day, last_day })
    time += Int(last_day - first_day)
  }

  headers
}

simd fn times_of<F: Format>(format: F, records: [F.Record], headers: [Header]) -> Rising {
  spec rows = rows_in(format, records)

  proved require are_laid_out(headers, rows, rows.size)
  claim result.size() == rows.size and result.never_falls()
  claim every header in headers { header.is_timed(rows, result) }

  // A row's section is at or soon after that of the first row in its eight.
  var guesses = List<Int>()
  guesses.reserve_exact(records.size.ceil_div(8))
  for section, header in headers {
    invariant 8 * guesses.size >= if section == 0 { 0 } else { headers[section - 1].to }
    invariant every eight, guess in guesses {
      0 <= guess < section and headers[guess].from <= 8 * eight
    }

    guesses.grow_to(header.to.ceil_div(8), section)
  }

  times = Rising.new(records.size, position => {
    header = headers[section_of(position, headers, guesses[position / 8])]
    Int(format.row(records[position]).day) + header.offset
  })

  proof times_rise(times, headers, rows)
  times
}

inline fn section_of(position: Int, headers: [Header], guess: Int) -> Int {
  claim 0 <= result < headers.size and position < headers[result].to
  claim result == guess or headers[result - 1].to <= position

  var section = guess
  while position >= headers[section].to { section += 1 }
  section
}

simd fn origins_of<F: Format>(format: F, records: [F.Record], largest: Number) -> Packed {
  claim result.numbers == rows_in(format, records).map(row => row.origin)

  Packed.new(records.size, largest, position => format.row(records[position]).origin)
}

// The columns that a row is read from.
data Table { times: read Rising, origins: read Packed, species: read Columns }

inline fn Timeline.table(self) -> Table {
  Table { times: @times, origins: @origins, species: @species }
}

simd fn Table.rows_at(
  self,
  positions: [Int],
  header: Header,
  rows: ProofOnly<List<Row>>,
) -> List<Row> {
  proved require @holds(rows) and header.is_timed(rows, @times)
  proved require every position in positions { header.from <= position < header.to }
  claim result == positions.map(position => rows[position])

  positions.map(position => Row {
    day: Day(@times.get(position) - header.offset),
    species: @species.at(position),
    origin: @origins.get(position),
  })
}

// How many sections there are, and where one's rows are.
pub fn Timeline.sections(self) -> Size {
  claim result == @section_count()

  @headers.size
}

pub fn Timeline.run(self, section: Int) -> Run {
  claim 0 <= section < @section_count()
  claim result.from == @span(section).from and result.to == @span(section).to
  claim is_in_order(@rows, result.from, result.to)

  Run { from: @headers[section].from, to: @headers[section].to }
}

// The days that a section's rows are within.
pub fn Timeline.days(self, section: Int) -> Days {
  claim 0 <= section < @section_count()
  claim every row in @rows_of(section) { result.has(row.day) }

  Days { first: @headers[section].first_day, last: @headers[section].last_day }
}

// One of a section's rows.
pub inline fn Timeline.row(self, section: Int, position: Int) -> Row {
  proved require 0 <= section < @section_count()
    and @span(section).from <= position < @span(section).to
  claim position < @rows.size and result == @rows[position]

  Row {
    day: Day(@times.get(position) - @headers[section].offset),
    species: @species.at(position),
    origin: @origins.get(position),
  }
}

// Notes where each row's species last appeared, or -1. The rows whose notes are before their
// section are its life list.
fn notes_of(
  table: Table,
  species_count: Size,
  edit headers: [Header],
  edit life_lists: Builder,
  rows: ProofOnly<List<Row>>,
) -> List<Int> {
  proved require table.holds(rows) and are_laid_out(headers, rows, rows.size)
  proved require every header in headers { header.is_timed(rows, table.times) }
  claim are_notes(rows, result)
  claim every section, header in headers { header.is_like((old headers)[section]) }
  claim every header in headers { life_lists.lists(header.life_list, header.span(rows)) }

  var notes = List.filled(headers[headers.size - 1].to, 0)
  var last_seen = List.filled(species_count, -1), found = List<Int>()
  for section in 0..headers.size {
    spec noted = if section == 0 { 0 } else { (old headers)[section - 1].to }

    // `last_seen` isn't reset between sections, so a note may point into an earlier one.
    invariant notes.size == rows.size and is_noted(notes, last_seen, rows, noted)

    header = copy headers[section]
    found.clear()
    for position in header.from..header.to {
      // Every row so far has its note, and `last_seen` has each species' latest row.
      invariant notes.size == rows.size and is_noted(notes, last_seen, rows, position)

      spec (notes_before, seen_before) = (notes, last_seen)
      note = replace(edit last_seen[table.species.at(position)], position)
      if note < header.from { found.push(position) }
      notes[position] = note
      proof notes_one(notes_before, seen_before, notes, last_seen, rows, header.from, position)
    }

    life_list = if is_worth_keeping(header.to - header.from, found.size) {
      life_lists.add(table.rows_at(found, header, rows), found, proof_only(header.span(rows)))
    } else {
      Part.empty()
    }

    prove every done in 0..section {
      life_lists.lists(headers[done].life_list, headers[done].span(rows))
    }

    headers[section] = Header { ..header, species_count: found.size, life_list }
  }

  notes
}

// Each species' first row in a stretch, in order, and how many probes a search for them takes.
pub type Listing { storage: Storage, pub readonly probes: Int }

type Storage = kept([Row]) | made(List<Row>)

pub spec fn Listing.listed(self) -> [Row] {
  match @storage {
    :kept(rows) => rows
    :made(rows) => rows
  }
}

pub fn Listing.rows(self) -> [Row] {
  claim result == @listed()

  match @storage {
    :kept(rows) => rows
    :made(rows) => rows
  }
}

// A section's rows from one position up to another, which are those of some whole days.
pub type Stretch { header: Header, pub readonly from: Size, pub readonly to: Size, last_day: Day }

pub spec fn Timeline.has(self, stretch: Stretch) -> Bool {
  spec header = stretch.header

  header.is_timed(@rows, @times)
    and @life_lists.lists(header.life_list, header.span(@rows))
    and header.from <= stretch.from <= stretch.to <= header.to
    and every at in header.from..header.to {
      (at < stretch.to) == (@rows[at].day <= stretch.last_day)
    }
}

// The section's rows after a stretch are just those after a day, even if the stretch is empty.
pub spec fn Timeline.ends_at(self, section: Int, stretch: Stretch, last: Day) -> Bool {
  0 <= section < @section_count() and every at in @span(section).from..@span(section).to {
    (at < stretch.to) == (@rows[at].day <= last)
  }
}

// What a stretch's listing has, and how many probes that takes.
pub spec fn Timeline.first_rows(self, stretch: Stretch) -> List<Row> {
  first_rows(@rows, stretch.from, stretch.to)
}

pub spec fn Timeline.probes_for(self, stretch: Stretch) -> Int {
  probes_for(@rows, stretch.from, stretch.to)
}

// A section's rows from one day to another, including both.
pub simd fn Timeline.stretch(self, section: Int, first: Day, last: Day) -> Stretch {
  require first <= last
  claim 0 <= section < @section_count() and @has(result)
  claim is_period(@span(section), result.from, result.to, first, last)
  claim @ends_at(section, result, last)

  header = @headers[section]
  if first <= header.first_day and last >= header.last_day {
    return Stretch { header, from: header.from, to: header.to, last_day: last }
  }

  start = @times.near(header.from, header.to, Int(first) + header.offset)
  end = @times.near(header.from, header.to, Int(last) + 1 + header.offset)
  @times.prefetch(start.from)
  @times.prefetch(end.from)
  if first > header.first_day {
    @shape.prefetch(end.from, end.to)
    @shape.prefetch(start.from, min(end.to, start.from + search.rows_ahead))
  }

  Stretch { header, from: @times.exactly(start), to: @times.exactly(end), last_day: last }
}

fn Stretch.is_on_life_list(self) -> Bool {
  @from == @header.from and not @header.life_list.is_empty()
}

inline fn Timeline.life_list_up_to(self, stretch: Stretch) -> life_list.Start {
  proved require @has(stretch) and stretch.is_on_life_list()
  claim result.rows == @first_rows(stretch) and result.probes == @probes_for(stretch)

  header = stretch.header
  @life_lists.up_to(header.life_list, stretch.last_day, stretch.to, proof_only(header.span(@rows)))
}

// Lists each species' first row in a stretch.
pub fn Timeline.listing(self, stretch: Stretch) -> Listing {
  proved require @has(stretch)
  claim result.listed() == @first_rows(stretch) and result.probes == @probes_for(stretch)
  claim if succeeds { search.works_within(@probes_for(stretch)) }

  if stretch.is_on_life_list() {
    start = @life_list_up_to(stretch)
    return Listing { storage: :kept(start.rows), probes: start.probes }
  }

  found = @search(stretch)
  rows = @table().rows_at(found.positions(), stretch.header, @rows)
  Listing { probes: found.probes(), storage: :made(rows) }
}

// A stretch's listing, with only the species that are new.
pub simd fn Timeline.new_listing(self, stretch: Stretch, baseline: Baseline) -> Listing {
  proved require @has(stretch)
  claim result.listed() == baseline.new_among(@first_rows(stretch))
  claim result.probes == @probes_for(stretch)
  claim if succeeds { search.works_within(@probes_for(stretch)) }

  if stretch.is_on_life_list() {
    whole = @listing(stretch)
    return Listing { probes: whole.probes, storage: :made(baseline.new_rows(whole.rows())) }
  }

  found = @search(stretch)

  // The new ones come in no pattern, so each position is written, and then kept or written over.
  var positions = found.positions(), kept = 0
  spec all = positions
  for at in 0..positions.size {
    invariant 0 <= kept <= at and positions.size == all.size and positions[at..] == all[at..]
    invariant positions[..kept].map(position => @rows[position])
      == baseline.new_among(@first_rows(stretch)[..at])

    position = positions[at]
    positions[kept] = position
    kept += Int(baseline.is_new(@species.at(position)))
  }

  rows = @table().rows_at(positions[..kept], stretch.header, @rows)
  Listing { probes: found.probes(), storage: :made(rows) }
}

fn Stretch.run(self) -> Run { Run { from: @from, to: @to } }

// A species has only one row in a day, so such a stretch needs no search.
inline fn Timeline.is_one_day(self, stretch: Stretch) -> Bool {
  proved require @has(stretch)
  claim if result {
    every at in stretch.from..stretch.to { is_first(@rows, stretch.from, at) }
  }

  claim if result { @first_rows(stretch).size == stretch.to - stretch.from }

  is_one = stretch.to - stretch.from < 2 or @times.get(stretch.from) == @times.get(stretch.to - 1)
  proof if is_one { one_day_repeats_nothing(@rows, stretch.from, stretch.to) }
  is_one
}

// Searches a stretch whose rows will be wanted, and loads them meanwhile.
fn Timeline.search(self, stretch: Stretch) -> Appearances {
  proved require @has(stretch)
  claim result.range == stretch.run() and result.rows == @rows
  claim if succeeds { search.works_within(@probes_for(stretch)) }

  if @is_one_day(stretch) { return search.all_of(stretch.run(), @rows) }
  for at in stretch.from..min(stretch.to, stretch.from + 64) by 16 { @origins.prefetch(at) }
  by_position: [u16] = if @species is :few(orders) { orders.by_position } else { [] }
  var seen = SpeciesSet.new(@species_count)
  search.first_appearances(@shape, @species, stretch.run(), @rows, edit seen, position => {
    @times.prefetch(position)
    by_position.prefetch(position)
    @origins.prefetch(position)
  })
}

// The species of a stretch's listing, how many they are, and its probes.
pub data Census { species: SpeciesSet, size: Size, probes: Int }

pub fn Timeline.census(self, stretch: Stretch) -> Census {
  proved require @has(stretch)
  claim result.size == @first_rows(stretch).size and result.probes == @probes_for(stretch)
  claim if succeeds { search.works_within(@probes_for(stretch)) }
  claim every species: u32 {
    result.species.holds(species) == any row in @first_rows(stretch) { row.species == species }
  }

  var seen = SpeciesSet.new(@species_count)
  if stretch.is_on_life_list() {
    start = @life_list_up_to(stretch)
    for row in start.rows { seen.add(row.species) }

    return Census { species: seen, size: start.rows.size, probes: start.probes }
  }

  found = search.first_appearances(@shape, @species, stretch.run(), @rows, edit seen, _ => {})
  prove every species: u32 {
    seen.holds(species) == any row in @first_rows(stretch) { row.species == species }
  } by {
    firsts.species_is_listed(@rows, stretch.from, stretch.to, species)
  }

  Census { species: seen, size: found.size, probes: found.probes() }
}

// The size of a stretch's listing.
pub fn Timeline.count(self, stretch: Stretch) -> Size {
  proved require @has(stretch)
  claim result == @first_rows(stretch).size
  claim if succeeds { search.works_within(@probes_for(stretch)) }
  claim if succeeds { scan.marks_at_most(result) }

  if stretch.is_on_life_list() { return @listing(stretch).rows().size }
  if @is_one_day(stretch) { return stretch.to - stretch.from }
  if @species is :few(orders) {
    numbers = orders.by_position[stretch.from..stretch.to]
    span: ProofOnly<Span> = proof_only(Span { rows: @rows, from: stretch.from, to: stretch.to })
    if scan.count(numbers, stretch.header.species_count, @species_count, span) is some(count) {
      return count
    }
  }

  @census(stretch).size
}

// The day that a stretch's listing has for a species.
pub fn Timeline.first_day(self, stretch: Stretch, wanted: u32) -> Day? {
  proved require @has(stretch)
  claim is_first_day(result, @rows, stretch.from, stretch.to, wanted)
  claim if succeeds { search.works_within(@probes_for(stretch)) }

  if stretch.is_on_life_list() {
    span: ProofOnly<Span> = proof_only(stretch.header.span(@rows))
    return @life_lists.day_of(stretch.header.life_list, wanted, stretch.last_day, stretch.to, span)
  }

  if @species is :few(orders) {
    match scan.seek(orders.by_position[stretch.from..stretch.to], u16(wanted)) {
      :at(row) => {
        proof firsts.first_of_its_species(@rows, stretch.from, stretch.to, stretch.from + row)
        return Day(@times.get(stretch.from + row) - stretch.header.offset)
      }
      :absent => return none
      :too_far => {}
    }
  }

  @listing(stretch).rows().first_where(row => row.species == wanted)?.day
}

pub fn Timeline.size(self) -> Size { @shape.size }
pub fn Timeline.shape_bits(self) -> Int { @shape.bits() }

pub fn Timeline.table_bits(self) -> Int {
  @times.bits() + @species.bits() + @origins.bits() + @life_lists.bits()
}
