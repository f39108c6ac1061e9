// A place's life list is each species' first row there, ever. Any period that starts before the
// place's first row has the start of that list as its answer, so it's worked out only once.
import ../succinct/packed { Number, Packed }
import ./days { Day }
import ./firsts { Span, first_rows, is_first_day, probes_for }
import ./rows { Row }

// A place with fewer rows than this for each species has no life list, which would take about as
// much room as its rows.
const least_rows_per_species = 4

// The lists of some places, one after another. For each row they have its position, and how many
// probes a search from the place's first row takes to get as far as it.
pub type LifeLists { rows: List<Row>, positions: Packed, probes: Packed }

// Where one place's list is. It's empty if the place has none.
pub type Part { from: Size, to: Size }

pub fn Part.empty() -> Part { Part { from: 0, to: 0 } }
pub fn Part.is_empty(self) -> Bool { @from == @to }

// Some columns have a part with the list of a place's rows.
spec fn is_listed(
  kept: [Row],
  positions: [Number],
  probes: [Number],
  part: Part,
  place: Span,
) -> Bool {
  opaque
  spec found = firsts.firsts(place.rows, place.from, place.to)

  part.to <= min(kept.size, min(positions.size, probes.size))
    and part.to - part.from == found.size
    and every at in part.from..part.to {
      positions[at] == found[at - part.from]
        and kept[at] == place.rows[positions[at]]
        and probes[at] == probes_for(place.rows, place.from, positions[at] + 1)
    }
}

// A part is empty, or has the list of a place's rows.
pub spec fn LifeLists.lists(self, part: Part, place: Span) -> Bool {
  part.is_empty() or is_listed(@rows, @positions.numbers, @probes.numbers, part, place)
}

pub spec fn Builder.lists(self, part: Part, place: Span) -> Bool {
  part.is_empty() or is_listed(@rows, @positions, @probes, part, place)
}

pub spec fn Builder.extends(self, other: Builder) -> Bool {
  other.rows.is_prefix_of(@rows)
    and other.positions.is_prefix_of(@positions)
    and other.probes.is_prefix_of(@probes)
}

pub spec fn LifeLists.comes_from(self, builder: Builder) -> Bool {
  @rows == builder.rows
    and @positions.numbers == builder.positions
    and @probes.numbers == builder.probes
}

pub type Builder { rows: List<Row> = [], positions: List<Number> = [], probes: List<Number> = [] }
  claim @positions.size == @rows.size and @probes.size == @rows.size

pub fn Builder.new() -> Builder { Builder {} }

pub fn is_worth_keeping(row_count: Int, species_count: Size) -> Bool {
  row_count >= least_rows_per_species * species_count
}

// Adds the list of a place, given its first appearances and their positions.
pub fn Builder.add(edit self, found: [Row], positions: [Int], place: ProofOnly<Span>) -> Part {
  proved require positions == firsts.firsts(place.rows, place.from, place.to)
  proved require found == first_rows(place.rows, place.from, place.to)
  claim @extends(old self) and @lists(result, place)

  from = @rows.size
  @rows.extend(found)
  var probes = 0
  for i, position in positions {
    invariant @probes.size == from + i and (old @probes).is_prefix_of(@probes)
    invariant @positions == old @positions + positions[..i]
    invariant probes
      == if i == 0 { 0 } else { probes_for(place.rows, place.from, positions[i - 1] + 1) }
    invariant every at in from..from + i {
      @probes[at] == probes_for(place.rows, place.from, positions[at - from] + 1)
    }

    // One probe is wasted on each run of rows between two finds.
    probes += 1 + Int(i > 0 and position > positions[i - 1] + 1)
    proof firsts.probes_to_first(place.rows, place.from, place.to, i)
    @positions.push(position)
    @probes.push(probes)
  }

  Part { from, to: @rows.size }
}

pub fn Builder.finish(take self) -> LifeLists {
  claim result.comes_from(self)

  @rows.shrink_to_fit()
  LifeLists { positions: Packed.of(@positions), probes: Packed.of(@probes), rows: take @rows }
}

// A place has a list, and `end` is the position after its last row of some day or before.
pub spec fn LifeLists.reaches(self, part: Part, place: Span, last_day: Day, end: Int) -> Bool {
  not part.is_empty()
    and @lists(part, place)
    and 0 <= place.from <= end <= place.to <= place.rows.size
    and every at in place.from..place.to { (at < end) == (place.rows[at].day <= last_day) }
}

proof fn list_starts(lists: LifeLists, part: Part, place: Span, last_day: Day, end: Int) {
  require lists.reaches(part, place, last_day, end)

  spec size = firsts.firsts(place.rows, place.from, end).size

  claim part.from + size
    <= part.to
    <= min(lists.rows.size, min(lists.probes.size, lists.positions.size))
  claim lists.rows[part.from..part.from + size] == first_rows(place.rows, place.from, end)
  claim every at in part.from..part.to {
    (at < part.from + size) == (lists.rows[at].day <= last_day)
  }

  claim probes_for(place.rows, place.from, end)
    == if size == 0 {
      0
    } else {
      lists.probes.numbers[part.from + size - 1]
        + Int(end > lists.positions.numbers[part.from + size - 1] + 1)
    }

  firsts.firsts_grow(place.rows, place.from, end, place.to)
  firsts.after_last_first(place.rows, place.from, end)
}

// The first rows of a life list, and the probes that a search for them takes.
pub data Start { rows: [Row], probes: Int }

// A place's list up to the end of a day. `end` is the position after that day's last row.
pub inline fn LifeLists.up_to(
  self,
  part: Part,
  last_day: Day,
  end: Int,
  place: ProofOnly<Span>,
) -> Start {
  proved require @reaches(part, place, last_day, end)
  claim result.rows == first_rows(place.rows, place.from, end)
  claim result.probes == probes_for(place.rows, place.from, end)

  proof list_starts(self, part, place, last_day, end)
  rows = @rows[part.from..part.to]
  is_whole = rows.last() is some(last) and last.day <= last_day
  size = if is_whole { rows.size } else { rows.partition_point(row => row.day <= last_day) }
  if size == 0 { return Start { rows: rows[..0], probes: 0 } }

  last = part.from + size - 1
  Start { rows: rows[..size], probes: @probes.get(last) + Int(end > @positions.get(last) + 1) }
}

// The day of a species' first row at a place, if that's no later than `last_day`.
pub fn LifeLists.day_of(
  self,
  part: Part,
  species: u32,
  last_day: Day,
  end: Int,
  place: ProofOnly<Span>,
) -> Day? {
  proved require @reaches(part, place, last_day, end)
  claim is_first_day(result, place.rows, place.from, end, species)

  proof list_starts(self, part, place, last_day, end)
  for row in @rows[part.from..part.to] {
    if row.day > last_day { break }
    if row.species == species { return row.day }
  }

  none
}

// The memory that the lists take.
pub fn LifeLists.bits(self) -> Int { @rows.size * 128 + @positions.bits() + @probes.bits() }
