// A place's life list is each species' first row there, ever. Any period that starts before the
// place's first row has the start of that list as its answer, so it's worked out only once.
import ../succinct/packed { Number, Packed }
import ./days { Day }
import ./rows { Row }

// A place with fewer rows than this for each species has no life list, which would take about as
// much room as its rows.
const least_rows_per_species = 4

// The lists of some places, one after another. For each row they have its position, and how many
// probes a search from the place's first row takes to get as far as it.
pub type LifeLists { rows: List<Row>, positions: Packed, probes: Packed }

// Where one place's list is. It's empty if the place has none.
pub type Part { from: Size, to: Size }

pub fn Part.empty() -> Part { Part { from: 0, to: 0 } }
pub fn Part.is_empty(self) -> Bool { @from == @to }

pub type Builder { rows: List<Row> = [], positions: List<Number> = [], probes: List<Number> = [] }

pub fn Builder.new() -> Builder { Builder {} }

// Adds the list of a place with `size` rows, given the positions of its first appearances.
pub fn Builder.add(edit self, size: Size, positions: [Number], row_at: fn(Int) -> Row) -> Part {
  from = @rows.size
  if size >= least_rows_per_species * positions.size {
    var probes = 0
    for i, position in positions {
      // One probe is wasted on each run of rows between two finds.
      probes += 1 + Int(i > 0 and position > positions[i - 1] + 1)
      @rows.push(row_at(position))
      @positions.push(position)
      @probes.push(probes)
    }
  }

  Part { from, to: @rows.size }
}

pub fn Builder.finish(take self) -> LifeLists {
  @rows.shrink_to_fit()
  LifeLists { positions: Packed.of(@positions), probes: Packed.of(@probes), rows: take @rows }
}

// The first rows of a life list, and the probes that a search for them takes.
pub data Start { rows: [Row], probes: Int }

// A place's list up to the end of a day. `end` is the position after that day's last row.
pub inline fn LifeLists.up_to(self, part: Part, last_day: Day, end: Int) -> Start {
  rows = @rows[part.from..part.to]
  is_whole = rows.last() is some(last) and last.day <= last_day
  size = if is_whole { rows.size } else { rows.partition_point(row => row.day <= last_day) }
  if size == 0 { return Start { rows: rows[..0], probes: 0 } }

  last = part.from + size - 1
  Start { rows: rows[..size], probes: @probes.get(last) + Int(end > @positions.get(last) + 1) }
}

// The day of a species' first row at a place, if that's no later than `last_day`.
pub fn LifeLists.day_of(self, part: Part, species: u32, last_day: Day) -> Day? {
  for row in @rows[part.from..part.to] {
    if row.day > last_day { break }
    if row.species == species { return row.day }
  }

  none
}

// The memory that the lists take.
pub fn LifeLists.bits(self) -> Int { @rows.size * 128 + @positions.bits() + @probes.bits() }
