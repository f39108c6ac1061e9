// Shortcuts for questions that don't need a list. Where a range is short, reading its species in a
// row is quicker than probing for them. Each gives up before its work could grow with the range.

// Marking this many rows takes about as long as a search takes to find one species.
const rows_per_species = 48

// Comparing this many rows with one species takes about as long as a search for a hundred.
const most_compared = 1 << 14

// How many different species some rows have, or none if there are too many rows for each. It can't
// be above `most`, and they're all below `species_count`.
pub simd fn count(rows: [u16], most: Size, species_count: Size) -> Size? {
  if rows.size > rows_per_species * most { return none }

  var marks = List<u8>.filled(species_count, 0), read = 0, found = 0
  while read < rows.size {
    allowed = min(rows.size, rows_per_species * (found + 8))
    if allowed == read { return none }
    for species in rows[read..allowed] { marks[species] = 1 }
    found = marks.count(mark => mark != 0)
    read = allowed
  }

  found
}

pub type Sought = at(Int) | absent | too_far

// Looks for a species' first row among some rows.
pub fn seek(rows: [u16], species: u16) -> Sought {
  if rows.first_items(most_compared).find_unit(species) is some(row) { return :at(row) }
  if rows.size <= most_compared { :absent } else { :too_far }
}
