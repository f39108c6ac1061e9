// Shortcuts for questions that don't need a list. Where a range is short, reading its species in a
// row is quicker than probing for them. Each gives up before its work could grow with the range.
import ../succinct/range_min { Outline }

// Marking this many rows takes about as long as a search takes to find one species.
const rows_per_species = 48

// Comparing this many rows with one species takes about as long as a search for a hundred.
const most_compared = 1 << 14

// Whether a count is worth trying, if it can't be above `most_species`.
pub fn may_count(rows: Size, most_species: Size) -> Bool { rows <= rows_per_species * most_species }

// How many species a range has, or none if it has too many rows for each.
pub simd fn count(outline: Outline, by_slot: [u16], species_count: Size) -> Size? {
  var marks = List<u8>.filled(species_count, 0)
  for slot in outline.outer { marks[by_slot[slot]] = 1 }

  var read = 0, allowed = 8 * rows_per_species
  for piece in outline.pieces {
    var rest = by_slot[piece.from.slot()..piece.to.slot()]
    while not rest.is_empty() {
      if read == allowed { allowed = rows_per_species * marked(marks) }
      if read >= allowed { return none }
      size = min(rest.size, allowed - read)
      for species in rest[..size] { marks[species] = 1 }
      rest = rest[size..]
      read += size
    }
  }

  marked(marks)
}

inline fn marked(marks: [u8]) -> Size { marks.count(mark => mark != 0) }

pub type Sought = in_slot(Int) | absent | too_far

// Looks for a species' first row in a range. That's the first of its rows to open, since each of
// the later ones has a larger note.
pub simd fn seek(outline: Outline, by_slot: [u16], species: u16) -> Sought {
  for slot in outline.outer {
    if by_slot[slot] == species { return :in_slot(slot) }
  }

  var allowed = most_compared
  for piece in outline.pieces {
    rows = by_slot[piece.from.slot()..piece.to.slot()]
    if rows.first_items(allowed).find_unit(species) is some(at) {
      return :in_slot(piece.from.slot() + at)
    }

    allowed -= rows.size
    if allowed < 0 { return :too_far }
  }

  :absent
}
