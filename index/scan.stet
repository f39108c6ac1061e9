// Shortcuts for questions that don't need a list. Where a range is short, reading its species in a
// row is quicker than probing for them. Each gives up before its work could grow with the range.
import ./firsts { Span, has_species }

// Marking this many rows takes about as long as a search takes to find one species.
const rows_per_species = 48

// Comparing this many rows with one species takes about as long as a search for a hundred.
const most_compared = 1 << 14

// How many different species some rows have, or none if there are too many rows for each. It can't
// be above `most`, and they're all below `species_count`.
pub simd fn count(rows: [u16], most: Size, species_count: Size, span: ProofOnly<Span>) -> Size? {
  proved require 0 <= span.from and span.from + rows.size == span.to <= span.rows.size
  proved require every at, species in rows { species == span.rows[span.from + at].species }
  claim if result is some(count) { count == firsts.firsts(span.rows, span.from, span.to).size }
  claim if succeeds {
    marks_at_most(firsts.firsts(span.rows, span.from, span.to).size)
  }

  if rows.size > rows_per_species * most { return none }

  var marks = List<u8>.filled(species_count, 0), read = 0, found = 0
  while read < rows.size {
    invariant mark_row.calls.size == read and read <= 48 * (found + 8)
    invariant 0 <= read <= rows.size and are_marked(marks, span, read)
    invariant found == marks.count(mark => mark != 0)

    proof firsts.firsts_grow(span.rows, span.from, span.from + read, span.to)
    allowed = min(rows.size, rows_per_species * (found + 8))
    if allowed == read { return none }
    for done, species in rows[read..allowed] {
      invariant mark_row.calls.size == read + done

      spec before = marks
      mark_row(edit marks, species)
      proof marks_one(before, marks, span, read + done)
    }

    proof firsts.firsts_grow(span.rows, span.from, span.from + read, span.from + allowed)
    found = marks.count(mark => mark != 0)
    read = allowed
  }

  found
}

inline fn mark_row(edit marks: [u8], species: u16) { marks[species] = 1 }

// A call has marked only a few rows for each of some species. The limit is written out, here and in
// `seek`, so that raising one of those above breaks a proof.
pub spec fn marks_at_most(species: Int) -> Bool { mark_row.calls.size <= 48 * (species + 8) }

// The species of a span's first few rows are marked, and no others.
spec fn are_marked(marks: [u8], span: Span, read: Int) -> Bool {
  marks.count(mark => mark != 0) == firsts.firsts(span.rows, span.from, span.from + read).size
    and every species in 0..min(marks.size, 1 << 16) {
      (marks[species] != 0) == has_species(span.rows, span.from, span.from + read, u32(species))
    }
}

proof fn marks_one(before: [u8], marks: [u8], span: Span, read: Int) {
  spec at = span.from + read

  require 0 <= span.from <= at < span.rows.size, are_marked(before, span, read)
  require span.rows[at].species < min(before.size, 1 << 16)
  require marks == before.with_item_at(span.rows[at].species, 1)

  claim are_marked(marks, span, read + 1)
}

pub type Sought = at(Int) | absent | too_far

// Looks for a species' first row among some rows.
pub fn seek(rows: [u16], species: u16) -> Sought {
  claim if result is :at(row) { rows.find(species) == row and row < 16_384 }
  claim if result is :absent { not rows.has(species) and rows.size <= 16_384 }

  if rows.first_items(most_compared).find_unit(species) is some(row) { return :at(row) }
  if rows.size <= most_compared { :absent } else { :too_far }
}
