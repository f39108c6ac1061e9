// Finds the first appearance of each species in a range of rows, from the shape of their notes.
import ../succinct/range_min { Cut, Shape }
import ./species { Columns, Marks, Orders, SpeciesSet, Stored }

// How many rows ahead of a search its species and shape are loaded.
pub const rows_ahead = 512

// The rows from one position up to another.
pub data Run { from: Int, to: Int }

// The first appearances are the rows of `range` that aren't in a gap. The gaps are in order.
pub type Appearances { range: Run, gaps: List<Run>, pub readonly size: Int }

// A probe is a look at the row with the smallest note in a part of the range. There's one for each
// find, and one for each gap.
pub fn Appearances.probes(self) -> Int { @size + @gaps.size }

// The appearances in a range that's known to repeat no species.
pub fn all_of(range: Run) -> Appearances {
  Appearances { range, gaps: [], size: range.to - range.from }
}

// Searches a range, and adds its species to `seen`, which starts empty. `after_gap` is told where
// each gap ends, so that it can start to load the rows there.
pub fn first_appearances(
  shape: Shape,
  columns: Columns,
  range: Run,
  edit seen: SpeciesSet,
  after_gap: fn(Size),
) -> Appearances {
  gaps = match columns {
    :few(orders) => if edit seen is :few(marks) {
      gaps_in(shape, orders, range, edit marks, after_gap)
    } else {
      panic("the set is for other species")
    }
    :many(orders) => if edit seen is :many(marks) {
      gaps_in(shape, orders, range, edit marks, after_gap)
    } else {
      panic("the set is for other species")
    }
  }

  size = range.to - range.from - gaps.sum(gap => gap.to - gap.from)
  Appearances { range, gaps, size }
}

// Probes each row as it opens. If its species isn't new, nothing that it's the minimum of is a
// first appearance, so all that is a gap. That's only so because the parts are met from left to
// right, so that whatever first appeared before a part is known.
simd fn gaps_in<S: Stored, M: Marks>(
  shape: Shape,
  species: Orders<S>,
  range: Run,
  edit seen: M,
  after_gap: fn(Size),
) -> List<Run> {
  by_slot = species.by_slot[..]
  for slot in range.from..min(range.to, range.from + rows_ahead) + 32 by 32 {
    by_slot.prefetch(slot)
  }

  outline = shape.outline(range.from, range.to)

  // These are first appearances, since their notes are below that of the row before the range.
  for position in outline.outer { seen.add(species.by_position[position].number()) }

  var gaps = List<Run>()
  gaps.reserve(min((range.to - range.from) / 2, 512))
  for piece in outline.pieces {
    slots = by_slot[..piece.to.slot()]
    var bit = Size(piece.from.bit), slot = Size(piece.from.slot())
    while slot < slots.size {
      var opens = shape.opens_from(bit)
      while opens != 0 and slot < slots.size and not seen.has(slots[slot].number()) {
        seen.add(slots[slot].number())
        slot += 1
        opens &= opens - 1
      }

      if slot == slots.size { break }
      if opens == 0 {
        bit = (bit & ~7) + 64
        continue
      }

      bit += opens.trailing_zeros()
      end = shape.skip(Cut { index: bit - slot, bit })
      by_slot.prefetch(end.slot() + rows_ahead)
      by_slot.prefetch(end.slot() + rows_ahead + 32)
      shape.prefetch_at(end.bit + 2 * rows_ahead)
      after_gap(Size(end.index))
      gaps.push(Run { from: bit - slot, to: min(end.index, range.to) })

      // If the row's parent is after the range, the rest of the range has been skipped.
      if end.bit >= piece.to.bit { return gaps }
      (bit, slot) = (end.bit, end.slot())
    }
  }

  gaps
}

// The positions of the first appearances, in order.
pub simd fn Appearances.positions(self) -> List<Int> {
  // Runs of finds are short and come in no pattern, so each is written as a whole number of rows of
  // eight, and the next writes over the excess.
  var positions = List.filled(@size + 8, 0), listed = 0, from = @range.from
  for gap in @gaps {
    write_run(edit positions[listed..], from, gap.from - from)
    listed += gap.from - from
    from = gap.to
  }

  write_run(edit positions[listed..], from, @range.to - from)
  positions.truncate(@size)
  positions
}

inline fn write_run(edit positions: [Int], from: Size, size: Size) {
  var at = 0
  loop {
    edit row = positions[at..at + 8]
    for lane in 0..8 { row[lane] = from + at + lane }
    at += 8
    if at >= size { return }
  }
}
