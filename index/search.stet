// Finds the first appearance of each species in a range of rows, from the shape of their notes.
import ../succinct/bits { lowest_bit }
import ../succinct/forest as forests {
  Forest, at_bit_before, at_close, at_open, closed_rises, closes_in_order, inside_brackets,
  opens_in_order, slots_in_order,
}
import ../succinct/range_min { Cut, Piece, Shape, moves }
import ./firsts { are_notes, has_species, is_first, probes_for }
import ./rows { Row }
import ./species { Columns, Marks, Orders, SpeciesSet, Stored }

part proofs/search, proofs/search_work

// How many rows ahead of a search its species and shape are loaded.
pub const rows_ahead = 512

// The rows from one position up to another.
pub data Run { from: Int, to: Int }

// The first appearances are the rows of `range` that aren't in a gap. The gaps are in order.
pub type Appearances {
  pub readonly range: Run,
  gaps: List<Run>,
  pub readonly size: Int,
  pub readonly rows: ProofOnly<List<Row>>,
}
  claim @range.from <= @range.to and are_all_gaps(@gaps, @rows, @range.from, @range.to)
  claim @size == firsts.firsts(@rows, @range.from, @range.to).size

// Where the first few gaps end.
spec fn end_of(gaps: [Run], count: Int, from: Int) -> Int {
  if 0 < count <= gaps.size { gaps[count - 1].to } else { from }
}

// Each gap is a run of repeats, which comes after a run of first appearances.
spec fn are_gaps(gaps: [Run], rows: [Row], from: Int, to: Int) -> Bool {
  every at, gap in gaps { is_gap(gap, end_of(gaps, at, from), rows, from, to) }
}

spec fn is_gap(gap: Run, after: Int, rows: [Row], from: Int, to: Int) -> Bool {
  after < gap.from < gap.to <= to
    and (every at in after..gap.from { is_first(rows, from, at) })
    and every at in gap.from..gap.to { not is_first(rows, from, at) }
}

spec fn are_all_gaps(gaps: [Run], rows: [Row], from: Int, to: Int) -> Bool {
  are_gaps(gaps, rows, from, to)
    and every at in end_of(gaps, gaps.size, from)..to { is_first(rows, from, at) }
}

// A probe is a look at the row with the smallest note in a part of the range. There's one for each
// find, and one for each gap.
pub fn Appearances.probes(self) -> Int {
  claim result == probes_for(@rows, @range.from, @range.to)

  proof after_last_gap(@gaps, @rows, @range.from, @range.to)
  @size + @gaps.size
}

// The appearances in a range that's known to repeat no species.
pub fn all_of(range: Run, rows: ProofOnly<List<Row>>) -> Appearances {
  proved require range.from <= range.to
  proved require every at in range.from..range.to { is_first(rows, range.from, at) }
  claim result.range == range and result.rows == rows

  Appearances { range, gaps: [], size: range.to - range.from, rows }
}

// Searches a range, and adds its species to `seen`, which starts empty. `after_gap` is told where
// each gap ends, so that it can start to load the rows there.
pub fn first_appearances(
  shape: Shape,
  columns: Columns,
  range: Run,
  rows: ProofOnly<List<Row>>,
  edit seen: SpeciesSet,
  after_gap: fn(Size),
) -> Appearances {
  proved require 0 <= range.from <= range.to <= rows.size
  proved require are_notes(rows, shape.forest.values) and columns.holds(rows, shape.forest)
  proved require every species: u32 { not seen.holds(species) }
  claim result.range == range and result.rows == rows
  claim every species: u32 {
    seen.holds(species) == has_species(rows, range.from, range.to, species)
  }

  claim if succeeds { works_within(probes_for(rows, range.from, range.to)) }

  gaps = match columns {
    :few(orders) => if edit seen is :few(marks) {
      gaps_in(shape, orders, range, rows, edit marks, after_gap)
    } else {
      panic("the set is for other species")
    }
    :many(orders) => if edit seen is :many(marks) {
      gaps_in(shape, orders, range, rows, edit marks, after_gap)
    } else {
      panic("the set is for other species")
    }
  }

  size = range.to - range.from - gaps.sum(gap => gap.to - gap.from)
  proof after_last_gap(gaps, rows, range.from, range.to)
  Appearances { range, gaps, size, rows }
}

// A probe is a look at one row's species.
inline fn probe<S: Stored>(species: [S], at: Int) -> u32 { species[at].number() }

// A call's searches have looked at no more rows than this many probes, and have made only a few
// moves through the shape for each.
pub spec fn works_within(probes: Int) -> Bool {
  probe.calls.size <= probes and moves() <= 3 * probes + 2
}

// Probes each row as it opens. If its species isn't new, nothing that it's the minimum of is a
// first appearance, so all that is a gap. That's only so because the parts are met from left to
// right, so that whatever first appeared before a part is known.
simd fn gaps_in<S: Stored, M: Marks>(
  shape: Shape,
  species: Orders<S>,
  range: Run,
  rows: ProofOnly<List<Row>>,
  edit seen: M,
  after_gap: fn(Size),
) -> List<Run> {
  spec forest = shape.forest
  spec goal = Goal { rows, forest, from: range.from, to: range.to }

  proved require goal.is_valid() and species.holds(rows, forest)
  proved require every number: u32 { not seen.holds(number) }
  claim are_all_gaps(result, rows, range.from, range.to)
  claim every number: u32 {
    seen.holds(number) == has_species(rows, range.from, range.to, number)
  }

  claim if succeeds { works_within(probes_for(rows, range.from, range.to)) }

  by_slot = species.by_slot[..]
  for slot in range.from..min(range.to, range.from + rows_ahead) + 32 by 32 {
    by_slot.prefetch(slot)
  }

  outline = shape.outline(range.from, range.to)
  spec outlining = outline.pieces.size + outline.outer.size
  proof {
    outer_rows_are_met(goal, outline.outer, outline.outer.size, range.to)
    pieces_are_few(goal, outline.pieces)
  }

  // These are first appearances, since their notes are below that of the row before the range.
  for done, position in outline.outer {
    invariant probe.calls.size == done and moves() <= outlining
    invariant every number: u32 {
      seen.holds(number) == any at in outline.outer[..done] { rows[at].species == number }
    }

    seen.add(probe(species.by_position, position))
  }

  proof search_starts(goal, outline.outer, seen)

  var gaps = List<Run>()
  gaps.reserve(min((range.to - range.from) / 2, 512))
  for done, piece in outline.pieces {
    spec last = if done == 0 { outline.pieces[0].from } else { outline.pieces[done - 1].to }

    invariant goal.is_marked(seen, forest.opened(last.bit))
      and goal.is_skipped(gaps, forest.opened(last.bit))

    invariant probe.calls.size <= goal.met(range.to, forest.opened(last.bit)) + gaps.size
    invariant moves() <= outlining + gaps.size

    proof if done > 0 {
      between_pieces(goal, last, piece)
      meets_more(goal, range.to, forest.opened(last.bit), forest.opened(piece.from.bit), -1)
      search_passes(goal, gaps, seen, forest.opened(last.bit), forest.opened(piece.from.bit))
    }

    proof closed_rises(forest, piece.from.bit, piece.to.bit)
    slots = by_slot[..piece.to.slot()]
    var bit = Size(piece.from.bit), slot = Size(piece.from.slot())
    while slot < slots.size {
      invariant piece.from.bit <= bit and slot == forest.opened(bit) and slot <= slots.size
      invariant goal.is_marked(seen, slot) and goal.is_skipped(gaps, slot)
      invariant probe.calls.size <= goal.met(range.to, slot) + gaps.size
      invariant moves() <= outlining + gaps.size

      var opens = shape.opens_from(bit)
      spec var next = Int(bit)
      prove are_opens_left(opens, forest, bit, next) by {
        unfold are_opens_left(opens, forest, bit, next)
      }

      while opens != 0 and slot < slots.size {
        invariant probe.calls.size <= goal.met(range.to, slot) + gaps.size
        invariant are_opens_left(opens, forest, bit, next)
        invariant slot == forest.opened(next) and slot <= slots.size
        invariant goal.is_marked(seen, slot) and goal.is_skipped(gaps, slot)

        number = probe(slots, slot)
        if seen.has(number) { break }
        spec (open, before) = (bit + opens.trailing_zeros(), seen)
        seen.add(number)
        proof {
          next_open(opens, forest, bit, next)
          opens_in_piece(goal, piece, open)
          probe_tells(goal, before, forest.opener(open))
          search_finds(goal, gaps, before, seen, forest.opener(open))
          meets_more(goal, range.to, slot, slot + 1, forest.opener(open))
        }

        spec next = open + 1
        slot += 1
        opens &= opens - 1
      }

      proof next_open(opens, forest, bit, next)
      if slot == slots.size { break }
      if opens == 0 {
        bit = (bit & ~7) + 64
        continue
      }

      bit += opens.trailing_zeros()
      proof opens_in_piece(goal, piece, bit)
      end = shape.skip(Cut { index: bit - slot, bit })
      by_slot.prefetch(end.slot() + rows_ahead)
      by_slot.prefetch(end.slot() + rows_ahead + 32)
      shape.prefetch_at(end.bit + 2 * rows_ahead)
      after_gap(Size(end.index))
      gap = Run { from: bit - slot, to: min(end.index, range.to) }
      proof probe_tells(goal, seen, forest.opener(bit))
      proof search_skips(goal, gaps, seen, forest.opener(bit), end.bit, gap)
      gaps.push(gap)
      proof closed_rises(forest, bit, end.bit)
      proof meets_more(goal, range.to, slot, forest.opened(end.bit), -1)

      // If the row's parent is after the range, the rest of the range has been skipped.
      if end.bit >= piece.to.bit {
        proof forests.one_more_bit(forest, end.bit)
        proof search_ends(goal, gaps, seen, end.bit)
        proof gaps_are_few(goal, gaps)
        return gaps
      }

      proof closed_rises(forest, end.bit, piece.to.bit)
      (bit, slot) = (end.bit, end.slot())
    }
  }

  proof search_ends(goal, gaps, seen, forest.bit_before(range.to))
  proof gaps_are_few(goal, gaps)
  gaps
}

// The positions of the first appearances, in order.
pub simd fn Appearances.positions(self) -> List<Int> {
  claim result == firsts.firsts(@rows, @range.from, @range.to)

  // Runs of finds are short and come in no pattern, so each is written as a whole number of rows of
  // eight, and the next writes over the excess.
  var positions = List.filled(@size + 8, 0), listed = 0, from = @range.from
  for done, gap in @gaps {
    invariant from == end_of(@gaps, done, @range.from) and 0 <= listed <= positions.size
    invariant positions[..listed] == firsts.firsts(@rows, @range.from, from)

    proof after_one_gap(@gaps, @rows, @range.from, @range.to, done)
    write_run(edit positions[listed..], from, gap.from - from)
    listed += gap.from - from
    from = gap.to
  }

  proof after_last_gap(@gaps, @rows, @range.from, @range.to)
  write_run(edit positions[listed..], from, @range.to - from)
  positions.truncate(@size)
  positions
}

inline fn write_run(edit positions: [Int], from: Size, size: Size) {
  claim size <= positions.size and every at in 0..size { positions[at] == from + at }

  var at = 0
  loop {
    invariant 0 <= at and every done in 0..at { positions[done] == from + done }

    edit row = positions[at..at + 8]
    for lane in 0..8 { row[lane] = from + at + lane }
    at += 8
    if at >= size { return }
  }
}
