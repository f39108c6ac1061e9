// Why a search finds every first appearance, and nothing else.
part of search

// A range of rows that's being searched, and the shape of their notes.
spec data Goal { rows: List<Row>, forest: Forest, from: Int, to: Int }

spec fn Goal.is_valid(self) -> Bool {
  0 <= @from <= @to <= @rows.size and are_notes(@rows, @forest.values)
}

// The marked species are those of the first appearances that are before a slot.
spec fn Goal.is_marked<M: Marks>(self, seen: M, slot: Int) -> Bool {
  opaque

  @is_valid()
    and (every at in @from..@to {
      if is_first(@rows, @from, at) { seen.holds(@rows[at].species) == (@forest.slot(at) < slot) }
    })
    and every species: u32 {
      if seen.holds(species) { has_species(@rows, @from, @to, species) }
    }
}

// The repeats before a slot are in the gaps, and the others are clear of the last gap.
spec fn Goal.is_skipped(self, gaps: [Run], slot: Int) -> Bool {
  opaque
  spec end = end_of(gaps, gaps.size, @from)

  @is_valid() and are_gaps(gaps, @rows, @from, @to) and every at in @from..@to {
    is_first(@rows, @from, at)
      or if @forest.slot(at) < slot { at < end } else { @forest.start(at) > end }
  }
}

proof fn Goal.by_note(self, at: Int) {
  require @is_valid(), @from <= at < @to
  claim @forest.values[at] < at and is_first(@rows, @from, at) == (@forest.values[at] < @from)
}

// The rows that opened before the range are first appearances.
proof fn search_starts<M: Marks>(goal: Goal, outer: [Int], seen: M) {
  require goal.is_valid()

  spec (forest, rows, from) = (goal.forest, goal.rows, goal.from)
  spec bit = forest.bit_before(from)

  require every at in outer { from <= at < goal.to and forest.open(at) < bit }
  require every at in from..goal.to { forest.open(at) >= bit or outer.has(at) }
  require every species: u32 {
    seen.holds(species) == any at in outer { rows[at].species == species }
  }

  claim goal.is_marked(seen, forest.opened(bit)) and goal.is_skipped([], forest.opened(bit))

  prove every at in from..goal.to {
    (forest.slot(at) < forest.opened(bit)) == (forest.open(at) < bit)
      and if forest.open(at) < bit {
        is_first(rows, from, at)
      } else {
        is_first(rows, from, at) or forest.start(at) > from
      }
  } by {
    at_bit_before(forest, from, at)
    opens_in_order(forest, at, bit)
  }
}

// Nothing changes over slots that have no first appearance, and no repeat that's still to be met.
proof fn search_passes<M: Marks>(goal: Goal, gaps: [Run], seen: M, slot: Int, next: Int) {
  require goal.is_valid(), goal.is_marked(seen, slot), goal.is_skipped(gaps, slot), slot <= next
  require every at in goal.from..goal.to { not (slot <= goal.forest.slot(at) < next) }
  claim goal.is_marked(seen, next) and goal.is_skipped(gaps, next)
}

proof fn between_pieces(goal: Goal, before: Cut, piece: Piece) {
  require goal.is_valid()

  spec forest = goal.forest

  require before.is_in(forest), piece.follows(before)
  require piece.is_floored(forest, forest.bit_before(goal.to))

  claim every at in goal.from..goal.to {
    not (forest.opened(before.bit) <= forest.slot(at) < forest.opened(piece.from.bit))
  }

  prove every at in goal.from..goal.to {
    not (forest.opened(before.bit) <= forest.slot(at) < forest.opened(piece.from.bit))
  } by {
    opens_in_order(forest, at, before.bit)
    at_bit_before(forest, goal.to, at)
    at_close(forest, at)
    at_open(forest, at)
    if before.bit <= forest.open(at) < piece.from.bit {
      closed_rises(forest, before.bit, forest.open(at))
      closes_in_order(forest, at, piece.from.bit)
    }
  }
}

// What opens in a piece is in the range.
proof fn opens_in_piece(goal: Goal, piece: Piece, bit: Int) {
  require goal.is_valid()

  spec forest = goal.forest

  require piece.is_floored(forest, forest.bit_before(goal.to))
  require forest.bit_before(goal.from) <= piece.from.bit <= bit, not forest.is_close(bit)
  require forest.opened(bit) < forest.opened(piece.to.bit)

  claim bit < piece.to.bit and goal.from <= forest.opener(bit) < goal.to
  claim forest.slot(forest.opener(bit)) == forest.opened(bit)

  if piece.to.bit <= bit { closed_rises(forest, piece.to.bit, bit) }
  at = forest.opener(bit)
  at_bit_before(forest, goal.from, at)
  at_bit_before(forest, goal.to, at)
  if piece.to.bit <= forest.close(at) { inside_brackets(forest, at, piece.to.bit) }
}

// A probe finds a new species exactly at a first appearance. A repeat's first appearance has a
// smaller note, so it isn't a descendant, and has been met already.
proof fn probe_tells<M: Marks>(goal: Goal, seen: M, at: Int) {
  require goal.is_valid(), goal.from <= at < goal.to, goal.is_marked(seen, goal.forest.slot(at))

  spec forest = goal.forest

  claim seen.holds(goal.rows[at].species) != is_first(goal.rows, goal.from, at)

  if not is_first(goal.rows, goal.from, at) {
    first = firsts.first_like(goal.rows, goal.from, at)
    at_open(forest, at)
    closes_in_order(forest, first, forest.open(at))
    slots_in_order(forest, first, at)
  }
}

proof fn search_finds<M: Marks>(goal: Goal, gaps: [Run], before: M, seen: M, at: Int) {
  require goal.is_valid(), goal.from <= at < goal.to, is_first(goal.rows, goal.from, at)

  spec (forest, rows, slot) = (goal.forest, goal.rows, goal.forest.slot(at))

  require goal.is_marked(before, slot), goal.is_skipped(gaps, slot)
  require every species: u32 {
    seen.holds(species) == (before.holds(species) or species == rows[at].species)
  }

  claim goal.is_marked(seen, slot + 1) and goal.is_skipped(gaps, slot + 1)

  prove every other in goal.from..goal.to {
    other == at
      or (forest.slot(other) != slot
        and (rows[other].species != rows[at].species or not is_first(rows, goal.from, other)))
  } by {
    slots_in_order(forest, at, other)
  }
}

// Nothing that a repeat is the minimum of is a first appearance, so all of that is a gap.
proof fn search_skips<M: Marks>(goal: Goal, gaps: [Run], seen: M, at: Int, end: Int, gap: Run) {
  require goal.is_valid(), goal.from <= at < goal.to, not is_first(goal.rows, goal.from, at)

  spec (forest, rows, from) = (goal.forest, goal.rows, goal.from)
  spec (slot, next) = (forest.slot(at), forest.opened(end))

  require goal.is_marked(seen, slot), goal.is_skipped(gaps, slot)
  require forest.skips_to(forest.open(at), end)
  require gap.from == forest.start(at), gap.to == min(forest.closed(end), goal.to)

  claim goal.is_marked(seen, next) and goal.is_skipped(gaps + [gap], next)

  goal.by_note(at)
  prove gap.from > end_of(gaps, gaps.size, from) >= from by {
    gaps_are_within(gaps, rows, from, goal.to, gaps.size)
  }

  prove every other in from..goal.to {
    if other < gap.from {
      forest.slot(other) < slot
    } else if other < gap.to {
      slot <= forest.slot(other) < next and not is_first(rows, from, other)
    } else {
      forest.slot(other) < slot or (forest.slot(other) >= next and forest.start(other) > gap.to)
    }
  } by {
    forests.skip_covers(forest, at, end, other)
  }
}

proof fn search_ends<M: Marks>(goal: Goal, gaps: [Run], seen: M, bit: Int) {
  require goal.is_valid(), goal.forest.bit_before(goal.to) <= bit

  spec (forest, rows, from) = (goal.forest, goal.rows, goal.from)

  require goal.is_marked(seen, forest.opened(bit)), goal.is_skipped(gaps, forest.opened(bit))

  claim are_all_gaps(gaps, rows, from, goal.to)
  claim every species: u32 {
    seen.holds(species) == has_species(rows, from, goal.to, species)
  }

  prove every at in from..goal.to { forest.slot(at) < forest.opened(bit) } by {
    at_bit_before(forest, goal.to, at)
    opens_in_order(forest, at, bit)
  }
}

// `opens` has the opens from `next` on, of the brackets that were read at `bit`.
spec fn are_opens_left(opens: u64, forest: Forest, bit: Int, next: Int) -> Bool {
  opaque

  0 <= bit <= next <= (bit & ~7) + 64 and every step in 0..64 {
    has_bit(opens, step)
      == (next <= bit + step < (bit & ~7) + 64 and not forest.is_close(bit + step))
  }
}

proof fn over_closes(forest: Forest, from: Int, to: Int) {
  require 0 <= from <= to, every bit in from..to { forest.is_close(bit) }
  decreases to - from
  claim forest.opened(to) == forest.opened(from)

  if from < to { over_closes(forest, from, to - 1) }
}

proof fn next_open(opens: u64, forest: Forest, bit: Int, next: Int) {
  require are_opens_left(opens, forest, bit, next)

  spec open = if opens == 0 { (bit & ~7) + 64 } else { bit + opens.trailing_zeros() }

  claim 0 <= bit <= next <= open and forest.opened(open) == forest.opened(next)
  claim if opens != 0 {
    not forest.is_close(open)
      and forest.opened(open + 1) == forest.opened(open) + 1
      and are_opens_left(opens & (opens - 1), forest, bit, open + 1)
  }

  unfold are_opens_left(opens, forest, bit, next)
  lowest_bit(opens)

  over_closes(forest, next, open)
  forests.one_more_bit(forest, open)
}

proof fn gaps_are_within(gaps: [Run], rows: [Row], from: Int, to: Int, count: Int) {
  require are_gaps(gaps, rows, from, to), 0 <= count <= gaps.size, from <= to
  claim from <= end_of(gaps, count, from) <= to

  if count > 0 { gaps_are_within(gaps, rows, from, to, count - 1) }
}

// One more gap adds the first appearances before it, and one wasted probe.
proof fn after_one_gap(gaps: [Run], rows: [Row], from: Int, to: Int, at: Int) {
  require are_gaps(gaps, rows, from, to), 0 <= at < gaps.size, from <= to

  spec (start, gap) = (end_of(gaps, at, from), gaps[at])

  claim firsts.firsts(rows, from, gap.to)
    == firsts.firsts(rows, from, start) + range_list(start, gap.from)
  claim probes_for(rows, from, gap.to) == probes_for(rows, from, start) + gap.from - start + 1

  firsts.run_of_firsts(rows, from, start, gap.from)
  firsts.run_of_repeats(rows, from, gap.from, gap.to)
}

proof fn counts_by_gaps(gaps: [Run], rows: [Row], from: Int, to: Int, count: Int) {
  require are_gaps(gaps, rows, from, to), 0 <= count <= gaps.size, from <= to

  spec end = end_of(gaps, count, from)
  spec found = firsts.firsts(rows, from, end).size

  claim found == end - from - gaps[..count].sum(gap => gap.to - gap.from)
  claim probes_for(rows, from, end) == found + count

  if count > 0 {
    counts_by_gaps(gaps, rows, from, to, count - 1)
    after_one_gap(gaps, rows, from, to, count - 1)
  }
}

proof fn after_last_gap(gaps: [Run], rows: [Row], from: Int, to: Int) {
  require are_all_gaps(gaps, rows, from, to), from <= to

  spec (end, all) = (end_of(gaps, gaps.size, from), firsts.firsts(rows, from, to))

  claim end <= to and all == firsts.firsts(rows, from, end) + range_list(end, to)
  claim all.size == to - from - gaps.sum(gap => gap.to - gap.from)
  claim probes_for(rows, from, to) == all.size + gaps.size

  counts_by_gaps(gaps, rows, from, to, gaps.size)
}
