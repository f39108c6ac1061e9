// Why a search's work goes by the species that it finds, and not by its rows.
part of search

spec fn Goal.firsts(self) -> List<Int> { firsts.firsts(@rows, @from, @to) }

// Where a first appearance is among the others.
spec fn Goal.rank(self, at: Int) -> Int { firsts.firsts(@rows, @from, at).size }

// How many of the first appearances before `end` have been met by some slot.
spec fn Goal.met(self, end: Int, slot: Int) -> Int {
  opaque

  decreases end
  claim 0 <= result <= firsts.firsts(@rows, @from, end).size

  if end <= max(@from, 0) or end > @forest.size() { return 0 }
  proof unfold firsts.firsts(@rows, @from, end)
  @met(end - 1, slot) + Int(is_first(@rows, @from, end - 1) and @forest.slot(end - 1) < slot)
}

// `at` may be a first appearance whose slot is between the two.
proof fn meets_more(goal: Goal, end: Int, slot: Int, later: Int, at: Int) {
  require goal.is_valid(), slot <= later, goal.from <= end <= goal.to

  spec is_met = goal.from <= at < end
    and is_first(goal.rows, goal.from, at)
    and slot <= goal.forest.slot(at) < later

  claim goal.met(end, slot) + Int(is_met) <= goal.met(end, later)

  if end > goal.from { meets_more(goal, end - 1, slot, later, at) }
}

// The rows that opened before the range have been met by its first slot.
proof fn outer_rows_are_met(goal: Goal, outer: [Int], count: Int, end: Int) {
  spec bit = goal.forest.bit_before(goal.from)

  require goal.is_valid(), range_min.are_rising(outer), 0 <= count <= outer.size
  require every at in outer { goal.from <= at < goal.to and goal.forest.open(at) < bit }
  require end <= goal.to, count == 0 or outer[count - 1] < end
  decreases count

  claim count <= goal.met(end, goal.forest.opened(bit))

  if count > 0 {
    at = outer[count - 1]
    outer_rows_are_met(goal, outer, count - 1, at)
    outer_is_first(goal, at)
    opens_in_order(goal.forest, at, bit)
  }
}

proof fn outer_is_first(goal: Goal, at: Int) {
  require goal.is_valid(), goal.from <= at < goal.to
  require goal.forest.open(at) < goal.forest.bit_before(goal.from)
  claim is_first(goal.rows, goal.from, at)

  at_bit_before(goal.forest, goal.from, at)
}

// A piece that isn't the first comes just after the open of this row, which is after the range.
spec fn Goal.row_before(self, pieces: [Piece], at: Int) -> Int {
  opaque

  require @is_valid(), @is_outlined(pieces), 0 < at < pieces.size
  claim @to <= result < @forest.size() and @forest.start(result) == pieces[at].from.index
  claim @from <= pieces[at].from.index < @to

  (piece, last) = (pieces[at], pieces[at - 1].to)
  open = piece.from.bit - 1
  proof {
    prove piece.follows(last) and pieces[at - 1].is_floored(@forest, @forest.bit_before(@to))
    closed_rises(@forest, last.bit, open)
    forests.one_more_bit(@forest, open)
  }

  row = @forest.opener(open)
  proof {
    at_bit_before(@forest, @from, row)
    at_bit_before(@forest, @to, row)
    at_close(@forest, row)
    closes_in_order(@forest, row, open)
    closed_rises(@forest, piece.to.bit, @forest.bit_before(@to))
  }

  row
}

spec fn Goal.is_outlined(self, pieces: [Piece]) -> Bool {
  range_min.are_pieces(pieces, @forest, @forest.bit_before(@from), @forest.bit_before(@to))
}

// Each such piece is charged to a first appearance, in one of two ways. Either the row before the
// piece is one, or the row after the range has a species that's in it.
spec fn Goal.charge(self, pieces: [Piece], at: Int) -> Int {
  opaque

  require @is_valid(), @is_outlined(pieces), 0 < at < pieces.size
  claim 0 <= result <= 2 * @firsts().size

  count = @firsts().size
  row = @row_before(pieces, at)
  (start, note) = (@forest.start(row), @forest.values[row])
  if start == @from { return 2 * count }
  proof @by_note(start - 1)
  proof @by_note(@to - 1)
  first = if note < @from { start - 1 } else { firsts.first_like(@rows, @from, note) }
  proof firsts.first_is_listed(@rows, @from, @to, first)
  if note < @from { @rank(first) } else { count + @rank(first) }
}

proof fn pieces_rise(goal: Goal, pieces: [Piece], at: Int, later: Int) {
  require goal.is_outlined(pieces), 0 < at < later < pieces.size
  claim pieces[at].from.index < pieces[later].from.index

  if at < later - 1 { pieces_rise(goal, pieces, at, later - 1) }
}

proof fn charges_differ(goal: Goal, pieces: [Piece], at: Int, later: Int) {
  require goal.is_valid(), goal.is_outlined(pieces), 0 < at < later < pieces.size
  claim goal.charge(pieces, at) != goal.charge(pieces, later)

  (rows, forest, from) = (goal.rows, goal.forest, goal.from)
  (a, b) = (goal.row_before(pieces, at), goal.row_before(pieces, later))
  pieces_rise(goal, pieces, at, later)
  goal.by_note(goal.to - 1)
  unfold firsts.is_note(rows, a, forest.values[a])
  prove every row in [a, b] {
    if forest.start(row) > from {
      spec first = if forest.values[row] < from {
        forest.start(row) - 1
      } else {
        firsts.first_like(rows, from, forest.values[row])
      }

      goal.rank(first) < goal.firsts().size and goal.firsts()[goal.rank(first)] == first
    }
  } by {
    note = forest.values[row]
    first = if note < from { forest.start(row) - 1 } else { firsts.first_like(rows, from, note) }
    firsts.first_is_listed(rows, from, goal.to, first)
  }
}

proof fn pieces_are_few(goal: Goal, pieces: [Piece]) {
  require goal.is_valid(), goal.is_outlined(pieces)
  claim pieces.size <= 2 * goal.firsts().size + 2

  charges = range_list(1, pieces.size).map(at => goal.charge(pieces, at))
  prove every later in 0..charges.size {
    every earlier in 0..later { charges[earlier] != charges[later] }
  } by {
    charges_differ(goal, pieces, earlier + 1, later + 1)
  }

  pigeonhole_in_range(charges, charge => charge, 0, 2 * goal.firsts().size + 1)
}

proof fn gaps_are_few(goal: Goal, gaps: [Run]) {
  require goal.is_valid(), are_all_gaps(gaps, goal.rows, goal.from, goal.to)
  claim gaps.size <= goal.firsts().size
  claim probes_for(goal.rows, goal.from, goal.to) == goal.firsts().size + gaps.size

  after_last_gap(gaps, goal.rows, goal.from, goal.to)
  firsts.two_probes_each(goal.rows, goal.from, goal.to)
}
