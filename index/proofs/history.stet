// Why the first rows of a season's windows have its earliest ones.
part of history

spec fn History.has_excerpt(self, excerpt: Excerpt) -> Bool {
  spec (window, stretch) = (excerpt.window, excerpt.stretch)
  spec timeline = if window.is_folded { @folded } else { @dated }

  timeline.ends_at(@section, stretch, window.last)
    and timeline.has(stretch)
    and is_period(timeline.span(@section), stretch.from, stretch.to, window.first, window.last)
}

// The excerpts are a season's, and have all of the place's rows in its years through one.
spec fn History.are_excerpts(self, excerpts: [Excerpt], cycle: Cycle, through: Int) -> Bool {
  (every excerpt in excerpts { @has_excerpt(excerpt) and cycle.is_window(excerpt.window) })
    and every row in @rows() {
      if cycle.has(row.day) and cycle.year_of(row.day) <= through {
        any excerpt in excerpts { excerpt.window.has(row.day) }
      }
    }
}

// Of a place's rows, these are each species' first in a window.
spec fn are_firsts(found: [Row], rows: [Row], window: Window) -> Bool {
  found.all_distinct(row => row.species)
    and (every row in found { rows.has(row) and window.has(row.day) })
    and every other in rows {
      if window.has(other.day) {
        any row in found {
          row.species == other.species and leads(window, row.day, other.day)
        }
      }
    }
}

// One day is earlier in a window than another, or is the same day of a year that's no later.
spec fn leads(window: Window, day: Day, other: Day) -> Bool {
  window.key(day) < window.key(other) or (window.key(day) == window.key(other) and day <= other)
}

proof fn period_has_rows(span: Span, from: Int, to: Int, first: Day, last: Day) {
  require is_period(span, from, to, first, last)

  spec rows = span.rows[span.from..span.to]

  claim (from < to) == any row in rows { first <= row.day <= last }
}

proof fn fold_has_days(folded: [Row], dated: Span, window: Window) {
  require window.is_folded, is_fold(folded, dated)
  claim 0 <= dated.from <= dated.to <= dated.rows.size
  claim (any row in folded { window.first <= row.day <= window.last })
    == any row in dated.rows[dated.from..dated.to] { window.has(row.day) }
}

proof fn lists_firsts(span: Span, from: Int, to: Int, first: Day, last: Day) {
  require first <= last, is_period(span, from, to, first, last)

  spec (found, rows) = (first_rows(span.rows, from, to), span.rows[span.from..span.to])

  claim are_firsts(found, rows, Window { first, last, is_folded: false })

  prove every at, row in found {
    every earlier in 0..at { found[earlier].species != row.species }
  }
}

// The first folded rows lead to the first dated ones.
proof fn unfolds_firsts(found: [Row], folded: [Row], dated: Span, window: Window) {
  require window.is_folded, is_fold(folded, dated), is_in_order(dated.rows, dated.from, dated.to)
  require are_firsts(found, folded, Window { ..window, is_folded: false })

  spec rows = dated.rows[dated.from..dated.to]

  claim every row in found { dated.from <= row.origin < dated.to }
  claim are_firsts(found.map(row => dated.rows[row.origin]), rows, window)
}

// Each species keeps the earliest of the row that it had and its new ones.
spec fn are_kept(before: Map<u32, Row>, best: Map<u32, Row>, rows: [Row], cycle: Cycle) -> Bool {
  (every species, row in best {
    before.get(species) == row or (row.species == species and rows.has(row))
  })
    and (every species, row in before {
      best.get(species) is some(kept) and is_no_later(cycle, kept.day, row.day)
    })
    and every row in rows {
      best.get(row.species) is some(kept) and is_no_later(cycle, kept.day, row.day)
    }
}

// Each species has a row in the season, which is no later than any of its rows in some windows.
spec fn are_best(best: Map<u32, Row>, rows: [Row], windows: [Window], cycle: Cycle) -> Bool {
  (every species, row in best {
    row.species == species and rows.has(row) and cycle.has(row.day)
  })
    and every row in rows {
      if is_in(windows, row.day) {
        best.get(row.species) is some(kept) and is_no_later(cycle, kept.day, row.day)
      }
    }
}

proof fn adds_window(
  before: Map<u32, Row>,
  best: Map<u32, Row>,
  found: [Row],
  rows: [Row],
  windows: [Window],
  window: Window,
  cycle: Cycle,
) {
  require are_best(before, rows, windows, cycle), are_kept(before, best, found, cycle)
  require cycle.is_window(window), are_firsts(found, rows, window)
  claim are_best(best, rows, windows + [window], cycle)
}

proof fn best_are_earliest(
  best: Map<u32, Row>,
  found: [Row],
  rows: [Row],
  windows: [Window],
  cycle: Cycle,
) {
  require are_best(best, rows, windows, cycle), is_permutation(found, best.values())
  require every row in rows {
    if cycle.has(row.day) { is_in(windows, row.day) }
  }

  require every at, row in found {
    every earlier in found[..at] {
      cycle.rank(earlier.day) < cycle.rank(row.day)
        or (cycle.rank(earlier.day) == cycle.rank(row.day) and earlier.species <= row.species)
    }
  }

  claim are_earliest(found, rows, cycle) and found.size == best.size
}
