// Finds the row of each species that's earliest in a season, by searching the season's windows, or
// one species' first row in each of its years.
import ../succinct/range_min { moves }
import ./days { Day, Days, last_year }
import ./firsts { Span, first_rows, is_period }
import ./folding { is_fold, is_fold_of, unfolded }
import ./rows { Row, is_in_order }
import ./search
import ./timeline { Stretch, Timeline }
import ./windows { Cycle, Window, is_in }

part proofs/history

// One place's rows, both by date and folded, and the days that its ordinary birds' are within.
pub data History { dated: read Timeline, folded: read Timeline, section: Int, ordinary_days: Days }

pub spec fn History.is_valid(self) -> Bool {
  0 <= @section < @dated.section_count() and is_fold_of(@folded, @dated)
}

pub spec fn History.rows(self) -> [Row] { @dated.rows_of(@section) }

// Some dated rows, each of a different species, and the probes that it took to find them.
pub data Finds { rows: List<Row>, probes: Int }

// A window, and where the place's rows in it are.
data Excerpt { window: Window, stretch: Stretch }

inline fn History.timeline(self, window: Window) -> read Timeline {
  if window.is_folded { @folded } else { @dated }
}

inline fn History.excerpt(self, window: Window) -> Excerpt {
  proved require @is_valid()
  claim result.window == window and @has_excerpt(result)

  Excerpt { window, stretch: @timeline(window).stretch(@section, window.first, window.last) }
}

// The excerpts of a season in which the place may have rows.
//
// Chosen years don't come from `Cycle.windows`, which would go through every year that the rows
// span. Those include sensitive birds' rows, so the time that took would tell how far off one was.
fn History.excerpts(self, cycle: Cycle) -> List<Excerpt> {
  proved require @is_valid()
  claim result.size <= cycle.most_windows() and @are_excerpts(result, cycle, through: last_year)

  spanned = @dated.days(@section)
  if cycle.years is none {
    return cycle.windows(spanned).map(window => @excerpt(window))
  }

  years = cycle.years_near(spanned)
  var excerpts = List<Excerpt>(), year = years.first
  while year <= years.last {
    invariant years.first <= year
      and excerpts.size <= max(min(year, years.last + 1) - years.first, 0)
    invariant @are_excerpts(excerpts, cycle, through: year - 1)
    decreases years.last + 1 - year

    excerpt = @excerpt(cycle.in_year(year))
    if excerpt.stretch.from < excerpt.stretch.to { excerpts.push(excerpt) }
    year = @year_after(year, excerpt, cycle) else break
  }

  excerpts
}

// The next year that may have rows, after this excerpt's. It's none if no rows follow.
inline fn History.year_after(self, year: Int, excerpt: Excerpt, cycle: Cycle) -> Int? {
  proved require @is_valid()
    and @has_excerpt(excerpt)
    and not excerpt.window.is_folded
    and year <= last_year
  claim if result is some(next) { year < next }
  claim every row in @rows() {
    if row.day > excerpt.window.last {
      cycle.year_of(row.day) <= year or (result is some(next) and next <= cycle.year_of(row.day))
    }
  }

  if excerpt.stretch.to == @dated.run(@section).to { return none }
  max(year + 1, cycle.year_of(@dated.row(@section, excerpt.stretch.to).day))
}

// Whether the place has any row in a window. This takes no probes.
pub fn History.has_rows(self, window: Window) -> Bool {
  proved require @is_valid()
  claim result == any row in @rows() { window.has(row.day) }

  timeline = @timeline(window)
  stretch = timeline.stretch(@section, window.first, window.last)
  proof {
    period_has_rows(timeline.span(@section), stretch.from, stretch.to, window.first, window.last)
    if window.is_folded {
      fold_has_days(@folded.rows_of(@section), @dated.span(@section), window)
    }
  }

  stretch.from < stretch.to
}

// One day is earlier in a season than another, or is the same day of a year that's no later.
pub spec fn is_no_later(cycle: Cycle, day: Day, other: Day) -> Bool {
  cycle.rank(day) < cycle.rank(other) or (cycle.rank(day) == cycle.rank(other) and day <= other)
}

// Of a place's rows, these are each species' earliest in a season, in the order of its list.
pub spec fn are_earliest(found: [Row], rows: [Row], cycle: Cycle) -> Bool {
  opaque

  (every row in found { rows.has(row) and cycle.has(row.day) })
    and (every other in rows {
      if cycle.has(other.day) {
        any row in found {
          row.species == other.species and is_no_later(cycle, row.day, other.day)
        }
      }
    })
    and every at, row in found {
      every earlier in found[..at] {
        earlier.species != row.species
          and (cycle.rank(earlier.day) < cycle.rank(row.day)
            or (cycle.rank(earlier.day) == cycle.rank(row.day) and earlier.species < row.species))
      }
    }
}

// Some searches have looked at no more rows than this many probes, and have made only a few moves
// through the shape for each.
pub spec fn searches_within(searches: Int, probes: Int) -> Bool {
  search.probe.calls.size <= probes and moves() <= 3 * probes + 2 * searches
}

// Each species' earliest row in a season, in order of day in the season and then of species.
pub fn History.earliest(self, cycle: Cycle) -> Finds {
  proved require @is_valid()
  claim are_earliest(result.rows, @rows(), cycle)
  claim result.rows.size <= result.probes <= 2 * result.rows.size * cycle.most_windows()
  claim if succeeds { searches_within(cycle.most_windows(), result.probes) }

  var best = Map<u32, Row>(), probes = 0
  excerpts = @excerpts(cycle)
  spec searched = excerpts.map(excerpt => excerpt.window)
  for done, excerpt in excerpts {
    invariant are_best(best, @rows(), searched[..done], cycle)
    invariant best.size <= probes <= 2 * best.size * done
    invariant searches_within(done, probes)

    spec before = best
    found = @firsts(excerpt)
    keep_earliest(edit best, found.rows, cycle)
    proof {
      adds_window(before, best, found.rows, @rows(), searched[..done], excerpt.window, cycle)
      pigeonhole(found.rows, row => row.species, best.keys())
    }

    probes += found.probes
  }

  var rows = best.values()
  rows.sort_by(row => (cycle.rank(row.day), row.species))
  proof best_are_earliest(best, rows, @rows(), searched, cycle)
  Finds { rows, probes }
}

// Of a place's rows, these are one species' first in each of a season's years through one.
pub spec fn are_arrivals(
  found: [Row],
  rows: [Row],
  cycle: Cycle,
  species: u32,
  through: Int,
) -> Bool {
  (every row in found {
    rows.has(row)
      and row.species == species
      and cycle.has(row.day)
      and cycle.year_of(row.day) <= through
  })
    and (every other in rows {
      if other.species == species and cycle.has(other.day) and cycle.year_of(other.day) <= through {
        any row in found {
          cycle.year_of(row.day) == cycle.year_of(other.day) and row.day <= other.day
        }
      }
    })
    and every at, row in found {
      every earlier in 0..at { cycle.year_of(found[earlier].day) < cycle.year_of(row.day) }
    }
}

// An ordinary species' first row in each of a season's years that has one, oldest first.
pub fn History.arrivals(self, cycle: Cycle, species: u32) -> List<Row> {
  proved require @is_valid()
  proved require every row in @rows() {
    if row.species == species { @ordinary_days.has(row.day) }
  }

  claim are_arrivals(result, @rows(), cycle, species, through: last_year)

  years = cycle.years_near(@ordinary_days)
  var arrivals = List<Row>()
  for year in years.first..=years.last {
    invariant are_arrivals(arrivals, @rows(), cycle, species, through: year - 1)

    found = @firsts(@excerpt(cycle.in_year(year)))
    if found.rows.first_where(row => row.species == species) is some(row) { arrivals.push(row) }
  }

  arrivals
}

// Each species' first row in an excerpt.
fn History.firsts(self, excerpt: Excerpt) -> Finds {
  proved require @is_valid() and @has_excerpt(excerpt)
  claim are_firsts(result.rows, @rows(), excerpt.window)
  claim result.rows.size <= result.probes <= 2 * result.rows.size
  claim if succeeds { search.works_within(result.probes) }

  Excerpt { window, stretch } = excerpt
  timeline = @timeline(window)
  listing = timeline.listing(stretch)
  proof {
    firsts.two_probes_each(timeline.rows, stretch.from, stretch.to)
    lists_firsts(timeline.span(@section), stretch.from, stretch.to, window.first, window.last)
  }

  if not window.is_folded {
    return Finds { rows: listing.rows(), probes: listing.probes }
  }

  proof unfolds_firsts(listing.listed(), @folded.rows_of(@section), @dated.span(@section), window)
  Finds { rows: listing.rows().map(row => unfolded(row, @dated, @section)), probes: listing.probes }
}

fn keep_earliest(edit best: Map<u32, Row>, rows: [Row], cycle: Cycle) {
  claim are_kept(old best, best, rows, cycle)
  claim old best.size <= best.size <= old best.size + rows.size

  for done, row in rows {
    invariant are_kept(old best, best, rows[..done], cycle)
    invariant old best.size <= best.size <= old best.size + done

    edit kept = best.get_or_insert(row.species, row)
    if (cycle.rank(row.day), row.day) < (cycle.rank(kept.day), kept.day) { kept = row }
  }
}
