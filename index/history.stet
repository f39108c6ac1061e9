// Finds the row of each species that's earliest in a season, by searching the season's windows.
import ./rows { Row }
import ./timeline { Timeline }
import ./windows { Cycle, Window }

// One place's rows, both by date and folded.
pub data History { dated: read Timeline, folded: read Timeline, place: Int }

// Some dated rows, each of a different species, and the probes that it took to find them.
pub data Finds { rows: List<Row>, probes: Int }

// The windows in which the place may have rows.
pub fn History.windows(self, cycle: Cycle) -> List<Window> {
  (first, last) = @dated.days(@place)
  cycle.windows(first, last)
}

// Whether the place has any row in a window. This takes no probes.
pub fn History.has_rows(self, window: Window) -> Bool {
  timeline = if window.is_folded { @folded } else { @dated }
  stretch = timeline.stretch(@place, window.first, window.last)
  stretch.from < stretch.to
}

// Each species' earliest row in a season, in order of day in the season and then of species.
pub fn History.earliest(self, cycle: Cycle) -> Finds {
  var best = Map<u32, Row>(), probes = 0
  for window in @windows(cycle) {
    found = @firsts(window)
    keep_earliest(edit best, found.rows, cycle)
    probes += found.probes
  }

  var rows = best.values()
  rows.sort_by(row => (cycle.rank(row.day), row.species))
  Finds { rows, probes }
}

// Each species' first row in a window.
fn History.firsts(self, window: Window) -> Finds {
  if window.is_folded {
    listing = @folded.listing(@folded.stretch(@place, window.first, window.last))
    rows = listing.rows().map(row => @dated.row(@place, row.sighting))
    return Finds { rows, probes: listing.probes }
  }

  listing = @dated.listing(@dated.stretch(@place, window.first, window.last))
  Finds { rows: listing.rows(), probes: listing.probes }
}

fn keep_earliest(edit best: Map<u32, Row>, rows: [Row], cycle: Cycle) {
  for row in rows {
    edit kept = best.get_or_insert(row.species, row)
    if (cycle.rank(row.day), row.day) < (cycle.rank(kept.day), kept.day) { kept = row }
  }
}
