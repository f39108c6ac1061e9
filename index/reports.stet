// Says how the index's rows stand for the caller's sightings. None of this is compiled.
import ../checklists { Period, Place, Season, Sighting, SpeciesId }
import ./best { are_valid, is_best_of, keys_rise }
import ./days { day_for, fold }
import ./diary { accounts_for }
import ./firsts { Span }
import ./given { Given }
import ./numbering { Numbering, are_rising }
import ./rota { Visit }
import ./rows { Format, Row, is_in_order, is_valid, keys_keep_order, rows_in }
import ./windows { Cycle }

// Some sightings, and the numbers that their sites and species have been given.
pub spec data Reports { sightings: List<Sighting>, sites: Numbering, species: Numbering }

pub spec fn Reports.site_of(self, sighting: Sighting) -> Int { @sites.number(u32(sighting.site)) }

pub spec fn Reports.row_of(self, sighting: Sighting) -> Row {
  Row {
    day: day_for(sighting.date),
    species: u32.of(@species.number(u32(sighting.species))) else 0,
    origin: Int(sighting.id),
  }
}

// The numbered sites are just those that have sightings. Every species that was seen has a number,
// and those are in the order of the ids.
pub spec fn Reports.are_numbered(self) -> Bool {
  are_rising(@species.ids)
    and (every sighting in @sightings {
      @sites.ids.has(u32(sighting.site)) and @species.ids.has(u32(sighting.species))
    })
    and every id in @sites.ids {
      any sighting in @sightings { u32(sighting.site) == id }
    }
}

// One row has the day and species of another, and an origin that's no higher.
pub spec fn covers(row: Row, other: Row) -> Bool {
  row.day == other.day and row.species == other.species and row.origin <= other.origin
}

// The rows have the lowest sighting of each species on each day at some sites, in order. Any
// species that's true in `hidden` is left out.
pub spec fn Reports.come_to(self, rows: [Row], sites: [Int], hidden: [Bool]) -> Bool {
  opaque

  is_in_order(rows, 0, rows.size)
    and (every row in rows {
      hidden.get(row.species) != true and any sighting in @sightings {
        sites.has(@site_of(sighting)) and @row_of(sighting) == row
      }
    })
    and every sighting in @sightings {
      if sites.has(@site_of(sighting)) and hidden.get(@row_of(sighting).species) != true {
        any row in rows { covers(row, @row_of(sighting)) }
      }
    }
}

// The records are those of one site's sightings among these, in any order.
pub spec fn Reports.are_records<F: Format>(
  self,
  format: F,
  records: [F.Record],
  sightings: [Sighting],
  site: Int,
) -> Bool {
  opaque

  (every record in records {
    is_valid(format, record) and any sighting in sightings {
      @site_of(sighting) == site and @row_of(sighting) == format.meaning(record)
    }
  })
    and every sighting in sightings {
      if @site_of(sighting) == site {
        any record in records { @row_of(sighting) == format.meaning(record) }
      }
    }
}

// The records are the best of one site's, in order.
pub spec fn Reports.are_sorted<F: Format>(self, format: F, records: [F.Record], site: Int) -> Bool {
  are_valid(format, records)
    and keys_rise(format, records)
    and @come_to(rows_in(format, records), [site], [])
}

// What an index was built from, both as it was given and as it's numbered.
pub spec data Source { given: Given, reports: Reports, is_sensitive: List<Bool> }

pub spec fn Source.is_valid(self) -> Bool {
  @reports.sightings == @given.sightings
    and @reports.are_numbered()
    and @is_sensitive == @reports.species.ids.map(id => @given.sensitive.has(SpeciesId(id)))
}

// What's hidden at a place that has some sites with sightings.
pub spec fn hidden_at(sites: [Int], is_sensitive: [Bool]) -> [Bool] {
  if sites.size < 2 { is_sensitive } else { [] }
}

pub spec fn Source.comes_to(self, span: Span, sites: [Int]) -> Bool {
  0 <= span.from <= span.to <= span.rows.size
    and @reports.come_to(span.rows[span.from..span.to], sites, hidden_at(sites, @is_sensitive))
}

// A sighting is of an ordinary species, at one of some sites.
pub spec fn Source.is_ordinary_at(self, sighting: Sighting, sites: [Int]) -> Bool {
  sites.has(@reports.site_of(sighting))
    and @is_sensitive.get(@reports.row_of(sighting).species) != true
}

pub spec fn Source.visit_of(self, sighting: Sighting, is_folded: Bool) -> Visit {
  spec day = day_for(sighting.date)

  Visit {
    day: if is_folded { fold(day) } else { day },
    site: u32.of(@reports.site_of(sighting)) else 0,
  }
}

// The visits are those of some sites' ordinary sightings, apart from any that a rota doesn't need.
pub spec fn Source.are_visits(self, visits: [Visit], sites: [Int], is_folded: Bool) -> Bool {
  opaque

  (every visit in visits {
    any sighting in @given.sightings {
      @is_ordinary_at(sighting, sites) and @visit_of(sighting, is_folded) == visit
    }
  })
    and every sighting in @given.sightings {
      if @is_ordinary_at(sighting, sites) { accounts_for(visits, @visit_of(sighting, is_folded)) }
    }
}

// A span is in order, and on a period's days it has the lowest sighting of each species that counts
// toward a place's checklist.
pub spec fn Source.is_shown_by(self, span: Span, place: Place, period: Period) -> Bool {
  opaque

  is_in_order(span.rows, span.from, span.to)
    and (every at in span.from..span.to {
      if day_for(period.first) <= span.rows[at].day <= day_for(period.last) {
        any sighting in @given.sightings {
          @given.counts(sighting, place, period) and @reports.row_of(sighting) == span.rows[at]
        }
      }
    })
    and every sighting in @given.sightings {
      if @given.counts(sighting, place, period) {
        any at in span.from..span.to { covers(span.rows[at], @reports.row_of(sighting)) }
      }
    }
}

// On a season's days, some rows have the lowest sighting of each species that counts toward a
// place's list.
pub spec fn Source.is_shown_in(
  self,
  rows: [Row],
  place: Place,
  season: Season,
  cycle: Cycle,
) -> Bool {
  opaque

  is_in_order(rows, 0, rows.size)
    and (every row in rows {
      if cycle.has(row.day) {
        any sighting in @given.sightings {
          @given.counts_in(sighting, place, season) and @reports.row_of(sighting) == row
        }
      }
    })
    and every sighting in @given.sightings {
      if @given.counts_in(sighting, place, season) {
        any row in rows { covers(row, @reports.row_of(sighting)) }
      }
    }
}

// What's best among records is best among their rows.
pub proof fn best_rows<F: Format>(format: F, kept: [F.Record], source: [F.Record]) {
  require is_best_of(format, kept, source), are_valid(format, source)

  spec rows = rows_in(format, kept)

  claim are_valid(format, kept) and keys_rise(format, kept) and is_in_order(rows, 0, rows.size)
  claim every row in rows {
    any record in source { format.meaning(record) == row }
  }

  claim every record in source {
    any row in rows { covers(row, format.meaning(record)) }
  }

  prove every record in source {
    any row in rows { covers(row, format.meaning(record)) }
  } by {
    prove every at, other in kept {
      format.rank(other) != format.rank(record)
        or (rows[at].day == format.meaning(record).day
          and rows[at].species == format.meaning(record).species)
    } by {
      keys_keep_order(format, other, record)
    }
  }
}

pub proof fn valid_keys_are_short<F: Format>(format: F, records: [F.Record]) {
  require are_valid(format, records)
  claim best.differ_below(format, records, format.ordering().bits)
}
