// An index of sightings that lists the species seen at a place between two dates. The work of a
// query is proportional to the species found, however many sightings there were.

pub module

import time { Date }
import ./index/timeline { Day, Row, Section, Timeline }

// These are the caller's own numbers, and needn't be small or consecutive.
pub type SiteId = distinct u32
pub type SpeciesId = distinct u32
pub type SightingId = distinct Int where 0 <= it

pub data Sighting { id: SightingId, site: SiteId, species: SpeciesId, date: Date }

pub type Place = site(SiteId)

// A run of days, which includes both its first and its last.
pub type Period { pub readonly first: Date, pub readonly last: Date }
pub Period is Equal

pub data BackwardPeriod { first: Date, last: Date }

BackwardPeriod is Shown {
  fn text(self) -> Text { "the period ends on {@last}, before it starts on {@first}" }
}

pub fn Period.new(first: Date, last: Date) -> Period fails BackwardPeriod {
  if last < first { fail BackwardPeriod { first, last } }
  Period { first, last }
}

// A species and its earliest sighting. Of several on that date, it's the one with the lowest id.
pub data Entry { species: SpeciesId, first_date: Date, sighting: SightingId }

// The entries are in order of date, and then of species. `probes` is how many rows of the index
// were examined to find them.
pub data Checklist { entries: List<Entry>, probes: Int }

pub type Index {
  timeline: Timeline,
  sections: Map<Place, Section>,

  // The day number of the timeline's day 0.
  first_day: Int,
}

// Builds an index of sightings, which may be in any order. The sensitive species are left out of
// each site's answers.
pub fn Index.new(sightings: [Sighting], sensitive: [SpeciesId]) -> Index {
  hidden = Set.of(sensitive)
  first_day = sightings.min_by(sighting => sighting.date)?.date.day_number() else 0
  var builder = timeline.Builder.new(), sections = Map<Place, Section>()
  for site, rows in rows_by_site(sightings, first_day) {
    sections[:site(site)] = builder.add_place(public_rows(rows, hidden))
  }

  Index { timeline: builder.finish(), sections, first_day }
}

fn rows_by_site(sightings: [Sighting], first_day: Int) -> Map<SiteId, List<Row>> {
  var by_site = Map<SiteId, List<Row>>()
  for sighting in sightings {
    by_site.get_or_insert(sighting.site, []).push(Row {
      day: Day(sighting.date.day_number() - first_day),
      species: u32(sighting.species),
      sighting: Int(sighting.id),
    })
  }

  by_site
}

// Sensitive rows are dropped before they're indexed, and not as they're found, so that even the
// number of probes says nothing about them.
fn public_rows(rows: [Row], sensitive: Set<SpeciesId>) -> List<Row> {
  rows.filter(row => not sensitive.has(SpeciesId(row.species)))
}

// Lists each species that was seen at a place in a period, with its earliest sighting there.
pub fn Index.checklist(self, place: Place, period: Period) -> Checklist {
  found = @search(place, period)
  Checklist { entries: found.positions.map(at => @entry(at)), probes: found.probes }
}

// How many species are on a checklist.
pub fn Index.count(self, place: Place, period: Period) -> Size {
  @search(place, period).positions.size
}

fn Index.search(self, place: Place, period: Period) -> timeline.Appearances {
  section = @sections.get(place) else return timeline.Appearances {}
  first = period.first.day_number() - @first_day
  last = period.last.day_number() - @first_day
  @timeline.first_appearances(@timeline.stretch(section, first, last))
}

fn Index.entry(self, position: Int) -> Entry {
  row = @timeline.row(position)
  Entry {
    species: SpeciesId(row.species),
    first_date: Date.from_day_number(@first_day + row.day),
    sighting: SightingId(row.sighting),
  }
}
