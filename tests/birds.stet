// The birds, sites and dates that the tests share, with the scripts in test/ too. It only makes
// inputs and expected values. Each plain model stays in the file that uses it.
import checklists {
  Almanac, Arrival, Entry, Index, MonthDay, Period, Place, RegionId, Season, SeasonEntry, Sighting,
  SightingId, SiteId, SpeciesId, Years,
}
import time { Date }

pub const marsh = SiteId(1)
pub const wood = SiteId(2)
pub const hill = SiteId(3)

pub const at_marsh = Place.site(marsh)
pub const region = Place.region(1)

pub const robin = SpeciesId(10)
pub const harrier = SpeciesId(11)
pub const wren = SpeciesId(12)
pub const owl = SpeciesId(13)
pub const swift = SpeciesId(14)
pub const redwing = SpeciesId(15)

const sensitive: List<SpeciesId> = [harrier, owl]

// Declares `region`, with these sites.
pub fn region_of(sites: [SiteId]) -> Map<RegionId, List<SiteId>> {
  Map.of_pairs([(RegionId(1), copy sites)])
}

// In these two, the harrier and the owl are sensitive, and `sites` are those of `region`.
pub fn index_of(sightings: [Sighting], sites: [SiteId] = [marsh, wood]) -> Index {
  Index.new(sightings, sensitive, region_of(sites))
}

pub fn almanac_of(sightings: [Sighting], sites: [SiteId] = [marsh, wood]) -> Almanac {
  Almanac.new(sightings, sensitive, region_of(sites))
}

// Here and below, a year comes before a month, and a month before a day.
pub fn date(year: Int, month: Int, day: Int) -> Date {
  Date.of(year, month, day) else panic("the tests use real dates")
}

pub fn may(day: Int) -> Date { date(2026, 5, day) }
pub fn in_may(first: Int, last: Int) -> Period { Period.new(may(first), may(last)) }
pub fn all_of(year: Int) -> Period { Period.new(date(year, 1, 1), date(year, 12, 31)) }

pub fn season_of(first: (Int, Int), last: (Int, Int), years: Years? = none) -> Season {
  Season { first: MonthDay(first.0, first.1), last: MonthDay(last.0, last.1), years }
}

pub fn mays(years: Years? = none) -> Season { season_of((5, 1), (5, 31), years) }
pub fn only(year: Int) -> Years { Years(year, year) }

pub fn seen(id: Int, species: SpeciesId, site: SiteId, day: Date) -> Sighting {
  Sighting { id: SightingId(id), site, species, date: day }
}

pub fn entry(species: SpeciesId, first_date: Date, sighting: SightingId?) -> Entry {
  Entry { species, first_date, sighting }
}

pub fn season_entry(species: SpeciesId, first: Date, sighting: SightingId) -> SeasonEntry {
  SeasonEntry { species, first_day: MonthDay(first.month, first.day), year: first.year, sighting }
}

// A sensitive bird's entry on a season's list.
pub fn vague(species: SpeciesId, month: Int, day: Int) -> SeasonEntry {
  SeasonEntry { species, first_day: MonthDay(month, day), year: none, sighting: none }
}

pub fn line(season_year: Int, first_date: Date, sighting: SightingId) -> Arrival {
  Arrival { season_year, first_date, sighting }
}
