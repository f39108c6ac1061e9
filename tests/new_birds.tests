// When a sensitive bird is called new.
import checklists {
  Almanac, Entry, MonthDay, Period, Place, RegionId, Season, SeasonEntry, Sighting, SightingId,
  SiteId, SpeciesId, When, Years,
}
import time { Date }

const marsh = SiteId(1)
const wood = SiteId(2)
const region = Place.region(1)

const robin = SpeciesId(10)
const harrier = SpeciesId(11)
const wren = SpeciesId(12)
const owl = SpeciesId(13)

fn may(day: Int, year: Int = 2026) -> Date { Date.of(year, 5, day) else panic("not a day in May") }
fn all_may(year: Int) -> Period { Period.new(may(1, year), may(31, year)) }

fn may_season(year: Int) -> Season {
  Season { first: MonthDay(5, 1), last: MonthDay(5, 31), years: Years(year, year) }
}

fn seen(id: SightingId, species: SpeciesId, site: SiteId, date: Date) -> Sighting {
  Sighting { id, site, species, date }
}

fn entry(species: SpeciesId, day: Int, sighting: SightingId?) -> Entry {
  Entry { species, first_date: may(day), sighting }
}

fn almanac_of(sightings: [Sighting]) -> Almanac {
  Almanac.new(sightings, [harrier, owl], Map.of_pairs([(RegionId(1), [marsh, wood])]))
}

// Only the marsh reported in 2025, so that year's harrier is withheld.
fn two_mays() -> List<Sighting> {
  [
    seen(1, robin, marsh, may(6, 2025)),
    seen(2, harrier, marsh, may(6, 2025)),
    seen(3, robin, marsh, may(6)),
    seen(4, harrier, marsh, may(6)),
    seen(5, wren, wood, may(9)),
  ]
}

// The wood reports in 2025 too, and has an owl in 2026.
fn two_shown_mays() -> List<Sighting> {
  two_mays() + [seen(6, robin, wood, may(20, 2025)), seen(7, owl, wood, may(12))]
}

test "a bird that was there last year isn't new, even if it was withheld then" {
  (index, place) = (almanac_of(two_mays()).index, each(region, Place.everywhere))
  expect index.checklist(place, all_may(2026)).entries
    == [entry(robin, 6, 3), entry(harrier, 6, none), entry(wren, 9, 5)]
  expect index.new_since(place, all_may(2026), all_may(2025)).entries == [entry(wren, 9, 5)]
}

test "nor is one that really was absent from a period that withholds" {
  index = almanac_of(two_mays().filter(sighting => sighting.id != 2)).index
  expect index.new_since(region, all_may(2026), all_may(2025))
    == almanac_of(two_mays()).index.new_since(region, all_may(2026), all_may(2025))
  expect index.new_since(region, all_may(2026), all_may(2024)).entries
    == [entry(robin, 6, 3), entry(wren, 9, 5)]
}

test "a sensitive bird can be new if both periods show them" {
  index = almanac_of(two_shown_mays()).index
  up_to_19th = Period.new(may(1, 2025), may(19, 2025))
  up_to_20th = Period.new(may(1, 2025), may(20, 2025))
  expect index.new_since(region, all_may(2026), each(all_may(2025), up_to_20th)).entries
    == [entry(wren, 9, 5), entry(owl, 12, none)]
  expect index.new_since(region, all_may(2026), up_to_19th).entries == [entry(wren, 9, 5)]
}

test "the same goes for periods and seasons in any pairing" {
  last_year = each(When.period(all_may(2025)), When.season(may_season(2025)))
  the_wren = SeasonEntry { species: wren, first_day: MonthDay(5, 9), year: 2026, sighting: 5 }
  the_owl = SeasonEntry { species: owl, first_day: MonthDay(5, 12), year: none, sighting: none }

  withheld = almanac_of(two_mays())
  expect withheld.new_in_season(region, may_season(2026), last_year).entries == [the_wren]
  expect withheld.new_in_period(region, all_may(2026), last_year).entries == [entry(wren, 9, 5)]

  shown = almanac_of(two_shown_mays())
  expect shown.new_in_season(region, may_season(2026), last_year).entries == [the_wren, the_owl]
  expect shown.new_in_period(region, all_may(2026), last_year).entries
    == [entry(wren, 9, 5), entry(owl, 12, none)]
}
