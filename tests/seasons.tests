// What a place has at some time of year.
import checklists {
  Almanac, Arrival, BadYears, Entry, MonthDay, NoSuchDay, Period, Place, RegionId, Season,
  SeasonEntry, SeasonList, Sighting, SightingId, SiteId, SpeciesId, UnknownRegion, Years,
}
import time { Date, Year }

const marsh = SiteId(1)
const wood = SiteId(2)
const hill = SiteId(3)
const at_marsh = Place.site(1)
const region = Place.region(1)

const robin = SpeciesId(10)
const harrier = SpeciesId(11)
const wren = SpeciesId(12)
const owl = SpeciesId(13)
const swift = SpeciesId(14)
const redwing = SpeciesId(15)

fn date(day: Int, month: Int, year: Int) -> Date {
  Date.of(year, month, day) else panic("the tests use real dates")
}

fn seen(species: SpeciesId, day: Int, month: Int, year: Int, site: SiteId = marsh) -> Sighting {
  Sighting { id: 0, site, species, date: date(day, month, year) }
}

// The sightings get the ids 1, 2, 3 and so on.
fn almanac_of(sightings: [Sighting]) -> Almanac {
  numbered =
    List.filled_by(sightings.size, at => Sighting { ..sightings[at], id: SightingId(at + 1) })
  Almanac.new(numbered, [harrier, owl], Map.of_pairs([(RegionId(1), [marsh, wood])]))
}

// Each end is a day and a month.
fn season(first: (Int, Int), last: (Int, Int), years: Years? = none) -> Season {
  Season { first: MonthDay(first.1, first.0), last: MonthDay(last.1, last.0), years }
}

fn may(years: Years? = none) -> Season { season((1, 5), (31, 5), years) }
fn only(year: Int) -> Years { Years(year, year) }

fn entry(species: SpeciesId, day: Int, month: Int, year: Year, id: SightingId) -> SeasonEntry {
  SeasonEntry { species, first_day: MonthDay(month, day), year, sighting: id }
}

fn vague(species: SpeciesId, day: Int, month: Int) -> SeasonEntry {
  SeasonEntry { species, first_day: MonthDay(month, day), year: none, sighting: none }
}

fn no_birds() -> SeasonList { SeasonList { entries: [], probes: 0 } }

test "a day that no year has is refused" {
  (month, day) = each((2, 30), (4, 31), (5, 0), (5, 32), (13, 1), (0, 1))
  expect MonthDay.new(month, day) fails NoSuchDay { .. }
}

test "there are 366 days of the year" {
  var count = 0
  for month in -1..=14 {
    for day in -1..=33 {
      made = MonthDay.new(month, day) catch _ { continue }
      expect made.month == month and made.day == day
      count += 1
    }
  }

  expect count == 366 and MonthDay.new(2, 29).day == 29
}

test "years are refused if they're backward or outside the calendar" {
  (first, last) = each((2026, 2025), (-1, 2026), (2026, 10_000))
  expect Years.new(first, last) fails BadYears { .. }
  expect Years.new(0, 9999).last == 9999 and Years.new(2026, 2026).first == 2026
}

fn some_mays() -> Almanac {
  almanac_of([
    seen(swift, 9, 5, 2024),
    seen(swift, 3, 5, 2026),
    seen(swift, 3, 5, 2025),
    seen(swift, 3, 5, 2025),
    seen(robin, 31, 5, 1999),
    seen(wren, 30, 4, 2025),
    seen(redwing, 3, 5, 2001),
  ])
}

test "each species has its earliest day in the season, then its earliest year and lowest id" {
  almanac = some_mays()
  expect almanac.checklist(at_marsh, each(may(), may(Years(0, 9999)))).entries
    == [entry(swift, 3, 5, 2025, 3), entry(redwing, 3, 5, 2001, 7), entry(robin, 31, 5, 1999, 5)]
  expect almanac.checklist(at_marsh, may(Years(2001, 2024))).entries
    == [entry(redwing, 3, 5, 2001, 7), entry(swift, 9, 5, 2024, 1)]
}

test "a season over New Year belongs to the year in which it starts" {
  almanac = almanac_of([
    seen(redwing, 5, 1, 2020),
    seen(redwing, 20, 12, 2025),
    seen(robin, 2, 1, 2026),
    seen(wren, 1, 11, 2026),
    seen(swift, 29, 2, 2024),
  ])

  in_2025: List<SeasonEntry> = [entry(redwing, 20, 12, 2025, 2), entry(robin, 2, 1, 2026, 3)]
  all = [entry(wren, 1, 11, 2026, 4)] + in_2025
  expect almanac.checklist(at_marsh, season((1, 11), (28, 2))).entries == all
  expect almanac.checklist(at_marsh, season((1, 11), (28, 2), only(2025))).entries == in_2025
  expect almanac.checklist(at_marsh, season((1, 11), (28, 2), only(2019))).entries
    == [entry(redwing, 5, 1, 2020, 1)]
  expect almanac.checklist(at_marsh, season((1, 11), (28, 2), only(2020))) == no_birds()
  expect almanac.checklist(at_marsh, season((1, 11), (29, 2))).entries
    == all + [entry(swift, 29, 2, 2024, 5)]
}

test "29 February lies between 28 February and 1 March, and other years lack it" {
  almanac = almanac_of([
    seen(swift, 1, 3, 2023),
    seen(swift, 29, 2, 2024),
    seen(robin, 1, 3, 2024),
    seen(robin, 1, 3, 2023),
    seen(wren, 28, 2, 2023),
  ])

  leap_swift = entry(swift, 29, 2, 2024, 2)
  in_march: List<SeasonEntry> = [entry(robin, 1, 3, 2023, 4), entry(swift, 1, 3, 2023, 1)]
  expect almanac.checklist(at_marsh, season((29, 2), (29, 2))).entries == [leap_swift]
  expect almanac.checklist(at_marsh, season((29, 2), (29, 2), only(2023))) == no_birds()
  expect almanac.checklist(at_marsh, season((29, 2), (1, 3))).entries == [leap_swift, in_march[0]]
  expect almanac.checklist(at_marsh, season((29, 2), (1, 3), only(2023))).entries == in_march
  expect almanac.checklist(at_marsh, season((1, 3), (29, 2))).entries
    == in_march + [entry(wren, 28, 2, 2023, 5)]
}

test "a season reaches both ends of the calendar" {
  almanac = almanac_of([seen(robin, 1, 1, 0), seen(wren, 31, 12, 9999)])
  last = entry(wren, 31, 12, 9999, 2)
  expect almanac.checklist(at_marsh, season((1, 12), (31, 1))).entries
    == [last, entry(robin, 1, 1, 0, 1)]
  expect almanac.checklist(at_marsh, season((1, 12), (31, 1), Years(0, 9999))).entries == [last]
}

test "an undeclared region is refused, and an unknown site has an empty list" {
  asked = each(may(), may(Years(0, 9999)))
  expect some_mays().checklist(:region(2), asked) fails UnknownRegion { region: 2 }
  expect some_mays().checklist(:site(9), asked) == no_birds()
  expect almanac_of([]).checklist(each(at_marsh, region, Place.everywhere), asked) == no_birds()
}

fn with_harrier(harriers: [Sighting]) -> Almanac {
  almanac_of([seen(robin, 2, 5, 2026)] + harriers + [seen(wren, 20, 5, 1999, wood)])
}

test "two sites in any of a season's years show a sensitive bird, with no year or id" {
  almanac = with_harrier([seen(harrier, 6, 5, each(2026, 1999), each(marsh, wood))])
  expect almanac.checklist(region, each(may(), may(Years(1999, 2026)))).entries
    == [entry(robin, 2, 5, 2026, 1), vague(harrier, 6, 5), entry(wren, 20, 5, 1999, 3)]
}

test "a second site's report counts however old it is" {
  almanac =
    almanac_of([seen(robin, 6, 5, 2026), seen(harrier, 6, 5, 2026), seen(robin, 6, 5, 1900, wood)])
  expect almanac.earliest(region, may(), harrier) == vague(harrier, 6, 5)
}

test "without a second site in the season, it's as if there were no sensitive bird" {
  (place, asked) =
    each((at_marsh, may()), (region, may(Years(2000, 2026))), (region, season((1, 5), (19, 5))))

  list = with_harrier([seen(harrier, 6, 5, 2026)]).checklist(place, asked)
  expect list.entries == [entry(robin, 2, 5, 2026, 1)]
  expect list == with_harrier([]).checklist(place, asked)
}

test "the two sites may be on either side of New Year" {
  winter = season((1, 12), (31, 1), each(none, some(only(2025))))
  december = season((1, 12), (31, 12))
  at_the_marsh: List<Sighting> = [seen(robin, 30, 12, 2025), seen(owl, 31, 12, 2025)]
  the_robin: List<SeasonEntry> = [entry(robin, 30, 12, 2025, 1)]
  all = the_robin + [vague(owl, 31, 12), entry(wren, 2, 1, 2026, 3)]

  almanac = almanac_of(at_the_marsh + [seen(wren, 2, 1, 2026, wood)])
  expect almanac.checklist(region, winter).entries == all
  expect almanac.checklist(region, december).entries == the_robin

  on_the_hill = almanac_of(at_the_marsh + [seen(wren, 2, 1, 2026, hill)])
  for other in [almanac_of(at_the_marsh + [seen(harrier, 2, 1, 2026, wood)]), on_the_hill] {
    expect other.checklist(region, winter).entries == the_robin
    expect other.checklist(region, december).entries == the_robin
  }

  expect on_the_hill.checklist(:everywhere, winter).entries == all
}

test "a site that only reported on both sides of a window isn't a second site" {
  almanac = almanac_of([
    seen(robin, 2, 12, 2025),
    seen(owl, 3, 12, 2025),
    seen(wren, 1, 3, 2026, wood),
    seen(wren, 1, 3, 2027, wood),
  ])

  winter = season((1, 12), (31, 1), each(none, some(Years(2025, 2027))))
  expect almanac.checklist(region, winter).entries == [entry(robin, 2, 12, 2025, 1)]
}

test "a count and a species' earliest day agree with the list" {
  almanac = some_mays()
  expect almanac.count(at_marsh, may()) == 3
  expect almanac.earliest(at_marsh, may(), swift) == entry(swift, 3, 5, 2025, 3)
  expect almanac.earliest(at_marsh, may(), each(wren, SpeciesId(99))) is none

  shown = with_harrier([seen(harrier, 6, 5, 2026)])
  expect shown.earliest(region, may(), harrier) == vague(harrier, 6, 5)
  expect shown.earliest(at_marsh, may(), harrier) is none
  expect shown.count(region, may()) == 3 and shown.count(at_marsh, may()) == 1
}

fn early_may() -> Period { Period.new(date(1, 5, 2026), date(10, 5, 2026)) }

test "new birds take a season on either side or both" {
  almanac = almanac_of([
    seen(swift, 4, 5, 2024),
    seen(robin, 2, 5, 2025),
    seen(harrier, 6, 5, 2025),
    seen(redwing, 10, 12, 2025),
    seen(robin, 3, 5, 2026),
    seen(redwing, 5, 5, 2026),
    seen(harrier, 7, 5, 2026),
    seen(wren, 8, 5, 2025, wood),
  ])

  (mays, december) = (may(Years(2024, 2025)), season((1, 12), (31, 12)))
  both =
    almanac.checklist(region, mays).probes + almanac.index.checklist(region, early_may()).probes
  to_come = almanac.new_in_season(region, mays, without: :period(early_may()))
  expect to_come.entries == [entry(swift, 4, 5, 2024, 1), entry(wren, 8, 5, 2025, 8)]
  expect to_come.probes == both

  strays = almanac.new_in_period(region, early_may(), without: :season(mays))
  expect strays.entries == [Entry { species: redwing, first_date: date(5, 5, 2026), sighting: 6 }]
  expect strays.probes == both

  summer = almanac.new_in_season(region, may(), without: :season(december))
  expect summer.entries == [entry(robin, 2, 5, 2025, 2)] + to_come.entries
  expect summer.probes
    == almanac.checklist(region, may()).probes + almanac.checklist(region, december).probes
}

test "every question about a season refuses an undeclared region" {
  (almanac, unknown) = (some_mays(), Place.region(2))
  expect almanac.count(unknown, may()) fails UnknownRegion { .. }
  expect almanac.earliest(unknown, may(), SpeciesId(99)) fails UnknownRegion { .. }
  expect almanac.new_in_season(unknown, may(), :season(may())) fails UnknownRegion { .. }
  expect almanac.new_in_period(unknown, early_may(), :season(may())) fails UnknownRegion { .. }
}

fn line(season_year: Int, first_date: Date, sighting: SightingId) -> Arrival {
  Arrival { season_year, first_date, sighting }
}

test "a bird's table has its earliest sighting in each year that it came, oldest first" {
  almanac = almanac_of([
    seen(swift, 9, 5, 2024),
    seen(swift, 3, 5, 2026),
    seen(swift, 3, 5, 2025),
    seen(swift, 3, 5, 2025),
    seen(swift, 20, 5, 2024),
    seen(swift, 30, 4, 2023),
    seen(robin, 2, 5, 2022),
  ])

  later: List<Arrival> = [line(2025, date(3, 5, 2025), 3), line(2026, date(3, 5, 2026), 2)]
  expect almanac.arrivals(at_marsh, may(), swift) == [line(2024, date(9, 5, 2024), 1)] + later
  expect almanac.arrivals(at_marsh, may(Years(2025, 9999)), swift) == later
  expect almanac.arrivals(at_marsh, may(Years(2000, 2023)), swift) == []
  expect almanac.arrivals(at_marsh, may(), robin) == [line(2022, date(2, 5, 2022), 7)]
  expect almanac.arrivals(at_marsh, may(), wren) == []
}

test "an arrival after New Year is on the line of the year before" {
  almanac = almanac_of([
    seen(redwing, 5, 1, 2020),
    seen(redwing, 20, 12, 2025),
    seen(redwing, 2, 1, 2026),
    seen(redwing, 1, 11, 2026),
    seen(redwing, 1, 3, 2022),
  ])

  in_2025 = line(2025, date(20, 12, 2025), 2)
  expect almanac.arrivals(at_marsh, season((1, 11), (28, 2)), redwing)
    == [line(2019, date(5, 1, 2020), 1), in_2025, line(2026, date(1, 11, 2026), 4)]
  expect almanac.arrivals(at_marsh, season((1, 11), (28, 2), Years(2020, 2025)), redwing)
    == [in_2025]
}

test "a table's season may start or end on 29 February" {
  almanac = almanac_of([
    seen(swift, 1, 3, 2023),
    seen(swift, 1, 3, 2024),
    seen(swift, 29, 2, 2024),
    seen(swift, 28, 2, 2025),
  ])

  (in_2023, on_leap_day) = (line(2023, date(1, 3, 2023), 1), line(2024, date(29, 2, 2024), 3))
  expect almanac.arrivals(at_marsh, season((29, 2), (1, 3)), swift) == [in_2023, on_leap_day]
  expect almanac.arrivals(at_marsh, season((29, 2), (29, 2)), swift) == [on_leap_day]
  expect almanac.arrivals(at_marsh, season((1, 3), (29, 2)), swift)
    == [in_2023, line(2024, date(1, 3, 2024), 2)]
}

test "a wider place's table has the earliest of its sites, and an undeclared region is refused" {
  almanac = almanac_of([
    seen(swift, 9, 5, 2024),
    seen(swift, 4, 5, 2024, wood),
    seen(swift, 1, 5, 2024, hill),
    seen(swift, 7, 5, 2025, hill),
    seen(swift, 12, 5, 2026, wood),
    seen(swift, 12, 5, 2026),
  ])

  in_2026 = line(2026, date(12, 5, 2026), 5)
  expect almanac.arrivals(at_marsh, may(), swift)
    == [line(2024, date(9, 5, 2024), 1), line(2026, date(12, 5, 2026), 6)]
  expect almanac.arrivals(region, may(), swift) == [line(2024, date(4, 5, 2024), 2), in_2026]
  expect almanac.arrivals(:everywhere, may(), swift)
    == [line(2024, date(1, 5, 2024), 3), line(2025, date(7, 5, 2025), 4), in_2026]
  expect almanac.arrivals(:site(9), may(), swift) == []
  expect almanac.arrivals(:region(2), may(), each(swift, wren)) fails UnknownRegion { region: 2 }
}

test "a table reaches both ends of the calendar" {
  almanac = almanac_of([seen(redwing, 5, 1, 0), seen(redwing, 31, 12, 9999)])
  last = line(9999, date(31, 12, 9999), 2)
  expect almanac.arrivals(at_marsh, season((1, 11), (28, 2)), redwing)
    == [line(-1, date(5, 1, 0), 1), last]
  expect almanac.arrivals(at_marsh, season((1, 11), (28, 2), Years(0, 9999)), redwing) == [last]
}

// Only the marsh reported in 2026, so that year would lead to the harrier, as its id would.
test "a sensitive bird's table is empty, even where the season's list shows it" {
  almanac = with_harrier([seen(harrier, 6, 5, 2026)])
  asked = each(may(), may(Years(1999, 2026)))
  expect almanac.earliest(region, asked, harrier) == vague(harrier, 6, 5)
  expect almanac.arrivals(each(at_marsh, region, Place.everywhere), asked, harrier) == []
  expect almanac.arrivals(region, asked, robin) == [line(2026, date(2, 5, 2026), 1)]
  expect almanac.arrivals(:region(2), asked, harrier) fails UnknownRegion { region: 2 }
}

test "a sensitive bird's table is empty even in a year when two sites reported" {
  almanac =
    almanac_of([seen(robin, 2, 5, 2026), seen(harrier, 6, 5, 2026), seen(wren, 9, 5, 2026, wood)])
  asked = each(may(), may(only(2026)))
  expect almanac.earliest(region, asked, harrier) == vague(harrier, 6, 5)
  expect almanac.arrivals(region, asked, harrier) == []
}

test "sensitive birds that are far from a place's other years can be withheld" {
  almanac = almanac_of([
    seen(robin, 6, 5, 2026),
    seen(robin, 6, 6, 2026, wood),
    seen(harrier, 6, 5, 26),
    seen(owl, 6, 5, 9000, wood),
  ])

  mays = may(Years(0, 9999))
  expect almanac.checklist(region, mays)
    == SeasonList { entries: [entry(robin, 6, 5, 2026, 1)], probes: 1 }
  expect almanac.arrivals(region, mays, robin) == [line(2026, date(6, 5, 2026), 1)]
}

test "sensitive birds that are far from a place's other years can be shown" {
  almanac = almanac_of([
    seen(robin, 6, 5, 2026),
    seen(robin, 9, 5, 2026, wood),
    seen(harrier, 3, 5, 26),
    seen(owl, 20, 5, 9000, wood),
  ])

  mays = may(Years(0, 9999))
  expect almanac.checklist(region, mays).entries
    == [vague(harrier, 3, 5), entry(robin, 6, 5, 2026, 1), vague(owl, 20, 5)]
  expect almanac.arrivals(region, mays, each(harrier, owl)) == []
}
