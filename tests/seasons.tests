// What a place has at some time of year.
import checklists {
  Almanac, Arrival, BadYears, MonthDay, NoSuchDay, Place, SeasonEntry, SeasonList, Sighting,
  SpeciesId, UnknownRegion, Years,
}
import ./birds {
  almanac_of, at_marsh, date, entry, harrier, hill, in_may, line, marsh, mays, only, owl, redwing,
  region, robin, season_entry, season_of, seen, swift, vague, wood, wren,
}

fn no_birds() -> SeasonList { SeasonList { entries: [], probes: 0 } }

test "a day that no year has is refused" {
  (month, day) = each((2, 30), (4, 31), (5, 0), (5, 32), (13, 1), (0, 1))
  expect MonthDay.new(month, day) fails NoSuchDay { .. }
}

test "there are 366 days of the year" {
  var count = 0
  for month in -1..=14 {
    for day in -1..=33 {
      made = MonthDay.new(month, day) catch _ { continue }
      expect made.month == month and made.day == day
      count += 1
    }
  }

  expect count == 366 and MonthDay.new(2, 29).day == 29
}

test "years are refused if they're backward or outside the calendar" {
  (first, last) = each((2026, 2025), (-1, 2026), (2026, 10_000))
  expect Years.new(first, last) fails BadYears { .. }
  expect Years.new(0, 9999).last == 9999 and Years.new(2026, 2026).first == 2026
}

fn some_mays() -> Almanac {
  almanac_of([
    seen(1, swift, marsh, date(2024, 5, 9)),
    seen(2, swift, marsh, date(2026, 5, 3)),
    seen(3, swift, marsh, date(2025, 5, 3)),
    seen(4, swift, marsh, date(2025, 5, 3)),
    seen(5, robin, marsh, date(1999, 5, 31)),
    seen(6, wren, marsh, date(2025, 4, 30)),
    seen(7, redwing, marsh, date(2001, 5, 3)),
  ])
}

test "each species has its earliest day in the season, then its earliest year and lowest id" {
  almanac = some_mays()
  expect almanac.checklist(at_marsh, each(mays(), mays(Years(0, 9999)))).entries == [
    season_entry(swift, date(2025, 5, 3), 3),
    season_entry(redwing, date(2001, 5, 3), 7),
    season_entry(robin, date(1999, 5, 31), 5),
  ]
  expect almanac.checklist(at_marsh, mays(Years(2001, 2024))).entries
    == [season_entry(redwing, date(2001, 5, 3), 7), season_entry(swift, date(2024, 5, 9), 1)]
}

test "a season over New Year belongs to the year in which it starts" {
  almanac = almanac_of([
    seen(1, redwing, marsh, date(2020, 1, 5)),
    seen(2, redwing, marsh, date(2025, 12, 20)),
    seen(3, robin, marsh, date(2026, 1, 2)),
    seen(4, wren, marsh, date(2026, 11, 1)),
    seen(5, swift, marsh, date(2024, 2, 29)),
  ])

  in_2025: List<SeasonEntry> = [
    season_entry(redwing, date(2025, 12, 20), 2),
    season_entry(robin, date(2026, 1, 2), 3),
  ]
  all = [season_entry(wren, date(2026, 11, 1), 4)] + in_2025
  expect almanac.checklist(at_marsh, season_of((11, 1), (2, 28))).entries == all
  expect almanac.checklist(at_marsh, season_of((11, 1), (2, 28), only(2025))).entries == in_2025
  expect almanac.checklist(at_marsh, season_of((11, 1), (2, 28), only(2019))).entries
    == [season_entry(redwing, date(2020, 1, 5), 1)]
  expect almanac.checklist(at_marsh, season_of((11, 1), (2, 28), only(2020))) == no_birds()
  expect almanac.checklist(at_marsh, season_of((11, 1), (2, 29))).entries
    == all + [season_entry(swift, date(2024, 2, 29), 5)]
}

test "29 February lies between 28 February and 1 March, and other years lack it" {
  almanac = almanac_of([
    seen(1, swift, marsh, date(2023, 3, 1)),
    seen(2, swift, marsh, date(2024, 2, 29)),
    seen(3, robin, marsh, date(2024, 3, 1)),
    seen(4, robin, marsh, date(2023, 3, 1)),
    seen(5, wren, marsh, date(2023, 2, 28)),
  ])

  leap_swift = season_entry(swift, date(2024, 2, 29), 2)
  in_march: List<SeasonEntry> = [
    season_entry(robin, date(2023, 3, 1), 4),
    season_entry(swift, date(2023, 3, 1), 1),
  ]
  expect almanac.checklist(at_marsh, season_of((2, 29), (2, 29))).entries == [leap_swift]
  expect almanac.checklist(at_marsh, season_of((2, 29), (2, 29), only(2023))) == no_birds()
  expect almanac.checklist(at_marsh, season_of((2, 29), (3, 1))).entries
    == [leap_swift, in_march[0]]
  expect almanac.checklist(at_marsh, season_of((2, 29), (3, 1), only(2023))).entries == in_march
  expect almanac.checklist(at_marsh, season_of((3, 1), (2, 29))).entries
    == in_march + [season_entry(wren, date(2023, 2, 28), 5)]
}

test "a season reaches both ends of the calendar" {
  almanac =
    almanac_of([seen(1, robin, marsh, date(0, 1, 1)), seen(2, wren, marsh, date(9999, 12, 31))])
  last = season_entry(wren, date(9999, 12, 31), 2)
  expect almanac.checklist(at_marsh, season_of((12, 1), (1, 31))).entries
    == [last, season_entry(robin, date(0, 1, 1), 1)]
  expect almanac.checklist(at_marsh, season_of((12, 1), (1, 31), Years(0, 9999))).entries == [last]
}

test "an undeclared region is refused, and an unknown site has an empty list" {
  asked = each(mays(), mays(Years(0, 9999)))
  expect some_mays().checklist(:region(2), asked) fails UnknownRegion { region: 2 }
  expect some_mays().checklist(:site(9), asked) == no_birds()
  expect almanac_of([]).checklist(each(at_marsh, region, Place.everywhere), asked) == no_birds()
}

fn with_harrier(harriers: [Sighting]) -> Almanac {
  almanac_of(
    [seen(1, robin, marsh, date(2026, 5, 2))] + harriers + [seen(3, wren, wood, date(1999, 5, 20))]
  )
}

test "two sites in any of a season's years show a sensitive bird, with no year or id" {
  almanac = with_harrier([seen(2, harrier, each(marsh, wood), date(each(2026, 1999), 5, 6))])
  expect almanac.checklist(region, each(mays(), mays(Years(1999, 2026)))).entries == [
    season_entry(robin, date(2026, 5, 2), 1),
    vague(harrier, 5, 6),
    season_entry(wren, date(1999, 5, 20), 3),
  ]
}

test "a second site's report counts however old it is" {
  almanac = almanac_of([
    seen(1, robin, marsh, date(2026, 5, 6)),
    seen(2, harrier, marsh, date(2026, 5, 6)),
    seen(3, robin, wood, date(1900, 5, 6)),
  ])
  expect almanac.earliest(region, mays(), harrier) == vague(harrier, 5, 6)
}

test "without a second site in the season, it's as if there were no sensitive bird" {
  (place, asked) = each(
    (at_marsh, mays()),
    (region, mays(Years(2000, 2026))),
    (region, season_of((5, 1), (5, 19))),
  )

  list = with_harrier([seen(2, harrier, marsh, date(2026, 5, 6))]).checklist(place, asked)
  expect list.entries == [season_entry(robin, date(2026, 5, 2), 1)]
  expect list == with_harrier([]).checklist(place, asked)
}

test "the two sites may be on either side of New Year" {
  winter = season_of((12, 1), (1, 31), each(none, some(only(2025))))
  december = season_of((12, 1), (12, 31))
  at_the_marsh: List<Sighting> = [
    seen(1, robin, marsh, date(2025, 12, 30)),
    seen(2, owl, marsh, date(2025, 12, 31)),
  ]
  the_robin: List<SeasonEntry> = [season_entry(robin, date(2025, 12, 30), 1)]
  all = the_robin + [vague(owl, 12, 31), season_entry(wren, date(2026, 1, 2), 3)]

  almanac = almanac_of(at_the_marsh + [seen(3, wren, wood, date(2026, 1, 2))])
  expect almanac.checklist(region, winter).entries == all
  expect almanac.checklist(region, december).entries == the_robin

  on_the_hill = almanac_of(at_the_marsh + [seen(3, wren, hill, date(2026, 1, 2))])
  for other in [
    almanac_of(at_the_marsh + [seen(3, harrier, wood, date(2026, 1, 2))]),
    on_the_hill,
  ] {
    expect other.checklist(region, winter).entries == the_robin
    expect other.checklist(region, december).entries == the_robin
  }

  expect on_the_hill.checklist(:everywhere, winter).entries == all
}

test "a site that only reported on both sides of a window isn't a second site" {
  almanac = almanac_of([
    seen(1, robin, marsh, date(2025, 12, 2)),
    seen(2, owl, marsh, date(2025, 12, 3)),
    seen(3, wren, wood, date(2026, 3, 1)),
    seen(4, wren, wood, date(2027, 3, 1)),
  ])

  winter = season_of((12, 1), (1, 31), each(none, some(Years(2025, 2027))))
  expect almanac.checklist(region, winter).entries == [season_entry(robin, date(2025, 12, 2), 1)]
}

test "a count and a species' earliest day agree with the list" {
  almanac = some_mays()
  expect almanac.count(at_marsh, mays()) == 3
  expect almanac.earliest(at_marsh, mays(), swift) == season_entry(swift, date(2025, 5, 3), 3)
  expect almanac.earliest(at_marsh, mays(), each(wren, SpeciesId(99))) is none

  shown = with_harrier([seen(2, harrier, marsh, date(2026, 5, 6))])
  expect shown.earliest(region, mays(), harrier) == vague(harrier, 5, 6)
  expect shown.earliest(at_marsh, mays(), harrier) is none
  expect shown.count(region, mays()) == 3 and shown.count(at_marsh, mays()) == 1
}

test "new birds take a season on either side or both" {
  almanac = almanac_of([
    seen(1, swift, marsh, date(2024, 5, 4)),
    seen(2, robin, marsh, date(2025, 5, 2)),
    seen(3, harrier, marsh, date(2025, 5, 6)),
    seen(4, redwing, marsh, date(2025, 12, 10)),
    seen(5, robin, marsh, date(2026, 5, 3)),
    seen(6, redwing, marsh, date(2026, 5, 5)),
    seen(7, harrier, marsh, date(2026, 5, 7)),
    seen(8, wren, wood, date(2025, 5, 8)),
  ])

  (two_mays, december) = (mays(Years(2024, 2025)), season_of((12, 1), (12, 31)))
  both = almanac.checklist(region, two_mays).probes
    + almanac.index.checklist(region, in_may(1, 10)).probes
  to_come = almanac.new_in_season(region, two_mays, without: :period(in_may(1, 10)))
  expect to_come.entries
    == [season_entry(swift, date(2024, 5, 4), 1), season_entry(wren, date(2025, 5, 8), 8)]
  expect to_come.probes == both

  strays = almanac.new_in_period(region, in_may(1, 10), without: :season(two_mays))
  expect strays.entries == [entry(redwing, date(2026, 5, 5), 6)]
  expect strays.probes == both

  summer = almanac.new_in_season(region, mays(), without: :season(december))
  expect summer.entries == [season_entry(robin, date(2025, 5, 2), 2)] + to_come.entries
  expect summer.probes
    == almanac.checklist(region, mays()).probes + almanac.checklist(region, december).probes
}

test "every question about a season refuses an undeclared region" {
  (almanac, unknown) = (some_mays(), Place.region(2))
  expect almanac.count(unknown, mays()) fails UnknownRegion { .. }
  expect almanac.earliest(unknown, mays(), SpeciesId(99)) fails UnknownRegion { .. }
  expect almanac.new_in_season(unknown, mays(), :season(mays())) fails UnknownRegion { .. }
  expect almanac.new_in_period(unknown, in_may(1, 10), :season(mays())) fails UnknownRegion { .. }
}

test "a bird's table has its earliest sighting in each year that it came, oldest first" {
  almanac = almanac_of([
    seen(1, swift, marsh, date(2024, 5, 9)),
    seen(2, swift, marsh, date(2026, 5, 3)),
    seen(3, swift, marsh, date(2025, 5, 3)),
    seen(4, swift, marsh, date(2025, 5, 3)),
    seen(5, swift, marsh, date(2024, 5, 20)),
    seen(6, swift, marsh, date(2023, 4, 30)),
    seen(7, robin, marsh, date(2022, 5, 2)),
  ])

  later: List<Arrival> = [line(2025, date(2025, 5, 3), 3), line(2026, date(2026, 5, 3), 2)]
  expect almanac.arrivals(at_marsh, mays(), swift) == [line(2024, date(2024, 5, 9), 1)] + later
  expect almanac.arrivals(at_marsh, mays(Years(2025, 9999)), swift) == later
  expect almanac.arrivals(at_marsh, mays(Years(2000, 2023)), swift) == []
  expect almanac.arrivals(at_marsh, mays(), robin) == [line(2022, date(2022, 5, 2), 7)]
  expect almanac.arrivals(at_marsh, mays(), wren) == []
}

test "an arrival after New Year is on the line of the year before" {
  almanac = almanac_of([
    seen(1, redwing, marsh, date(2020, 1, 5)),
    seen(2, redwing, marsh, date(2025, 12, 20)),
    seen(3, redwing, marsh, date(2026, 1, 2)),
    seen(4, redwing, marsh, date(2026, 11, 1)),
    seen(5, redwing, marsh, date(2022, 3, 1)),
  ])

  in_2025 = line(2025, date(2025, 12, 20), 2)
  expect almanac.arrivals(at_marsh, season_of((11, 1), (2, 28)), redwing)
    == [line(2019, date(2020, 1, 5), 1), in_2025, line(2026, date(2026, 11, 1), 4)]
  expect almanac.arrivals(at_marsh, season_of((11, 1), (2, 28), Years(2020, 2025)), redwing)
    == [in_2025]
}

test "a table's season may start or end on 29 February" {
  almanac = almanac_of([
    seen(1, swift, marsh, date(2023, 3, 1)),
    seen(2, swift, marsh, date(2024, 3, 1)),
    seen(3, swift, marsh, date(2024, 2, 29)),
    seen(4, swift, marsh, date(2025, 2, 28)),
  ])

  (in_2023, on_leap_day) = (line(2023, date(2023, 3, 1), 1), line(2024, date(2024, 2, 29), 3))
  expect almanac.arrivals(at_marsh, season_of((2, 29), (3, 1)), swift) == [in_2023, on_leap_day]
  expect almanac.arrivals(at_marsh, season_of((2, 29), (2, 29)), swift) == [on_leap_day]
  expect almanac.arrivals(at_marsh, season_of((3, 1), (2, 29)), swift)
    == [in_2023, line(2024, date(2024, 3, 1), 2)]
}

test "a wider place's table has the earliest of its sites, and an undeclared region is refused" {
  almanac = almanac_of([
    seen(1, swift, marsh, date(2024, 5, 9)),
    seen(2, swift, wood, date(2024, 5, 4)),
    seen(3, swift, hill, date(2024, 5, 1)),
    seen(4, swift, hill, date(2025, 5, 7)),
    seen(5, swift, wood, date(2026, 5, 12)),
    seen(6, swift, marsh, date(2026, 5, 12)),
  ])

  in_2026 = line(2026, date(2026, 5, 12), 5)
  expect almanac.arrivals(at_marsh, mays(), swift)
    == [line(2024, date(2024, 5, 9), 1), line(2026, date(2026, 5, 12), 6)]
  expect almanac.arrivals(region, mays(), swift) == [line(2024, date(2024, 5, 4), 2), in_2026]
  expect almanac.arrivals(:everywhere, mays(), swift)
    == [line(2024, date(2024, 5, 1), 3), line(2025, date(2025, 5, 7), 4), in_2026]
  expect almanac.arrivals(:site(9), mays(), swift) == []
  expect almanac.arrivals(:region(2), mays(), each(swift, wren)) fails UnknownRegion { region: 2 }
}

test "a table reaches both ends of the calendar" {
  almanac = almanac_of([
    seen(1, redwing, marsh, date(0, 1, 5)),
    seen(2, redwing, marsh, date(9999, 12, 31)),
  ])
  last = line(9999, date(9999, 12, 31), 2)
  expect almanac.arrivals(at_marsh, season_of((11, 1), (2, 28)), redwing)
    == [line(-1, date(0, 1, 5), 1), last]
  expect almanac.arrivals(at_marsh, season_of((11, 1), (2, 28), Years(0, 9999)), redwing) == [last]
}

// Only the marsh reported in 2026, so that year would lead to the harrier, as its id would.
test "a sensitive bird's table is empty, even where the season's list shows it" {
  almanac = with_harrier([seen(2, harrier, marsh, date(2026, 5, 6))])
  asked = each(mays(), mays(Years(1999, 2026)))
  expect almanac.earliest(region, asked, harrier) == vague(harrier, 5, 6)
  expect almanac.arrivals(each(at_marsh, region, Place.everywhere), asked, harrier) == []
  expect almanac.arrivals(region, asked, robin) == [line(2026, date(2026, 5, 2), 1)]
  expect almanac.arrivals(:region(2), asked, harrier) fails UnknownRegion { region: 2 }
}

test "a sensitive bird's table is empty even in a year when two sites reported" {
  almanac = almanac_of([
    seen(1, robin, marsh, date(2026, 5, 2)),
    seen(2, harrier, marsh, date(2026, 5, 6)),
    seen(3, wren, wood, date(2026, 5, 9)),
  ])
  asked = each(mays(), mays(only(2026)))
  expect almanac.earliest(region, asked, harrier) == vague(harrier, 5, 6)
  expect almanac.arrivals(region, asked, harrier) == []
}

test "sensitive birds that are far from a place's other years can be withheld" {
  almanac = almanac_of([
    seen(1, robin, marsh, date(2026, 5, 6)),
    seen(2, robin, wood, date(2026, 6, 6)),
    seen(3, harrier, marsh, date(26, 5, 6)),
    seen(4, owl, wood, date(9000, 5, 6)),
  ])

  asked = mays(Years(0, 9999))
  expect almanac.checklist(region, asked)
    == SeasonList { entries: [season_entry(robin, date(2026, 5, 6), 1)], probes: 1 }
  expect almanac.arrivals(region, asked, robin) == [line(2026, date(2026, 5, 6), 1)]
}

test "sensitive birds that are far from a place's other years can be shown" {
  almanac = almanac_of([
    seen(1, robin, marsh, date(2026, 5, 6)),
    seen(2, robin, wood, date(2026, 5, 9)),
    seen(3, harrier, marsh, date(26, 5, 3)),
    seen(4, owl, wood, date(9000, 5, 20)),
  ])

  asked = mays(Years(0, 9999))
  expect almanac.checklist(region, asked).entries
    == [vague(harrier, 5, 3), season_entry(robin, date(2026, 5, 6), 1), vague(owl, 5, 20)]
  expect almanac.arrivals(region, asked, each(harrier, owl)) == []
}
