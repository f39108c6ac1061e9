// The owner's examples of refusals, overlaps and other edges.
import checklists {
  Checklist, Index, MonthDay, Period, Place, RegionId, SeasonList, SiteId, SpeciesId, Years,
}
import ./birds {
  almanac_of, at_marsh, date, entry, harrier, hill, in_may, index_of, marsh, may, mays, only, owl,
  region, robin, season_entry, season_of, seen, vague, wood, wren,
}

fn refusal_of<E: Shown>(call: fn() fails E) -> Text {
  call() catch refusal { return "{refusal}" }
  "not refused"
}

test "a refusal says what was wrong" {
  expect refusal_of(() => { _ = Period.new(may(2), may(1)) })
    == "the period ends on 2026-05-01, before it starts on 2026-05-02"
  expect refusal_of(() => { _ = MonthDay.new(2, 30) }) == "no year has a day 30 in month 2"
  expect refusal_of(() => { _ = Years.new(2026, 2025) })
    == "the years 2026 to 2025 are backward, or outside 0 to 9999"
}

test "even an empty index names a region that it doesn't have" {
  (index, place, period) = (index_of([]), Place.region(9), in_may(1, 31))
  expected = "the index has no region 9"
  expect refusal_of(() => { _ = index.count(place, period) }) == expected
  expect refusal_of(() => { _ = index.new_since(place, period, period) }) == expected
  expect refusal_of(() => { _ = index.first_date(place, period, SpeciesId(99)) }) == expected
}

test "regions that overlap each decide for themselves" {
  sightings = [
    seen(1, robin, marsh, may(2)),
    seen(2, harrier, marsh, may(6)),
    seen(3, wren, wood, may(9)),
    seen(4, robin, hill, may(1)),
    seen(5, owl, wood, may(12)),
  ]

  regions: Map<RegionId, List<SiteId>> =
    Map.of_pairs([(RegionId(1), [marsh, wood]), (RegionId(2), [wood, hill])])
  index = Index.new(sightings, [harrier, owl], regions)
  (the_wren, the_owl) = (entry(wren, may(9), 3), entry(owl, may(12), none))
  expect index.checklist(:region(1), in_may(1, 31)).entries
    == [entry(robin, may(2), 1), entry(harrier, may(6), none), the_wren, the_owl]
  expect index.checklist(:region(2), in_may(1, 31)).entries
    == [entry(robin, may(1), 4), the_wren, the_owl]
  expect index.checklist(:region(2), in_may(2, 31)) == Checklist { entries: [the_wren], probes: 1 }
}

test "the earlier period may be later, or overlap" {
  index = index_of([
    seen(1, robin, marsh, may(2)),
    seen(2, wren, marsh, may(9)),
    seen(3, robin, marsh, may(20)),
  ])
  expect index.new_since(at_marsh, in_may(1, 10), earlier: in_may(15, 31))
    == Checklist { entries: [entry(wren, may(9), 2)], probes: 3 }
  expect index.new_since(at_marsh, in_may(5, 31), earlier: in_may(3, 10))
    == Checklist { entries: [entry(robin, may(20), 3)], probes: 3 }
}

test "one winter can be compared with another" {
  almanac = almanac_of([
    seen(1, robin, marsh, date(2024, 12, 30)),
    seen(2, robin, wood, date(2025, 1, 2)),
    seen(3, robin, marsh, date(2025, 12, 5)),
    seen(4, owl, marsh, date(2025, 12, 31)),
    seen(5, wren, wood, date(2026, 1, 3)),
  ])

  winter = season_of((12, 1), (1, 31), only(2025))
  last_winter = season_of((12, 1), (1, 31), only(2024))
  up_to_new_year = season_of((12, 1), (1, 1), only(2024))
  the_wren = season_entry(wren, date(2026, 1, 3), 5)
  expect almanac.new_in_season(region, winter, :season(last_winter)).entries
    == [vague(owl, 12, 31), the_wren]
  expect almanac.new_in_season(region, winter, :season(up_to_new_year)).entries == [the_wren]
}

test "a forum with only sensitive birds has an empty season" {
  almanac = almanac_of([seen(1, harrier, marsh, may(6)), seen(2, owl, wood, date(2025, 5, 7))])
  expect almanac.checklist(each(region, Place.everywhere), each(mays(), mays(Years(0, 9999))))
    == SeasonList { entries: [], probes: 0 }
}

test "ids may repeat" {
  almanac = almanac_of([wren, robin, robin].map(species => seen(7, species, marsh, may(2))))
  expect almanac.index.checklist(at_marsh, in_may(1, 31))
    == Checklist { entries: [entry(robin, may(2), 7), entry(wren, may(2), 7)], probes: 2 }
  expect almanac.checklist(at_marsh, mays()) == SeasonList {
    entries: [season_entry(robin, may(2), 7), season_entry(wren, may(2), 7)],
    probes: 2,
  }
}
