// When a region, or everywhere, shows its sensitive species.
import checklists { Checklist, Entry, Index, Period, Place, Sighting, SiteId, SpeciesId }
import time { Date }
import ./birds {
  date, entry, harrier, hill, in_may, index_of, marsh, may, owl, region, region_of, robin, seen,
  wood, wren,
}

fn marsh_pair() -> List<Sighting> {
  [seen(1, robin, marsh, may(2)), seen(2, harrier, marsh, may(6))]
}

fn only_the_robin() -> Checklist { Checklist { entries: [entry(robin, may(2), 1)], probes: 1 } }
fn robin_and_harrier() -> List<Entry> { [entry(robin, may(2), 1), entry(harrier, may(6), none)] }
fn no_birds() -> Checklist { Checklist { entries: [], probes: 0 } }

test "a site with only a harrier doesn't put it on a wider list" {
  harriers = List.filled(each(0, 1), seen(2, harrier, each(wood, marsh), may(6)))
  index = index_of([seen(1, robin, marsh, may(2))] + harriers)
  place = each(region, Place.everywhere)
  expect index.checklist(place, in_may(1, 31)) == only_the_robin()
  expect index.count(place, in_may(1, 31)) == 1
  expect index.first_date(place, in_may(1, 31), harrier) is none
}

test "a second site only counts in a period that has its sighting" {
  long_ago = date(1999, 3, 3)
  index = index_of(marsh_pair() + [seen(3, wren, wood, long_ago)])
  expect index.checklist(region, in_may(1, 31)) == only_the_robin()
  expect index.checklist(region, Period.new(long_ago, may(31))).entries
    == [entry(wren, long_ago, 3), entry(robin, may(2), 1), entry(harrier, may(6), none)]
  expect index.checklist(region, Period.new(date(1999, 3, 4), may(31))) == only_the_robin()
}

test "a second site counts on the period's first and last days, and not beyond them" {
  index = index_of(marsh_pair() + [seen(3, robin, wood, may(31))])
  expect index.checklist(region, in_may(1, 31)).entries == robin_and_harrier()
  expect index.checklist(region, in_may(2, 31)).entries == robin_and_harrier()
  expect index.checklist(region, in_may(1, 30)) == only_the_robin()
  expect index.checklist(region, in_may(3, 31)).entries == [entry(robin, may(31), 3)]
}

test "two sites count as two even with the same species on the same day" {
  index = index_of(marsh_pair() + [seen(3, robin, wood, may(2))])
  expect index.checklist(region, in_may(1, 31)).entries == robin_and_harrier()
  expect index.count(region, in_may(1, 31)) == 2
  expect index.checklist(region, in_may(6, 6)) == no_birds()
  expect index.count(region, in_may(6, 6)) == 0
}

test "sensitive birds at two sites don't show each other" {
  index = index_of([seen(1, harrier, marsh, may(6)), seen(2, owl, wood, may(7))])
  expect index.checklist(each(region, Place.everywhere), in_may(1, 31)) == no_birds()
}

test "a bird that was withheld in the earlier period is listed, but isn't new" {
  index = index_of(
    marsh_pair() + [
      seen(3, robin, marsh, date(2026, 6, 1)),
      seen(4, wren, wood, date(2026, 6, 2)),
      seen(5, harrier, marsh, date(2026, 6, 3)),
    ]
  )

  june = Period.new(date(2026, 6, 1), date(2026, 6, 30))
  the_wren = entry(wren, date(2026, 6, 2), 4)
  expect index.checklist(region, june).entries
    == [entry(robin, date(2026, 6, 1), 3), the_wren, entry(harrier, date(2026, 6, 3), none)]
  expect index.new_since(region, june, earlier: in_may(1, 31)).entries == [the_wren]
  expect index.new_since(region, in_may(1, 31), earlier: june).entries == []
}

test "a site outside the region doesn't count, and one that's named twice counts once" {
  sites: List<SiteId> = each([marsh, wood], [marsh, wood, marsh])
  index = index_of(marsh_pair() + [seen(3, wren, hill, may(9))], sites)
  expect index.checklist(region, in_may(1, 31)) == only_the_robin()
  expect index.checklist(:everywhere, in_may(1, 31)).entries
    == robin_and_harrier() + [entry(wren, may(9), 3)]
}

test "a million withheld sightings take no probes" {
  set_time_limit(120s)
  days = 100_000
  sensitive = [harrier] + List.filled_by(9, i => SpeciesId(20 + i))
  var sightings: List<Sighting> = [seen(0, wren, wood, days_on(0))]
  for day in 1..=days {
    sightings.push(seen(sightings.size, robin, marsh, days_on(day)))
    for species in sensitive {
      sightings.push(seen(sightings.size, species, wood, days_on(day)))
    }
  }

  index = Index.new(sightings, sensitive, region_of([marsh, wood]))
  list = index.checklist(region, Period.new(days_on(2), days_on(days)))
  expect list.entries == [entry(robin, days_on(2), 12)] and list.probes <= 2
  expect index.checklist(region, Period.new(days_on(0), days_on(days))).entries.size == 12
}

fn days_on(count: Int) -> Date { Date.from_day_number(may(1).day_number() + count) }
