// When a region, or everywhere, shows its sensitive species.
import checklists {
  Checklist, Entry, Index, Period, Place, RegionId, Sighting, SightingId, SiteId, SpeciesId,
}
import time { Date }

const marsh = SiteId(1)
const wood = SiteId(2)
const region = Place.region(1)

const robin = SpeciesId(10)
const harrier = SpeciesId(11)
const wren = SpeciesId(12)
const owl = SpeciesId(13)

fn date(year: Int, month: Int, day: Int) -> Date {
  Date.of(year, month, day) else panic("the tests use real dates")
}

fn may(day: Int) -> Date { date(2026, 5, day) }
fn in_may(first: Int, last: Int) -> Period { Period.new(may(first), may(last)) }

fn seen(id: SightingId, species: SpeciesId, site: SiteId, when: Date) -> Sighting {
  Sighting { id, site, species, date: when }
}

fn entry(species: SpeciesId, first_date: Date, sighting: SightingId?) -> Entry {
  Entry { species, first_date, sighting }
}

fn index_of(sightings: [Sighting], sites: [SiteId] = [marsh, wood]) -> Index {
  Index.new(sightings, [harrier, owl], Map.of_pairs([(RegionId(1), copy sites)]))
}

fn marsh_pair() -> List<Sighting> {
  [seen(1, robin, marsh, may(2)), seen(2, harrier, marsh, may(6))]
}

fn only_the_robin() -> Checklist { Checklist { entries: [entry(robin, may(2), 1)], probes: 1 } }

test "a site with only a harrier doesn't put it on a wider list" {
  harriers = List.filled(each(0, 1), seen(2, harrier, each(wood, marsh), may(6)))
  index = index_of([seen(1, robin, marsh, may(2))] + harriers)
  place = each(region, Place.everywhere)
  expect index.checklist(place, in_may(1, 31)) == only_the_robin()
  expect index.count(place, in_may(1, 31)) == 1
  expect index.first_date(place, in_may(1, 31), harrier) is none
}

test "a second site only counts in a period that has its sighting" {
  long_ago = date(1999, 3, 3)
  index = index_of(marsh_pair() + [seen(3, wren, wood, long_ago)])
  expect index.checklist(region, in_may(1, 31)) == only_the_robin()
  expect index.checklist(region, Period.new(long_ago, may(31))).entries
    == [entry(wren, long_ago, 3), entry(robin, may(2), 1), entry(harrier, may(6), none)]
  expect index.checklist(region, Period.new(date(1999, 3, 4), may(31))) == only_the_robin()
}
