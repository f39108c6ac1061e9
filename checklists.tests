const marsh = SiteId(1)
const wood = SiteId(2)
const moor = SiteId(3)
const valley = RegionId(1)

const robin = SpeciesId(10)
const wren = SpeciesId(20)
const swift = SpeciesId(30)
const harrier = SpeciesId(15)

fn date(year: Int, month: Int, day: Int) -> Date {
  Date.of(year, month, day) else panic("the tests use real dates")
}

fn may(day: Int) -> Date { date(2026, 5, day) }
fn in_may(first: Int, last: Int) -> Period { Period.new(may(first), may(last)) }

fn seen(id: SightingId, site: SiteId, species: SpeciesId, day: Int) -> Sighting {
  Sighting { id, site, species, date: may(day) }
}

fn entry(species: SpeciesId, day: Int, sighting: SightingId?) -> Entry {
  Entry { species, first_date: may(day), sighting }
}

fn spring() -> List<Sighting> {
  [
    seen(1, marsh, robin, 9),
    seen(2, marsh, swift, 12),
    seen(3, wood, wren, 1),
    seen(4, marsh, robin, 2),
    seen(5, marsh, wren, 9),
    seen(6, wood, robin, 20),
  ]
}

test "a site's checklist has each species once, with its earliest sighting in the period" {
  index = Index.new(spring(), [])
  expect index.checklist(:site(marsh), in_may(1, 31)).entries
    == [entry(robin, 2, 4), entry(wren, 9, 5), entry(swift, 12, 2)]
  expect index.checklist(:site(marsh), in_may(3, 11)).entries
    == [entry(robin, 9, 1), entry(wren, 9, 5)]
  expect index.count(:site(marsh), in_may(1, 31)) == 3
}

test "a period includes its first and last days" {
  index = Index.new(spring(), [])
  expect index.count(:site(wood), in_may(1, 20)) == 2
  expect index.count(:site(wood), in_may(2, 19)) == 0
  expect index.count(:site(wood), in_may(20, 20)) == 1
}

test "a period can't end before it starts" {
  expect Period.new(may(2), may(1)) fails BackwardPeriod { .. }
}

test "a site with no sightings has an empty checklist" {
  empty = Checklist { entries: [], probes: 0 }
  expect Index.new(spring(), []).checklist(:site(99), in_may(1, 31)) == empty
  expect Index.new([], []).checklist(:site(marsh), in_may(1, 31)) == empty
}

test "the extremes of the calendar and of each id come back as they went in" {
  first = Sighting { id: 0, site: 0xffff_ffff, species: 0xffff_ffff, date: date(0, 1, 1) }
  last = Sighting { ..first, id: SightingId(Int.max_value()), species: 0, date: date(9999, 12, 31) }
  index = Index.new([last, first], [])
  list = index.checklist(:site(first.site), Period.new(first.date, last.date))
  expect list.entries == [first, last].map(sighting => {
    Entry { species: sighting.species, first_date: sighting.date, sighting: sighting.id }
  })
}

test "a sensitive species leaves no trace in a site's list, count or probes" {
  with_harriers = spring() + [seen(7, marsh, harrier, 1), seen(8, marsh, harrier, 9)]
  index = Index.new(with_harriers, [harrier])
  period = in_may(each(1, 9), each(9, 31))
  expected = Index.new(spring(), []).checklist(:site(marsh), period)
  expect index.checklist(:site(marsh), period) == expected
  expect index.count(:site(marsh), period) == expected.entries.size
}

test "a site with only sensitive sightings looks like one with none" {
  index = Index.new([seen(1, marsh, harrier, 1)], [harrier])
  expect index.checklist(:site(marsh), in_may(1, 31)) == index.checklist(:site(wood), in_may(1, 31))
}

fn valley_of(sites: [SiteId]) -> Map<RegionId, List<SiteId>> {
  Map.of_pairs([(valley, copy sites)])
}

test "a region has the earliest sighting among its sites, and everywhere among all" {
  index = Index.new(spring() + [seen(7, moor, swift, 3)], [], valley_of([marsh, wood]))
  expect index.checklist(:region(valley), in_may(1, 31)).entries
    == [entry(wren, 1, 3), entry(robin, 2, 4), entry(swift, 12, 2)]
  expect index.checklist(:everywhere, in_may(1, 31)).entries
    == [entry(wren, 1, 3), entry(robin, 2, 4), entry(swift, 3, 7)]
}

test "a region that wasn't declared is refused, and an empty one isn't" {
  index = Index.new(spring(), [], valley_of([]))
  expect index.count(:region(valley), in_may(1, 31)) == 0
  expect index.checklist(:region(9), in_may(1, 31)) fails UnknownRegion { region: 9 }
  expect Index.new([], []).count(:everywhere, in_may(1, 31)) == 0
}

test "a wider list has a sensitive species, but reads the same whichever site it was at" {
  sighting = seen(each(0, 7), each(marsh, wood), harrier, 9)
  sightings = spring() + [seen(8, wood, wren, 9), sighting]
  index = Index.new(sightings, [harrier], valley_of([marsh, wood]))
  expect index.checklist(each(Place.region(valley), Place.everywhere), in_may(9, 9)) == Checklist {
    entries: [entry(robin, 9, 1), entry(harrier, 9, none), entry(wren, 9, 5)],
    probes: 3,
  }
}

test "a single site can't be passed off as a wider place" {
  sightings = [seen(1, marsh, robin, 1), seen(2, marsh, harrier, 1)]
  disguises: List<List<SiteId>> = [[marsh], [marsh, marsh], [marsh, moor]]
  for sites in disguises {
    index = Index.new(sightings + [seen(3, wood, wren, 1)], [harrier], valley_of(sites))
    expect index.checklist(:region(valley), in_may(1, 31)).entries == [entry(robin, 1, 1)]
  }

  expect Index.new(sightings, [harrier]).count(:everywhere, in_may(1, 31)) == 1
}

test "a first date is the earliest in the period, and a site gives none for a sensitive species" {
  index = Index.new(spring() + [seen(7, marsh, harrier, 4)], [harrier])
  expect index.first_date(:site(marsh), in_may(1, 31), robin) == may(2)
  expect index.first_date(:site(marsh), in_may(3, 31), robin) == may(9)
  expect index.first_date(:site(wood), in_may(1, 31), swift) is none
  expect index.first_date(:site(marsh), in_may(1, 31), harrier) is none
  expect index.first_date(:everywhere, in_may(1, 31), harrier) == may(4)
}

test "a bird is new if the earlier period didn't have it at that place" {
  index = Index.new(spring(), [])
  expect index.new_since(:site(marsh), in_may(9, 31), earlier: in_may(1, 8)).entries
    == [entry(wren, 9, 5), entry(swift, 12, 2)]
  expect index.new_since(:everywhere, in_may(9, 31), earlier: in_may(1, 8)).entries
    == [entry(swift, 12, 2)]
  expect index.new_since(:everywhere, in_may(1, 31), earlier: in_may(1, 31)).entries == []
}

test "a sighting between the two periods doesn't stop a bird from being new" {
  expect Index.new(spring(), []).new_since(:everywhere, in_may(20, 31), in_may(1, 1)).entries
    == [entry(robin, 20, 6)]
}
