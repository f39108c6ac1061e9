import ./tests/birds {
  date, entry, harrier, hill, in_may, marsh, may, region, region_of, robin, seen, swift, wood, wren,
}

fn spring() -> List<Sighting> {
  [
    seen(1, robin, marsh, may(9)),
    seen(2, swift, marsh, may(12)),
    seen(3, wren, wood, may(1)),
    seen(4, robin, marsh, may(2)),
    seen(5, wren, marsh, may(9)),
    seen(6, robin, wood, may(20)),
  ]
}

test "a site's checklist has each species once, with its earliest sighting in the period" {
  index = Index.new(spring(), [])
  expect index.checklist(:site(marsh), in_may(1, 31)).entries
    == [entry(robin, may(2), 4), entry(wren, may(9), 5), entry(swift, may(12), 2)]
  expect index.checklist(:site(marsh), in_may(3, 11)).entries
    == [entry(robin, may(9), 1), entry(wren, may(9), 5)]
  expect index.count(:site(marsh), in_may(1, 31)) == 3
}

test "a period includes its first and last days" {
  index = Index.new(spring(), [])
  expect index.count(:site(wood), in_may(1, 20)) == 2
  expect index.count(:site(wood), in_may(2, 19)) == 0
  expect index.count(:site(wood), in_may(20, 20)) == 1
}

test "a period can't end before it starts" {
  expect Period.new(may(2), may(1)) fails BackwardPeriod { .. }
}

test "a site with no sightings has an empty checklist" {
  empty = Checklist { entries: [], probes: 0 }
  expect Index.new(spring(), []).checklist(:site(99), in_may(1, 31)) == empty
  expect Index.new([], []).checklist(:site(marsh), in_may(1, 31)) == empty
}

test "the extremes of the calendar and of each id come back as they went in" {
  first = Sighting { id: 0, site: 0xffff_ffff, species: 0xffff_ffff, date: date(0, 1, 1) }
  last = Sighting { ..first, id: SightingId(Int.max_value()), species: 0, date: date(9999, 12, 31) }
  index = Index.new([last, first], [])
  list = index.checklist(:site(first.site), Period.new(first.date, last.date))
  expect list.entries == [first, last].map(sighting => {
    Entry { species: sighting.species, first_date: sighting.date, sighting: sighting.id }
  })
}

test "a sensitive species leaves no trace in a site's list, count or probes" {
  with_harriers = spring() + [seen(7, harrier, marsh, may(1)), seen(8, harrier, marsh, may(9))]
  index = Index.new(with_harriers, [harrier])
  period = in_may(each(1, 9), each(9, 31))
  expected = Index.new(spring(), []).checklist(:site(marsh), period)
  expect index.checklist(:site(marsh), period) == expected
  expect index.count(:site(marsh), period) == expected.entries.size
}

test "a site with only sensitive sightings looks like one with none" {
  index = Index.new([seen(1, harrier, marsh, may(1))], [harrier])
  expect index.checklist(:site(marsh), in_may(1, 31)) == index.checklist(:site(wood), in_may(1, 31))
}

test "a region has the earliest sighting among its sites, and everywhere among all" {
  index = Index.new(spring() + [seen(7, swift, hill, may(3))], [], region_of([marsh, wood]))
  expect index.checklist(region, in_may(1, 31)).entries
    == [entry(wren, may(1), 3), entry(robin, may(2), 4), entry(swift, may(12), 2)]
  expect index.checklist(:everywhere, in_may(1, 31)).entries
    == [entry(wren, may(1), 3), entry(robin, may(2), 4), entry(swift, may(3), 7)]
}

test "a region that wasn't declared is refused, and an empty one isn't" {
  index = Index.new(spring(), [], region_of([]))
  expect index.count(region, in_may(1, 31)) == 0
  expect index.checklist(:region(9), in_may(1, 31)) fails UnknownRegion { region: 9 }
  expect Index.new([], []).count(:everywhere, in_may(1, 31)) == 0
}

test "a wider list has a sensitive species, but reads the same whichever site it was at" {
  sighting = seen(each(0, 7), harrier, each(marsh, wood), may(9))
  sightings = spring() + [seen(8, wren, wood, may(9)), sighting]
  index = Index.new(sightings, [harrier], region_of([marsh, wood]))
  expect index.checklist(each(region, Place.everywhere), in_may(9, 9)) == Checklist {
    entries: [entry(robin, may(9), 1), entry(harrier, may(9), none), entry(wren, may(9), 5)],
    probes: 3,
  }
}

test "a single site can't be passed off as a wider place" {
  sightings = [seen(1, robin, marsh, may(1)), seen(2, harrier, marsh, may(1))]
  disguises: List<List<SiteId>> = [[marsh], [marsh, marsh], [marsh, hill]]
  for sites in disguises {
    index = Index.new(sightings + [seen(3, wren, wood, may(1))], [harrier], region_of(sites))
    expect index.checklist(region, in_may(1, 31)).entries == [entry(robin, may(1), 1)]
  }

  expect Index.new(sightings, [harrier]).count(:everywhere, in_may(1, 31)) == 1
}

test "a first date is the earliest in the period, and a site gives none for a sensitive species" {
  index = Index.new(spring() + [seen(7, harrier, marsh, may(4))], [harrier])
  expect index.first_date(:site(marsh), in_may(1, 31), robin) == may(2)
  expect index.first_date(:site(marsh), in_may(3, 31), robin) == may(9)
  expect index.first_date(:site(wood), in_may(1, 31), swift) is none
  expect index.first_date(:site(marsh), in_may(1, 31), harrier) is none
  expect index.first_date(:everywhere, in_may(1, 31), harrier) == may(4)
}

test "a bird is new if the earlier period didn't have it at that place" {
  index = Index.new(spring(), [])
  expect index.new_since(:site(marsh), in_may(9, 31), earlier: in_may(1, 8)).entries
    == [entry(wren, may(9), 5), entry(swift, may(12), 2)]
  expect index.new_since(:everywhere, in_may(9, 31), earlier: in_may(1, 8)).entries
    == [entry(swift, may(12), 2)]
  expect index.new_since(:everywhere, in_may(1, 31), earlier: in_may(1, 31)).entries == []
}

test "a sighting between the two periods doesn't stop a bird from being new" {
  expect Index.new(spring(), []).new_since(:everywhere, in_may(20, 31), in_may(1, 1)).entries
    == [entry(robin, may(20), 6)]
}
