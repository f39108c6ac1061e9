// Why each place has the rows that it may show, and no others.
part of places

spec fn are_sites(numbers: [Int], sites: Numbering) -> Bool {
  every number in numbers { 0 <= number < sites.ids.size }
}

// The numbers are those of the sites that have these ids and have sightings, once each.
spec fn are_numbers_of(numbers: [Int], ids: [SiteId], sites: Numbering) -> Bool {
  opaque

  (every at in 1..numbers.size { numbers[at - 1] < numbers[at] })
    and (every number in numbers {
      0 <= number and any id in ids { sites.number(u32(id)) == number }
    })
    and every id in ids {
      sites.number(u32(id)) < 0 or numbers.has(sites.number(u32(id)))
    }
}

// Each wider place's number leads to its sites.
spec fn PlaceNumbers.has_wider_sites(
  self,
  members: [[Int]],
  regions: Map<RegionId, List<SiteId>>,
) -> Bool {
  members.size >= @wider_count()
    and members[everywhere_number] == range_list(0, @sites.ids.size)
    and every region, number in @regions {
      first_region_number <= number < @wider_count()
        and regions.get(region) is some(ids)
        and are_numbers_of(members[number], ids, @sites)
    }
}

// So does every other place's.
spec fn are_members(members: [[Int]], numbers: PlaceNumbers, source: Source) -> Bool {
  members.size == numbers.count()
    and numbers.has_wider_sites(members, source.given.regions)
    and (every site in 0..numbers.sites.ids.size {
      members[numbers.wider_count() + site] == [site]
    })
    and members[numbers.of_no_sites()].size == 0
}

// The numbers are those of a place's sites that have sightings.
spec fn is_place(numbers: [Int], source: Source, place: Place) -> Bool {
  are_sites(numbers, source.reports.sites) and every sighting in source.given.sightings {
    numbers.has(source.reports.site_of(sighting)) == source.given.is_at(sighting.site, place)
  }
}

spec fn Places.is_wider_place(self, number: Int, place: Place) -> Bool {
  (if place is :region(region) {
    @numbers.regions.get(region) == number
  } else {
    place is :everywhere and number == everywhere_number
  })
    and 0 <= number < @numbers.wider_count()
    and is_place(@members[number], @source, place)
}

proof fn finds_members(places: Places, place: Place, number: Int) {
  spec numbers = places.numbers

  require match place {
    :everywhere => number == everywhere_number
    :region(region) => numbers.regions.get(region) == number
    :site(site) => number
      == if numbers.sites.number(u32(site)) < 0 {
        numbers.of_no_sites()
      } else {
        numbers.of_site(numbers.sites.number(u32(site)))
      }
  }

  claim 0 <= number < places.members.size and is_place(places.members[number], places.source, place)
}

// In a period, the rows of some sites stand for just the sightings that count toward a checklist.
spec fn stand_for(sites: [Int], source: Source, place: Place, period: Period) -> Bool {
  opaque

  every sighting in source.given.sightings {
    if period.first <= sighting.date <= period.last {
      source.given.counts(sighting, place, period)
        == if sites.size < 2 {
          source.is_ordinary_at(sighting, sites)
        } else {
          sites.has(source.reports.site_of(sighting))
        }
    }
  }
}

// A sighting's numbers say what its ids and its date do.
proof fn numbers_are_true(source: Source, period: Period) {
  require source.is_valid()

  spec (given, numbered) = (source.given, source.reports)

  claim every sighting in given.sightings {
    (source.is_sensitive.get(numbered.row_of(sighting).species) == true)
      == given.sensitive.has(sighting.species)
  }

  claim every sighting in given.sightings {
    source.visit_of(sighting, is_folded: false).site == numbered.site_of(sighting)
      and numbered.sites.ids[numbered.site_of(sighting)] == u32(sighting.site)
  }

  claim every sighting in given.sightings {
    (period.first <= sighting.date <= period.last)
      == (day_for(period.first) <= day_for(sighting.date) <= day_for(period.last))
  }
}

// If a place's ordinary birds were all at one of its sites, or there were none, then that site's
// rows stand for it, or no rows do.
proof fn one_site_stands(only: [Int], sites: [Int], source: Source, place: Place, period: Period) {
  require source.is_valid(), is_place(sites, source, place)
  require only.size < 2, every site in only { sites.has(site) }
  require every sighting in source.given.sightings {
    if source.is_ordinary_at(sighting, sites) and period.first <= sighting.date <= period.last {
      only.has(source.reports.site_of(sighting))
    }
  }

  claim stand_for(only, source, place, period) and not source.given.shows_sensitive(place, period)
}

// Going by who visited picks the sites that stand for a place, and says whether it shows.
spec fn decides(
  visited: Visited,
  sites: [Int],
  source: Source,
  place: Place,
  period: Period,
) -> Bool {
  (match visited {
    :several => stand_for(sites, source, place, period)
    :at_most(site) =>
      site < source.reports.sites.ids.size and stand_for([Int(site)], source, place, period)
    :nowhere => stand_for([], source, place, period)
  }) and (visited is :several) == source.given.shows_sensitive(place, period)
}

// What a place's rota says of a period decides whose rows stand for it.
proof fn visits_decide(
  visited: Visited,
  visits: [Visit],
  sites: [Int],
  source: Source,
  place: Place,
  period: Period,
) {
  require source.is_valid(), is_place(sites, source, place)
  require source.are_visits(visits, sites, is_folded: false)
  require visited.is_true_of(visits, day_for(period.first), day_for(period.last))
  claim decides(visited, sites, source, place, period)

  numbers_are_true(source, period)
  match visited {
    :several => {}
    :at_most(site) => one_site_stands([Int(site)], sites, source, place, period)
    :nowhere => one_site_stands([], sites, source, place, period)
  }
}

proof fn shows_place(source: Source, span: Span, sites: [Int], place: Place, period: Period) {
  require source.is_valid(), stand_for(sites, source, place, period), source.comes_to(span, sites)
  claim source.is_shown_by(span, place, period)
}

// Some rows have just the days, or the days of the year, on which a site had ordinary birds.
spec fn are_days_at(rows: [Row], site: Int, source: Source, is_folded: Bool) -> Bool {
  opaque

  (every row in rows {
    any sighting in source.given.sightings {
      source.is_ordinary_at(sighting, [site])
        and source.visit_of(sighting, is_folded).day == row.day
    }
  })
    and every sighting in source.given.sightings {
      if source.is_ordinary_at(sighting, [site]) {
        any row in rows { source.visit_of(sighting, is_folded).day == row.day }
      }
    }
}

spec fn are_site_days<D: SiteDays>(site_days: D, source: Source, is_folded: Bool) -> Bool {
  every site in 0..source.reports.sites.ids.size {
    are_days_at(site_days.rows(site), site, source, is_folded)
  }
}

proof fn dated_site_has_days(rows: [Row], site: Int, source: Source) {
  require source.is_valid(), are_rows_of(rows, [site], source)
  claim are_days_at(rows, site, source, is_folded: false)
}

// Some visits have grown by those of a site's rows, apart from any that aren't needed.
spec fn are_added(before: [Visit], visits: [Visit], rows: [Row], site: u32) -> Bool {
  (every visit in before { visits.has(visit) })
    and (every visit in visits {
      before.has(visit) or any row in rows { visit == Visit { day: row.day, site } }
    })
    and every row in rows { accounts_for(visits, Visit { day: row.day, site }) }
}

proof fn visits_site(
  rows: [Row],
  before: [Visit],
  visits: [Visit],
  sites: [Int],
  site: u32,
  source: Source,
  is_folded: Bool,
) {
  require are_days_at(rows, Int(site), source, is_folded)
  require source.are_visits(before, sites, is_folded), are_added(before, visits, rows, site)
  claim source.are_visits(visits, sites + [Int(site)], is_folded)
}

proof fn same_visits(
  visits: [Visit],
  sorted: [Visit],
  sites: [Int],
  source: Source,
  is_folded: Bool,
) {
  require source.are_visits(visits, sites, is_folded)
  require every visit: Visit { sorted.has(visit) == visits.has(visit) }
  claim source.are_visits(sorted, sites, is_folded)

  unfold source.are_visits(visits, sites, is_folded)
}

proof fn pieces_are_valid<F: Format>(format: F, pieces: [[F.Record]]) {
  require every piece in pieces { are_valid(format, piece) }
  claim best.differ_below(format, joined(pieces), format.ordering().bits)

  best.joined_members(pieces, pieces.size)
}

// The best of several sites' best records are the best of all their sightings.
proof fn merges_sites<F: Format>(
  format: F,
  kept: [F.Record],
  pieces: [[F.Record]],
  given: Reports,
  sites: [Int],
) {
  require pieces.size == sites.size, is_best_of(format, kept, joined(pieces))
  require every at, site in sites { given.are_sorted(format, pieces[at], site) }

  spec merged = rows_in(format, kept)

  claim given.come_to(merged, sites, [])

  best.joined_members(pieces, pieces.size)
  reports.best_rows(format, kept, joined(pieces))
  prove every at, site in sites {
    (every record in pieces[at] {
      any sighting in given.sightings {
        given.site_of(sighting) == site and given.row_of(sighting) == format.meaning(record)
      }
    })
      and every sighting in given.sightings {
        if given.site_of(sighting) == site {
          any record in joined(pieces) { covers(format.meaning(record), given.row_of(sighting)) }
        }
      }
  } by {
    unfold given.come_to(rows_in(format, pieces[at]), [site], [])
    prove every place, record in pieces[at] {
      rows_in(format, pieces[at])[place] == format.meaning(record)
    }
  }
}

spec fn without_hidden<F: Format>(
  format: F,
  records: [F.Record],
  hidden: [Bool],
) -> List<F.Record> {
  records.filter(record => hidden.get(format.meaning(record).species) != true)
}

proof fn hides_species<F: Format>(
  format: F,
  records: [F.Record],
  given: Reports,
  site: Int,
  hidden: [Bool],
) {
  require given.are_sorted(format, records, site)

  spec (all, shown) =
    (rows_in(format, records), rows_in(format, without_hidden(format, records, hidden)))

  claim given.come_to(shown, [site], hidden)

  unfold given.come_to(all, [site], [])
  prove shown == all.filter(row => hidden.get(row.species) != true)
  prove is_in_order(shown, 0, shown.size)
  unfold given.come_to(shown, [site], hidden)
}
