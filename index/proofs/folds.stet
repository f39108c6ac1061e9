// Why the rows that answer for a place in a season are those that it may show.
part of places

spec fn Places.are_folded_to(self, folded: [Timeline]) -> Bool {
  folded.size == @timelines.size
    and every at, timeline in folded { is_fold_of(timeline, @timelines[at]) }
}

// The rows of the place with this number.
spec fn Places.rows_of(self, number: Int) -> [Row] {
  address = @addresses.get(number) else return []
  @timelines[address.timeline].rows_of(address.section)
}

// The rows are those that a place with these sites keeps.
spec fn are_rows_of(rows: [Row], sites: [Int], source: Source) -> Bool {
  source.reports.come_to(rows, sites, hidden_at(sites, source.is_sensitive))
}

// A sighting is of an ordinary species at a place.
spec fn is_visit_to(sighting: Sighting, source: Source, place: Place) -> Bool {
  not source.given.sensitive.has(sighting.species) and source.given.is_at(sighting.site, place)
}

// The visits are those of a place's ordinary sightings, apart from any that a rota doesn't need.
spec fn are_visits_to(visits: [Visit], source: Source, place: Place, is_folded: Bool) -> Bool {
  opaque

  (every visit in visits {
    any sighting in source.given.sightings {
      is_visit_to(sighting, source, place) and source.visit_of(sighting, is_folded) == visit
    }
  })
    and every sighting in source.given.sightings {
      if is_visit_to(sighting, source, place) {
        accounts_for(visits, source.visit_of(sighting, is_folded))
      }
    }
}

proof fn region_is_place(sites: [Int], source: Source, region: RegionId) {
  require source.is_valid(), are_sites(sites, source.reports.sites)
  require source.given.regions.get(region) is some(ids)
    and are_numbers_of(sites, ids, source.reports.sites)
  claim is_place(sites, source, :region(region))
}

proof fn visits_are_to(
  visits: [Visit],
  sites: [Int],
  source: Source,
  place: Place,
  is_folded: Bool,
) {
  require source.is_valid(), is_place(sites, source, place)
  require source.are_visits(visits, sites, is_folded)
  claim are_visits_to(visits, source, place, is_folded)
}

proof fn folded_site_has_days(rows: [Row], dated: Span, site: Int, source: Source) {
  require source.is_valid(), source.comes_to(dated, [site]), is_fold(rows, dated)
  claim are_days_at(rows, site, source, is_folded: true)
}

proof fn site_has_days(rows: [Row], source: Source, site: Int, window: Window) {
  require source.is_valid(), are_rows_of(rows, [site], source)
  claim (any row in rows { window.has(row.day) }) == any sighting in source.given.sightings {
    source.is_ordinary_at(sighting, [site]) and window.has(day_for(sighting.date))
  }
}

spec fn has_ordinary_days(history: History, source: Source) -> Bool {
  every row in history.rows() {
    if source.is_sensitive.get(row.species) != true { history.ordinary_days.has(row.day) }
  }
}

// A rota has a visit on the day of each of its place's ordinary rows.
proof fn rows_are_visits(rows: [Row], visits: [Visit], sites: [Int], source: Source) {
  require source.is_valid(), are_rows_of(rows, sites, source)
  require source.are_visits(visits, sites, is_folded: false)
  claim every row in rows {
    if source.is_sensitive.get(row.species) != true {
      any visit in visits { visit.day == row.day }
    }
  }
}

spec fn is_visit_in(sighting: Sighting, windows: [Window], source: Source, place: Place) -> Bool {
  is_visit_to(sighting, source, place) and is_in(windows, day_for(sighting.date))
}

// Which of a place's sites had ordinary birds in some windows. The one that `at_most` names did.
spec fn is_true_in(visited: Visited, windows: [Window], source: Source, place: Place) -> Bool {
  opaque
  spec sightings = source.given.sightings

  match visited {
    :nowhere => every sighting in sightings { not is_visit_in(sighting, windows, source, place) }
    :at_most(site) => (any sighting in sightings { is_visit_in(sighting, windows, source, place) })
      and every sighting in sightings {
        if is_visit_in(sighting, windows, source, place) {
          source.reports.site_of(sighting) == site
        }
      }
    :several => any a in sightings {
      any b in sightings {
        source.reports.site_of(a) != source.reports.site_of(b)
          and is_visit_in(a, windows, source, place)
          and is_visit_in(b, windows, source, place)
      }
    }
  }
}

// If a rota names a site, then the place's visits in the window are just that site's.
proof fn rota_tells(said: Visited, visits: [Visit], window: Window, source: Source, place: Place) {
  require source.is_valid(), are_visits_to(visits, source, place, window.is_folded)
  require said.is_true_of(visits, window.first, window.last)
  claim match said {
    :at_most(site) => site < source.reports.sites.ids.size
      and every sighting in source.given.sightings {
        is_visit_in(sighting, [window], source, place)
          == (source.is_ordinary_at(sighting, [Int(site)]) and window.has(day_for(sighting.date)))
      }
    else => is_true_in(said, [window], source, place)
  }

  prove every sighting in source.given.sightings {
    is_in([window], day_for(sighting.date))
      == (window.first <= source.visit_of(sighting, window.is_folded).day <= window.last)
  }
}

proof fn visits_add_up(
  visited: Visited,
  found: Visited,
  windows: [Window],
  window: Window,
  source: Source,
  place: Place,
) {
  require is_true_in(visited, windows, source, place), is_true_in(found, [window], source, place)
  claim is_true_in(together(visited, found), windows + [window], source, place)
}

proof fn several_stay(windows: [Window], more: [Window], source: Source, place: Place) {
  require windows.is_prefix_of(more), is_true_in(:several, windows, source, place)
  claim is_true_in(:several, more, source, place)
}

// A place's ordinary sightings are in some windows exactly when they're in a season.
spec fn are_season(windows: [Window], source: Source, place: Place, season: Season) -> Bool {
  every sighting in source.given.sightings {
    is_visit_in(sighting, windows, source, place)
      == source.given.is_ordinary_in(sighting, place, season)
  }
}

proof fn windows_are_season(
  windows: [Window],
  visits: [Visit],
  source: Source,
  place: Place,
  season: Season,
  cycle: Cycle,
) {
  require are_visits_to(visits, source, place, is_folded: false)
  require cycle.is_of(season), every window in windows { cycle.is_window(window) }
  require every visit in visits {
    if cycle.has(visit.day) { is_in(windows, visit.day) }
  }

  claim are_season(windows, source, place, season)
  claim every window in windows { window.is_folded == (cycle.years is none) }

  prove every sighting in source.given.sightings {
    cycle.has(day_for(sighting.date)) == is_in_season(sighting.date, season)
  } by {
    cycle.has_date(season, sighting.date)
  }
}

// In a season, the rows of some sites stand for just the sightings that count toward a list.
spec fn stand_for_season(sites: [Int], source: Source, place: Place, season: Season) -> Bool {
  opaque

  every sighting in source.given.sightings {
    if is_in_season(sighting.date, season) {
      source.given.counts_in(sighting, place, season)
        == if sites.size < 2 {
          source.is_ordinary_at(sighting, sites)
        } else {
          sites.has(source.reports.site_of(sighting))
        }
    }
  }
}

// If a place's ordinary birds were all at one of its sites, or there were none, then that site's
// rows stand for it, or no rows do.
proof fn site_stands_in_season(
  only: [Int],
  sites: [Int],
  source: Source,
  place: Place,
  season: Season,
) {
  require source.is_valid(), is_place(sites, source, place)
  require only.size < 2, every site in only { sites.has(site) }
  require every sighting in source.given.sightings {
    if source.given.is_ordinary_in(sighting, place, season) {
      only.has(source.reports.site_of(sighting))
    }
  }

  claim stand_for_season(only, source, place, season)
  claim not source.given.shows_sensitive_in(place, season)
}

spec fn decides_season(
  visited: Visited,
  sites: [Int],
  source: Source,
  place: Place,
  season: Season,
) -> Bool {
  (match visited {
    :several => stand_for_season(sites, source, place, season)
    :at_most(site) =>
      site < source.reports.sites.ids.size and stand_for_season([Int(site)], source, place, season)
    :nowhere => stand_for_season([], source, place, season)
  }) and (visited is :several) == source.given.shows_sensitive_in(place, season)
}

proof fn windows_decide(
  visited: Visited,
  windows: [Window],
  sites: [Int],
  source: Source,
  place: Place,
  season: Season,
) {
  require source.is_valid(), is_place(sites, source, place)
  require are_season(windows, source, place, season), is_true_in(visited, windows, source, place)
  claim decides_season(visited, sites, source, place, season)

  match visited {
    :several => {}
    :at_most(site) => site_stands_in_season([Int(site)], sites, source, place, season)
    :nowhere => site_stands_in_season([], sites, source, place, season)
  }
}

proof fn shows_season(
  source: Source,
  rows: [Row],
  sites: [Int],
  place: Place,
  season: Season,
  cycle: Cycle,
) {
  require source.is_valid(), cycle.is_of(season)
  require stand_for_season(sites, source, place, season), are_rows_of(rows, sites, source)
  claim source.is_shown_in(rows, place, season, cycle)
}
