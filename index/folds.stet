// Adds what the places need for seasons, and decides whose rows answer for a place in one.
part of places

// Each timeline, and each wider place's rota, with its years folded onto one. `regions` has the
// numbers of the regions' rotas, and everywhere's is first.
pub type Folds {
  pub readonly timelines: List<Timeline>,
  regions: Map<RegionId, Int>,
  rotas: List<Rota>,
}

// The places don't keep their regions' sites, so they have to be given the same regions again.
pub fn Places.folds(self, regions: Map<RegionId, List<SiteId>>, species_count: Size) -> Folds {
  timelines = parallel.filled_by(@timelines.size, i => folding.folded(@timelines[i], species_count))
  (numbers, region_sites) = regions_of(regions, @sites)
  wider = [List.filled_by(@sites.ids.size, site => site)] + region_sites

  // An index that's small enough for one timeline starts no threads.
  rotas = if timelines.size == 1 {
    List.filled_by(wider.size, i => @folded_rota(timelines, wider[i]))
  } else {
    parallel.filled_by(wider.size, i => @folded_rota(timelines, wider[i]))
  }

  Folds { timelines, regions: numbers, rotas }
}

// A site's own rows are those of its ordinary birds, so each is a visit.
fn Places.folded_rota(self, folded: [Timeline], sites: [Int]) -> Rota {
  var diary = Diary.new(year_size)
  for site in sites {
    address = @addresses[@site_place(site)]
    add_rows(folded[address.timeline], address.section, u32(site), edit diary)
  }

  Rota.new(diary.visits)
}

simd fn add_rows(timeline: Timeline, section: Int, site: u32, edit diary: Diary) {
  run = timeline.run(section)
  for at in run.from..run.to {
    diary.add(Visit { day: timeline.row(section, at).day, site })
  }
}

// The rows that answer for a place in a season. As in a period, they're a site's if only that one
// had ordinary birds.
pub fn Places.find_season(self, folds: Folds, place: Place, cycle: Cycle) -> History
    fails UnknownRegion {
  number = @number_of(place)
  if place is :site(_) { return @history(folds, number) }

  rota = if cycle.years is none { folds.rota(place) } else { @rotas[number] }
  stand_in = match @visited_in(folds, rota, @history(folds, number).windows(cycle)) {
    :several => number
    :at_most(site) => @site_place(Int(site))
    :nowhere => @empty_place()
  }

  @history(folds, stand_in)
}

fn Folds.rota(self, place: Place) -> read Rota {
  @rotas[if place is :region(region) { @regions[region] } else { 0 }]
}

// Which sites had visits in some windows, taken together.
fn Places.visited_in(self, folds: Folds, rota: Rota, windows: [Window]) -> Visited {
  var visited = Visited.nowhere
  for window in windows {
    match rota.visited(window.first, window.last) {
      :several => return :several
      :nowhere => {}

      // The window may fall between two of that site's visits, and then it mustn't count.
      :at_most(site) => if @history(folds, @site_place(Int(site))).has_rows(window) {
        if visited is :at_most(other) and other != site { return :several }
        visited = :at_most(site)
      }
    }
  }

  visited
}

fn Places.history(self, folds: Folds, number: Int) -> History {
  address = @addresses[number]
  History {
    dated: @timelines[address.timeline],
    folded: folds.timelines[address.timeline],
    place: address.section,
  }
}

pub fn Folds.rota_bits(self) -> Int { @rotas.sum(rota => rota.bits()) }
