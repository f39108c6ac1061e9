// Adds what the places need for seasons, and decides whose rows answer for a place in one.
part of places

// Each timeline, and each wider place's rota, with its years folded onto one.
pub type Folds { pub readonly timelines: List<Timeline>, rotas: List<Rota> }

pub spec fn Folds.are_of(self, places: Places) -> Bool {
  places.are_folded_to(@timelines)
    and @rotas.size == places.numbers.wider_count()
    and are_visits_to(@rotas[everywhere_number].visits, places.source, :everywhere, is_folded: true)
    and every region, number in places.numbers.regions {
      are_visits_to(@rotas[number].visits, places.source, :region(region), is_folded: true)
    }
}

// The places don't keep their regions' sites, so they have to be given the same regions again.
pub fn Places.folds(self, regions: Map<RegionId, List<SiteId>>, species_count: Size) -> Folds {
  proved require identical(regions, @source.given.regions)
  claim result.are_of(self)

  timelines = parallel.filled_by(@timelines.size, i => folding.folded(@timelines[i], species_count))
  wider = @numbers.wider_sites(regions)

  folded = FoldedSites { timelines, addresses: @addresses[@numbers.of_site(0)..] }
  prove every site in 0..@numbers.sites.ids.size {
    are_days_at(folded.rows(site), site, @source, is_folded: true)
  } by {
    address = @addresses[@numbers.of_site(site)]
    folded_site_has_days(
      folded.rows(site),
      @timelines[address.timeline].span(address.section),
      site,
      @source,
    )
  }

  rotas = rotas_of(wider, folded, timelines.size, @source, is_folded: proof_only(true))
  proof visits_are_to(
    rotas[everywhere_number].visits,
    wider[everywhere_number],
    @source,
    :everywhere,
    is_folded: true,
  )
  prove every region, number in @numbers.regions {
    are_visits_to(rotas[number].visits, @source, :region(region), is_folded: true)
  } by {
    region_is_place(wider[number], @source, region)
  }

  Folds { timelines, rotas }
}

// The rows that answer for a place in a season, and whether it shows its sensitive species then.
pub data SeasonView { history: History, shows_sensitive: Bool }

pub fn Places.find_season(
  self,
  folds: Folds,
  place: Place,
  cycle: Cycle,
  season: ProofOnly<Season>,
) -> SeasonView fails UnknownRegion {
  proved require folds.are_of(self) and cycle.is_of(season)
  claim fails != @source.given.knows(place)
  claim if succeeds {
    result.history.is_valid()
      and @source.is_shown_in(result.history.rows(), place, season, cycle)
      and result.shows_sensitive == @source.given.shows_sensitive_in(place, season)
      and has_ordinary_days(result.history, @source)
  }

  asked: ProofOnly<Place> = proof_only(place)
  number = @stand_in(place, wider => @visited_in_season(folds, wider, cycle, asked, season))
  proof if place is :site(_) {
    site_stands_in_season(@members[number], @members[number], @source, place, season)
  }

  proof shows_season(@source, @rows_of(number), @members[number], place, season, cycle)
  SeasonView { history: @history(folds, number), shows_sensitive: @numbers.is_wider(number) }
}

// Which sites of the wider place with this number had ordinary birds in a season.
fn Places.visited_in_season(
  self,
  folds: Folds,
  number: Int,
  cycle: Cycle,
  place: ProofOnly<Place>,
  season: ProofOnly<Season>,
) -> Visited {
  proved require folds.are_of(self) and cycle.is_of(season) and @is_wider_place(number, place)
  claim decides_season(result, @members[number], @source, place, season)

  is_folded = cycle.years is none
  rota = if is_folded { folds.rotas[number] } else { @rotas[number] }

  // The years come from the visits, since the place's rows reach as far as its withheld birds do.
  searched = if @rotas[number].days() is some(spanned) { cycle.windows(spanned) } else { [] }

  proof {
    visits_are_to(@rotas[number].visits, @members[number], @source, place, is_folded: false)
    windows_are_season(searched, @rotas[number].visits, @source, place, season, cycle)
  }

  visited = @visited_in(folds, rota, searched, place, proof_only(is_folded))
  proof windows_decide(visited, searched, @members[number], @source, place, season)
  visited
}

// Which sites had visits in some windows, taken together.
fn Places.visited_in(
  self,
  folds: Folds,
  rota: Rota,
  windows: [Window],
  place: ProofOnly<Place>,
  is_folded: ProofOnly<Bool>,
) -> Visited {
  proved require @are_folded_to(folds.timelines)
  proved require are_visits_to(rota.visits, @source, place, is_folded)
  proved require every window in windows { window.is_folded == is_folded }
  claim is_true_in(result, windows, @source, place)

  var visited = Visited.nowhere
  for done, window in windows {
    invariant visited is not :several and is_true_in(visited, windows[..done], @source, place)

    said = rota.visited(window.first, window.last)
    proof rota_tells(said, rota.visits, window, @source, place)
    found: Visited = match said {
      // The window may fall between two of that site's visits, and then it mustn't count.
      :at_most(site) => if @had_visit(folds, site, window) { said } else { :nowhere }
      else => said
    }

    prove is_true_in(found, [window], @source, place) by {
      unfold is_true_in(found, [window], @source, place)
    }

    proof visits_add_up(visited, found, windows[..done], window, @source, place)
    visited = together(visited, found)
    if visited is :several {
      proof several_stay(windows[..done + 1], windows, @source, place)
      break
    }
  }

  visited
}

table together(one: Visited, other: Visited) -> Visited {
  :nowhere | _        => other
  _        | :nowhere => one
  _        | _        => if one == other { one } else { :several }
}

// Whether a site had an ordinary bird in a window.
fn Places.had_visit(self, folds: Folds, site: u32, window: Window) -> Bool {
  proved require @are_folded_to(folds.timelines) and site < @numbers.sites.ids.size
  claim result == any sighting in @source.given.sightings {
    @source.is_ordinary_at(sighting, [Int(site)]) and window.has(day_for(sighting.date))
  }

  number = @numbers.of_site(Int(site))
  proof site_has_days(@rows_of(number), @source, Int(site), window)
  @history(folds, number).has_rows(window)
}

fn Places.history(self, folds: Folds, number: Int) -> History {
  proved require @are_folded_to(folds.timelines)
  claim result.is_valid() and result.rows() == @rows_of(number)
  claim has_ordinary_days(result, @source)

  address = @addresses[number]
  dated = @timelines[address.timeline]
  visited_days = if @numbers.is_wider(number) { @rotas[number].days() } else { none }
  proof if @numbers.is_wider(number) {
    rows_are_visits(@rows_of(number), @rotas[number].visits, @members[number], @source)
  }

  History {
    dated,
    folded: folds.timelines[address.timeline],
    section: address.section,
    ordinary_days: visited_days else dated.days(address.section),
  }
}

pub fn Folds.rota_bits(self) -> Int { @rotas.sum(rota => rota.bits()) }
