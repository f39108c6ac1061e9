// Gives every place its rows, and shares the places out among timelines that are built at once.
import parallel
import ../checklists { Period, Place, RegionId, Season, Sighting, SiteId, UnknownRegion }
import ./best { are_valid, is_best_of, joined, joined_up_to }
import ./by_site { BySite, holds_reports }
import ./days { day_for, day_of, year_size }
import ./diary { Diary, accounts_for }
import ./firsts { Span }
import ./folding { is_fold, is_fold_of }
import ./given { is_in_season }
import ./history { History }
import ./numbering { Numbering }
import ./reports { Reports, Source, covers, hidden_at }
import ./rota { Rota, Visit, Visited }
import ./rows { Format, Row, is_in_order, rows_in }
import ./sorting
import ./timeline { Timeline }
import ./windows { Cycle, Window, is_in }

part place_numbers, place_rotas, folds, proofs/places, proofs/folds

// Small places share a timeline until it has about this many rows.
const least_rows = 1 << 16

// A place's timeline, and its section there.
data Address { timeline: Int, section: Int }

// `addresses`, `rotas` and `members` are in the order of the places' numbers.
pub type Places {
  pub readonly timelines: List<Timeline>,
  addresses: List<Address>,
  numbers: PlaceNumbers,
  pub readonly source: ProofOnly<Source>,

  // When each site of each wider place had ordinary birds.
  rotas: List<Rota>,

  // The numbers of each place's sites.
  members: ProofOnly<List<List<Int>>>,
}
  claim @source.is_valid() and identical(@numbers.sites, @source.reports.sites)
  claim @numbers.are_for(@source.given.regions)
  claim @addresses.size == @members.size and are_members(@members, @numbers, @source)
  claim every number, address in @addresses {
    0 <= address.timeline < @timelines.size
      and 0 <= address.section < @timelines[address.timeline].section_count()
      and @source.comes_to(@timelines[address.timeline].span(address.section), @members[number])
  }
  claim @rotas.size == @numbers.wider_count() and every number, rota in @rotas {
    @source.are_visits(rota.visits, @members[number], is_folded: false)
  }

// `is_sensitive` has an item for each species' number.
pub fn Places.new<F: Format>(
  format: F,
  by_site: BySite<F.Record>,
  take sites: Numbering,
  regions: Map<RegionId, List<SiteId>>,
  is_sensitive: [Bool],
  source: ProofOnly<Source>,
) -> Places {
  proved require source.is_valid() and holds_reports(format, by_site, source.reports)
  proved require identical(sites, source.reports.sites) and identical(regions, source.given.regions)
  proved require is_sensitive == source.is_sensitive
  claim identical(result.source, source)

  numbers = PlaceNumbers.new(regions, sites)
  wider = numbers.wider_sites(regions)
  places = numbers.members(wider)
  prove every members in places { are_sites(members, numbers.sites) }
  (bounds, addresses) = addresses_of(places, by_site, is_sensitive.size)
  timelines = parallel.filled_by(bounds.size - 1, i => {
    timeline_of(format, places[bounds[i]..bounds[i + 1]], by_site, is_sensitive, source)
  })

  dated = DatedSites { format, by_site, is_sensitive }
  prove every site in 0..numbers.sites.ids.size {
    are_days_at(dated.rows(site), site, source, is_folded: false)
  } by {
    hides_species(format, by_site.of_site(site), source.reports, site, is_sensitive)
    dated_site_has_days(dated.rows(site), site, source)
  }

  rotas = rotas_of(wider, dated, timelines.size, source, is_folded: proof_only(false))
  Places { timelines, addresses, numbers, source, rotas, members: proof_only(places) }
}

// Shares the places out among timelines, and returns each one's first place and each place's
// address.
fn addresses_of<R: Plain>(
  places: [[Int]],
  by_site: BySite<R>,
  species_count: Size,
) -> (List<Int>, List<Address>) {
  claim result.0.size >= 2 and result.1.size == places.size
  claim every at in 1..result.0.size { 0 <= result.0[at - 1] <= result.0[at] <= places.size }
  claim every number, address in result.1 {
    0 <= address.timeline < result.0.size - 1
      and 0 <= address.section
      and number == result.0[address.timeline] + address.section
      and number < result.0[address.timeline + 1]
  }

  // A timeline's build has a table of all species, so it should have at least as many rows.
  var bounds: List<Int> = [0], addresses = List<Address>(), size = 0
  addresses.reserve_exact(places.size)
  for number, members in places {
    invariant bounds.size >= 1
      and addresses.size == number
      and every bound in bounds { 0 <= bound <= number }
    invariant every at in 1..bounds.size { bounds[at - 1] <= bounds[at] }
    invariant every done, address in addresses {
      0 <= address.timeline < bounds.size
        and 0 <= address.section
        and done == bounds[address.timeline] + address.section
        and (address.timeline == bounds.size - 1 or done < bounds[address.timeline + 1])
    }

    if size >= max(least_rows, species_count) {
      bounds.push(number)
      size = 0
    }

    addresses.push(Address { timeline: bounds.size - 1, section: number - bounds[bounds.size - 1] })
    size += members.sum(site => by_site.site(site).size)
  }

  bounds.push(places.size)
  (bounds, addresses)
}

fn timeline_of<F: Format>(
  format: F,
  places: [[Int]],
  by_site: BySite<F.Record>,
  is_sensitive: [Bool],
  source: ProofOnly<Source>,
) -> Timeline {
  proved require holds_reports(format, by_site, source.reports)
    and is_sensitive == source.is_sensitive
  proved require every sites in places { are_sites(sites, source.reports.sites) }
  claim result.section_count() == places.size
  claim every place, sites in places { source.comes_to(result.span(place), sites) }

  var all = List<F.Record>(), bounds: List<Int> = [0]
  all.reserve_exact(places.sum(sites => if sites is [only] { by_site.site(only).size } else { 0 }))
  for place, sites in places {
    invariant bounds.size == place + 1 and bounds[0] == 0 and bounds[place] == all.size
    invariant every done in 0..place {
      source.comes_to(
        Span { rows: rows_in(format, all), from: bounds[done], to: bounds[done + 1] },
        places[done],
      )
    }

    spec before = rows_in(format, all)

    // With only one site that has sightings, a place never shows a sensitive species.
    if sites.size >= 2 {
      add_merged(format, sites, by_site, edit all, proof_only(source.reports))
    } else if sites.first() is some(only) {
      records = by_site.site(only)
      add_visible(format, records, is_sensitive, edit all)
      prove sites == [only] and all[before.size..] == without_hidden(format, records, is_sensitive)
      proof hides_species(format, records, source.reports, only, is_sensitive)
    }

    prove rows_in(format, all)[before.size..] == rows_in(format, all[before.size..])
    prove every done in 0..place {
      rows_in(format, all)[bounds[done]..bounds[done + 1]] == before[bounds[done]..bounds[done + 1]]
    }

    bounds.push(all.size)
  }

  prove every place in 0..places.size {
    is_in_order(rows_in(format, all), bounds[place], bounds[place + 1])
  }

  Timeline.new(format, all, bounds, by_site.extent)
}

// Adds the rows of a place that has several sites with sightings.
fn add_merged<F: Format>(
  format: F,
  sites: [Int],
  by_site: BySite<F.Record>,
  edit all: List<F.Record>,
  reports: ProofOnly<Reports>,
) {
  proved require holds_reports(format, by_site, reports) and are_sites(sites, reports.sites)
  claim (old all).is_prefix_of(all)
    and reports.come_to(rows_in(format, all[old all.size..]), sites, [])

  pieces = sites.map(site => by_site.site(site))
  proof pieces_are_valid(format, pieces)
  series = sorting.merged(format, pieces, format.keys().bits)
  all.reserve(series.sum(records => records.size))
  for done, records in series {
    invariant all == old all + joined_up_to(series, done)

    all.extend(records)
  }

  proof merges_sites(format, all[old all.size..], pieces, reports, sites)
}

// Adds the rows of a single site. Sensitive rows are dropped before they're indexed, and not as
// they're found, so that even the number of probes says nothing of them.
simd fn add_visible<F: Format>(
  format: F,
  records: [F.Record],
  is_sensitive: [Bool],
  edit all: List<F.Record>,
) {
  claim all == old all + without_hidden(format, records, is_sensitive)

  for record in records {
    if not is_sensitive[format.row(record).species] { all.push(record) }
  }
}

// The rows that answer for a place in a period, and whether it shows its sensitive species then.
pub data PeriodView { timeline: read Timeline, section: Int, shows_sensitive: Bool }

pub spec fn PeriodView.span(self) -> Span {
  require 0 <= @section < @timeline.section_count()

  @timeline.span(@section)
}

pub inline fn Places.find(self, place: Place, period: Period) -> PeriodView fails UnknownRegion {
  claim fails != @source.given.knows(place)
  claim if succeeds {
    0 <= result.section < result.timeline.section_count()
      and @source.is_shown_by(result.span(), place, period)
      and result.shows_sensitive == @source.given.shows_sensitive(place, period)
  }

  asked: ProofOnly<Place> = proof_only(place)
  number = @stand_in(place, wider => @visited(wider, period, asked))
  proof if place is :site(_) {
    one_site_stands(@members[number], @members[number], @source, place, period)
  }

  address = @addresses[number]
  view = PeriodView {
    timeline: @timelines[address.timeline],
    section: address.section,
    shows_sensitive: @numbers.is_wider(number),
  }

  proof shows_place(@source, view.span(), @members[number], place, period)
  view
}

// The number of the place that answers for this one on some days, given which of a wider place's
// sites had ordinary birds then. If just one did, then the list without the sensitive species is
// that site's, probes and all.
inline fn Places.stand_in(self, place: Place, visited_at: fn(Int) -> Visited) -> Int
    fails UnknownRegion {
  number = @number_of(place)
  if place is :site(_) { return number }
  match visited_at(number) {
    :several => number
    :at_most(site) => @numbers.of_site(Int(site))
    :nowhere => @numbers.of_no_sites()
  }
}

// Which sites of the wider place with this number had ordinary birds in a period.
inline fn Places.visited(self, number: Int, period: Period, place: ProofOnly<Place>) -> Visited {
  proved require @is_wider_place(number, place)
  claim decides(result, @members[number], @source, place, period)

  rota = @rotas[number]
  visited = rota.visited(day_of(period.first), day_of(period.last))
  proof visits_decide(visited, rota.visits, @members[number], @source, place, period)
  visited
}

// A place's own number.
inline fn Places.number_of(self, place: Place) -> Int fails UnknownRegion {
  claim fails != @source.given.knows(place)
  claim if succeeds {
    0 <= result < @members.size and is_place(@members[result], @source, place)
  }

  claim if succeeds { @numbers.is_wider(result) == (place is not :site(_)) }

  number = @numbers.of_place(place)
  proof finds_members(self, place, number)
  number
}

pub fn Places.rota_bits(self) -> Int { @rotas.sum(rota => rota.bits()) }
