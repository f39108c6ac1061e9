// An index of sightings that lists the species seen at a place between two dates. The work of a
// query is proportional to the species found, however many sightings there were.

pub module

import time { Date, Year }
import ./index/baseline { Baseline }
import ./index/by_site { Survey }
import ./index/days { Day, date_for, date_of, day_for, day_of }
import ./index/firsts { Span, first_rows }
import ./index/given { Given, has_entry, has_season_entry, rounds_in }
import ./index/history { Finds, are_arrivals, are_earliest, searches_within }
import ./index/numbering { Numbering }
import ./index/places { Folds, PeriodView, Places }
import ./index/reports { Source }
import ./index/rows { Format, Keys, Narrow, Row, Wide }
import ./index/scan
import ./index/search { works_within }
import ./index/species { SpeciesSet }
import ./index/timeline { Listing, Stretch, Timeline }
import ./index/windows { Cycle }
import ./succinct/range_min { moves }

part seasons
part index/proofs/checklists
part index/proofs/secrecy
part index/proofs/seasons
part index/proofs/season_secrecy
part index/proofs/arrivals
part index/proofs/new_birds

// These are the caller's own numbers, and needn't be small or consecutive.
pub type SiteId = distinct u32
pub type RegionId = distinct u32
pub type SpeciesId = distinct u32
pub type SightingId = distinct Int where 0 <= it

pub data Sighting { id: SightingId, site: SiteId, species: SpeciesId, date: Date }

// A region is a group of sites, which is declared when the index is built.
pub type Place = site(SiteId) | region(RegionId) | everywhere

pub data UnknownRegion { region: RegionId }

UnknownRegion is Shown {
  fn text(self) -> Text { "the index has no region {@region}" }
}

// A run of days, which includes both its first and its last.
pub type Period { pub readonly first: Date, pub readonly last: Date }
  claim @first <= @last

pub Period is Equal

pub data BackwardPeriod { first: Date, last: Date }

BackwardPeriod is Shown {
  fn text(self) -> Text { "the period ends on {@last}, before it starts on {@first}" }
}

pub fn Period.new(first: Date, last: Date) -> Period fails BackwardPeriod {
  claim fails == (last < first)
  claim if succeeds { result.first == first and result.last == last }

  if last < first { fail BackwardPeriod { first, last } }
  Period { first, last }
}

// A species and its earliest sighting. Of several on that date, it's the one with the lowest id. A
// sensitive species has none in place of the id, which would lead to its site.
pub data Entry { species: SpeciesId, first_date: Date, sighting: SightingId? }

// The entries are in order of date, and then of species. `probes` is how many rows of the index
// a search examines to find them. It's the same if the index had the list ready, and didn't search.
pub data Checklist { entries: List<Entry>, probes: Int }

// An index has a row for each species on each day at each place. `shape_bits` is the size of the
// range-minimum structure, and `table_bits` that of the rows, the life lists and the record of
// which sites had ordinary birds when.
pub data Footprint { rows: Size, shape_bits: Int, table_bits: Int }

pub type Index {
  places: Places,
  species: Numbering,

  // For each species' number, whether it's sensitive.
  is_sensitive: List<Bool>,
}
  claim identical(@species, @places.source.reports.species)
    and @is_sensitive == @places.source.is_sensitive

// What the index was built from. Its claims are about that, in the words of index/given.stet.
spec fn Index.given(self) -> Given { @places.source.given }

// Builds an index of sightings, which may be in any order. The sensitive species are left out of
// a place's answers for a period, unless two of its sites had other species then. Regions may
// overlap, and each takes room for its own sightings. A large index is built on all cores.
pub fn Index.new(
  sightings: [Sighting],
  sensitive: [SpeciesId],
  regions: Map<RegionId, List<SiteId>> = Map(),
) -> Index {
  claim identical(result.given(), Given { sightings, sensitive, regions })

  var survey = Survey.new(sightings)
  hidden = Set.of(sensitive)
  is_sensitive = survey.species.ids.map(id => hidden.has(SpeciesId(id)))
  source: ProofOnly<Source> = proof_only(
    Source {
      given: Given { sightings, sensitive, regions },
      reports: survey.reports(sightings),
      is_sensitive,
    }
  )

  places = match Narrow.of(survey.extent) {
    some(narrow) => build_places(narrow, survey, regions, is_sensitive, source)
    none =>
      build_places(Wide { order: Keys.new(survey.extent) }, survey, regions, is_sensitive, source)
  }

  Index { places, species: take survey.species, is_sensitive }
}

fn build_places<F: Format>(
  format: F,
  survey: Survey,
  regions: Map<RegionId, List<SiteId>>,
  is_sensitive: [Bool],
  source: ProofOnly<Source>,
) -> Places {
  spec sightings = source.given.sightings

  proved require survey.is_of(sightings) and identical(source.reports, survey.reports(sightings))
  proved require source.is_valid()
    and identical(regions, source.given.regions)
    and is_sensitive == source.is_sensitive
  proved require every row: Row {
    if survey.extent.holds(row) { format.fits(row) }
  }

  claim identical(result.source, source)

  sorted = by_site.sorted(format, proof_only(sightings), survey)
  Places.new(format, sorted, survey.sites, regions, is_sensitive, source)
}

// Lists each species that was seen at a place in a period, with its earliest sighting there.
pub fn Index.checklist(self, place: Place, period: Period) -> Checklist fails UnknownRegion {
  claim fails != @given().knows(place)

  // Rule 1 in NOTES.md: the right species, once each, with their earliest sightings.
  claim if succeeds { @given().is_checklist(result.entries, place, period) }

  // Rules 2 and 3, in other words: nothing leads to where a sensitive species was seen.
  claim if succeeds { @given().is_discreet(result.entries, place, period) }

  // Rule 7: there are at most two probes for each species, and the search makes no others.
  claim if succeeds {
    result.entries.size <= result.probes <= 2 * result.entries.size
  }

  claim if succeeds { works_within(result.probes) }

  found = @period_rows(place, period)
  Checklist { entries: @entries(found.listing.rows()), probes: found.listing.probes }
}

// The rows of a period's checklist, and whether the place shows its sensitive species then.
data PeriodRows { listing: Listing, shows_sensitive: Bool }

inline fn Index.period_rows(self, place: Place, period: Period) -> PeriodRows fails UnknownRegion {
  view = @places.find(place, period)
  stretch = stretch_of(view, period)
  proof @lists_period(view.span(), stretch.from, stretch.to, place, period)
  proof firsts.two_probes_each(view.timeline.rows, stretch.from, stretch.to)
  PeriodRows { listing: view.timeline.listing(stretch), shows_sensitive: view.shows_sensitive }
}

// How many species are on a checklist.
pub fn Index.count(self, place: Place, period: Period) -> Size fails UnknownRegion {
  claim fails != @given().knows(place)
  claim if @checklist(place, period) returns list { succeeds and result == list.entries.size }

  claim if succeeds { works_within(2 * result) and scan.marks_at_most(result) }

  view = @places.find(place, period)
  stretch = stretch_of(view, period)
  proof firsts.two_probes_each(view.timeline.rows, stretch.from, stretch.to)
  view.timeline.count(stretch)
}

// The date that a checklist gives for one species, or none if it isn't on that list.
pub fn Index.first_date(self, place: Place, period: Period, species: SpeciesId) -> Date?
    fails UnknownRegion {
  claim fails != @given().knows(place)
  claim if succeeds { @given().is_first_date(result, species, place, period) }
  claim if @checklist(place, period) returns list {
    succeeds and result == list.entries.first_where(entry => entry.species == species)?.first_date
  }

  claim if succeeds and @checklist(place, period) returns list { works_within(list.probes) }

  view = @places.find(place, period)
  number = try @species.number_of(u32(species))
  stretch = stretch_of(view, period)
  day = view.timeline.first_day(stretch, number)
  proof @finds_date(view.span(), stretch.from, stretch.to, place, period, species, day)
  date_of(try day)
}

// The entries of a period's checklist whose species aren't on an earlier period's. If that one
// withholds sensitive species, any of them may have been there, so none is new. It takes the probes
// of both checklists.
pub fn Index.new_since(self, place: Place, period: Period, earlier: Period) -> Checklist
    fails UnknownRegion {
  claim fails != @given().knows(place)
  claim if succeeds { @given().is_discreet(result.entries, place, period) }

  // Rule 5, in other words: a new bird really wasn't there.
  claim if succeeds {
    every entry in result.entries { @given().was_absent(entry.species, place, :period(earlier)) }
  }

  // Rule 5: just which birds are new, in terms of the sightings and then of the two lists.
  claim if succeeds {
    @given().are_news(result.entries, place, period, :period(earlier))
  }

  claim if @checklist(place, period) returns now and @checklist(place, earlier) returns then {
    succeeds
      and result.probes == now.probes + then.probes
      and result.entries == @given().new_among(now.entries, then.entries, place, period, earlier)
  }

  claim if succeeds {
    search.probe.calls.size <= result.probes and moves() <= 3 * result.probes + 4
  }

  // Finding a stretch starts to load its rows, so both are found before either is searched.
  (old_view, view) = (@places.find(place, earlier), @places.find(place, period))
  (old_stretch, stretch) = (stretch_of(old_view, earlier), stretch_of(view, period))
  census = old_view.timeline.census(old_stretch)
  baseline = @baseline(take census.species, census.probes, old_view.shows_sensitive)
  proof {
    (found, old_found) =
      (view.timeline.first_rows(stretch), old_view.timeline.first_rows(old_stretch))
    @lists_period(view.span(), stretch.from, stretch.to, place, period)
    @lists_period(old_view.span(), old_stretch.from, old_stretch.to, place, earlier)
    @period_is_baseline(baseline, old_found, place, earlier)
    @lists_news(found, baseline, place, period, :period(earlier))
    news_by_lists(@given(), @entries_for(found), @entries_for(old_found), place, period, earlier)
  }

  @news(view, stretch, baseline)
}

inline fn Index.baseline(
  self,
  take listed: SpeciesSet,
  probes: Int,
  shows_sensitive: Bool,
) -> Baseline {
  Baseline { listed, probes, shows_sensitive, is_sensitive: @is_sensitive }
}

// The entries of a stretch's checklist whose species are new.
inline fn Index.news(self, view: PeriodView, stretch: Stretch, baseline: Baseline) -> Checklist {
  proved require view.timeline.has(stretch)

  listing = view.timeline.new_listing(stretch, baseline)
  Checklist { entries: @entries(listing.rows()), probes: listing.probes + baseline.probes }
}

// Rule 2: without ordinary birds at two sites, a list is as if no sensitive species had been seen.
pub proof fn withholding_leaves_no_trace(
  index: Index,
  without: Index,
  place: Place,
  period: Period,
) {
  require index.given().is_stripped_to(without.given())
  require not index.given().shows_sensitive(place, period)
  claim if index.checklist(place, period) returns list
      and without.checklist(place, period) returns other {
    list.entries == other.entries
  }

  lists_agree(index, without, place, period)
}

// Rule 5: if the earlier period withholds, the new birds are as if no sensitive species had been
// seen.
pub proof fn withholding_leaves_no_trace_since(
  index: Index,
  without: Index,
  place: Place,
  period: Period,
  earlier: Period,
) {
  require index.given().is_stripped_to(without.given())
  require not index.given().shows_sensitive(place, earlier)
  claim if index.new_since(place, period, earlier) returns news
      and without.new_since(place, period, earlier) returns other {
    news.entries == other.entries
  }

  if index.new_since(place, period, earlier) returns news
      and without.new_since(place, period, earlier) returns other {
    news_agree(
      index.given(),
      without.given(),
      news.entries,
      other.entries,
      place,
      period,
      :period(earlier),
    )
  }
}

// Rule 4: a list doesn't depend on which of its place's sites had each sensitive sighting.
pub proof fn moving_leaves_no_trace(index: Index, moved: Index, place: Place, period: Period) {
  require index.given().is_moved_to(moved.given(), place)
  claim if index.checklist(place, period) returns list
      and moved.checklist(place, period) returns other {
    list.entries == other.entries
  }

  moving_keeps_counted(index.given(), moved.given(), place, period)
  lists_agree(index, moved, place, period)
}

pub fn Index.footprint(self) -> Footprint { footprint_of(@places.timelines, @places.rota_bits()) }

fn footprint_of(timelines: [Timeline], rota_bits: Int) -> Footprint {
  Footprint {
    rows: timelines.sum(timeline => timeline.size()),
    shape_bits: timelines.sum(timeline => timeline.shape_bits()),
    table_bits: timelines.sum(timeline => timeline.table_bits()) + rota_bits,
  }
}

fn stretch_of(view: PeriodView, period: Period) -> Stretch {
  view.timeline.stretch(view.section, day_of(period.first), day_of(period.last))
}

simd fn Index.entries(self, rows: [Row]) -> List<Entry> {
  claim result == @entries_for(rows)

  rows.map(row => Entry {
    species: SpeciesId(@species.ids[row.species]),
    first_date: date_of(row.day),
    sighting: if @is_sensitive[row.species] { none } else { SightingId(row.origin) },
  })
}
