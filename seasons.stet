// A season is the same days of the year, in every year or in some chosen ones.
part of checklists

// A day that some year has, which may be 29 February.
pub type MonthDay { pub readonly month: time.Month, pub readonly day: time.Day }

pub MonthDay is Equal

pub data NoSuchDay { month: Int, day: Int }

NoSuchDay is Shown {
  fn text(self) -> Text { "no year has a day {@day} in month {@month}" }
}

const longest_months: [Int; 12] = [31, 29, 31, 30, 31, 30, 31, 31, 30, 31, 30, 31]

pub fn MonthDay.new(month: Int, day: Int) -> MonthDay fails NoSuchDay {
  // A leap year has every day that any year has.
  claim fails == (Date.of(2024, month, day) is none)
  claim if succeeds { result.month == month and result.day == day }

  if not (1 <= month <= 12 and 1 <= day <= longest_months[month - 1]) {
    fail NoSuchDay { month, day }
  }

  MonthDay { month, day }
}

// A run of years, which includes both its first and its last.
pub type Years { pub readonly first: Year, pub readonly last: Year }
  claim @first <= @last

pub Years is Equal

pub data BadYears { first: Int, last: Int }

BadYears is Shown {
  fn text(self) -> Text {
    "the years {@first} to {@last} are backward, or outside 0 to 9999"
  }
}

pub fn Years.new(first: Int, last: Int) -> Years fails BadYears {
  claim succeeds == (0 <= first <= last <= 9999)
  claim if succeeds { result.first == first and result.last == last }

  if not 0 <= first <= last <= 9999 { fail BadYears { first, last } }
  Years { first, last }
}

// The days from `first` to `last`, including both. If `last` comes before `first`, the season runs
// over New Year, and belongs to the year in which it starts. With no `years`, it covers them all.
pub data Season { first: MonthDay, last: MonthDay, years: Years? = none }

// A species and the sighting that's earliest in the season, by month and day. Ties go to the
// earliest year, and then the lowest id. `year` is that of the sighting's own date. A sensitive
// species has neither a year nor an id, since either could lead to its site.
pub data SeasonEntry { species: SpeciesId, first_day: MonthDay, year: Year?, sighting: SightingId? }

// The entries are in order of day in the season, and then of species.
pub data SeasonList { entries: List<SeasonEntry>, probes: Int }

// An index that can be asked about seasons too. Ask `index` about periods.
pub type Almanac { pub readonly index: Index, folds: Folds }
  claim @folds.are_of(@index.places)

spec fn Almanac.given(self) -> Given { @index.given() }

// Builds an index as `Index.new` does, and adds what seasons need.
pub fn Almanac.new(
  sightings: [Sighting],
  sensitive: [SpeciesId],
  regions: Map<RegionId, List<SiteId>> = Map(),
) -> Almanac {
  claim identical(result.given(), Given { sightings, sensitive, regions })

  index = Index.new(sightings, sensitive, regions)
  folds = index.places.folds(regions, index.species.ids.size)
  Almanac { index, folds }
}

// Lists each species that was seen at a place in a season, with its earliest sighting in that
// season. The sensitive species are left out, unless two of the place's sites had other species on
// the season's days, taking all its years together.
pub fn Almanac.checklist(self, place: Place, season: Season) -> SeasonList fails UnknownRegion {
  claim fails != @given().knows(place)

  // Rule 1 in NOTES.md: the right species, once each, with their earliest sightings in the season.
  claim if succeeds { @given().is_season_list(result.entries, place, season) }

  // Rules 2 and 3, in other words: nothing leads to where a sensitive species was seen.
  claim if succeeds { @given().is_discreet_in(result.entries, place, season) }

  // Rule 7: the probes are limited by the species and the chosen years, and there are no others.
  claim if succeeds {
    result.entries.size <= result.probes <= 2 * result.entries.size * rounds_in(season)
  }

  claim if succeeds { searches_within(rounds_in(season), result.probes) }

  finds = @season_rows(place, season).finds
  SeasonList { entries: finds.rows.map(row => @index.season_entry(row)), probes: finds.probes }
}

// The rows of a season's list, and whether the place shows its sensitive species then.
data SeasonRows { finds: Finds, shows_sensitive: Bool }

inline fn Almanac.season_rows(self, place: Place, season: Season) -> SeasonRows
    fails UnknownRegion {
  cycle = Cycle.of(season)
  view = @index.places.find_season(@folds, place, cycle, proof_only(season))
  finds = view.history.earliest(cycle)
  proof @index.lists_season(finds.rows, view.history.rows(), place, season, cycle)
  SeasonRows { finds, shows_sensitive: view.shows_sensitive }
}

// How many species are on a season's list.
pub fn Almanac.count(self, place: Place, season: Season) -> Size fails UnknownRegion {
  claim fails != @given().knows(place)
  claim if @checklist(place, season) returns list { succeeds and result == list.entries.size }

  @checklist(place, season).entries.size
}

// One species' entry on a season's list, or none if it isn't on that list.
pub fn Almanac.earliest(self, place: Place, season: Season, species: SpeciesId) -> SeasonEntry?
    fails UnknownRegion {
  claim fails != @given().knows(place)
  claim if @checklist(place, season) returns list {
    succeeds and result == list.entries.first_where(entry => entry.species == species)
  }

  @checklist(place, season).entries.first_where(entry => entry.species == species)
}

// A species' earliest sighting in one year's season. Of several on that date, it's the one with the
// lowest id. `season_year` is the year in which that season starts, which may be the one before the
// date's, and so may be -1.
pub data Arrival { season_year: Int, first_date: Date, sighting: SightingId }

// A species' arrival in each of a season's years in which it was seen at a place, oldest first. It
// takes about a checklist for each year that the place's ordinary records span. A sensitive species
// has no arrivals, even if it's on the season's list, since a year or an id could lead to its site.
pub fn Almanac.arrivals(self, place: Place, season: Season, species: SpeciesId) -> List<Arrival>
    fails UnknownRegion {
  claim fails != @given().knows(place)

  // Rule 6 in NOTES.md: the right years, once each, with their earliest sightings.
  claim if succeeds { @given().is_table(result, place, season, species) }

  // Rule 3: nothing gives a sensitive species' year or sighting.
  claim if succeeds and @given().sensitive.has(species) { result.is_empty() }

  cycle = Cycle.of(season)
  view = @index.places.find_season(@folds, place, cycle, proof_only(season))
  number = @index.species.number_of(u32(species)) else return []
  if @index.is_sensitive[number] { return [] }
  found = view.history.arrivals(cycle, number)
  proof @index.lists_arrivals(found, view.history.rows(), place, season, cycle, number)
  found.map(row => arrival_of(row, cycle))
}

fn arrival_of(row: Row, cycle: Cycle) -> Arrival {
  claim result == arrival_for(row, cycle)

  Arrival {
    season_year: cycle.year_of(row.day),
    first_date: date_of(row.day),
    sighting: SightingId(row.origin),
  }
}

// What a list of new birds is compared with.
pub type When = period(Period) | season(Season)

// The entries of a season's list whose species aren't on another list. If that one withholds
// sensitive species, none of them is new. It takes the probes of both.
pub fn Almanac.new_in_season(self, place: Place, season: Season, without: When) -> SeasonList
    fails UnknownRegion {
  claim fails != @given().knows(place)
  claim if succeeds { @given().is_discreet_in(result.entries, place, season) }
  claim if succeeds {
    every entry in result.entries { @given().was_absent(entry.species, place, without) }
  }

  claim if succeeds {
    @given().are_season_news(result.entries, place, season, without)
  }

  claim if @checklist(place, season) returns now and @baseline(place, without) returns then {
    succeeds
      and result.probes == now.probes + then.probes
      and result.entries == @given().season_news_of(now.entries, place, season, without)
  }

  finds = @season_rows(place, season).finds
  baseline = @baseline(place, without)
  rows = baseline.new_rows(finds.rows)
  proof @index.lists_season_news(finds.rows, baseline, place, season, without)
  SeasonList {
    entries: rows.map(row => @index.season_entry(row)),
    probes: finds.probes + baseline.probes,
  }
}

// The same, for a period's checklist.
pub fn Almanac.new_in_period(self, place: Place, period: Period, without: When) -> Checklist
    fails UnknownRegion {
  claim fails != @given().knows(place)
  claim if succeeds { @given().is_discreet(result.entries, place, period) }
  claim if succeeds {
    every entry in result.entries { @given().was_absent(entry.species, place, without) }
  }

  claim if succeeds { @given().are_news(result.entries, place, period, without) }
  claim if @index.checklist(place, period) returns now and @baseline(place, without) returns then {
    succeeds
      and result.probes == now.probes + then.probes
      and result.entries == @given().news_of(now.entries, place, period, without)
  }

  view = @index.places.find(place, period)
  stretch = stretch_of(view, period)
  baseline = @baseline(place, without)
  proof {
    @index.lists_period(view.span(), stretch.from, stretch.to, place, period)
    @index.lists_news(view.timeline.first_rows(stretch), baseline, place, period, without)
  }

  @index.news(view, stretch, baseline)
}

fn Almanac.baseline(self, place: Place, when: When) -> Baseline fails UnknownRegion {
  claim fails != @given().knows(place)
  claim if succeeds { @index.is_baseline(result, place, when) }
  claim if when is :period(period) and @index.checklist(place, period) returns list {
    succeeds and result.probes == list.probes and every species: SpeciesId {
      has_entry(list.entries, species) == is_listed(@given(), species, place, when)
    }
  }

  claim if when is :season(season) and @checklist(place, season) returns list {
    succeeds and result.probes == list.probes and every species: SpeciesId {
      has_season_entry(list.entries, species) == is_listed(@given(), species, place, when)
    }
  }

  match when {
    :period(period) => {
      PeriodRows { listing, shows_sensitive } = @index.period_rows(place, period)
      baseline = @index.baseline(species_of(listing.rows()), listing.probes, shows_sensitive)
      proof @index.period_is_baseline(baseline, listing.listed(), place, period)
      baseline
    }
    :season(season) => {
      SeasonRows { finds, shows_sensitive } = @season_rows(place, season)
      baseline = @index.baseline(species_of(finds.rows), finds.probes, shows_sensitive)
      proof @index.season_is_baseline(baseline, finds.rows, place, season)
      baseline
    }
  }
}

fn species_of(rows: [Row]) -> SpeciesSet {
  claim are_species_of(result, rows)

  SpeciesSet.of(rows.map(row => row.species))
}

// Rule 2: without ordinary birds at two sites, a season's list is as if no sensitive species had
// been seen.
pub proof fn withholding_leaves_no_trace_in_season(
  almanac: Almanac,
  without: Almanac,
  place: Place,
  season: Season,
) {
  require almanac.given().is_stripped_to(without.given())
  require not almanac.given().shows_sensitive_in(place, season)
  claim if almanac.checklist(place, season) returns list
      and without.checklist(place, season) returns other {
    list.entries == other.entries
  }

  season_lists_agree(almanac, without, place, season)
}

// Rule 5: if the other side withholds, a season's new birds are as if no sensitive species had
// been seen.
pub proof fn withholding_leaves_no_trace_in_season_news(
  almanac: Almanac,
  without: Almanac,
  place: Place,
  season: Season,
  then: When,
) {
  require almanac.given().is_stripped_to(without.given())
  require not almanac.given().shows_sensitive_during(place, then)
  claim if almanac.new_in_season(place, season, then) returns news
      and without.new_in_season(place, season, then) returns other {
    news.entries == other.entries
  }

  if almanac.new_in_season(place, season, then) returns news
      and without.new_in_season(place, season, then) returns other {
    season_news_agree(
      almanac.given(),
      without.given(),
      news.entries,
      other.entries,
      place,
      season,
      then,
    )
  }
}

// Rule 5: so are a period's.
pub proof fn withholding_leaves_no_trace_in_period_news(
  almanac: Almanac,
  without: Almanac,
  place: Place,
  period: Period,
  then: When,
) {
  require almanac.given().is_stripped_to(without.given())
  require not almanac.given().shows_sensitive_during(place, then)
  claim if almanac.new_in_period(place, period, then) returns news
      and without.new_in_period(place, period, then) returns other {
    news.entries == other.entries
  }

  if almanac.new_in_period(place, period, then) returns news
      and without.new_in_period(place, period, then) returns other {
    news_agree(almanac.given(), without.given(), news.entries, other.entries, place, period, then)
  }
}

// Rule 4: a season's list doesn't depend on which of its years had each sensitive sighting.
pub proof fn redating_leaves_no_trace(
  almanac: Almanac,
  moved: Almanac,
  place: Place,
  season: Season,
) {
  require almanac.given().is_redated_to(moved.given(), season)
  claim if almanac.checklist(place, season) returns list
      and moved.checklist(place, season) returns other {
    list.entries == other.entries
  }

  redating_keeps_season(almanac.given(), moved.given(), place, season)
  season_lists_agree(almanac, moved, place, season)
}

// Rule 4: nor does it depend on which of its place's sites did.
pub proof fn moving_leaves_no_trace_in_season(
  almanac: Almanac,
  moved: Almanac,
  place: Place,
  season: Season,
) {
  require almanac.given().is_moved_to(moved.given(), place)
  claim if almanac.checklist(place, season) returns list
      and moved.checklist(place, season) returns other {
    list.entries == other.entries
  }

  moving_keeps_season(almanac.given(), moved.given(), place, season)
  season_lists_agree(almanac, moved, place, season)
}

// Rule 6: a table agrees with the season's list.
pub proof fn table_agrees_with_list(
  almanac: Almanac,
  place: Place,
  season: Season,
  species: SpeciesId,
) {
  claim if almanac.arrivals(place, season, species) returns lines
      and almanac.checklist(place, season) returns list {
    almanac.given().agrees(lines, list.entries, season, species)
  }

  if almanac.arrivals(place, season, species) returns lines
      and almanac.checklist(place, season) returns list {
    lines_agree(almanac.given(), lines, list.entries, place, season, species)
  }
}

// Rule 4: no table changes if sensitive sightings are added, taken away, moved or redated.
pub proof fn sensitive_birds_leave_no_trace_on_table(
  almanac: Almanac,
  other: Almanac,
  place: Place,
  season: Season,
  species: SpeciesId,
) {
  require almanac.given().has_ordinary_of(other.given())
  claim if almanac.arrivals(place, season, species) returns lines
      and other.arrivals(place, season, species) returns same {
    lines == same
  }

  if almanac.arrivals(place, season, species) returns lines
      and other.arrivals(place, season, species) returns same {
    // Each table has the other's lines, and both are in order of year.
    tables_carry_over(almanac.given(), other.given(), lines, same, place, season, species)
    tables_carry_over(other.given(), almanac.given(), same, lines, place, season, species)
    same_members_sorted(lines, same, (a, b) => a.season_year < b.season_year)
  }
}

// The size of the index and of what seasons add to it, together.
pub fn Almanac.footprint(self) -> Footprint {
  (dated, folded) = (@index.footprint(), footprint_of(@folds.timelines, @folds.rota_bits()))
  Footprint {
    rows: dated.rows + folded.rows,
    shape_bits: dated.shape_bits + folded.shape_bits,
    table_bits: dated.table_bits + folded.table_bits,
  }
}

fn Index.season_entry(self, row: Row) -> SeasonEntry {
  claim result == @season_entry_for(row)

  (date, is_sensitive) = (date_of(row.day), @is_sensitive[row.species])
  SeasonEntry {
    species: SpeciesId(@species.ids[row.species]),
    first_day: MonthDay { month: date.month, day: date.day },
    year: if is_sensitive { none } else { date.year },
    sighting: if is_sensitive { none } else { SightingId(row.origin) },
  }
}
