// Compares an almanac with a plain version that reads every sighting for every question, and with
// the almanacs of forums that it mustn't be possible to tell from it.
import checklists {
  Almanac, Arrival, MonthDay, Period, Place, RegionId, Season, SeasonEntry, Sighting, SightingId,
  SiteId, SpeciesId, When, Years,
}
import random { Rng }
import time { Date }

const sensitive: List<SpeciesId> = [1, 3]

fn sites_of(place: Place) -> List<SiteId> {
  match place {
    :site(only) => [only]
    :region(0) => [0, 1]
    :region(_) => [1, 2, 4]
    :everywhere => [0, 1, 2, 3, 4]
  }
}

// Drawn forums number their species and sites from 0, and have two regions that overlap.
fn drawn_almanac(sightings: [Sighting]) -> Almanac {
  regions = Map.of([0, 1], i => (RegionId(i), sites_of(:region(RegionId(i)))))
  Almanac.new(sightings, sensitive, regions)
}

fn places() -> List<Place> { [:site(0), :site(4), :region(0), :region(1), :everywhere] }

fn is_over_new_year(season: Season) -> Bool {
  (season.last.month, season.last.day) < (season.first.month, season.first.day)
}

// Whether a date's month and day come before those that a season starts on.
fn is_after_new_year(season: Season, date: Date) -> Bool {
  (date.month, date.day) < (season.first.month, season.first.day)
}

fn is_in(season: Season, date: Date) -> Bool {
  has_started = not is_after_new_year(season, date)
  has_ended = (date.month, date.day) > (season.last.month, season.last.day)
  is_on_its_days = if is_over_new_year(season) {
    has_started or not has_ended
  } else {
    has_started and not has_ended
  }

  years = season.years else return is_on_its_days
  is_on_its_days and years.first <= date.year - Int(not has_started) <= years.last
}

fn seen_in(sightings: [Sighting], place: Place, season: Season) -> List<Sighting> {
  sites = sites_of(place)
  sightings.filter(seen => sites.has(seen.site) and is_in(season, seen.date))
}

fn seen_during(sightings: [Sighting], place: Place, when: When) -> List<Sighting> {
  sites = sites_of(place)
  match when {
    :season(season) => seen_in(sightings, place, season)
    :period(period) =>
      sightings.filter(seen => sites.has(seen.site) and period.first <= seen.date <= period.last)
  }
}

fn ordinary(sightings: [Sighting]) -> List<Sighting> {
  sightings.filter(seen => not sensitive.has(seen.species))
}

fn has_two_sites(sightings: [Sighting]) -> Bool {
  Set.of(ordinary(sightings).map(seen => seen.site)).size >= 2
}

// The species that can't be new, whatever the two lists have.
fn never_new(sightings: [Sighting], place: Place, now: When, then: When) -> List<SpeciesId> {
  both_show = [now, then].all(side => has_two_sites(seen_during(sightings, place, side)))
  if both_show { [] } else { sensitive }
}

fn plain_entries(sightings: [Sighting], place: Place, season: Season) -> List<SeasonEntry> {
  var then = seen_in(sightings, place, season)
  if not has_two_sites(then) { then = ordinary(then) }
  then.sort_by(seen => (seen.species, seen.date.year, seen.id))
  then.sort_by(seen => (is_after_new_year(season, seen.date), seen.date.month, seen.date.day))

  var entries = List<SeasonEntry>()
  for seen in then {
    if entries.any(entry => entry.species == seen.species) { continue }
    is_sensitive = sensitive.has(seen.species)
    entries.push(SeasonEntry {
      species: seen.species,
      first_day: MonthDay(seen.date.month, seen.date.day),
      year: if is_sensitive { none } else { seen.date.year },
      sighting: if is_sensitive { none } else { seen.id },
    })
  }

  entries
}

fn plain_arrivals(
  sightings: [Sighting],
  place: Place,
  season: Season,
  species: SpeciesId,
) -> List<Arrival> {
  then = ordinary(seen_in(sightings, place, season)).filter(seen => seen.species == species)
  var lines = then.sorted_by(seen => (seen.date, seen.id)).map(seen => Arrival {
    season_year: seen.date.year - Int(is_after_new_year(season, seen.date)),
    first_date: seen.date,
    sighting: seen.id,
  })

  lines.dedup_by(line => line.season_year)
  lines
}

fn most_probes_each(season: Season) -> Int {
  years = season.years else return if is_over_new_year(season) { 4 } else { 2 }
  2 * (years.last - years.first + 1)
}

// Draws dates from a few years, and mostly from the days where the calendar has edges.
type Draw { rng: Rng, first_year: Int, years: Int, edge_chance: F64 }

const edges: [(Int, Int); 7] = [(1, 1), (1, 31), (2, 28), (2, 29), (3, 1), (12, 30), (12, 31)]

fn Draw.new(seed: u64) -> Draw {
  var rng = random.new(seed)
  years = 1 + rng.below(6)
  first_year = [0, 1898, 2023, 10_000 - years][rng.below(4)]
  edge_chance = [0.0, 0.8, 1.0][rng.below(3)]
  Draw { rng, first_year, years, edge_chance }
}

fn Draw.year(edit self) -> Int { @first_year + @rng.below(@years) }

fn Draw.date_in(edit self, year: Int) -> Date {
  loop {
    (month, day) = if @rng.chance(@edge_chance) {
      edges[@rng.below(edges.size)]
    } else {
      (1 + @rng.below(12), 1 + @rng.below(31))
    }

    if Date.of(year, month, day) is some(date) { return date }
  }
}

fn Draw.sightings(edit self) -> List<Sighting> {
  (species, ids) = (2 << @rng.below(4), 1 << @rng.below(63))
  List.filled_by(@rng.below(2 << @rng.below(8)), _ => Sighting {
    id: SightingId(@rng.below(ids)),
    site: SiteId(@rng.below(@rng.below(4) + 1)),
    species: SpeciesId(@rng.below(species)),
    date: @date_in(@year()),
  })
}

fn Draw.season(edit self) -> Season {
  (first, last) = (@date_in(2024), @date_in(2024))
  (a, b) = (max(@year() - @rng.below(2), 0), @year())
  Season {
    first: MonthDay(first.month, first.day),
    last: MonthDay(last.month, last.day),
    years: if @rng.chance(0.5) { Years(min(a, b), max(a, b)) } else { none },
  }
}

fn Draw.period(edit self) -> Period {
  (a, b) = (@date_in(@year()), @date_in(@year()))
  if a < b { Period.new(a, b) } else { Period.new(b, a) }
}

test "a season's answers are the plain version's" (seed: u64) {
  var draw = Draw.new(seed)
  sightings = draw.sightings()
  almanac = drawn_almanac(sightings)
  for place in places() {
    for _ in 0..4 {
      season = draw.season()
      expected = plain_entries(sightings, place, season)
      list = almanac.checklist(place, season)
      expect list.entries == expected
      expect expected.size <= list.probes <= most_probes_each(season) * expected.size
      expect almanac.count(place, season) == expected.size

      species = SpeciesId(draw.rng.below(5))
      expect almanac.earliest(place, season, species)
        == expected.first_where(entry => entry.species == species)
    }
  }
}

test "new birds aren't on the other list, and are ordinary unless both sides show" (seed: u64) {
  var draw = Draw.new(seed)
  sightings = draw.sightings()
  almanac = drawn_almanac(sightings)
  for place in places() {
    (season, other, period) = (draw.season(), draw.season(), draw.period())
    (list, others) = (almanac.checklist(place, season), almanac.checklist(place, other))
    dated = almanac.index.checklist(place, period)
    barred = never_new(sightings, place, :season(season), :period(period))

    news = almanac.new_in_season(place, season, :season(other))
    not_new = others.entries.map(entry => entry.species)
      + never_new(sightings, place, :season(season), :season(other))
    expect news.entries == list.entries.filter(entry => not not_new.has(entry.species))
    expect news.probes == list.probes + others.probes

    to_come = almanac.new_in_season(place, season, :period(period))
    expect to_come.entries == list.entries.filter(a => {
      dated.entries.all(b => a.species != b.species) and not barred.has(a.species)
    })

    strays = almanac.new_in_period(place, period, :season(season))
    expect strays.entries == dated.entries.filter(a => {
      list.entries.all(b => a.species != b.species) and not barred.has(a.species)
    })

    expect to_come.probes == list.probes + dated.probes and strays.probes == to_come.probes

    earlier = draw.period()
    expect almanac.new_in_period(place, period, :period(earlier))
      == almanac.index.new_since(place, period, earlier)
  }
}

test "no bird that's called new was seen at the place on the other side's days" (seed: u64) {
  var draw = Draw.new(seed)
  sightings = draw.sightings()
  almanac = drawn_almanac(sightings)
  for place in places() {
    (season, period) = (draw.season(), draw.period())
    for other in [When.season(draw.season()), When.period(draw.period())] {
      there = Set.of(seen_during(sightings, place, other).map(seen => seen.species))
      expect almanac.new_in_season(place, season, other).entries.all(a => not there.has(a.species))
      expect almanac.new_in_period(place, period, other).entries.all(a => not there.has(a.species))
    }
  }
}

test "if the other side withholds, the new birds are as if nothing were sensitive" (seed: u64) {
  var draw = Draw.new(seed)
  sightings = draw.sightings()
  (almanac, without) = (drawn_almanac(sightings), drawn_almanac(ordinary(sightings)))
  for place in places() {
    (season, period) = (draw.season(), draw.period())
    for other in [When.season(draw.season()), When.period(draw.period())] {
      if has_two_sites(seen_during(sightings, place, other)) { continue }
      expect almanac.new_in_season(place, season, other).entries
        == without.new_in_season(place, season, other).entries
      expect almanac.new_in_period(place, period, other).entries
        == without.new_in_period(place, period, other).entries
    }
  }
}

test "without two sites, a season's list and probes are as if nothing were sensitive" (seed: u64) {
  var draw = Draw.new(seed)
  sightings = draw.sightings()
  (almanac, without) = (drawn_almanac(sightings), drawn_almanac(ordinary(sightings)))
  for place in places() {
    for _ in 0..8 {
      season = draw.season()
      if not has_two_sites(seen_in(sightings, place, season)) {
        expect almanac.checklist(place, season) == without.checklist(place, season)
      }
    }
  }
}

test "a season's list and probes don't depend on a sensitive sighting's site" (seed: u64) {
  var draw = Draw.new(seed)
  sightings = draw.sightings()
  place = places()[2 + draw.rng.below(3)]
  sites = sites_of(place)
  moved = sightings.map(seen => {
    is_moved = sensitive.has(seen.species) and sites.has(seen.site)
    Sighting { ..seen, site: if is_moved { sites[draw.rng.below(sites.size)] } else { seen.site } }
  })

  (almanac, other) = (drawn_almanac(sightings), drawn_almanac(moved))
  for _ in 0..20 {
    season = draw.season()
    expect almanac.checklist(place, season) == other.checklist(place, season)
  }
}

test "a season's entries don't depend on which of its years had a sensitive sighting" (seed: u64) {
  var draw = Draw.new(seed)
  (sightings, season) = (draw.sightings(), draw.season())
  moved = sightings.map(seen => {
    date = Date.of(draw.year(), seen.date.month, seen.date.day) else seen.date
    is_moved = sensitive.has(seen.species) and is_in(season, seen.date) and is_in(season, date)
    Sighting { ..seen, date: if is_moved { date } else { seen.date } }
  })

  (almanac, other) = (drawn_almanac(sightings), drawn_almanac(moved))
  for place in places() {
    expect almanac.checklist(place, season).entries == other.checklist(place, season).entries
  }
}

test "a bird's table is the plain version's, and agrees with the season's list" (seed: u64) {
  var draw = Draw.new(seed)
  sightings = draw.sightings()
  almanac = drawn_almanac(sightings)
  for place in places() {
    season = draw.season()
    for number in 0..5 {
      species = SpeciesId(number)
      lines = almanac.arrivals(place, season, species)
      expect lines == plain_arrivals(sightings, place, season, species)
      if sensitive.has(species) { continue }

      earliest = lines.min_by(line => {
        date = line.first_date
        (is_after_new_year(season, date), date.month, date.day, line.season_year)
      })

      expect almanac.earliest(place, season, species) == earliest.map(line => SeasonEntry {
        species,
        first_day: MonthDay(line.first_date.month, line.first_date.day),
        year: line.first_date.year,
        sighting: line.sighting,
      })
    }
  }
}

test "every table is as if no sensitive species had been seen" (seed: u64) {
  var draw = Draw.new(seed)
  sightings = draw.sightings()
  (almanac, without) = (drawn_almanac(sightings), drawn_almanac(ordinary(sightings)))
  for place in places() {
    season = draw.season()
    for number in 0..5 {
      species = SpeciesId(number)
      expect almanac.arrivals(place, season, species) == without.arrivals(place, season, species)
    }
  }
}
