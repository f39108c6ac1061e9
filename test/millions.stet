// Indexes forums that are large enough to be built in many parts, and checks their answers against
// a scan of all the sightings.
import checklists {
  Almanac, Arrival, Entry, Index, Period, Place, Season, SeasonEntry, Sighting, SightingId, SiteId,
  SpeciesId, Years,
}
import random { Rng }
import ../bench/forum

fn main() {
  var rng = random.new(3)
  check(forum.sightings(3_000_000), edit rng)

  // These ids are too large to be listed, or to share a word with the rest of their row.
  check(
    altered(400_000, seen => Sighting {
      ..seen,
      id: SightingId(rng.below(Int.max_value())),
      species: if seen.species < 50 {
        seen.species
      } else {
        SpeciesId(0xffff_ffff - Int(seen.species))
      },
    }),
    edit rng,
  )

  // There are more species here than a u16 can number.
  check(
    altered(200_000, seen => Sighting {
      ..seen,
      species: if rng.chance(0.5) { seen.species } else { SpeciesId(rng.below(1 << 32)) },
    }),
    edit rng,
  )

  // Nearly all of these are on one day.
  check(
    altered(400_000, seen => Sighting {
      ..seen,
      date: if rng.chance(0.01) { seen.date } else { forum.day(5000) },
    }),
    edit rng,
  )
}

fn altered(count: Size, change: fn(Sighting) -> Sighting) -> List<Sighting> {
  forum.sightings(count).map(change)
}

fn check(sightings: [Sighting], edit rng: Rng) {
  index = forum.index_of(sightings)
  size = index.footprint()
  if size.shape_bits >= 4 * size.rows { panic("the shape takes four bits or more for each row") }

  for days in [1, 30, 365, 3000, forum.day_count] {
    other = forum.some_place(edit rng, :site)
    for place in [:site(0), other, forum.some_place(edit rng, :region), :everywhere] {
      check_answers(sightings, index, place, forum.some_period(edit rng, days))
    }
  }

  check_seasons(sightings, size.shape_bits + size.table_bits)
}

fn check_answers(sightings: [Sighting], index: Index, place: Place, period: Period) {
  question = "{place} from {period.first} to {period.last}"
  expected = scan(sightings, place, period)
  list = index.checklist(place, period)
  if list.entries != expected { panic("wrong list for {question}") }
  if list.probes > 2 * expected.size { panic("too many probes for {question}") }
  if index.count(place, period) != expected.size { panic("wrong count for {question}") }

  for number in 0..forum.species_count by 7 {
    species = SpeciesId(number)
    date = expected.first_where(entry => entry.species == species)?.first_date
    if index.first_date(place, period, species) != date { panic("wrong date for {question}") }
  }

  earlier = forum.year_before(period)
  known = Set.of(scan(sightings, place, earlier).map(entry => entry.species))
  both_show = [period, earlier].all(side => shows_sensitive(sightings, place, side))
  news = expected.filter(entry => {
    not known.has(entry.species) and (both_show or not forum.sensitive.has(entry.species))
  })

  if index.new_since(place, period, earlier).entries != news { panic("wrong news for {question}") }
}

fn shows_sensitive(sightings: [Sighting], place: Place, period: Period) -> Bool {
  var ordinary_sites = Set<SiteId>()
  for sighting in sightings {
    if is_at(sighting, place) and period.first <= sighting.date <= period.last {
      if not forum.sensitive.has(sighting.species) { ordinary_sites.add(sighting.site) }
      if ordinary_sites.size >= 2 { return true }
    }
  }

  false
}

fn scan(sightings: [Sighting], place: Place, period: Period) -> List<Entry> {
  var earliest = Map<SpeciesId, Sighting>()
  for sighting in sightings {
    if is_at(sighting, place) and period.first <= sighting.date <= period.last {
      edit best = earliest.get_or_insert(sighting.species, sighting)
      if (sighting.date, sighting.id) < (best.date, best.id) { best = sighting }
    }
  }

  if not shows_sensitive(sightings, place, period) {
    earliest.retain((species, _) => not forum.sensitive.has(species))
  }

  earliest.values().sorted_by(first => (first.date, first.species)).map(first => Entry {
    species: first.species,
    first_date: first.date,
    sighting: if forum.sensitive.has(first.species) { none } else { first.id },
  })
}

fn is_at(sighting: Sighting, place: Place) -> Bool {
  match place {
    :site(site) => sighting.site == site
    :region(region) => forum.region_of(sighting.site) == region
    :everywhere => true
  }
}

fn check_seasons(sightings: [Sighting], index_bits: Int) {
  var rng = random.new(4)
  almanac = forum.almanac_of(sightings)
  size = almanac.footprint()
  if size.shape_bits >= 4 * size.rows { panic("an almanac's shape takes four bits or more a row") }
  if size.shape_bits + size.table_bits > 3 * index_bits { panic("seasons take too much room") }

  choices: List<Years?> = [none, Years(2005, 2012)]
  for years in choices {
    for days in [1, 30, 300] {
      other = forum.some_place(edit rng, :site)
      for place in [:site(0), other, forum.some_place(edit rng, :region), :everywhere] {
        check_season(sightings, almanac, place, forum.some_season(edit rng, days, years))
      }
    }
  }
}

fn check_season(sightings: [Sighting], almanac: Almanac, place: Place, season: Season) {
  first = (season.first.month, season.first.day)
  last = (season.last.month, season.last.day)
  question = "{place} from {first} to {last}"
  expected = scan_season(sightings, place, season)
  list = almanac.checklist(place, season)
  if list.entries != expected { panic("wrong list for {question}") }

  parts = if season.years is some(years) {
    years.last - years.first + 1
  } else {
    1 + Int(last < first)
  }

  if list.probes > 2 * parts * expected.size { panic("too many probes for {question}") }

  // These are a common bird, a rarer one and a sensitive one.
  for species in [SpeciesId(0), SpeciesId(49), forum.sensitive[0]] {
    if almanac.arrivals(place, season, species)
        != scan_arrivals(sightings, place, season, species) {
      panic("wrong table of species {species} for {question}")
    }
  }
}

fn scan_arrivals(
  sightings: [Sighting],
  place: Place,
  season: Season,
  species: SpeciesId,
) -> List<Arrival> {
  if forum.sensitive.has(species) { return [] }
  var earliest = Map<Int, Sighting>()
  for sighting in sightings {
    if sighting.species == species
        and is_at(sighting, place)
        and year_in(season, sighting) is some(year) {
      edit best = earliest.get_or_insert(year, sighting)
      if (sighting.date, sighting.id) < (best.date, best.id) { best = sighting }
    }
  }

  earliest
    .map((year, first) => Arrival { season_year: year, first_date: first.date, sighting: first.id })
    .sorted_by(line => line.season_year)
}

fn scan_season(sightings: [Sighting], place: Place, season: Season) -> List<SeasonEntry> {
  var earliest = Map<SpeciesId, Sighting>(), ordinary_sites = Set<SiteId>()
  for sighting in sightings {
    order = order_in(season, sighting.date.month, sighting.date.day)
    if is_at(sighting, place) and year_in(season, sighting) is not none {
      if not forum.sensitive.has(sighting.species) { ordinary_sites.add(sighting.site) }
      edit best = earliest.get_or_insert(sighting.species, sighting)
      best_order = order_in(season, best.date.month, best.date.day)
      if (order, sighting.date, sighting.id) < (best_order, best.date, best.id) { best = sighting }
    }
  }

  if ordinary_sites.size < 2 {
    earliest.retain((species, _) => not forum.sensitive.has(species))
  }

  var firsts = earliest.values()
  firsts.sort_by(first => (order_in(season, first.date.month, first.date.day), first.species))
  firsts.map(first => SeasonEntry {
    species: first.species,
    first_day: forum.month_day(first.date),
    year: if forum.sensitive.has(first.species) { none } else { first.date.year },
    sighting: if forum.sensitive.has(first.species) { none } else { first.id },
  })
}

// Which of a season's years a sighting is in, if any.
fn year_in(season: Season, sighting: Sighting) -> Int? {
  order = order_in(season, sighting.date.month, sighting.date.day)
  year = sighting.date.year - order.0
  is_chosen = if season.years is some(years) { years.first <= year <= years.last } else { true }
  if is_chosen and order <= order_in(season, season.last.month, season.last.day) {
    year
  } else {
    none
  }
}

// How many New Years come between a season's start and a day, and then that day.
fn order_in(season: Season, month: Int, day: Int) -> (Int, Int, Int) {
  (Int((month, day) < (season.first.month, season.first.day)), month, day)
}
