// Asks for tables of arrivals over two thousand years, and checks that one takes about as long as a
// checklist for each year of its place's records, however many sightings those years had.
import checklists {
  Almanac, Arrival, Period, Season, Sighting, SightingId, SiteId, SpeciesId, Years,
}
import time { Date }
import ../tests/birds {
  date, line, marsh, mays, region, region_of, robin, season_of, seen, swift, wood, wren,
}
import ../tests/timing { best_times }

// A table takes about as long as the checklists. The rest is for a busy machine, and still catches
// going through each year of the calendar, or reading each of a year's rows.
const most_slowdown = 5

fn main() {
  check_tables(forum(1000, every_days: 1))

  whole = season_of((1, 1), (12, 31))
  for first_year in [2900, 2996] {
    sparse = forum(first_year, every_days: 150, others: 50)
    dense = forum(first_year, every_days: 1, others: 50)
    for season in [whole, Season { ..whole, years: Years(0, 9999) }] {
      compare(sparse, dense, season, first_year)
    }
  }
}

// Up to the end of 2999, the marsh has a robin, and the wood has a wren and some other species. The
// marsh has one swift too.
fn forum(first_year: Int, every_days: Int, others: Int = 0) -> Almanac {
  var sightings = List<Sighting>()
  (first, last) = (date(first_year, 1, 1), date(2999, 12, 31))
  for number in first.day_number()..=last.day_number() by every_days {
    day = Date.from_day_number(number)
    sightings.extend([numbered(robin, marsh, day), numbered(wren, wood, day)])
    for other in 0..others { sightings.push(numbered(SpeciesId(20 + other), wood, day)) }
  }

  sightings.push(numbered(swift, marsh, date(2999, 5, 31)))
  Almanac.new(sightings, [], region_of([marsh, wood]))
}

// A sighting's id follows from its bird and its day, so that a table's lines can be predicted.
fn numbered(species: SpeciesId, site: SiteId, day: Date) -> Sighting {
  seen(id_of(species, day), species, site, day)
}

fn id_of(species: SpeciesId, day: Date) -> Int {
  100 * (day.day_number() - date(0, 1, 1).day_number()) + Int(species)
}

fn arrival(species: SpeciesId, season_year: Int, first_date: Date) -> Arrival {
  line(season_year, first_date, SightingId(id_of(species, first_date)))
}

fn check_tables(daily: Almanac) {
  springs = List.filled_by(2000, i => arrival(robin, 1000 + i, date(1000 + i, 5, 1)))
  if daily.arrivals(region, mays(), robin) != springs { panic("wrong Mays for the robin") }
  if daily.arrivals(region, mays(), swift) != [arrival(swift, 2999, date(2999, 5, 31))] {
    panic("wrong Mays for the swift")
  }

  winter = season_of((11, 1), (2, 28))
  winters = [arrival(robin, 999, date(1000, 1, 1))]
    + List.filled_by(2000, i => arrival(robin, 1000 + i, date(1000 + i, 11, 1)))
  if daily.arrivals(region, winter, robin) != winters { panic("wrong winters for the robin") }
}

// The swift is missing from all but the last year, so no search can stop early at it.
fn compare(sparse: Almanac, dense: Almanac, season: Season, first_year: Int) {
  years = List.filled_by(3000 - first_year, i => {
    Period.new(date(first_year + i, 1, 1), date(first_year + i, 12, 31))
  })

  (lists, table) = best_times(101, () => ask_lists(sparse, years), () => ask_table(dense, season))
  Log.line("{years.size} years: {lists} for sparse checklists, and {table} for a dense table")
  if table > lists * most_slowdown { panic("a table costs more than a checklist for each year") }
}

fn ask_lists(almanac: Almanac, years: [Period]) {
  for _ in 0..10 {
    for year in years {
      if almanac.index.checklist(region, year).entries.size < 2 { panic("wrong checklist") }
    }
  }
}

fn ask_table(almanac: Almanac, season: Season) {
  for _ in 0..10 {
    if almanac.arrivals(region, season, swift).size != 1 { panic("wrong table") }
  }
}
