// Asks for tables of arrivals over two thousand years, and checks that one takes about as long as a
// checklist for each year of its place's records, however many sightings those years had.
import checklists {
  Almanac, Arrival, MonthDay, Period, Place, RegionId, Season, Sighting, SightingId, SiteId,
  SpeciesId, Years,
}
import time { Date }

// A table takes about as long as the checklists. The rest is for a busy machine, and still catches
// going through each year of the calendar, or reading each of a year's rows.
const most_slowdown = 5

const region = Place.region(1)
const robin = SpeciesId(10)
const wren = SpeciesId(12)
const swift = SpeciesId(14)

fn main() {
  check_tables(forum(1000, every_days: 1))

  whole = Season { first: MonthDay(1, 1), last: MonthDay(12, 31) }
  for first_year in [2900, 2996] {
    sparse = forum(first_year, every_days: 150, others: 50)
    dense = forum(first_year, every_days: 1, others: 50)
    for season in [whole, Season { ..whole, years: Years(0, 9999) }] {
      compare(sparse, dense, season, first_year)
    }
  }
}

fn date(year: Int, month: Int, day: Int) -> Date { Date.of(year, month, day) else panic("no date") }

// Up to the end of 2999, the marsh has a robin, and the wood has a wren and some other species. The
// marsh has one swift too.
fn forum(first_year: Int, every_days: Int, others: Int = 0) -> Almanac {
  var sightings = List<Sighting>()
  (first, last) = (date(first_year, 1, 1), date(2999, 12, 31))
  for number in first.day_number()..=last.day_number() by every_days {
    day = Date.from_day_number(number)
    sightings.extend([seen(1, robin, day), seen(2, wren, day)])
    for other in 0..others { sightings.push(seen(2, SpeciesId(20 + other), day)) }
  }

  sightings.push(seen(1, swift, date(2999, 5, 31)))
  Almanac.new(sightings, [], Map.of_pairs([(RegionId(1), [SiteId(1), SiteId(2)])]))
}

fn seen(site: SiteId, species: SpeciesId, day: Date) -> Sighting {
  Sighting { id: id_of(species, day), site, species, date: day }
}

fn id_of(species: SpeciesId, day: Date) -> SightingId {
  SightingId(100 * (day.day_number() - date(0, 1, 1).day_number()) + Int(species))
}

fn line(species: SpeciesId, season_year: Int, first_date: Date) -> Arrival {
  Arrival { season_year, first_date, sighting: id_of(species, first_date) }
}

fn check_tables(daily: Almanac) {
  may = Season { first: MonthDay(5, 1), last: MonthDay(5, 31) }
  mays = List.filled_by(2000, i => line(robin, 1000 + i, date(1000 + i, 5, 1)))
  if daily.arrivals(region, may, robin) != mays { panic("wrong Mays for the robin") }
  if daily.arrivals(region, may, swift) != [line(swift, 2999, date(2999, 5, 31))] {
    panic("wrong Mays for the swift")
  }

  winter = Season { first: MonthDay(11, 1), last: MonthDay(2, 28) }
  winters = [line(robin, 999, date(1000, 1, 1))]
    + List.filled_by(2000, i => line(robin, 1000 + i, date(1000 + i, 11, 1)))
  if daily.arrivals(region, winter, robin) != winters { panic("wrong winters for the robin") }
}

// The swift is missing from all but the last year, so no search can stop early at it.
fn compare(sparse: Almanac, dense: Almanac, season: Season, first_year: Int) {
  years = List.filled_by(3000 - first_year, i => {
    Period.new(date(first_year + i, 1, 1), date(first_year + i, 12, 31))
  })

  // The best of many tries, taken in turn, isn't thrown off by what else the machine is doing.
  var lists = time_of_lists(sparse, years), table = time_of_table(dense, season)
  for _ in 0..100 {
    lists = min(lists, time_of_lists(sparse, years))
    table = min(table, time_of_table(dense, season))
  }

  Log.line("{years.size} years: {lists} for sparse checklists, and {table} for a dense table")
  if table > lists * most_slowdown { panic("a table costs more than a checklist for each year") }
}

fn time_of_lists(almanac: Almanac, years: [Period]) -> Duration {
  start = Clock.monotonic()
  for _ in 0..10 {
    for year in years {
      if almanac.index.checklist(region, year).entries.size < 2 { panic("wrong checklist") }
    }
  }

  Clock.monotonic() - start
}

fn time_of_table(almanac: Almanac, season: Season) -> Duration {
  start = Clock.monotonic()
  for _ in 0..10 {
    if almanac.arrivals(region, season, swift).size != 1 { panic("wrong table") }
  }

  Clock.monotonic() - start
}
