// Asks about seasons over two thousand years, and checks that it's no slower than over four. Nor
// may it be slower among a thousand times the sites.
import checklists { Almanac, Period, Season, Sighting, SiteId, SpeciesId, Years }
import time { Date }
import ../tests/birds {
  almanac_of, date, harrier, marsh, mays, region, robin, season_of, seen, swift, wood, wren,
}
import ../tests/timing { best_times }

type Question = checklist | count | earliest | new_in_season | new_in_period

// A search of each year would take hundreds of times as long. The rest is for a busy machine.
const most_slowdown = 5

fn main() {
  winter = season_of((11, 1), (2, 28))
  (short, long) = (daily_from(2996, wren), daily_from(1000, wren))
  expect_list(long, mays(), ["10 1000-5-1", "12 1000-5-1", "14 2999-5-31"], most_probes: 6)
  expect_list(long, winter, ["10 1000-11-1", "12 1000-11-1"], most_probes: 8)
  for season in [mays(), winter] { compare(short, long, season) }

  // Here the wood has only a sensitive bird, which is withheld.
  (short_nest, long_nest) = (daily_from(2996, harrier), daily_from(1000, harrier))
  expect_list(long_nest, winter, ["10 1000-11-1"], most_probes: 4)
  compare(short_nest, long_nest, winter)

  (few, many) = (among_sites(200), among_sites(200_000))
  for season in [winter, Season { ..winter, years: Years(2996, 2999) }] {
    expect_list(many, season, ["10 2998-11-1"], most_probes: 4)
    compare(few, many, season)
  }
}

// The marsh has a robin every day, and the wood has another bird. The marsh has one swift too.
fn daily_from(year: Int, in_the_wood: SpeciesId) -> Almanac {
  var sightings = List<Sighting>()
  for day in date(year, 1, 1).through(date(2999, 12, 31)) {
    add(edit sightings, robin, marsh, day)
    add(edit sightings, in_the_wood, wood, day)
  }

  add(edit sightings, swift, marsh, date(2999, 5, 31))
  almanac_of(sightings)
}

// Only the marsh has an ordinary bird in winter. The region's other sites have a harrier then, and
// a wren in summer.
fn among_sites(count: Int) -> Almanac {
  var sightings = List<Sighting>()
  add(edit sightings, robin, marsh, date(2998, 7, 1))
  add(edit sightings, robin, marsh, date(2998, 11, 1))
  for site in 1..count {
    add(edit sightings, wren, SiteId(1 + site), date(2996 + site % 4, 6, 1 + site % 30))
    add(edit sightings, harrier, SiteId(1 + site), date(2996 + site % 4, 12, 1 + site % 30))
  }

  almanac_of(sightings, List.filled_by(count, site => SiteId(1 + site)))
}

fn add(edit sightings: List<Sighting>, species: SpeciesId, site: SiteId, day: Date) {
  sightings.push(seen(sightings.size + 1, species, site, day))
}

fn expect_list(almanac: Almanac, season: Season, expected: List<Text>, most_probes: Int) {
  list = almanac.checklist(region, season)
  lines = list.entries.map(entry => {
    "{entry.species} {entry.year else -1}-{entry.first_day.month}-{entry.first_day.day}"
  })

  if lines != expected { panic("expected {expected}, and got {lines}") }
  if list.probes > most_probes { panic("{expected} took {list.probes} probes") }
}

fn compare(short: Almanac, long: Almanac, season: Season) {
  for question in Question.all {
    (quick, slow) =
      best_times(101, () => ask(short, season, question), () => ask(long, season, question))
    Log.line("from month {season.first.month}, {question}: {quick} and {slow}")
    if slow > quick * most_slowdown { panic("{question} slows down in the larger forum") }
  }
}

fn ask(almanac: Almanac, season: Season, question: Question) {
  week = Period.new(date(2998, 7, 1), date(2998, 7, 7))
  for _ in 0..100 {
    is_right = match question {
      :checklist => almanac.checklist(region, season).entries.size > 0
      :count => almanac.count(region, season) > 0
      :earliest => almanac.earliest(region, season, robin) is not none
      :new_in_season => almanac.new_in_season(region, season, :period(week)).entries.size <= 1
      :new_in_period => almanac.new_in_period(region, week, :season(season)).entries.size == 0
    }

    if not is_right { panic("wrong answer to {question}") }
  }
}
