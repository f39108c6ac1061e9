// Checks that a question about a season takes about as long with withheld birds as without them,
// however many years lie between those and the place's other records.
import checklists {
  Almanac, MonthDay, Period, Place, RegionId, Season, Sighting, SightingId, SiteId, SpeciesId,
  Years,
}
import time { Date }

type Question = checklist | count | earliest | arrivals | new_in_season | new_in_period

// Going through the years between would take a hundred times as long. The rest is for a busy
// machine.
const most_slowdown = 3

const marsh = SiteId(1)
const wood = SiteId(2)
const robin = SpeciesId(10)
const harrier = SpeciesId(11)
const owl = SpeciesId(13)

// The ordinary sightings are in `year`, which is the period that the season is compared with.
data Asked { place: Place, season: Season, year: Period }

fn main() {
  robins = [seen(1, robin, marsh, 2026, 5, 6), seen(2, robin, wood, 2026, 6, 6)]
  hidden = [seen(3, harrier, marsh, 26, 5, 6), seen(4, owl, wood, 9000, 5, 6)]
  mays = Season { first: MonthDay(5, 1), last: MonthDay(5, 31), years: Years(0, 9999) }
  compare(robins, hidden, Asked { place: :region(1), season: mays, year: all_of(2026) })
}

fn date(year: Int, month: Int, day: Int) -> Date { Date.of(year, month, day) else panic("no date") }
fn all_of(year: Int) -> Period { Period.new(date(year, 1, 1), date(year, 12, 31)) }

fn seen(id: Int, species: SpeciesId, site: SiteId, year: Int, month: Int, day: Int) -> Sighting {
  Sighting { id: SightingId(id), site, species, date: date(year, month, day) }
}

fn almanac_of(sightings: [Sighting]) -> Almanac {
  Almanac.new(sightings, [harrier, owl], Map.of_pairs([(RegionId(1), [marsh, wood])]))
}

fn compare(ordinary: [Sighting], hidden: [Sighting], asked: Asked) {
  (without, almanac) = (almanac_of(ordinary), almanac_of(ordinary + hidden))
  for question in Question.all {
    if answer(almanac, asked, question) != answer(without, asked, question) {
      panic("the sensitive birds change the answer to {question}")
    }

    // The best of many tries, taken in turn, isn't thrown off by what else the machine is doing.
    var quick = time_of(without, asked, question), slow = time_of(almanac, asked, question)
    for _ in 0..50 {
      quick = min(quick, time_of(without, asked, question))
      slow = min(slow, time_of(almanac, asked, question))
    }

    Log.line("{question}: {quick} and {slow}")
    if slow > quick * most_slowdown { panic("{question} slows down with the withheld birds") }
  }
}

fn time_of(almanac: Almanac, asked: Asked, question: Question) -> Duration {
  expected = answer(almanac, asked, question)
  start = Clock.monotonic()
  for _ in 0..50 {
    if answer(almanac, asked, question) != expected { panic("{question} changed its answer") }
  }

  Clock.monotonic() - start
}

// How many birds or lines a question gives.
fn answer(almanac: Almanac, asked: Asked, question: Question) -> Int {
  Asked { place, season, year } = asked
  match question {
    :checklist => almanac.checklist(place, season).entries.size
    :count => almanac.count(place, season)
    :earliest => Int(almanac.earliest(place, season, robin) is not none)
    :arrivals => almanac.arrivals(place, season, robin).size
    :new_in_season => almanac.new_in_season(place, season, :period(year)).entries.size
    :new_in_period => almanac.new_in_period(place, year, :season(season)).entries.size
  }
}
