// Checks that a question about a season takes about as long with withheld birds as without them,
// however many years lie between those and the place's other records. Birds that are
// shown take their own time, but no more for being far off.
import checklists {
  Almanac, MonthDay, Period, Place, RegionId, Season, Sighting, SightingId, SiteId, SpeciesId,
  Years,
}
import random { Rng }
import time { Date }

type Question =
  | checklist
  | count
  | earliest
  | arrivals
  | new_in_season
  | new_in_period
  | new_in_other

// Going through the years between would take a hundred times as long. The rest is for a busy
// machine.
const most_slowdown = 3

const last_days: [Int; 12] = [31, 29, 31, 30, 31, 30, 31, 31, 30, 31, 30, 31]

const marsh = SiteId(1)
const wood = SiteId(2)
const hill = SiteId(3)
const robin = SpeciesId(10)
const harrier = SpeciesId(11)
const owl = SpeciesId(13)

// New birds compare the season with the other one, or with the period.
data Asked { place: Place, season: Season, other: Season, period: Period }

fn main() {
  robins: List<Sighting> = [seen(1, robin, marsh, 2026, 5, 6), seen(2, robin, wood, 2026, 6, 6)]
  hidden = [seen(3, harrier, marsh, 26, 5, 6), seen(4, owl, wood, 9000, 5, 6)]
  asked = Asked {
    place: :region(1),
    season: months(5, 5, Years(0, 9999)),
    other: months(6, 6, Years(0, 9999)),
    period: all_of(2026),
  }

  compare(robins, robins + hidden, asked, Question.all)

  // Nor does it matter how many of the years between had one.
  yearly = List.filled_by(10_000, year => seen(3 + year, harrier, marsh, year, 5, 6))
  compare(robins, robins + yearly, asked, Question.all)

  var rng = random.new(1)
  for _ in 0..200 { compare_some(edit rng) }
}

// Draws up to four robins in one year, and a harrier and an owl in any. Each season may show its
// sensitive birds or withhold them, and may have their days or not.
fn compare_some(edit rng: Rng) {
  year = rng.below(10_000)
  robins = List.filled_by(rng.below(5), id => some_sighting(edit rng, id, robin, year))
  far = [harrier, owl].map(species => some_sighting(edit rng, 9, species, rng.below(10_000)))
  places: [Place; 3] = [:site(marsh), :region(1), :everywhere]
  asked = Asked {
    place: places[rng.below(places.size)],
    season: some_season(edit rng),
    other: some_season(edit rng),
    period: all_of(year),
  }

  // A place that shows has the sensitive birds' rows to search, but their distance mustn't matter.
  near = far.map(bird => Sighting {
    ..bird,
    date: date(bird.date.year.clamp(year - 2, year + 2), bird.date.month, bird.date.day),
  })

  compare(robins + near, robins + far, asked, Question.all)
  if withholds(robins, asked.place, asked.season) {
    questions = Question.all.filter(question => match question {
      :new_in_other => withholds(robins, asked.place, asked.other)
      :new_in_season | :new_in_period =>
        withholds(robins, asked.place, months(1, 12, Years(year, year)))
      else => true
    })

    compare(robins, robins + far, asked, questions)
  }
}

fn withholds(ordinary: [Sighting], place: Place, season: Season) -> Bool {
  sites: List<SiteId> = match place {
    :site(site) => [site]
    :region(_) => [marsh, wood]
    :everywhere => [marsh, wood, hill]
  }

  almanac = almanac_of(ordinary)
  sites.count(site => almanac.count(:site(site), season) > 0) < 2
}

fn some_sighting(edit rng: Rng, id: Int, species: SpeciesId, year: Int) -> Sighting {
  seen(id, species, [marsh, wood, hill][rng.below(3)], year, 1 + rng.below(12), 1 + rng.below(28))
}

fn some_season(edit rng: Rng) -> Season {
  years: Years? = if rng.chance(0.7) { Years(rng.below(100), 9999 - rng.below(100)) } else { none }
  months(1 + rng.below(12), 1 + rng.below(12), years)
}

fn months(first: Int, last: Int, years: Years?) -> Season {
  Season { first: MonthDay(first, 1), last: MonthDay(last, last_days[last - 1]), years }
}

fn date(year: Int, month: Int, day: Int) -> Date { Date.of(year, month, day) else panic("no date") }
fn all_of(year: Int) -> Period { Period.new(date(year, 1, 1), date(year, 12, 31)) }

fn seen(id: Int, species: SpeciesId, site: SiteId, year: Int, month: Int, day: Int) -> Sighting {
  Sighting { id: SightingId(id), site, species, date: date(year, month, day) }
}

fn almanac_of(sightings: [Sighting]) -> Almanac {
  Almanac.new(sightings, [harrier, owl], Map.of_pairs([(RegionId(1), [marsh, wood])]))
}

fn compare(usual: [Sighting], with_far_birds: [Sighting], asked: Asked, questions: [Question]) {
  (without, almanac) = (almanac_of(usual), almanac_of(with_far_birds))
  for question in questions {
    // The best of many tries, taken in turn, isn't thrown off by what else the machine is doing.
    var quick = time_of(without, asked, question), slow = time_of(almanac, asked, question)
    for _ in 0..15 {
      quick = min(quick, time_of(without, asked, question))
      slow = min(slow, time_of(almanac, asked, question))
    }

    if slow > quick * most_slowdown {
      Log.line("{question} from month {asked.season.first.month}: {quick} and {slow}")
      panic("a question slows down with the far-off birds")
    }
  }
}

fn time_of(almanac: Almanac, asked: Asked, question: Question) -> Duration {
  expected = answer(almanac, asked, question)

  // The quickest answers take nanoseconds, and the clock counts microseconds.
  start = Clock.monotonic()
  for _ in 0..500 {
    if answer(almanac, asked, question) != expected { panic("{question} changed its answer") }
  }

  Clock.monotonic() - start
}

// How many birds or lines a question gives.
fn answer(almanac: Almanac, asked: Asked, question: Question) -> Int {
  Asked { place, season, other, period } = asked
  match question {
    :checklist => almanac.checklist(place, season).entries.size
    :count => almanac.count(place, season)
    :earliest => Int(almanac.earliest(place, season, robin) is not none)
    :arrivals => almanac.arrivals(place, season, robin).size
    :new_in_season => almanac.new_in_season(place, season, :period(period)).entries.size
    :new_in_period => almanac.new_in_period(place, period, :season(season)).entries.size
    :new_in_other => almanac.new_in_season(place, other, :season(season)).entries.size
  }
}
