// Checks that a question about a season takes about as long with withheld birds as without them,
// however many years lie between those and the place's other records. Birds that are
// shown take their own time, but no more for being far off.
import checklists { Almanac, MonthDay, Period, Place, Season, Sighting, SiteId, SpeciesId, Years }
import random { Rng }
import ../tests/birds { all_of, almanac_of, date, harrier, hill, marsh, owl, robin, seen, wood }
import ../tests/timing { best_times }

type Question =
  | checklist
  | count
  | earliest
  | arrivals
  | new_in_season
  | new_in_period
  | new_in_other

// Going through the years between would take a hundred times as long. The rest is for a busy
// machine.
const most_slowdown = 3

const last_days: [Int; 12] = [31, 29, 31, 30, 31, 30, 31, 31, 30, 31, 30, 31]

// New birds compare the season with the other one, or with the period.
data Asked { place: Place, season: Season, other: Season, period: Period }

fn main() {
  robins: List<Sighting> = [
    seen(1, robin, marsh, date(2026, 5, 6)),
    seen(2, robin, wood, date(2026, 6, 6)),
  ]
  hidden = [seen(3, harrier, marsh, date(26, 5, 6)), seen(4, owl, wood, date(9000, 5, 6))]
  asked = Asked {
    place: :region(1),
    season: months(5, 5, Years(0, 9999)),
    other: months(6, 6, Years(0, 9999)),
    period: all_of(2026),
  }

  compare(robins, robins + hidden, asked, Question.all)

  // Nor does it matter how many of the years between had one.
  yearly = List.filled_by(10_000, year => seen(3 + year, harrier, marsh, date(year, 5, 6)))
  compare(robins, robins + yearly, asked, Question.all)

  var rng = random.new(1)
  for _ in 0..200 { compare_some(edit rng) }
}

// Draws up to four robins in one year, and a harrier and an owl in any. Each season may show its
// sensitive birds or withhold them, and may have their days or not.
fn compare_some(edit rng: Rng) {
  year = rng.below(10_000)
  robins = List.filled_by(rng.below(5), id => some_sighting(edit rng, id, robin, year))
  far = [harrier, owl].map(species => some_sighting(edit rng, 9, species, rng.below(10_000)))
  places: [Place; 3] = [:site(marsh), :region(1), :everywhere]
  asked = Asked {
    place: places[rng.below(places.size)],
    season: some_season(edit rng),
    other: some_season(edit rng),
    period: all_of(year),
  }

  // A place that shows has the sensitive birds' rows to search, but their distance mustn't matter.
  near = far.map(bird => Sighting {
    ..bird,
    date: date(bird.date.year.clamp(year - 2, year + 2), bird.date.month, bird.date.day),
  })

  compare(robins + near, robins + far, asked, Question.all)
  if withholds(robins, asked.place, asked.season) {
    questions = Question.all.filter(question => match question {
      :new_in_other => withholds(robins, asked.place, asked.other)
      :new_in_season | :new_in_period =>
        withholds(robins, asked.place, months(1, 12, Years(year, year)))
      else => true
    })

    compare(robins, robins + far, asked, questions)
  }
}

fn withholds(ordinary: [Sighting], place: Place, season: Season) -> Bool {
  sites: List<SiteId> = match place {
    :site(site) => [site]
    :region(_) => [marsh, wood]
    :everywhere => [marsh, wood, hill]
  }

  almanac = almanac_of(ordinary)
  sites.count(site => almanac.count(:site(site), season) > 0) < 2
}

fn some_sighting(edit rng: Rng, id: Int, species: SpeciesId, year: Int) -> Sighting {
  seen(
    id,
    species,
    [marsh, wood, hill][rng.below(3)],
    date(year, 1 + rng.below(12), 1 + rng.below(28)),
  )
}

fn some_season(edit rng: Rng) -> Season {
  years: Years? = if rng.chance(0.7) { Years(rng.below(100), 9999 - rng.below(100)) } else { none }
  months(1 + rng.below(12), 1 + rng.below(12), years)
}

fn months(first: Int, last: Int, years: Years?) -> Season {
  Season { first: MonthDay(first, 1), last: MonthDay(last, last_days[last - 1]), years }
}

fn compare(usual: [Sighting], with_far_birds: [Sighting], asked: Asked, questions: [Question]) {
  (without, almanac) = (almanac_of(usual), almanac_of(with_far_birds))
  for question in questions {
    (usual_size, size) = (answer(without, asked, question), answer(almanac, asked, question))
    (quick, slow) = best_times(
      16,
      () => ask_often(without, asked, question, usual_size),
      () => ask_often(almanac, asked, question, size),
    )

    if slow > quick * most_slowdown {
      Log.line("{question} from month {asked.season.first.month}: {quick} and {slow}")
      panic("a question slows down with the far-off birds")
    }
  }
}

// The quickest answers take nanoseconds, and the clock counts microseconds.
fn ask_often(almanac: Almanac, asked: Asked, question: Question, expected: Int) {
  for _ in 0..500 {
    if answer(almanac, asked, question) != expected { panic("{question} changed its answer") }
  }
}

// How many birds or lines a question gives.
fn answer(almanac: Almanac, asked: Asked, question: Question) -> Int {
  Asked { place, season, other, period } = asked
  match question {
    :checklist => almanac.checklist(place, season).entries.size
    :count => almanac.count(place, season)
    :earliest => Int(almanac.earliest(place, season, robin) is not none)
    :arrivals => almanac.arrivals(place, season, robin).size
    :new_in_season => almanac.new_in_season(place, season, :period(period)).entries.size
    :new_in_period => almanac.new_in_period(place, period, :season(season)).entries.size
    :new_in_other => almanac.new_in_season(place, other, :season(season)).entries.size
  }
}
