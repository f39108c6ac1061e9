// Times each kind of question on pairs of forums that give it the same answer, one far larger than
// the other. The proofs count probes and skips, and this looks at all the work of the built code.
import checklists { Index, Period, Place, Sighting, SiteId, SpeciesId }
import ../bench/forum
import ../tests/birds { at_marsh, harrier, marsh, region, region_of, seen, wood }
import ../tests/timing { best_times }

type Question = checklist | count | first_date | new_since

// Reading every row would take hundreds of times as long, and a search takes under three times.
const most_slowdown = 30

const rarity = SpeciesId(0)

fn main() {
  compare("sightings", daily_birds(4000), daily_birds(2_000_000))
  compare("withheld sightings", beside_a_nest(2000), beside_a_nest(1_000_000))
  compare("sites", among_sites(1000), among_sites(1_000_000))
  for timing in Timing.all {
    for is_reversed in [false, true] {
      (few, many) =
        (among_others(1000, timing, is_reversed), among_others(1_000_000, timing, is_reversed))
      compare("other species", few, many)
    }
  }
}

fn compare(what: Str, small: Forum, large: Forum) {
  for question in Question.all {
    (quick, slow) =
      best_times(50, () => ask_often(small, question), () => ask_often(large, question))
    Log.line("{what}, {question}: {quick} and {slow}")
    if slow > quick * most_slowdown { panic("{question} slows down with the {what}") }
  }
}

// The questions are about a run of days, in which three birds are seen daily, and a rare one on the
// last.
data Forum { index: Index, first_day: Int, days: Int, place: Place = at_marsh }

fn daily_birds(days: Int) -> Forum {
  Forum { index: Index.new(usual_birds(0, days), []), first_day: 0, days }
}

// A second site has a harrier every day, and nothing else.
fn beside_a_nest(days: Int) -> Forum {
  harriers = List.filled_by(days, day => on_day(harrier, day, wood))
  index = Index.new(usual_birds(0, days) + harriers, [harrier])
  Forum { index, first_day: 0, days, place: :everywhere }
}

// A region's other sites each have an ordinary bird before the days that are asked about, a harrier
// during them, and an ordinary bird after them.
fn among_sites(count: Int) -> Forum {
  (first_day, days) = (count, 200)
  others = List.filled_by(3 * count, i => {
    number = i / 3
    sighting = match i % 3 {
      0 => on_day(rarity, number)
      1 => on_day(harrier, first_day + number % days)
      else => on_day(rarity, first_day + days + number)
    }

    Sighting { ..sighting, site: SiteId(2 + number) }
  })

  regions = region_of(List.filled_by(count + 1, site => SiteId(1 + site)))
  index = Index.new(others + usual_birds(first_day, days), [harrier], regions)
  Forum { index, first_day, days, place: region }
}

// Other species are seen one a day in two rounds, and the second may be in reverse. The days that
// are asked about come before, between or after those rounds.
table Timing | rounds_before: Int {
  before     | 0
  between    | 1
  after      | 2
}

fn among_others(count: Int, timing: Timing, is_reversed: Bool) -> Forum {
  (first_day, days) = (timing.rounds_before * count, 200)
  others = List.filled_by(2 * count, i => {
    number = if is_reversed and i >= count { 2 * count - 1 - i } else { i % count }
    on_day(SpeciesId(10 + number), if i < first_day { i } else { i + days })
  })

  Forum { index: Index.new(others + usual_birds(first_day, days), []), first_day, days }
}

fn usual_birds(first_day: Int, days: Int) -> List<Sighting> {
  List.filled_by(3 * days, i => on_day(SpeciesId(1 + i % 3), first_day + i / 3))
    + [on_day(rarity, first_day + days - 1)]
}

// The days are numbered, and a sighting has its day's number for an id.
fn on_day(species: SpeciesId, day: Int, site: SiteId = marsh) -> Sighting {
  seen(day, species, site, forum.day(day))
}

fn ask_often(asked: Forum, question: Question) {
  last = asked.first_day + asked.days - 1

  // A period from the first day would be answered from the life list.
  for first in asked.first_day + 1..=asked.first_day + 100 {
    ask(asked, question, days_from(first, last), days_from(first, last - 1))
  }
}

fn days_from(first: Int, last: Int) -> Period { Period.new(forum.day(first), forum.day(last)) }

fn ask(asked: Forum, question: Question, period: Period, earlier: Period) {
  (index, place) = (asked.index, asked.place)
  is_right = match question {
    :checklist => index.checklist(place, period).entries.size == 4
    :count => index.count(place, period) == 4
    :first_date => index.first_date(place, period, rarity) == period.last
    :new_since => index.new_since(place, period, earlier).entries.size == 1
  }

  if not is_right { panic("wrong answer to {question}") }
}
