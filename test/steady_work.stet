// Times each kind of question on two forums with the same birds, one with 500 times the sightings.
// The proofs count steps in a model of the machine, and this looks at the built code.
import checklists { Index, Period, Place, Sighting, SightingId, SpeciesId }
import ../bench/forum

type Question = checklist | count | first_date | new_since

// Reading every row would take hundreds of times as long, and a search takes under three times.
const most_slowdown = 30

const rarity = SpeciesId(9)

fn main() {
  (short, long) = (4000, 2_000_000)
  (small, large) = (index_of(short), index_of(long))
  for question in Question.all {
    (quick, slow) = (best_time(small, question, short), best_time(large, question, long))
    Log.line("{question}: {quick} and {slow}")
    if slow > quick * most_slowdown { panic("{question} slows down with the sightings") }
  }
}

// Three birds are seen every day, and a rare one on the last.
fn index_of(days: Int) -> Index {
  sightings = List.filled_by(3 * days + 1, id => Sighting {
    id: SightingId(id),
    site: 0,
    species: if id < 3 * days { SpeciesId(id % 3) } else { rarity },
    date: forum.day(min(id / 3, days - 1)),
  })

  Index.new(sightings, [])
}

// The best of many tries isn't thrown off by whatever else the machine is doing.
fn best_time(index: Index, question: Question, days: Int) -> Duration {
  times = List.filled_by(50, _ => {
    start = Clock.monotonic()

    // A period from the first day would be answered from the life list.
    for first in 1..=100 {
      ask(index, question, days_from(first, days - 1), days_from(first, days - 2))
    }

    Clock.monotonic() - start
  })

  times.min() else panic("there were some tries")
}

fn days_from(first: Int, last: Int) -> Period { Period.new(forum.day(first), forum.day(last)) }

fn ask(index: Index, question: Question, period: Period, earlier: Period) {
  place = Place.site(0)
  is_right = match question {
    :checklist => index.checklist(place, period).entries.size == 4
    :count => index.count(place, period) == 4
    :first_date => index.first_date(place, period, rarity) == period.last
    :new_since => index.new_since(place, period, earlier).entries.size == 1
  }

  if not is_right { panic("wrong answer to {question}") }
}
