// Times a forum's whole load: it builds an index, and then answers its members' questions. The
// arguments are how many sightings and how many questions. The checksum covers every part of every
// answer, so two builds that agree on it gave the same answers.
import checklists { Checklist, Index, Period, Place, SpeciesId }
import random { Rng }
import ./forum

type Kind = checklist | count | first_date | new_since

data Question { kind: Kind, place: Place, period: Period, earlier: Period, species: SpeciesId }

data BadArguments {}

BadArguments is Shown {
  fn text(self) -> Text {
    "give no arguments, or the numbers of sightings and of questions"
  }
}

fn main() {
  (sighting_count, question_count) = match Env.args() {
    [] => (10_000_000, 200_000)
    [first, second] => (size_in(first.to_int()), size_in(second.to_int()))
    else => fail BadArguments {}
  }

  sightings = forum.sightings(sighting_count)
  var rng = random.new(2)
  questions = List.filled_by(question_count, _ => some_question(edit rng))

  start = Clock.monotonic()
  index = forum.index_of(sightings)
  built = Clock.monotonic()
  var found = 0
  for question in questions { found += answer(index, question, list => list.entries.size) }
  end = Clock.monotonic()
  Log.line("build {built - start}, questions {end - built}, in all {end - start}")

  // This is a second pass, so that adding up the entries isn't timed.
  var sum = found
  for question in questions { sum = mix(sum, answer(index, question, checksum)) }
  Console.print("checksum {sum}")
}

fn size_in(number: Int?) -> Size { Size.of(number else -1) else fail BadArguments {} }

fn some_question(edit rng: Rng) -> Question {
  kinds: [Kind; 6] = [:checklist, :checklist, :checklist, :count, :first_date, :new_since]
  period = forum.some_period(edit rng, [7, 30, 365, forum.day_count][rng.below(4)])
  scope: forum.Scope = match rng.below(10) {
    0..=5 => :site
    6..=8 => :region
    else => :everywhere
  }

  Question {
    kind: kinds[rng.below(kinds.size)],
    place: forum.some_place(edit rng, scope),
    period,
    earlier: forum.year_before(period),
    species: SpeciesId(forum.skewed(edit rng, forum.species_count)),
  }
}

fn answer(index: Index, question: Question, summary: fn(Checklist) -> Int) -> Int {
  Question { kind, place, period, earlier, species } = question
  match kind {
    :checklist => summary(index.checklist(place, period))
    :count => index.count(place, period)
    :first_date => index.first_date(place, period, species)?.day_number() else -1
    :new_since => summary(index.new_since(place, period, earlier))
  }
}

fn checksum(list: Checklist) -> Int {
  var sum = list.probes
  for entry in list.entries {
    sighting = if entry.sighting is some(id) { Int(id) } else { -1 }
    sum = mix(mix(mix(sum, Int(entry.species)), entry.first_date.day_number()), sighting)
  }

  sum
}

fn mix(sum: Int, number: Int) -> Int { sum *% 1_000_003 +% number }
