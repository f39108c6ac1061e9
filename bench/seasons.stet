// Times an almanac of ten million made-up sightings, and each kind of question about a season.
import checklists { Almanac, MonthDay, Place, Season, Years }
import random
import ./forum { Scope }

const queries = 2000

fn main() {
  sightings = forum.sightings(10_000_000)
  start = Clock.monotonic()
  almanac = forum.almanac_of(sightings)
  Console.print("indexed in {(Clock.monotonic() - start).ms()} ms")

  (size, dated) = (almanac.footprint(), almanac.index.footprint())
  Console.print(
    "{size.rows.with_commas()} rows in {(size.shape_bits + size.table_bits) / 8_000_000} MB,"
      + " of which {(dated.shape_bits + dated.table_bits) / 8_000_000} MB is the index"
  )

  may = almanac.checklist(:everywhere, Season { first: MonthDay(5, 1), last: MonthDay(5, 31) })
  Console.print("everywhere's Mays: {may.entries.size} species, {may.probes} probes")

  for scope in Scope.all {
    time_questions(almanac, scope, "every year", none)
    time_questions(almanac, scope, "5 years", Years(2020, 2024))
    time_questions(almanac, scope, "0 to 9999", Years(0, 9999))
  }
}

fn time_questions(almanac: Almanac, scope: Scope, title: Str, years: Years?) {
  var rng = random.new(2), species = 0, probes = 0, sum = 0
  questions: List<(Place, Season)> = List.filled_by(queries, _ => {
    (forum.some_place(edit rng, scope), forum.some_season(edit rng, 31, years))
  })

  start = Clock.monotonic()
  for (place, season) in questions {
    list = almanac.checklist(place, season)
    species += list.entries.size
    probes += list.probes
  }

  listed = Clock.monotonic()
  week = forum.some_period(edit rng, 7)
  for (place, season) in questions {
    sum += almanac.count(place, season)
      + (almanac.earliest(place, season, 1)?.first_day.day else 0)
      + almanac.new_in_season(place, season, :period(week)).entries.size
      + almanac.new_in_period(place, week, :season(season)).entries.size
  }

  asked = Clock.monotonic()
  lines = questions.sum(((place, season)) => almanac.arrivals(place, season, 100).size)
  Console.print(
    "{scope.name.pad_end(10)} {title.pad_end(10)}: {species / queries} species,"
      + " {probes / queries} probes, {(listed - start).micros() / queries} us a list,"
      + " {(asked - listed).micros() / queries} us for the other four (checksum {sum}),"
      + " {(Clock.monotonic() - asked).micros() / queries} us a table of {lines / queries} lines"
  )
}
