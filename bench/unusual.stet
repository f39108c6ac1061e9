// Times forums that are nothing like the usual one, to show that the index isn't fitted to it.
import checklists { Index, Period, Place, RegionId, Sighting, SightingId, SiteId, SpeciesId }
import random
import time { Date }

table Forum   | sightings: Int | sites: Int | species: Int | days: Int | largest_id: Int {
  tiny        | 20             | 3          | 5            | 30        | 100
  one_day     | 2_000_000      | 2000       | 600          | 1         | 2_000_000
  three_birds | 2_000_000      | 1          | 3            | 700_000   | 2_000_000
  many_sites  | 2_000_000      | 1_000_000  | 600          | 10_000    | 2_000_000
  many_birds  | 2_000_000      | 2000       | 1_000_000    | 10_000    | 2_000_000
  huge_ids    | 2_000_000      | 2000       | 600          | 10_000    | 1 << 62
}

fn main() {
  for forum in Forum.all { time_forum(forum) }
}

fn time_forum(forum: Forum) {
  var rng = random.new(1)
  sightings = List.filled_by(forum.sightings, _ => Sighting {
    id: SightingId(rng.below(forum.largest_id)),
    site: SiteId(scattered(rng.below(forum.sites))),
    species: SpeciesId(scattered(rng.below(forum.species))),
    date: Date.from_day_number(rng.below(forum.days)),
  })

  region = List.filled_by(forum.sites / 2, i => SiteId(scattered(i)))
  start = Clock.monotonic()
  index = Index.new(sightings, [0], Map.of_pairs([(RegionId(0), region)]))
  built = Clock.monotonic()

  var sum = 0
  for i in 0..10_000 {
    site = Place.site(SiteId(scattered(rng.below(forum.sites))))
    place = if i % 1000 == 0 { Place.region(0) } else { site }
    first = rng.below(forum.days)
    last = first + rng.below(forum.days / 10 + 1)
    period = Period.new(Date.from_day_number(first), Date.from_day_number(last))
    list = index.checklist(place, period)
    sum += list.probes
      + list.entries.sum(entry => entry.first_date.day)
      + index.count(place, period)
  }

  Log.line("{forum.name}: build {built - start}, questions {Clock.monotonic() - built}")
  Console.print("{forum.name}: checksum {sum}")
}

// Spreads ids over all of a u32.
fn scattered(number: Int) -> u32 { u32(number) *% 2_654_435_761 }
