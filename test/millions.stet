// Indexes forums that are large enough to be built in many parts, and checks their answers against
// a scan of all the sightings.
import checklists { Entry, Index, Period, Place, RegionId, Sighting, SightingId, SiteId, SpeciesId }
import random { Rng }
import ../bench/forum

fn main() {
  var rng = random.new(3)
  check(forum.sightings(3_000_000), edit rng)

  // These ids are too large to be listed, or to share a word with the rest of their row.
  check(
    altered(400_000, seen => Sighting {
      ..seen,
      id: SightingId(rng.below(Int.max_value())),
      species: if seen.species < 50 {
        seen.species
      } else {
        SpeciesId(0xffff_ffff - Int(seen.species))
      },
    }),
    edit rng,
  )

  // There are more species here than a u16 can number.
  check(
    altered(200_000, seen => Sighting {
      ..seen,
      species: if rng.chance(0.5) { seen.species } else { SpeciesId(rng.below(1 << 32)) },
    }),
    edit rng,
  )

  // Nearly all of these are on one day.
  check(
    altered(400_000, seen => Sighting {
      ..seen,
      date: if rng.chance(0.01) { seen.date } else { forum.day(5000) },
    }),
    edit rng,
  )
}

fn altered(count: Size, change: fn(Sighting) -> Sighting) -> List<Sighting> {
  forum.sightings(count).map(change)
}

fn check(sightings: [Sighting], edit rng: Rng) {
  index = forum.index_of(sightings)
  size = index.footprint()
  if size.shape_bits >= 4 * size.rows { panic("the shape takes four bits or more for each row") }

  for days in [1, 30, 365, 3000, forum.day_count] {
    other = forum.some_place(edit rng, :site)
    for place in [:site(0), other, forum.some_place(edit rng, :region), :everywhere] {
      check_answers(sightings, index, place, forum.some_period(edit rng, days))
    }
  }
}

fn check_answers(sightings: [Sighting], index: Index, place: Place, period: Period) {
  question = "{place} from {period.first} to {period.last}"
  expected = scan(sightings, place, period)
  list = index.checklist(place, period)
  if list.entries != expected { panic("wrong list for {question}") }
  if list.probes > 2 * expected.size { panic("too many probes for {question}") }
  if index.count(place, period) != expected.size { panic("wrong count for {question}") }

  for number in 0..forum.species_count by 7 {
    species = SpeciesId(number)
    date = expected.first_where(entry => entry.species == species)?.first_date
    if index.first_date(place, period, species) != date { panic("wrong date for {question}") }
  }

  earlier = forum.year_before(period)
  known = Set.of(scan(sightings, place, earlier).map(entry => entry.species))
  news = expected.filter(entry => not known.has(entry.species))
  if index.new_since(place, period, earlier).entries != news { panic("wrong news for {question}") }
}

fn scan(sightings: [Sighting], place: Place, period: Period) -> List<Entry> {
  var earliest = Map<SpeciesId, Sighting>(), ordinary_sites = Set<SiteId>()
  for sighting in sightings {
    is_there = match place {
      :site(site) => sighting.site == site
      :region(region) => forum.region_of(sighting.site) == region
      :everywhere => true
    }

    if is_there and period.first <= sighting.date <= period.last {
      if not forum.sensitive.has(sighting.species) { ordinary_sites.add(sighting.site) }
      edit best = earliest.get_or_insert(sighting.species, sighting)
      if (sighting.date, sighting.id) < (best.date, best.id) { best = sighting }
    }
  }

  if ordinary_sites.size < 2 {
    earliest.retain((species, _) => not forum.sensitive.has(species))
  }

  earliest.values().sorted_by(first => (first.date, first.species)).map(first => Entry {
    species: first.species,
    first_date: first.date,
    sighting: if forum.sensitive.has(first.species) { none } else { first.id },
  })
}
