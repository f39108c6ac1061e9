// Indexes three million sightings, and checks its answers against a scan of them all.
import checklists { Entry, Period, Place, RegionId, Sighting, SiteId, SpeciesId }
import random
import ../bench/forum

fn main() {
  sightings = forum.sightings(3_000_000)
  index = forum.index_of(sightings)
  size = index.footprint()
  if size.shape_bits >= 4 * size.rows { panic("the shape takes four bits or more for each row") }

  var rng = random.new(3)
  for days in [1, 30, 365, 3000, forum.day_count] {
    other = Place.site(SiteId(forum.skewed(edit rng, forum.site_count)))
    region = Place.region(RegionId(rng.below(forum.region_count)))
    for place in [:site(0), other, region, :everywhere] {
      period = forum.some_period(edit rng, days)
      list = index.checklist(place, period)
      question = "{place} from {period.first} to {period.last}"
      if list.entries != scan(sightings, place, period) { panic("wrong list for {question}") }
      if list.probes > 2 * list.entries.size { panic("too many probes for {question}") }
    }
  }
}

fn scan(sightings: [Sighting], place: Place, period: Period) -> List<Entry> {
  var earliest = Map<SpeciesId, Sighting>()
  for sighting in sightings {
    is_shown = match place {
      :site(site) => sighting.site == site and not forum.sensitive.has(sighting.species)
      :region(region) => forum.region_of(sighting.site) == region
      :everywhere => true
    }

    if is_shown and period.first <= sighting.date <= period.last {
      edit best = earliest.get_or_insert(sighting.species, sighting)
      if (sighting.date, sighting.id) < (best.date, best.id) { best = sighting }
    }
  }

  earliest.values().sorted_by(first => (first.date, first.species)).map(first => Entry {
    species: first.species,
    first_date: first.date,
    sighting: if forum.sensitive.has(first.species) { none } else { first.id },
  })
}
