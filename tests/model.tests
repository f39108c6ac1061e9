// Compares the index with a plain version that reads every sighting for every question.
import checklists {
  Checklist, Entry, Index, Period, Place, RegionId, Sighting, SightingId, SiteId, SpeciesId,
}
import random
import time { Date }

data Forum {
  sightings: List<Sighting>,
  sensitive: List<SpeciesId>,
  regions: Map<RegionId, List<SiteId>>,
}

fn Forum.is_in(self, site: SiteId, place: Place) -> Bool {
  match place {
    :site(only) => site == only
    :region(region) => (@regions.get(region) else panic("only declared regions")).has(site)
    :everywhere => true
  }
}

fn Forum.seen_in(self, place: Place, period: Period) -> List<Sighting> {
  @sightings.filter(seen => @is_in(seen.site, place) and period.first <= seen.date <= period.last)
}

fn Forum.shows_sensitive(self, place: Place, period: Period) -> Bool {
  ordinary = @seen_in(place, period).filter(sighting => not @sensitive.has(sighting.species))
  Set.of(ordinary.map(sighting => sighting.site)).size >= 2
}

// The search takes a probe for each species, and one for each run of rows that repeat a species.
fn Forum.plain_checklist(self, place: Place, period: Period) -> Checklist {
  var then = @seen_in(place, period)
  shows_sensitive = @shows_sensitive(place, period)
  then.sort_by(sighting => (sighting.date, sighting.species, sighting.id))
  then.dedup_by(sighting => (sighting.date, sighting.species))

  var entries = List<Entry>(), probes = 0, was_repeat = false
  for sighting in then {
    is_sensitive = @sensitive.has(sighting.species)
    if is_sensitive and not shows_sensitive { continue }
    is_repeat = entries.any(entry => entry.species == sighting.species)
    if not (is_repeat and was_repeat) { probes += 1 }
    was_repeat = is_repeat
    if is_repeat { continue }
    id: SightingId? = if is_sensitive { none } else { sighting.id }
    entries.push(Entry { species: sighting.species, first_date: sighting.date, sighting: id })
  }

  Checklist { entries, probes }
}

fn expect_agreement(forum: Forum, index: Index, place: Place, period: Period, earlier: Period) {
  expected = forum.plain_checklist(place, period)
  list = index.checklist(place, period)
  expect list == expected
  expect list.probes <= 2 * expected.entries.size
  expect index.count(place, period) == expected.entries.size

  for species in [SpeciesId(0), SpeciesId(3), SpeciesId(17), SpeciesId(50)] {
    date = expected.entries.first_where(entry => entry.species == species)?.first_date
    expect index.first_date(place, period, species) == date
  }

  before = forum.plain_checklist(place, earlier)
  news = index.new_since(place, period, earlier)
  both_show = forum.shows_sensitive(place, period) and forum.shows_sensitive(place, earlier)
  expect news.entries == expected.entries.filter(entry => {
    before.entries.all(old_one => old_one.species != entry.species)
      and (both_show or not forum.sensitive.has(entry.species))
  })

  expect news.probes == expected.probes + before.probes
  expect news.probes <= 2 * (expected.entries.size + before.entries.size)
}

fn day(number: Int) -> Date { Date.from_day_number(20_000 + number) }
fn between(a: Int, b: Int) -> Period { Period.new(day(min(a, b)), day(max(a, b))) }

fn wider_places() -> List<Place> { [:region(0), :region(1), :everywhere] }

fn places() -> List<Place> {
  List.filled_by(5, i => Place.site(SiteId(i))) + wider_places()
}

// With so few of each, ties and repeats are common.
type Few = Int where 0 <= it <= 3
type Day = Int where 0 <= it <= 7
data Report { id: Few, site: Few, species: Few, day: Day }

fn small_forum(reports: [Report], sensitive: [Few], regions: [List<Few>; 2]) -> Forum {
  Forum {
    sightings: reports.map(report => Sighting {
      id: SightingId(report.id),
      site: SiteId(report.site),
      species: SpeciesId(report.species),
      date: day(report.day),
    }),
    sensitive: sensitive.map(species => SpeciesId(species)),
    regions: Map.of([0, 1], i => (RegionId(i), regions[i].map(site => SiteId(site)))),
  }
}

test "a small forum's answers are the plain version's" (
  reports: List<Report>,
  sensitive: List<Few>,
  regions: [List<Few>; 2],
  days: [Day; 4],
) {
  forum = small_forum(reports, sensitive, regions)
  index = Index.new(forum.sightings, forum.sensitive, forum.regions)
  for place in places() {
    expect_agreement(forum, index, place, between(days[0], days[1]), between(days[2], days[3]))
  }
}

// This doesn't use the plain version, so it can't share its idea of what to hide.
test "a site's answers don't change if its sensitive sightings never happened" (
  reports: List<Report>,
  sensitive: List<Few>,
  site: Few,
  days: [Day; 4],
) {
  forum = small_forum(reports, sensitive, [[], []])
  index = Index.new(forum.sightings, forum.sensitive)
  without = Index.new(forum.sightings.filter(seen => not forum.sensitive.has(seen.species)), [])
  place = Place.site(SiteId(site))
  period = between(days[0], days[1])
  earlier = between(days[2], days[3])
  expect index.checklist(place, period) == without.checklist(place, period)
  expect index.count(place, period) == without.count(place, period)
  expect index.new_since(place, period, earlier) == without.new_since(place, period, earlier)
}

// These two don't use it either. Each asks about every period, since few periods are borderline.
test "a place with ordinary birds at under two sites answers as if it had no others" (
  reports: List<Report>,
  sensitive: List<Few>,
  regions: [List<Few>; 2],
) {
  forum = small_forum(reports, sensitive, regions)
  ordinary = forum.sightings.filter(seen => not forum.sensitive.has(seen.species))
  index = Index.new(forum.sightings, forum.sensitive, forum.regions)
  without = Index.new(ordinary, [], forum.regions)
  for place in wider_places() {
    for period in small_periods() {
      then = ordinary.filter(seen => {
        forum.is_in(seen.site, place) and period.first <= seen.date <= period.last
      })

      if Set.of(then.map(seen => seen.site)).size < 2 {
        expect_same_answers(index, without, place, period)
      }
    }
  }
}

test "a place's answers don't depend on which of its sites had each sensitive sighting" (
  reports: List<Report>,
  sensitive: List<Few>,
  regions: [List<Few>; 2],
  seed: u64,
) {
  var rng = random.new(seed)
  forum = small_forum(reports, sensitive, regions)
  index = Index.new(forum.sightings, forum.sensitive, forum.regions)
  for place in wider_places() {
    sites = List.filled_by(5, i => SiteId(i)).filter(site => forum.is_in(site, place))
    moved_sightings = forum.sightings.map(seen => {
      is_moved = forum.sensitive.has(seen.species) and sites.has(seen.site)
      Sighting { ..seen, site: if is_moved { sites[rng.below(sites.size)] } else { seen.site } }
    })

    moved = Index.new(moved_sightings, forum.sensitive, forum.regions)
    for period in small_periods() {
      expect_same_answers(index, moved, place, period)
      earlier = between(rng.below(8), rng.below(8))
      expect index.new_since(place, period, earlier) == moved.new_since(place, period, earlier)
    }
  }
}

fn small_periods() -> List<Period> {
  List.filled_by(8, last => List.filled_by(last + 1, first => between(first, last))).join([])
}

fn expect_same_answers(index: Index, other: Index, place: Place, period: Period) {
  expect index.checklist(place, period) == other.checklist(place, period)
  expect index.count(place, period) == other.count(place, period)
  for species in List.filled_by(4, i => SpeciesId(i)) {
    expect index.first_date(place, period, species) == other.first_date(place, period, species)
  }
}

// Generated lists are too short to fill the shape's blocks.
test "a forum of a few common birds and many rare ones gets the plain version's answers" {
  var rng = random.new(each(1, 2))
  forum = Forum {
    sightings: List.filled_by(3000, _ => Sighting {
      id: SightingId(rng.below(1 << 40)),
      site: SiteId(rng.below(4)),
      species: SpeciesId(if rng.chance(0.97) { rng.below(6) } else { rng.below(60) }),
      date: day(rng.below(500)),
    }),
    sensitive: [3, 17, 40],
    regions: Map.of_pairs([(RegionId(0), List.filled_by(3, i => SiteId(i))), (1, [3, 4])]),
  }

  index = Index.new(forum.sightings, forum.sensitive, forum.regions)
  for place in places() {
    for _ in 0..3 {
      period = between(rng.between(-20, 520), rng.between(-20, 520))
      expect_agreement(forum, index, place, period, between(rng.below(100), rng.below(100)))
    }
  }
}

// The sizes straddle those at which sorting changes its method and a place gets a life list.
test "a forum of any proportions gets the plain version's answers" (seed: u64) {
  var rng = random.new(seed)
  (species, days, ids) = (1 << rng.below(6), 1 << rng.below(8), 1 << rng.below(63))
  forum = Forum {
    sightings: List.filled_by(1 << rng.below(10), _ => Sighting {
      id: SightingId(rng.below(ids)),
      site: SiteId(rng.below(rng.below(4) + 1)),
      species: SpeciesId(rng.below(rng.below(species) + 1)),
      date: day(rng.below(days)),
    }),
    sensitive: [3],
    regions: Map.of_pairs([(RegionId(0), List.filled_by(3, i => SiteId(i))), (1, [3, 4])]),
  }

  index = Index.new(forum.sightings, forum.sensitive, forum.regions)
  place = places()[rng.below(places().size)]
  periods = List.filled_by(2, _ => between(rng.between(-days / 2, days), rng.between(0, days)))
  expect_agreement(forum, index, place, periods[0], periods[1])
}
