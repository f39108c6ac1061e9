// When a sensitive bird is called new.
import checklists { Period, Place, Sighting, When }
import ./birds {
  almanac_of, date, entry, harrier, marsh, may, mays, only, owl, region, robin, season_entry, seen,
  vague, wood, wren,
}

fn all_may(year: Int) -> Period { Period.new(date(year, 5, 1), date(year, 5, 31)) }

// Only the marsh reported in 2025, so that year's harrier is withheld.
fn two_mays() -> List<Sighting> {
  [
    seen(1, robin, marsh, date(2025, 5, 6)),
    seen(2, harrier, marsh, date(2025, 5, 6)),
    seen(3, robin, marsh, may(6)),
    seen(4, harrier, marsh, may(6)),
    seen(5, wren, wood, may(9)),
  ]
}

// The wood reports in 2025 too, and has an owl in 2026.
fn two_shown_mays() -> List<Sighting> {
  two_mays() + [seen(6, robin, wood, date(2025, 5, 20)), seen(7, owl, wood, may(12))]
}

test "a bird that was there last year isn't new, even if it was withheld then" {
  (index, place) = (almanac_of(two_mays()).index, each(region, Place.everywhere))
  expect index.checklist(place, all_may(2026)).entries
    == [entry(robin, may(6), 3), entry(harrier, may(6), none), entry(wren, may(9), 5)]
  expect index.new_since(place, all_may(2026), all_may(2025)).entries == [entry(wren, may(9), 5)]
}

test "nor is one that really was absent from a period that withholds" {
  index = almanac_of(two_mays().filter(sighting => sighting.id != 2)).index
  expect index.new_since(region, all_may(2026), all_may(2025))
    == almanac_of(two_mays()).index.new_since(region, all_may(2026), all_may(2025))
  expect index.new_since(region, all_may(2026), all_may(2024)).entries
    == [entry(robin, may(6), 3), entry(wren, may(9), 5)]
}

test "a sensitive bird can be new if both periods show them" {
  index = almanac_of(two_shown_mays()).index
  up_to_19th = Period.new(date(2025, 5, 1), date(2025, 5, 19))
  up_to_20th = Period.new(date(2025, 5, 1), date(2025, 5, 20))
  expect index.new_since(region, all_may(2026), each(all_may(2025), up_to_20th)).entries
    == [entry(wren, may(9), 5), entry(owl, may(12), none)]
  expect index.new_since(region, all_may(2026), up_to_19th).entries == [entry(wren, may(9), 5)]
}

test "the same goes for periods and seasons in any pairing" {
  last_year = each(When.period(all_may(2025)), When.season(mays(only(2025))))
  the_wren = season_entry(wren, may(9), 5)
  the_owl = vague(owl, 5, 12)

  withheld = almanac_of(two_mays())
  expect withheld.new_in_season(region, mays(only(2026)), last_year).entries == [the_wren]
  expect withheld.new_in_period(region, all_may(2026), last_year).entries
    == [entry(wren, may(9), 5)]

  shown = almanac_of(two_shown_mays())
  expect shown.new_in_season(region, mays(only(2026)), last_year).entries == [the_wren, the_owl]
  expect shown.new_in_period(region, all_may(2026), last_year).entries
    == [entry(wren, may(9), 5), entry(owl, may(12), none)]
}
