// Why a place's earliest rows in a season are its list.
part of checklists

spec fn Index.season_entry_for(self, row: Row) -> SeasonEntry {
  spec entry = @entry_for(row)

  SeasonEntry {
    species: entry.species,
    first_day: MonthDay { month: entry.first_date.month, day: entry.first_date.day },
    year: if entry.sighting is none { none } else { entry.first_date.year },
    sighting: entry.sighting,
  }
}

proof fn Index.season_row_is_true(self, sighting: Sighting, season: Season, cycle: Cycle) {
  require @given().sightings.has(sighting), cycle.is_of(season)

  spec row = @row_of(sighting)

  claim row.species == @species.number(u32(sighting.species))
  claim @given().describes(@season_entry_for(row), sighting)
  claim cycle.has(row.day) == given.is_in_season(sighting.date, season)

  cycle.has_date(season, sighting.date)
}

// Of the rows that a place shows in a season, those that were found are the earliest.
spec fn Index.are_found(
  self,
  found: [Row],
  rows: [Row],
  place: Place,
  season: Season,
  cycle: Cycle,
) -> Bool {
  cycle.is_of(season)
    and @places.source.is_shown_in(rows, place, season, cycle)
    and are_earliest(found, rows, cycle)
}

// Each row that was found is that of a sighting that counts.
spec fn Index.sighting_in(
  self,
  found: [Row],
  rows: [Row],
  place: Place,
  season: Season,
  cycle: Cycle,
  at: Int,
) -> Sighting {
  opaque

  require @are_found(found, rows, place, season, cycle), 0 <= at < found.size
  claim @given().sightings.has(result) and @given().counts_in(result, place, season)
  claim @row_of(result) == found[at]

  proof unfold @places.source.is_shown_in(rows, place, season, cycle)
  proof unfold are_earliest(found, rows, cycle)

  sightings = @given().sightings
  prove any sighting in sightings {
    @given().counts_in(sighting, place, season) and @row_of(sighting) == found[at]
  }

  position = sightings.find_where(
    sighting => @given().counts_in(sighting, place, season) and @row_of(sighting) == found[at]
  )
  sightings[position else 0]
}

// A sighting that counts has its species found, on a day that's no later. If it's the same day,
// then the id is no higher.
proof fn Index.finds_sighting(
  self,
  found: [Row],
  rows: [Row],
  place: Place,
  season: Season,
  cycle: Cycle,
  sighting: Sighting,
) {
  require @are_found(found, rows, place, season, cycle)
  require @given().sightings.has(sighting), @given().counts_in(sighting, place, season)

  spec own = @row_of(sighting)

  claim any row in found {
    row.species == own.species
      and history.is_no_later(cycle, row.day, own.day)
      and (row.day != own.day or row.origin <= own.origin)
  }

  @season_row_is_true(sighting, season, cycle)
}

proof fn Index.found_is_earliest(
  self,
  found: [Row],
  rows: [Row],
  place: Place,
  season: Season,
  cycle: Cycle,
  at: Int,
) {
  require @are_found(found, rows, place, season, cycle), 0 <= at < found.size
  claim @given().is_entry_in(@season_entry_for(found[at]), place, season)
  claim found[at].species < @species.ids.size

  sighting = @sighting_in(found, rows, place, season, cycle, at)
  @season_row_is_true(sighting, season, cycle)

  prove every other in @given().sightings {
    if other.species == sighting.species and @given().counts_in(other, place, season) {
      given.comes_first(sighting, other, season)
    }
  } by {
    @finds_sighting(found, rows, place, season, cycle, other)
    cycle.keeps_order(season, sighting.date, other.date)
  }
}

proof fn Index.found_in_order(
  self,
  found: [Row],
  rows: [Row],
  place: Place,
  season: Season,
  cycle: Cycle,
  a: Int,
  b: Int,
) {
  require @are_found(found, rows, place, season, cycle), 0 <= a < b < found.size

  spec (first, second) = (@season_entry_for(found[a]), @season_entry_for(found[b]))

  claim first.species != second.species and given.is_listed_before(first, second, season)

  earlier = @sighting_in(found, rows, place, season, cycle, a)
  later = @sighting_in(found, rows, place, season, cycle, b)
  @season_row_is_true(earlier, season, cycle)
  @season_row_is_true(later, season, cycle)
  cycle.keeps_order(season, earlier.date, later.date)
}

// The entries for some rows are a season's list.
spec fn Index.are_season_rows(self, found: [Row], place: Place, season: Season) -> Bool {
  opaque

  @given().is_season_list(found.map(row => @season_entry_for(row)), place, season)
    and every row in found { row.species < @species.ids.size }
}

proof fn Index.lists_season(
  self,
  found: [Row],
  rows: [Row],
  place: Place,
  season: Season,
  cycle: Cycle,
) {
  require @are_found(found, rows, place, season, cycle)

  spec entries = found.map(row => @season_entry_for(row))

  claim @given().is_season_list(entries, place, season)
  claim @given().is_discreet_in(entries, place, season)
  claim @are_season_rows(found, place, season)

  prove every at, entry in entries {
    @given().is_entry_in(entry, place, season) and found[at].species < @species.ids.size
  } by {
    @found_is_earliest(found, rows, place, season, cycle, at)
  }

  prove every at, entry in entries {
    every earlier in 0..at {
      entries[earlier].species != entry.species
        and given.is_listed_before(entries[earlier], entry, season)
    }
  } by {
    @found_in_order(found, rows, place, season, cycle, earlier, at)
  }

  // No species is left out.
  prove every sighting in @given().sightings {
    if @given().counts_in(sighting, place, season) { has_season_entry(entries, sighting.species) }
  } by {
    @finds_sighting(found, rows, place, season, cycle, sighting)
  }
}
