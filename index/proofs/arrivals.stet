// Why a species' first row in each of a season's years is its table.
part of checklists

spec fn arrival_for(row: Row, cycle: Cycle) -> Arrival {
  Arrival {
    season_year: cycle.year_of(row.day),
    first_date: date_for(row.day),
    sighting: SightingId(row.origin),
  }
}

proof fn Index.arrival_is_true(self, sighting: Sighting, season: Season, cycle: Cycle) {
  require @given().sightings.has(sighting), cycle.is_of(season)

  spec row = @row_of(sighting)

  claim row.species == @species.number(u32(sighting.species))
  claim given.is_line_for(arrival_for(row, cycle), sighting, season)
  claim cycle.has(row.day) == given.is_in_season(sighting.date, season)

  // The year that's worked out from a row's day is the one in which its date's season starts.
  cycle.keeps_year(season, sighting.date)
}

proof fn Index.lists_arrivals(
  self,
  found: [Row],
  rows: [Row],
  place: Place,
  season: Season,
  cycle: Cycle,
  number: u32,
) {
  require cycle.is_of(season), @places.source.is_shown_in(rows, place, season, cycle)
  require number < @species.ids.size, not @is_sensitive[number]
  require are_arrivals(found, rows, cycle, number, through: days.last_year)

  spec species = SpeciesId(@species.ids[number])
  spec lines = found.map(row => arrival_for(row, cycle))

  claim @given().is_table(lines, place, season, species)

  unfold @places.source.is_shown_in(rows, place, season, cycle)
  @species.reads_back(number)
  prove every sighting in @given().sightings {
    @row_of(sighting).species == @species.number(u32(sighting.species))
      and given.is_line_for(arrival_for(@row_of(sighting), cycle), sighting, season)
      and cycle.has(@row_of(sighting).day) == given.is_in_season(sighting.date, season)
  } by {
    @arrival_is_true(sighting, season, cycle)
  }
}

proof fn lines_agree(
  forum: Given,
  lines: [Arrival],
  entries: [SeasonEntry],
  place: Place,
  season: Season,
  species: SpeciesId,
) {
  require forum.is_table(lines, place, season, species)
  require forum.is_season_list(entries, place, season)
  claim forum.agrees(lines, entries, season, species)
}

// Each sighting that counts toward a table in one forum also does in the other.
spec fn are_in_both(
  one: Given,
  other: Given,
  place: Place,
  season: Season,
  species: SpeciesId,
) -> Bool {
  every sighting in one.sightings {
    if one.is_for_table(sighting, place, season, species) {
      other.sightings.has(sighting) and other.is_for_table(sighting, place, season, species)
    }
  }
}

proof fn tables_carry_over(
  one: Given,
  other: Given,
  lines: [Arrival],
  others: [Arrival],
  place: Place,
  season: Season,
  species: SpeciesId,
) {
  require are_in_both(one, other, place, season, species)
  require are_in_both(other, one, place, season, species)
  require one.is_table(lines, place, season, species)
  require other.is_table(others, place, season, species)
  claim every line in lines { others.has(line) }
}
