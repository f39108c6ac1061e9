// Says the same of seasons. These words share no code with the almanac either.
part of given

// A month and day come after New Year in a season, since they're before those that it starts on.
pub spec fn is_next_year(season: Season, month: Int, day: Int) -> Bool {
  month < season.first.month or (month == season.first.month and day < season.first.day)
}

// Puts months and days in a season's order. 5 January is 105, or 1305 if it's after New Year.
pub spec fn order_in(season: Season, month: Int, day: Int) -> Int {
  100 * (if is_next_year(season, month, day) { month + 12 } else { month }) + day
}

pub spec fn is_in_season(date: Date, season: Season) -> Bool {
  opaque
  spec year = date.year - Int(is_next_year(season, date.month, date.day))

  order_in(season, date.month, date.day) <= order_in(season, season.last.month, season.last.day)
    and if season.years is some(years) { years.first <= year <= years.last } else { true }
}

pub spec fn Given.is_ordinary_in(self, sighting: Sighting, place: Place, season: Season) -> Bool {
  not @sensitive.has(sighting.species)
    and @is_at(sighting.site, place)
    and is_in_season(sighting.date, season)
}

// A place shows its sensitive species for a season if two of its sites had ordinary birds in it,
// whether or not in the same year.
pub spec fn Given.shows_sensitive_in(self, place: Place, season: Season) -> Bool {
  opaque

  any a in @sightings {
    any b in @sightings {
      a.site != b.site and @is_ordinary_in(a, place, season) and @is_ordinary_in(b, place, season)
    }
  }
}

// A sighting counts toward a season's list.
pub spec fn Given.counts_in(self, sighting: Sighting, place: Place, season: Season) -> Bool {
  @is_at(sighting.site, place)
    and is_in_season(sighting.date, season)
    and (not @sensitive.has(sighting.species) or @shows_sensitive_in(place, season))
}

// A sighting is earlier in a season than another, or else in an earlier year, or else its id is no
// higher.
pub spec fn comes_first(sighting: Sighting, other: Sighting, season: Season) -> Bool {
  spec (date, then) = (sighting.date, other.date)

  order_in(season, date.month, date.day) < order_in(season, then.month, then.day)
    or (date.month == then.month and date.day == then.day and date.year < then.year)
    or (date == then and sighting.id <= other.id)
}

pub spec fn Given.is_earliest_in(self, sighting: Sighting, place: Place, season: Season) -> Bool {
  @counts_in(sighting, place, season) and every other in @sightings {
    if other.species == sighting.species and @counts_in(other, place, season) {
      comes_first(sighting, other, season)
    }
  }
}

// An entry has a sighting's species, month and day. It has its year and id too, unless the species
// is sensitive.
pub spec fn Given.describes(self, entry: SeasonEntry, sighting: Sighting) -> Bool {
  entry.species == sighting.species
    and entry.first_day.month == sighting.date.month
    and entry.first_day.day == sighting.date.day
    and if @sensitive.has(entry.species) {
      entry.year is none and entry.sighting is none
    } else {
      entry.year == sighting.date.year and entry.sighting == sighting.id
    }
}

pub spec fn Given.is_entry_in(self, entry: SeasonEntry, place: Place, season: Season) -> Bool {
  any sighting in @sightings {
    @is_earliest_in(sighting, place, season) and @describes(entry, sighting)
  }
}

pub spec fn has_season_entry(entries: [SeasonEntry], species: SpeciesId) -> Bool {
  any entry in entries { entry.species == species }
}

// Entries are in order of day in the season, and then of species.
pub spec fn is_listed_before(entry: SeasonEntry, other: SeasonEntry, season: Season) -> Bool {
  spec order = order_in(season, entry.first_day.month, entry.first_day.day)
  spec others = order_in(season, other.first_day.month, other.first_day.day)

  order < others or (order == others and entry.species < other.species)
}

// Each species that was seen is listed once, in order, with its earliest sighting in the season,
// and nothing else is.
pub spec fn Given.is_season_list(
  self,
  entries: [SeasonEntry],
  place: Place,
  season: Season,
) -> Bool {
  (every at, entry in entries {
    every earlier in entries[..at] {
      earlier.species != entry.species and is_listed_before(earlier, entry, season)
    }
  })
    and (every entry in entries { @is_entry_in(entry, place, season) })
    and every sighting in @sightings {
      if @counts_in(sighting, place, season) { has_season_entry(entries, sighting.species) }
    }
}

// The entries of a season's list whose species are new.
pub spec fn Given.season_news_of(
  self,
  entries: [SeasonEntry],
  place: Place,
  season: Season,
  then: When,
) -> List<SeasonEntry> {
  opaque

  entries.filter(entry => @is_new(entry.species, place, :season(season), then))
}

// Each new species is listed once, in order, with its earliest sighting in the season, and nothing
// else is.
pub spec fn Given.are_season_news(
  self,
  entries: [SeasonEntry],
  place: Place,
  season: Season,
  then: When,
) -> Bool {
  opaque

  (every at, entry in entries {
    every earlier in entries[..at] {
      earlier.species != entry.species and is_listed_before(earlier, entry, season)
    }
  })
    and (every entry in entries {
      @is_entry_in(entry, place, season) and @is_new(entry.species, place, :season(season), then)
    })
    and every sighting in @sightings {
      if @counts_in(sighting, place, season)
          and @is_new(sighting.species, place, :season(season), then) {
        has_season_entry(entries, sighting.species)
      }
    }
}

// The harm to rule out, said without the rule for hiding: a list never gives a sensitive species'
// sighting or year, a site's never has one at all, and whichever site is suspected of it, another
// sent in ordinary birds in the season too.
pub spec fn Given.is_discreet_in(
  self,
  entries: [SeasonEntry],
  place: Place,
  season: Season,
) -> Bool {
  every entry in entries {
    if @sensitive.has(entry.species) {
      entry.sighting is none
        and entry.year is none
        and place is not :site(_)
        and every suspect: SiteId {
          any other in @sightings {
            other.site != suspect and @is_ordinary_in(other, place, season)
          }
        }
    }
  }
}

// A season's list may take two probes for each species, this many times over.
pub spec fn rounds_in(season: Season) -> Int {
  if season.years is some(years) { return years.last - years.first + 1 }
  if is_next_year(season, season.last.month, season.last.day) { 2 } else { 1 }
}

// Another forum is the same, except that a season's sensitive sightings may have moved to the same
// day in others of its years.
pub spec fn Given.is_redated_to(self, other: Given, season: Season) -> Bool {
  identical(other.regions, @regions)
    and other.sensitive == @sensitive
    and other.sightings.size == @sightings.size
    and every at, sighting in @sightings { @may_be_redated(sighting, other.sightings[at], season) }
}

pub spec fn Given.may_be_redated(
  self,
  sighting: Sighting,
  moved: Sighting,
  season: Season,
) -> Bool {
  moved == sighting
    or (moved == Sighting { ..sighting, date: moved.date }
      and @sensitive.has(sighting.species)
      and moved.date.month == sighting.date.month
      and moved.date.day == sighting.date.day
      and is_in_season(sighting.date, season)
      and is_in_season(moved.date, season))
}

// The year in which a date's season starts.
pub spec fn year_in(season: Season, date: Date) -> Int {
  date.year - Int(is_next_year(season, date.month, date.day))
}

// A sighting counts toward a species' table of arrivals. A sensitive species' never do.
pub spec fn Given.is_for_table(
  self,
  sighting: Sighting,
  place: Place,
  season: Season,
  species: SpeciesId,
) -> Bool {
  sighting.species == species and @is_ordinary_in(sighting, place, season)
}

// A line has a sighting's date and id, and its season's year.
pub spec fn is_line_for(line: Arrival, sighting: Sighting, season: Season) -> Bool {
  line.season_year == year_in(season, sighting.date)
    and line.first_date == sighting.date
    and line.sighting == sighting.id
}

// A line is for a sighting's year, and has an earlier date, or the same one and an id that's no
// higher.
pub spec fn is_line_by(line: Arrival, sighting: Sighting, season: Season) -> Bool {
  line.season_year == year_in(season, sighting.date)
    and (line.first_date < sighting.date
      or (line.first_date == sighting.date and line.sighting <= sighting.id))
}

// The years rise, so none comes twice. Each line is a sighting that counts, and each such
// sighting's year has a line that's no later than it.
pub spec fn Given.is_table(
  self,
  lines: [Arrival],
  place: Place,
  season: Season,
  species: SpeciesId,
) -> Bool {
  (every at, line in lines {
    every earlier in 0..at { lines[earlier].season_year < line.season_year }
  })
    and (every line in lines {
      any sighting in @sightings {
        @is_for_table(sighting, place, season, species) and is_line_for(line, sighting, season)
      }
    })
    and every sighting in @sightings {
      if @is_for_table(sighting, place, season, species) {
        any line in lines { is_line_by(line, sighting, season) }
      }
    }
}

// An entry is that of the line which is earliest in the season, or the oldest of those that tie.
pub spec fn is_earliest_line(entry: SeasonEntry, lines: [Arrival], season: Season) -> Bool {
  spec order = order_in(season, entry.first_day.month, entry.first_day.day)

  any line in lines {
    entry.first_day.month == line.first_date.month
      and entry.first_day.day == line.first_date.day
      and entry.year == line.first_date.year
      and entry.sighting == line.sighting
      and every other in lines {
        order < order_in(season, other.first_date.month, other.first_date.day)
          or (order == order_in(season, other.first_date.month, other.first_date.day)
            and line.season_year <= other.season_year)
      }
  }
}

// A species that isn't on a list has no lines, and an ordinary one that is has its earliest line's
// entry.
pub spec fn Given.agrees(
  self,
  lines: [Arrival],
  entries: [SeasonEntry],
  season: Season,
  species: SpeciesId,
) -> Bool {
  (has_season_entry(entries, species) or lines.is_empty()) and every entry in entries {
    if entry.species == species and not @sensitive.has(species) {
      is_earliest_line(entry, lines, season)
    }
  }
}

// Another forum has the same regions and ordinary sightings, and any sensitive ones at all.
pub spec fn Given.has_ordinary_of(self, other: Given) -> Bool {
  identical(other.regions, @regions)
    and other.sightings.filter(sighting => not other.sensitive.has(sighting.species))
      == @sightings.filter(sighting => not @sensitive.has(sighting.species))
}
