// Why a bird that's called new wasn't there on the other side's days.
part of checklists

// A list has each species that was there, unless it's sensitive and the list withholds those.
proof fn unlisted_were_absent(forum: Given, entries: [Entry], place: Place, period: Period) {
  require forum.is_checklist(entries, place, period)
  claim every species: SpeciesId {
    has_entry(entries, species)
      or (forum.sensitive.has(species) and not forum.shows_sensitive(place, period))
      or forum.was_absent(species, place, :period(period))
  }
}

proof fn unlisted_were_absent_in(
  forum: Given,
  entries: [SeasonEntry],
  place: Place,
  season: Season,
) {
  require forum.is_season_list(entries, place, season)
  claim every species: SpeciesId {
    has_season_entry(entries, species)
      or (forum.sensitive.has(species) and not forum.shows_sensitive_in(place, season))
      or forum.was_absent(species, place, :season(season))
  }
}

proof fn filter_twice(entries: [Entry], first: fn(Entry) -> Bool, second: fn(Entry) -> Bool) {
  claim entries.filter(first).filter(second)
    == entries.filter(entry => first(entry) and second(entry))

  if entries.size > 0 { filter_twice(entries[..entries.size - 1], first, second) }
}

// Only a sensitive species' entry lacks a sighting, and only a list that shows them has one.
proof fn keeps_new(
  forum: Given,
  now: [Entry],
  then: [Entry],
  place: Place,
  period: Period,
  earlier: Period,
) {
  require forum.is_checklist(now, place, period)

  spec unlisted = now.filter(entry => not has_entry(then, entry.species))
  spec kept = if forum.shows_sensitive(place, earlier) {
    unlisted
  } else {
    unlisted.filter(entry => entry.sighting is not none)
  }

  claim kept == forum.new_among(now, then, place, period, earlier)

  filter_twice(
    now,
    entry => not has_entry(then, entry.species),
    entry => entry.sighting is not none,
  )
  prove every entry in now {
    (entry.sighting is none) == forum.sensitive.has(entry.species)
      and (entry.sighting is not none or forum.shows_sensitive(place, period))
  }

  filter_same(
    now,
    entry => not has_entry(then, entry.species)
      and (forum.shows_sensitive(place, earlier) or entry.sighting is not none),
    entry => not has_entry(then, entry.species)
      and forum.may_be_new(entry.species, place, :period(period), :period(earlier)),
  )
}
