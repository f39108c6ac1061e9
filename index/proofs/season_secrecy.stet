// Why two forums that differ only in what's withheld have the same list for a season.
part of checklists

// Two sightings have the same species and day of the year. Unless the species is sensitive, they
// have the same date and id too.
spec fn look_alike(sighting: Sighting, twin: Sighting, is_sensitive: Bool) -> Bool {
  twin.species == sighting.species
    and twin.date.month == sighting.date.month
    and twin.date.day == sighting.date.day
    and (is_sensitive or (twin.date == sighting.date and twin.id == sighting.id))
}

// Each sighting that counts in one forum looks like one that counts in the other.
spec fn has_twins(one: Given, other: Given, place: Place, season: Season) -> Bool {
  every sighting in one.sightings {
    if one.counts_in(sighting, place, season) {
      one.sensitive.has(sighting.species) == other.sensitive.has(sighting.species)
        and any twin in other.sightings {
          other.counts_in(twin, place, season)
            and look_alike(sighting, twin, one.sensitive.has(sighting.species))
        }
    }
  }
}

spec fn are_twins(one: Given, other: Given, place: Place, season: Season) -> Bool {
  has_twins(one, other, place, season) and has_twins(other, one, place, season)
}

proof fn redating_keeps_season(forum: Given, moved: Given, place: Place, season: Season) {
  require forum.is_redated_to(moved, season)
  claim are_twins(forum, moved, place, season)
}

proof fn moving_keeps_season(forum: Given, moved: Given, place: Place, season: Season) {
  require forum.is_moved_to(moved, place)
  claim are_twins(forum, moved, place, season)
}

proof fn season_entries_carry_over(
  one: Given,
  other: Given,
  entries: [SeasonEntry],
  others: [SeasonEntry],
  place: Place,
  season: Season,
) {
  require are_twins(one, other, place, season)
  require one.is_season_list(entries, place, season), other.is_season_list(others, place, season)
  claim every entry in entries { others.has(entry) }
}

proof fn season_lists_agree(almanac: Almanac, other: Almanac, place: Place, season: Season) {
  require are_twins(almanac.given(), other.given(), place, season)
  claim if almanac.checklist(place, season) returns list
      and other.checklist(place, season) returns same {
    list.entries == same.entries
  }

  if almanac.checklist(place, season) returns list and other.checklist(place, season) returns same {
    (one, two) = (almanac.given(), other.given())
    season_entries_carry_over(one, two, list.entries, same.entries, place, season)
    season_entries_carry_over(two, one, same.entries, list.entries, place, season)
    same_members_sorted(list.entries, same.entries, (a, b) => given.is_listed_before(a, b, season))
  }
}
