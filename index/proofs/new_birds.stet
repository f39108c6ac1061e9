// Why the birds that are called new are the right ones, and give nothing away that's withheld.
part of checklists

// A list has each species that was there, unless it's sensitive and the list withholds those.
spec fn is_listed(forum: Given, species: SpeciesId, place: Place, when: When) -> Bool {
  not forum.was_absent(species, place, when)
    and (not forum.sensitive.has(species) or forum.shows_sensitive_during(place, when))
}

proof fn lists_species(forum: Given, entries: [Entry], place: Place, period: Period) {
  require forum.is_checklist(entries, place, period)
  claim every species: SpeciesId {
    has_entry(entries, species) == is_listed(forum, species, place, :period(period))
  }
}

proof fn season_lists_species(forum: Given, entries: [SeasonEntry], place: Place, season: Season) {
  require forum.is_season_list(entries, place, season)
  claim every species: SpeciesId {
    has_season_entry(entries, species) == is_listed(forum, species, place, :season(season))
  }
}

proof fn filter_twice(entries: [Entry], first: fn(Entry) -> Bool, second: fn(Entry) -> Bool) {
  claim entries.filter(first).filter(second)
    == entries.filter(entry => first(entry) and second(entry))

  if entries.size > 0 { filter_twice(entries[..entries.size - 1], first, second) }
}

// Only a sensitive species' entry lacks a sighting, and only a list that shows them has one.
proof fn keeps_new(
  forum: Given,
  now: [Entry],
  then: [Entry],
  place: Place,
  period: Period,
  earlier: Period,
) {
  require forum.is_checklist(now, place, period)

  spec unlisted = now.filter(entry => not has_entry(then, entry.species))
  spec kept = if forum.shows_sensitive(place, earlier) {
    unlisted
  } else {
    unlisted.filter(entry => entry.sighting is not none)
  }

  claim kept == forum.new_among(now, then, place, period, earlier)

  filter_twice(
    now,
    entry => not has_entry(then, entry.species),
    entry => entry.sighting is not none,
  )
  prove every entry in now {
    (entry.sighting is none) == forum.sensitive.has(entry.species)
      and (entry.sighting is not none or forum.shows_sensitive(place, period))
  }

  filter_same(
    now,
    entry => not has_entry(then, entry.species)
      and (forum.shows_sensitive(place, earlier) or entry.sighting is not none),
    entry => not has_entry(then, entry.species)
      and forum.may_be_new(entry.species, place, :period(period), :period(earlier)),
  )
}

// Keeping just the new species of a list gives the new birds.
proof fn lists_news(
  forum: Given,
  now: [Entry],
  place: Place,
  period: Period,
  then: When,
  is_kept: fn(Entry) -> Bool,
) {
  require forum.is_checklist(now, place, period)
  require every entry in now {
    is_kept(entry) == forum.is_new(entry.species, place, :period(period), then)
  }

  claim forum.are_news(now.filter(is_kept), place, period, then)
}

proof fn lists_news_since(
  forum: Given,
  now: [Entry],
  then: [Entry],
  place: Place,
  period: Period,
  earlier: Period,
) {
  require forum.is_checklist(now, place, period), forum.is_checklist(then, place, earlier)
  claim forum.are_news(
    forum.new_among(now, then, place, period, earlier),
    place,
    period,
    :period(earlier),
  )

  // Where a species may be new, being off the earlier list means that it was absent.
  lists_species(forum, then, place, earlier)
  lists_news(forum, now, place, period, :period(earlier), entry => {
    not has_entry(then, entry.species)
      and forum.may_be_new(entry.species, place, :period(period), :period(earlier))
  })
}

proof fn lists_season_news(
  forum: Given,
  now: [SeasonEntry],
  place: Place,
  season: Season,
  then: When,
  is_kept: fn(SeasonEntry) -> Bool,
) {
  require forum.is_season_list(now, place, season)
  require every entry in now {
    is_kept(entry) == forum.is_new(entry.species, place, :season(season), then)
  }

  claim forum.are_season_news(now.filter(is_kept), place, season, then)
}

// Against a side that withholds, the new species are the ordinary ones that were absent.
proof fn same_are_new(forum: Given, stripped: Given, place: Place, now: When, then: When) {
  require forum.is_stripped_to(stripped), not forum.shows_sensitive_during(place, then)
  claim every species: SpeciesId {
    forum.is_new(species, place, now, then)
      == (not forum.sensitive.has(species) and stripped.is_new(species, place, now, then))
  }
}

proof fn news_agree(
  forum: Given,
  stripped: Given,
  news: [Entry],
  others: [Entry],
  place: Place,
  period: Period,
  then: When,
) {
  require forum.is_stripped_to(stripped), not forum.shows_sensitive_during(place, then)
  require forum.are_news(news, place, period, then), stripped.are_news(others, place, period, then)
  claim news == others

  same_are_new(forum, stripped, place, :period(period), then)
  unfold stripped.are_news(others, place, period, then)

  // Both have the same species, and each has the same entry in both.
  prove every entry in news { has_entry(others, entry.species) }
  prove every entry in others { has_entry(news, entry.species) }
  prove every entry in news {
    every same in others {
      if entry.species == same.species { entry == same }
    }
  }

  same_members_sorted(news, others, (a, b) => {
    a.first_date < b.first_date or (a.first_date == b.first_date and a.species < b.species)
  })
}

proof fn season_news_agree(
  forum: Given,
  stripped: Given,
  news: [SeasonEntry],
  others: [SeasonEntry],
  place: Place,
  season: Season,
  then: When,
) {
  require forum.is_stripped_to(stripped), not forum.shows_sensitive_during(place, then)
  require forum.are_season_news(news, place, season, then)
  require stripped.are_season_news(others, place, season, then)
  claim news == others

  same_are_new(forum, stripped, place, :season(season), then)
  unfold stripped.are_season_news(others, place, season, then)

  // Both have the same species, and each has the same entry in both.
  prove every entry in news { has_season_entry(others, entry.species) }
  prove every entry in others { has_season_entry(news, entry.species) }
  prove every entry in news {
    every same in others {
      if entry.species == same.species { entry == same }
    }
  }

  same_members_sorted(news, others, (a, b) => given.is_listed_before(a, b, season))
}
