// Why the birds that are called new are the right ones, and give nothing away that's withheld.
part of checklists

// A list has each species that was there, unless it's sensitive and the list withholds those.
spec fn is_listed(forum: Given, species: SpeciesId, place: Place, when: When) -> Bool {
  not forum.was_absent(species, place, when)
    and (not forum.sensitive.has(species) or forum.shows_sensitive_during(place, when))
}

proof fn lists_species(forum: Given, entries: [Entry], place: Place, period: Period) {
  require forum.is_checklist(entries, place, period)
  claim every species: SpeciesId {
    has_entry(entries, species) == is_listed(forum, species, place, :period(period))
  }
}

proof fn season_lists_species(forum: Given, entries: [SeasonEntry], place: Place, season: Season) {
  require forum.is_season_list(entries, place, season)
  claim every species: SpeciesId {
    has_season_entry(entries, species) == is_listed(forum, species, place, :season(season))
  }
}

spec fn are_species_of(species: SpeciesSet, rows: [Row]) -> Bool {
  every number: u32 {
    species.holds(number) == any row in rows { row.species == number }
  }
}

// A baseline has the species of a place's list, and says whether that shows sensitive ones.
spec fn Index.is_baseline(self, baseline: Baseline, place: Place, when: When) -> Bool {
  opaque

  baseline.is_sensitive == @is_sensitive
    and baseline.shows_sensitive == @given().shows_sensitive_during(place, when)
    and every number, id in @species.ids {
      baseline.listed.holds(u32(number)) == is_listed(@given(), SpeciesId(id), place, when)
    }
}

proof fn Index.period_is_baseline(
  self,
  baseline: Baseline,
  found: [Row],
  place: Place,
  period: Period,
) {
  spec entries = @entries_for(found)

  require @given().is_checklist(entries, place, period), are_species_of(baseline.listed, found)
  require every row in found { row.species < @species.ids.size }
  require baseline.is_sensitive == @is_sensitive
  require baseline.shows_sensitive == @given().shows_sensitive(place, period)

  claim @is_baseline(baseline, place, :period(period))

  prove every number, id in @species.ids {
    baseline.listed.holds(u32(number)) == has_entry(entries, SpeciesId(id))
  }
}

proof fn Index.season_is_baseline(
  self,
  baseline: Baseline,
  found: [Row],
  place: Place,
  season: Season,
) {
  spec entries = found.map(row => @season_entry_for(row))

  require @are_season_rows(found, place, season), are_species_of(baseline.listed, found)
  require baseline.is_sensitive == @is_sensitive
  require baseline.shows_sensitive == @given().shows_sensitive_in(place, season)

  claim @is_baseline(baseline, place, :season(season))

  season_lists_species(@given(), entries, place, season)
}

// Of the species on a list, a baseline picks out just the new ones.
proof fn Index.picks_new(self, baseline: Baseline, place: Place, now: When, then: When) {
  require @is_baseline(baseline, place, then)
  claim every number, id in @species.ids {
    if is_listed(@given(), SpeciesId(id), place, now) {
      baseline.shows_absent(u32(number)) == @given().is_new(SpeciesId(id), place, now, then)
    }
  }
}

proof fn Index.lists_news(
  self,
  found: [Row],
  baseline: Baseline,
  place: Place,
  period: Period,
  then: When,
) {
  spec (entries, news) = (@entries_for(found), @entries_for(baseline.new_among(found)))

  require @given().is_checklist(entries, place, period), @is_baseline(baseline, place, then)
  require every row in found { row.species < @species.ids.size }

  claim news == @given().news_of(entries, place, period, then)
  claim @given().are_news(news, place, period, then)

  lists_species(@given(), entries, place, period)
  @picks_new(baseline, place, :period(period), then)
  prove every row in found {
    baseline.shows_absent(row.species)
      == @given().is_new(@entry_for(row).species, place, :period(period), then)
  }

  prove news
    == entries.filter(entry => @given().is_new(entry.species, place, :period(period), then))
}

proof fn Index.lists_season_news(
  self,
  found: [Row],
  baseline: Baseline,
  place: Place,
  season: Season,
  then: When,
) {
  spec entries = found.map(row => @season_entry_for(row))
  spec news = baseline.new_among(found).map(row => @season_entry_for(row))

  require @are_season_rows(found, place, season), @is_baseline(baseline, place, then)

  claim news == @given().season_news_of(entries, place, season, then)
  claim @given().are_season_news(news, place, season, then)

  season_lists_species(@given(), entries, place, season)
  @picks_new(baseline, place, :season(season), then)

  prove news
    == entries.filter(entry => @given().is_new(entry.species, place, :season(season), then))
}

// Where a species may be new, it was absent exactly when it's off the earlier list.
proof fn news_by_lists(
  forum: Given,
  now: [Entry],
  then: [Entry],
  place: Place,
  period: Period,
  earlier: Period,
) {
  require forum.is_checklist(then, place, earlier)
  claim forum.news_of(now, place, period, :period(earlier))
    == forum.new_among(now, then, place, period, earlier)

  lists_species(forum, then, place, earlier)
}

// Against a side that withholds, the new species are the ordinary ones that were absent.
proof fn same_are_new(forum: Given, stripped: Given, place: Place, now: When, then: When) {
  require forum.is_stripped_to(stripped), not forum.shows_sensitive_during(place, then)
  claim every species: SpeciesId {
    forum.is_new(species, place, now, then)
      == (not forum.sensitive.has(species) and stripped.is_new(species, place, now, then))
  }
}

proof fn news_agree(
  forum: Given,
  stripped: Given,
  news: [Entry],
  others: [Entry],
  place: Place,
  period: Period,
  then: When,
) {
  require forum.is_stripped_to(stripped), not forum.shows_sensitive_during(place, then)
  require forum.are_news(news, place, period, then), stripped.are_news(others, place, period, then)
  claim news == others

  same_are_new(forum, stripped, place, :period(period), then)
  unfold stripped.are_news(others, place, period, then)

  // Both have the same species, and each has the same entry in both.
  prove every entry in news { has_entry(others, entry.species) }
  prove every entry in others { has_entry(news, entry.species) }
  prove every entry in news {
    every same in others {
      if entry.species == same.species { entry == same }
    }
  }

  same_members_sorted(news, others, (a, b) => {
    a.first_date < b.first_date or (a.first_date == b.first_date and a.species < b.species)
  })
}

proof fn season_news_agree(
  forum: Given,
  stripped: Given,
  news: [SeasonEntry],
  others: [SeasonEntry],
  place: Place,
  season: Season,
  then: When,
) {
  require forum.is_stripped_to(stripped), not forum.shows_sensitive_during(place, then)
  require forum.are_season_news(news, place, season, then)
  require stripped.are_season_news(others, place, season, then)
  claim news == others

  same_are_new(forum, stripped, place, :season(season), then)
  unfold stripped.are_season_news(others, place, season, then)

  // Both have the same species, and each has the same entry in both.
  prove every entry in news { has_season_entry(others, entry.species) }
  prove every entry in others { has_season_entry(news, entry.species) }
  prove every entry in news {
    every same in others {
      if entry.species == same.species { entry == same }
    }
  }

  same_members_sorted(news, others, (a, b) => given.is_listed_before(a, b, season))
}
