// Says what the answers have to be, in terms of just what the caller gave. The claims in
// checklists.stet are made of these words, which share no code with the index. None is compiled.
import time { Date }
import ../checklists {
  Arrival, Entry, Period, Place, RegionId, Season, SeasonEntry, Sighting, SiteId, SpeciesId, When,
}

part given_seasons

// The arguments of `Index.new`.
pub spec data Given {
  sightings: List<Sighting>,
  sensitive: List<SpeciesId>,
  regions: Map<RegionId, List<SiteId>>,
}

pub spec fn Given.knows(self, place: Place) -> Bool {
  if place is :region(region) { @regions.has(region) } else { true }
}

pub spec fn Given.is_at(self, site: SiteId, place: Place) -> Bool {
  match place {
    :site(only) => site == only
    :region(region) => @regions.get(region) is some(sites) and sites.has(site)
    :everywhere => true
  }
}

// A sighting is of an ordinary species, at the place and in the period.
pub spec fn Given.is_ordinary(self, sighting: Sighting, place: Place, period: Period) -> Bool {
  not @sensitive.has(sighting.species)
    and @is_at(sighting.site, place)
    and period.first <= sighting.date <= period.last
}

// A place shows its sensitive species for a period if two of its sites had ordinary birds then.
pub spec fn Given.shows_sensitive(self, place: Place, period: Period) -> Bool {
  opaque

  any a in @sightings {
    any b in @sightings {
      a.site != b.site and @is_ordinary(a, place, period) and @is_ordinary(b, place, period)
    }
  }
}

// A sighting counts toward a checklist.
pub spec fn Given.counts(self, sighting: Sighting, place: Place, period: Period) -> Bool {
  @is_at(sighting.site, place)
    and period.first <= sighting.date <= period.last
    and (not @sensitive.has(sighting.species) or @shows_sensitive(place, period))
}

pub spec fn Given.has_seen(self, species: SpeciesId, place: Place, period: Period) -> Bool {
  any sighting in @sightings {
    sighting.species == species and @counts(sighting, place, period)
  }
}

// A sighting counts, and no other of its species that counts is earlier, or on the same day with a
// lower id.
pub spec fn Given.is_earliest(self, sighting: Sighting, place: Place, period: Period) -> Bool {
  @counts(sighting, place, period) and every other in @sightings {
    if other.species == sighting.species and @counts(other, place, period) {
      sighting.date < other.date or (sighting.date == other.date and sighting.id <= other.id)
    }
  }
}

// An entry is that of its species' earliest sighting. It has the id unless the species is
// sensitive.
pub spec fn Given.is_entry(self, entry: Entry, place: Place, period: Period) -> Bool {
  any sighting in @sightings {
    @is_earliest(sighting, place, period)
      and entry.species == sighting.species
      and entry.first_date == sighting.date
      and if @sensitive.has(entry.species) {
        entry.sighting is none
      } else {
        entry.sighting == sighting.id
      }
  }
}

pub spec fn has_entry(entries: [Entry], species: SpeciesId) -> Bool {
  any entry in entries { entry.species == species }
}

// No species comes twice, and the entries are in order of date and then of species.
pub spec fn are_listed_once(entries: [Entry]) -> Bool {
  every at, entry in entries {
    every earlier in entries[..at] {
      earlier.species != entry.species
        and (earlier.first_date < entry.first_date
          or (earlier.first_date == entry.first_date and earlier.species < entry.species))
    }
  }
}

// Each species that was seen is listed once, with its earliest sighting, and nothing else is.
pub spec fn Given.is_checklist(self, entries: [Entry], place: Place, period: Period) -> Bool {
  are_listed_once(entries)
    and (every entry in entries { @is_entry(entry, place, period) })
    and every sighting in @sightings {
      if @counts(sighting, place, period) { has_entry(entries, sighting.species) }
    }
}

// A date is that of a species' earliest sighting, or none if no sighting of it counts.
pub spec fn Given.is_first_date(
  self,
  date: Date?,
  species: SpeciesId,
  place: Place,
  period: Period,
) -> Bool {
  if date is some(first) {
    any sighting in @sightings {
      sighting.species == species
        and sighting.date == first
        and @is_earliest(sighting, place, period)
    }
  } else {
    not @has_seen(species, place, period)
  }
}

// The harm to rule out, said without the rule for hiding: a list never points to the sighting of a
// sensitive species, and a site's list never has one at all. Nor does any list that could be one
// site's under another name, so whichever site is suspected, another sent in ordinary birds too.
pub spec fn Given.is_discreet(self, entries: [Entry], place: Place, period: Period) -> Bool {
  every entry in entries {
    if @sensitive.has(entry.species) {
      entry.sighting is none
        and place is not :site(_)
        and every suspect: SiteId { @has_other_site(suspect, place, period) }
    }
  }
}

pub spec fn Given.has_other_site(self, suspect: SiteId, place: Place, period: Period) -> Bool {
  any other in @sightings {
    other.site != suspect
      and @is_at(other.site, place)
      and not @sensitive.has(other.species)
      and period.first <= other.date <= period.last
  }
}

pub spec fn Given.shows_sensitive_during(self, place: Place, when: When) -> Bool {
  match when {
    :period(period) => @shows_sensitive(place, period)
    :season(season) => @shows_sensitive_in(place, season)
  }
}

// A sensitive species can only be new if the place shows them for both sides of the comparison.
pub spec fn Given.may_be_new(
  self,
  species: SpeciesId,
  place: Place,
  now: When,
  then: When,
) -> Bool {
  not @sensitive.has(species)
    or (@shows_sensitive_during(place, now) and @shows_sensitive_during(place, then))
}

// The entries of a period's list that are new since an earlier one.
pub spec fn Given.new_among(
  self,
  now: [Entry],
  then: [Entry],
  place: Place,
  period: Period,
  earlier: Period,
) -> List<Entry> {
  opaque

  now.filter(entry => {
    not has_entry(then, entry.species)
      and @may_be_new(entry.species, place, :period(period), :period(earlier))
  })
}

spec fn is_during(date: Date, when: When) -> Bool {
  match when {
    :period(period) => period.first <= date <= period.last
    :season(season) => is_in_season(date, season)
  }
}

// What members take "new" to mean, said without the rule for hiding: nobody saw the species at the
// place on some other days.
pub spec fn Given.was_absent(self, species: SpeciesId, place: Place, when: When) -> Bool {
  every sighting in @sightings {
    if sighting.species == species and @is_at(sighting.site, place) {
      not is_during(sighting.date, when)
    }
  }
}

pub spec fn Given.is_new(self, species: SpeciesId, place: Place, now: When, then: When) -> Bool {
  @was_absent(species, place, then) and @may_be_new(species, place, now, then)
}

// The entries of a period's list whose species are new.
pub spec fn Given.news_of(
  self,
  entries: [Entry],
  place: Place,
  period: Period,
  then: When,
) -> List<Entry> {
  opaque

  entries.filter(entry => @is_new(entry.species, place, :period(period), then))
}

// Each new species is listed once, with its earliest sighting, and nothing else is.
pub spec fn Given.are_news(
  self,
  entries: [Entry],
  place: Place,
  period: Period,
  then: When,
) -> Bool {
  opaque

  are_listed_once(entries)
    and (every entry in entries {
      @is_entry(entry, place, period) and @is_new(entry.species, place, :period(period), then)
    })
    and every sighting in @sightings {
      if @counts(sighting, place, period)
          and @is_new(sighting.species, place, :period(period), then) {
        has_entry(entries, sighting.species)
      }
    }
}

// Another forum has the same regions and ordinary sightings, and no sensitive sightings at all.
pub spec fn Given.is_stripped_to(self, other: Given) -> Bool {
  identical(other.regions, @regions)
    and other.sightings == @sightings.filter(sighting => not @sensitive.has(sighting.species))
    and every species in other.sensitive { @sensitive.has(species) }
}

// Another forum is the same, except that sensitive sightings may have moved among a place's sites.
pub spec fn Given.is_moved_to(self, other: Given, place: Place) -> Bool {
  identical(other.regions, @regions)
    and other.sensitive == @sensitive
    and other.sightings.size == @sightings.size
    and every at, sighting in @sightings { @may_become(sighting, other.sightings[at], place) }
}

pub spec fn Given.may_become(self, sighting: Sighting, moved: Sighting, place: Place) -> Bool {
  moved == sighting
    or (moved == Sighting { ..sighting, site: moved.site }
      and @sensitive.has(sighting.species)
      and @is_at(sighting.site, place)
      and @is_at(moved.site, place))
}
