// Says what the answers have to be, in terms of just what the caller gave. The claims in
// checklists.stet are made of these words, which share no code with the index. None is compiled.
import ../checklists { Entry, Period, Place, RegionId, Sighting, SiteId, SpeciesId }

// The arguments of `Index.new`.
pub spec data Given {
  sightings: List<Sighting>,
  sensitive: List<SpeciesId>,
  regions: Map<RegionId, List<SiteId>>,
}

pub spec fn Given.knows(self, place: Place) -> Bool {
  if place is :region(region) { @regions.has(region) } else { true }
}

pub spec fn Given.is_at(self, site: SiteId, place: Place) -> Bool {
  match place {
    :site(only) => site == only
    :region(region) => @regions.get(region) is some(sites) and sites.has(site)
    :everywhere => true
  }
}

// A place counts as a single site, whatever it's called, if all its sightings are from one.
pub spec fn Given.is_single_site(self, place: Place) -> Bool {
  every a in @sightings {
    every b in @sightings {
      if @is_at(a.site, place) and @is_at(b.site, place) { a.site == b.site }
    }
  }
}

// A single site hides its sensitive species.
pub spec fn Given.hides(self, species: SpeciesId, place: Place) -> Bool {
  @sensitive.has(species) and @is_single_site(place)
}

pub spec fn Given.shows(self, sighting: Sighting, place: Place) -> Bool {
  @is_at(sighting.site, place) and not @hides(sighting.species, place)
}
