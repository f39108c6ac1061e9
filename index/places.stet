// Gives every place its rows, and shares the places out among timelines that are built at once.
import parallel
import ../checklists { Place, RegionId, SiteId, UnknownRegion }
import ./by_site { BySite }
import ./numbering { Numbering }
import ./rows { Format }
import ./sorting
import ./timeline { Timeline }

// Small places share a timeline until it has about this many rows.
const least_rows = 1 << 16

// A place's timeline, and its number there.
data Address { timeline: Int, section: Int }

// The addresses are those of everywhere, each region and each site, and then of a place with no
// rows.
pub type Places {
  pub readonly timelines: List<Timeline>,
  addresses: List<Address>,
  regions: Map<RegionId, Int>,
  sites: Numbering,
}

// `is_sensitive` has an item for each species' number.
pub fn Places.new<F: Format>(
  format: F,
  by_site: BySite<F.Record>,
  take sites: Numbering,
  regions: Map<RegionId, List<SiteId>>,
  is_sensitive: [Bool],
) -> Places {
  all_sites = List.filled_by(sites.ids.size, site => site)
  region_sites = regions.map((_, ids) => with_sightings(ids, sites))
  var places: List<[Int]> = [all_sites], region_places = Map<RegionId, Int>()
  for region, _ in regions { region_places[region] = region_places.size + 1 }
  for members in region_sites { places.push(members) }
  for site in all_sites.chunks(1) { places.push(site) }
  places.push(all_sites[..0])

  // A timeline's build has a table of all species, so it should have at least as many rows.
  var bounds: List<Int> = [0], addresses = List<Address>(), size = 0
  addresses.reserve_exact(places.size)
  for number, members in places {
    if size >= max(least_rows, is_sensitive.size) {
      bounds.push(number)
      size = 0
    }

    addresses.push(Address { timeline: bounds.size - 1, section: number - bounds[bounds.size - 1] })
    size += members.sum(site => by_site.site(site).size)
  }

  bounds.push(places.size)
  timelines = parallel.filled_by(bounds.size - 1, i => {
    timeline_of(format, places[bounds[i]..bounds[i + 1]], by_site, is_sensitive)
  })

  Places { timelines, addresses, regions: region_places, sites }
}

// The numbers of those of a region's sites that have sightings, once each.
fn with_sightings(ids: [SiteId], sites: Numbering) -> List<Int> {
  var numbers = ids.filter_map(id => sites.number_of(u32(id))).map(number => Int(number)).sorted()
  numbers.dedup()
  numbers
}

fn timeline_of<F: Format>(
  format: F,
  places: [[Int]],
  by_site: BySite<F.Record>,
  is_sensitive: [Bool],
) -> Timeline {
  var all = List<F.Record>(), bounds: List<Int> = [0]
  all.reserve_exact(places.sum(sites => if sites is [only] { by_site.site(only).size } else { 0 }))
  for sites in places {
    add_visible(format, sites.map(site => by_site.site(site)), is_sensitive, edit all)
    bounds.push(all.size)
  }

  Timeline.new(format, all, bounds, by_site.extent)
}

// Adds the rows that may be shown for a place, given those of each of its sites that has sightings.
// With only one such site it has a single site's list, whatever it's called. Sensitive rows are
// dropped before they're indexed, and not as they're found, so that even the number of probes says
// nothing of them.
simd fn add_visible<F: Format>(
  format: F,
  sites: [[F.Record]],
  is_sensitive: [Bool],
  edit all: List<F.Record>,
) {
  claim if sites.size < 2 {
    every at in old all.size..all.size { is_sensitive.get(format.row(all[at]).species) == false }
  }

  if sites.size >= 2 {
    series = sorting.merged(format, sites, format.keys().bits)
    all.reserve(series.sum(records => records.size))
    for records in series { all.extend(records) }
    return
  }

  only = sites.first() else return
  for record in only {
    if not is_sensitive[format.row(record).species] { all.push(record) }
  }
}

// A place's timeline, and its section there.
pub inline fn Places.find(self, place: Place) -> (read Timeline, Int) fails UnknownRegion {
  number = match place {
    :everywhere => 0
    :region(region) => @regions.get(region) else fail UnknownRegion { region }

    // An unknown site isn't refused, since that would single out those with only sensitive birds.
    :site(site) => match @sites.number_of(u32(site)) {
      some(known) => 1 + @regions.size + Int(known)
      none => @addresses.size - 1
    }
  }

  (@timelines[@addresses[number].timeline], @addresses[number].section)
}

pub fn Places.has_region(self, region: RegionId) -> Bool { @regions.has(region) }
