// Sorts the sightings by site and date, on all cores.
import parallel
import ../checklists { Sighting }
import ./days { day_of }
import ./numbering { IdTable, Numbering }
import ./rows { Row, in_order }

// The sightings are read in a few chunks at once. Each has to have a table of all sites.
const most_chunks = 8
const least_chunk_size = 1 << 15

fn chunks_of(sightings: [Sighting]) -> List<[Sighting]> {
  sightings.chunks(max(least_chunk_size, sightings.size.ceil_div(most_chunks))).list()
}

// What's learned from a first reading of the sightings.
pub type Survey {
  // The busiest site comes first, so that the longest jobs start first, and so that sites which are
  // stored together are alike.
  pub sites: Numbering,
  pub species: Numbering,
  tallies: List<Tally>,
}

// How many of a chunk's sightings each site and species has.
type Tally { sites: IdTable = IdTable(), species: IdTable = IdTable() }

pub fn Survey.new(sightings: [Sighting]) -> Survey {
  tallies = parallel.map(chunks_of(sightings), chunk => tally_of(chunk))
  var total = Tally {}
  for tally in tallies {
    tally.sites.each((site, count) => { total.sites.add(site, count) })
    tally.species.each((species, count) => { total.species.add(species, count) })
  }

  var sites = total.sites.ids()
  sites.sort_by_int(site => -total.sites.get(site))
  Survey { sites: Numbering.new(sites), species: Numbering.new(total.species.ids()), tallies }
}

fn tally_of(chunk: [Sighting]) -> Tally {
  var tally = Tally {}
  for sighting in chunk {
    tally.sites.add(u32(sighting.site), 1)
    tally.species.add(u32(sighting.species), 1)
  }

  tally
}

inline fn counted(numbering: Numbering, id: u32) -> u32 {
  numbering.number_of(id) else panic("the survey counted every id")
}

// A chunk's rows, with those of each site together but not yet in order.
type Dealt { rows: List<Row>, ends: List<Int> }

fn Dealt.site(self, site: Int) -> [Row] {
  @rows[(if site == 0 { 0 } else { @ends[site - 1] })..@ends[site]]
}

fn deal(chunk: [Sighting], tally: Tally, survey: Survey) -> Dealt {
  var next = List.filled(survey.sites.ids.size, 0), start = 0
  tally.sites.each((site, count) => { next[counted(survey.sites, site)] = count })
  for edit at in next { start += replace(edit at, start) }

  var rows = List.filled(chunk.size, Row { day: 0, species: 0, sighting: 0 })
  for sighting in chunk {
    edit at = next[counted(survey.sites, u32(sighting.site))]
    species = counted(survey.species, u32(sighting.species))
    rows[at] = Row { day: day_of(sighting.date), species, sighting: Int(sighting.id) }
    at += 1
  }

  Dealt { rows, ends: next }
}

// Each site's rows in order, including those of sensitive species. A site has room for all of its
// sightings, and uses the start of it.
pub type BySite { rows: List<Row>, starts: List<Int>, sizes: List<Int> }

pub fn BySite.new(sightings: [Sighting], survey: Survey) -> BySite {
  chunks = chunks_of(sightings)
  dealt = parallel.filled_by(chunks.size, i => deal(chunks[i], survey.tallies[i], survey))
  var starts: List<Int> = [0]
  for site in 0..survey.sites.ids.size { starts.push(dealt.sum(chunk => chunk.ends[site])) }

  var rows = List.filled(sightings.size, Row { day: 0, species: 0, sighting: 0 })
  sizes = parallel.map_parts(edit rows, starts, (site, edit room) => {
    sorted = in_order(dealt.map(chunk => chunk.site(site)))
    room[..sorted.size].copy_from(sorted)
    sorted.size
  })

  BySite { rows, starts, sizes }
}

pub fn BySite.site(self, site: Int) -> [Row] { @rows[@starts[site]..][..@sizes[site]] }
