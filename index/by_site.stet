// Sorts the sightings by site and date, on all cores.
import parallel
import ../checklists { Sighting }
import ./days { Day, day_of }
import ./numbering { IdTable, Numbering }
import ./rows { Extent, Format, Row }
import ./sorting

// The sightings are read in a few chunks at once. Each has to have a table of all sites.
const most_chunks = 8
const least_chunk_size = 1 << 15

fn chunks_of(sightings: [Sighting]) -> List<[Sighting]> {
  sightings.chunks(max(least_chunk_size, sightings.size.ceil_div(most_chunks))).list()
}

// What's learned from a first reading of the sightings.
pub type Survey {
  // The busiest site comes first, so that the longest jobs start first, and so that sites which are
  // stored together are alike.
  pub sites: Numbering,
  pub species: Numbering,
  pub extent: Extent,
  tallies: List<Tally>,
}

// How many of a chunk's sightings each site and species has, and what they're all within.
type Tally {
  sites: IdTable,
  species: IdTable,
  first_day: Day,
  last_day: Day,
  largest_sighting: Int,
}

pub fn Survey.new(sightings: [Sighting]) -> Survey {
  tallies = parallel.map(chunks_of(sightings), chunk => tally_of(chunk))
  var site_counts = IdTable.new(), species_counts = IdTable.new()
  for tally in tallies {
    tally.sites.each((site, count) => { site_counts.add(site, count) })
    tally.species.each((species, count) => { species_counts.add(species, count) })
  }

  var sites = site_counts.ids()
  sites.sort_by_int(site => -site_counts.get(site))
  species = Numbering.new(species_counts.ids())
  extent = Extent {
    first_day: tallies.map(tally => tally.first_day).min() else 0,
    last_day: tallies.map(tally => tally.last_day).max() else 0,
    species_count: species.ids.size,
    largest_sighting: tallies.map(tally => tally.largest_sighting).max() else 0,
  }

  Survey { sites: Numbering.new(sites), species, extent, tallies }
}

simd fn tally_of(chunk: [Sighting]) -> Tally {
  var sites = IdTable.new(), species = IdTable.new()
  var first_day = day_of(chunk[0].date), last_day = first_day, largest_sighting = 0
  for sighting in chunk {
    sites.add(u32(sighting.site), 1)
    species.add(u32(sighting.species), 1)
    day = day_of(sighting.date)
    first_day = min(first_day, day)
    last_day = max(last_day, day)
    largest_sighting = max(largest_sighting, Int(sighting.id))
  }

  Tally { sites, species, first_day, last_day, largest_sighting }
}

inline fn counted(numbering: Numbering, id: u32) -> u32 {
  numbering.number_of(id) else panic("the survey counted every id")
}

// A chunk's records, with those of each site together but not yet in order.
type Dealt<R: Plain> { records: List<R>, ends: List<Int> }

fn Dealt.site(self, site: Int) -> [R] {
  @records[(if site == 0 { 0 } else { @ends[site - 1] })..@ends[site]]
}

simd fn deal<F: Format>(
  format: F,
  chunk: [Sighting],
  tally: Tally,
  survey: Survey,
) -> Dealt<F.Record> {
  var next = List.filled(survey.sites.ids.size, 0), start = 0
  tally.sites.each((site, count) => { next[counted(survey.sites, site)] = count })
  for edit at in next { start += replace(edit at, start) }

  var records = List.filled(chunk.size, format.blank())
  for sighting in chunk {
    edit at = next[counted(survey.sites, u32(sighting.site))]
    species = counted(survey.species, u32(sighting.species))
    records[at] =
      format.record(Row { day: day_of(sighting.date), species, sighting: Int(sighting.id) })
    at += 1
  }

  Dealt { records, ends: next }
}

// Each site's records in order, including those of sensitive species. A site has room for all of
// its sightings, and uses the start of it.
pub type BySite<R: Plain> {
  records: List<R>,
  starts: List<Int>,
  sizes: List<Int>,
  pub extent: Extent,
}

pub fn sorted<F: Format>(format: F, sightings: [Sighting], survey: Survey) -> BySite<F.Record> {
  chunks = chunks_of(sightings)
  dealt = parallel.filled_by(chunks.size, i => deal(format, chunks[i], survey.tallies[i], survey))
  var starts: List<Int> = [0]
  for site in 0..survey.sites.ids.size { starts.push(dealt.sum(chunk => chunk.ends[site])) }

  // Small sites share a job, so that a small index starts no threads.
  var jobs: List<Int> = [0]
  for site in 1..starts.size {
    is_full = starts[site] - starts[jobs[jobs.size - 1]] >= least_chunk_size
    if is_full or site == starts.size - 1 { jobs.push(site) }
  }

  var records = List.filled(sightings.size, format.blank())
  sizes = parallel
    .map_parts(edit records, jobs.map(site => starts[site]), (job, edit room) => {
      (first, end) = (jobs[job], jobs[job + 1])
      List.filled_by(end - first, i => {
        pieces = dealt.map(chunk => chunk.site(first + i))
        edit out = room[starts[first + i] - starts[first]..starts[first + i + 1] - starts[first]]
        sorting.sort_into(format, pieces, format.keys().bits, edit out)
      })
    })
    .flatten()

  BySite { records, starts, sizes, extent: survey.extent }
}

pub fn BySite.site(self, site: Int) -> [R] { @records[@starts[site]..][..@sizes[site]] }
