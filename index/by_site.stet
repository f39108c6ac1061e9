// Sorts the sightings by site and date, on all cores.
import parallel
import ../checklists { Sighting }
import ./best { is_best_of, joined }
import ./buckets { Buckets, count_up }
import ./days { Day, day_for, day_of }
import ./numbering { IdTable, Numbering }
import ./reports { Reports }
import ./rows { Extent, Format, Row, is_valid }
import ./sorting

part proofs/by_site

// The sightings are read in a few chunks at once. Each has to have a table of all sites.
const most_chunks = 8
const least_chunk_size = 1 << 15

fn chunks_of(sightings: [Sighting]) -> List<[Sighting]> {
  claim joined(result) == sightings

  size = max(least_chunk_size, sightings.size.ceil_div(most_chunks))
  var chunks = List<[Sighting]>(), from = 0
  while from < sightings.size {
    to = min(from + size, sightings.size)
    chunks.push(sightings[from..to])
    from = to
  }

  chunks
}

// What's learned from a first reading of the sightings.
pub type Survey {
  // The busiest site comes first, so that the longest jobs start first, and so that sites which are
  // stored together are alike.
  pub sites: Numbering,
  pub species: Numbering,
  pub extent: Extent,
  tallies: List<Tally>,
}

pub spec fn Survey.reports(self, sightings: [Sighting]) -> Reports {
  Reports { sightings, sites: @sites, species: @species }
}

// The sites are just those with sightings, and every sighting's row is within the extent.
pub spec fn Survey.is_of(self, sightings: [Sighting]) -> Bool {
  are_chunks(@tallies, sightings)
    and @reports(sightings).are_numbered()
    and every sighting in sightings { @extent.holds(@reports(sightings).row_of(sighting)) }
}

// How many of a chunk's sightings each site and species has, and what they're all within.
type Tally {
  chunk: [Sighting],
  sites: IdTable,
  species: IdTable,
  first_day: Day,
  last_day: Day,
  largest_sighting: Int,
}
  claim every id: u32 {
    @sites.get(id) == @chunk.count(sighting => u32(sighting.site) == id)
  }
  claim every id: u32 { @species.get(id) >= 0 }
  claim every sighting in @chunk {
    @species.get(u32(sighting.species)) > 0
      and Int(sighting.id) <= @largest_sighting
      and @first_day <= day_for(sighting.date) <= @last_day
  }

pub fn Survey.new(sightings: [Sighting]) -> Survey {
  claim result.is_of(sightings)

  chunks = chunks_of(sightings)
  tallies = parallel.filled_by(chunks.size, at => tally_of(chunks[at]))
  proof tallies_cover(tallies, chunks, sightings)
  var site_counts = IdTable.new(), species_counts = IdTable.new()
  for done, tally in tallies {
    invariant every id: u32 { site_counts.get(id) >= 0 and species_counts.get(id) >= 0 }
    invariant every id: u32 {
      (site_counts.get(id) > 0) == any at in 0..done { tallies[at].sites.get(id) > 0 }
    }

    invariant every id: u32 {
      (species_counts.get(id) > 0) == any at in 0..done { tallies[at].species.get(id) > 0 }
    }

    add_counts(edit site_counts, tally.sites)
    add_counts(edit species_counts, tally.species)
  }

  var sites = site_counts.ids()
  sites.sort_by_int(site => -site_counts.get(site))
  species = Numbering.new(species_counts.ids())
  proof finds_sites(tallies, sightings)
  extent = extent_of(tallies, species.ids.size)
  prove every id: u32 {
    sites.has(id) == any sighting in sightings { u32(sighting.site) == id }
  }

  prove every sighting in sightings { species.ids.has(u32(sighting.species)) }
  survey = Survey { sites: Numbering.new(sites), species, extent, tallies }
  survey
}

fn add_counts(edit totals: IdTable, counts: IdTable) {
  proved require every id: u32 { totals.get(id) >= 0 and counts.get(id) >= 0 }
  claim every id: u32 { totals.get(id) >= 0 }
  claim every id: u32 {
    (totals.get(id) > 0) == ((old totals).get(id) > 0 or counts.get(id) > 0)
  }

  items = counts.items()
  for done, item in items {
    invariant every id: u32 { totals.get(id) >= 0 }
    invariant every id: u32 {
      (totals.get(id) > 0) == ((old totals).get(id) > 0 or any at in 0..done { items[at].id == id })
    }

    totals.add(item.id, item.number)
  }
}

fn extent_of(tallies: [Tally], species_count: Size) -> Extent {
  claim result.species_count == species_count
  claim every tally in tallies {
    result.first_day <= tally.first_day
      and tally.last_day <= result.last_day
      and tally.largest_sighting <= result.largest_origin
  }

  Extent {
    first_day: tallies.map(tally => tally.first_day).min() else 0,
    last_day: tallies.map(tally => tally.last_day).max() else 0,
    species_count,
    largest_origin: tallies.map(tally => tally.largest_sighting).max() else 0,
  }
}

simd fn tally_of(chunk: [Sighting]) -> Tally {
  claim result.chunk == chunk

  var sites = IdTable.new(), species = IdTable.new()
  var first_day = day_of(chunk[0].date), last_day = first_day, largest_sighting = 0
  for sighting in chunk {
    sites.add(u32(sighting.site), 1)
    species.add(u32(sighting.species), 1)
    day = day_of(sighting.date)
    first_day = min(first_day, day)
    last_day = max(last_day, day)
    largest_sighting = max(largest_sighting, Int(sighting.id))
  }

  Tally { chunk, sites, species, first_day, last_day, largest_sighting }
}

inline fn counted(numbering: Numbering, id: u32) -> u32 {
  claim result == numbering.number(id)

  numbering.number_of(id) else panic("the survey counted every id")
}

// Some sites' records, one site after another.
type Dealt<R: Plain> { records: List<R>, ends: List<Size> }

spec fn Dealt.start(self, site: Int) -> Int {
  if 0 < site <= @ends.size { @ends[site - 1] } else { 0 }
}

spec fn Dealt.of_site(self, site: Int) -> [R] {
  is_there = 0 <= site < @ends.size and @start(site) <= @ends[site] <= @records.size
  if is_there { @records[@start(site)..@ends[site]] } else { [] }
}

fn Dealt.site(self, site: Int) -> [R] {
  claim result == @of_site(site)

  @records[(if site == 0 { 0 } else { @ends[site - 1] })..@ends[site]]
}

// Puts each site's records from a chunk together, but not yet in order.
simd fn deal<F: Format>(format: F, tally: Tally, survey: Survey) -> Dealt<F.Record> {
  spec reports = survey.reports(tally.chunk)

  proved require every sighting in tally.chunk {
    reports.site_of(sighting) >= 0 and format.fits(reports.row_of(sighting))
  }

  claim every site in 0..survey.sites.ids.size {
    reports.are_records(format, result.of_site(site), tally.chunk, site)
  }

  spec buckets = buckets_by_site(reports)
  var next = sizes_by_site(tally, survey.sites)
  proof tallies_sites(tally, reports)
  count_up(edit next, proof_only(buckets))

  var records = List.filled(tally.chunk.size, format.blank())
  for done, sighting in tally.chunk {
    invariant every site, place in next { place == buckets.start(site) + buckets.tally(done, site) }
    invariant are_placed(format, records, reports, buckets, done)

    proof buckets.place_one(done)
    edit at = next[counted(survey.sites, u32(sighting.site))]
    species = counted(survey.species, u32(sighting.species))
    row = Row { day: day_of(sighting.date), species, origin: Int(sighting.id) }
    prove row == reports.row_of(sighting)
    records[at] = format.record(row)
    at += 1
  }

  dealt = Dealt { records, ends: next }
  prove every site in 0..survey.sites.ids.size {
    reports.are_records(format, dealt.of_site(site), tally.chunk, site)
  } by {
    site_is_dealt(format, dealt, reports, site)
  }

  dealt
}

fn sizes_by_site(tally: Tally, sites: Numbering) -> List<Size> {
  claim result.size == sites.ids.size
  claim every site, size in result { size == tally.sites.get(sites.ids[site]) }

  var sizes = List<Size>.filled(sites.ids.size, 0)
  items = tally.sites.items()
  for done, item in items {
    invariant sizes.size == sites.ids.size and every site, size in sizes {
      size == tally.sites.get(sites.ids[site])
        or (size == 0 and every at in 0..done { items[at].id != sites.ids[site] })
    }

    sizes[counted(sites, item.id)] = item.number
  }

  sizes
}

// Each site's records in order, including those of sensitive species. They're kept in the batches
// that they were sorted in, and `bounds` has each batch's first site.
pub type BySite<R: Plain> {
  batches: List<Dealt<R>>,
  bounds: List<Int>,
  batch_of: List<Int>,
  pub extent: Extent,
}

pub spec fn BySite.of_site(self, site: Int) -> [R] {
  opaque

  if @batch_of.get(site) is some(batch) and 0 <= batch < min(@batches.size, @bounds.size) {
    @batches[batch].of_site(site - @bounds[batch])
  } else {
    []
  }
}

pub spec fn holds_reports<F: Format>(
  format: F,
  by_site: BySite<F.Record>,
  reports: Reports,
) -> Bool {
  every site in 0..reports.sites.ids.size {
    reports.are_sorted(format, by_site.of_site(site), site)
  }
}

pub fn sorted<F: Format>(
  format: F,
  sightings: ProofOnly<List<Sighting>>,
  survey: Survey,
) -> BySite<F.Record> {
  spec reports = survey.reports(sightings)

  proved require survey.is_of(sightings)
  proved require every row: Row {
    if survey.extent.holds(row) { format.fits(row) }
  }

  claim holds_reports(format, result, reports)

  // With `parallel.map`, an importer's release can't prove what `deal` requires.
  dealt = parallel.filled_by(survey.tallies.size, at => deal(format, survey.tallies[at], survey))
  prove every site in 0..survey.sites.ids.size {
    reports.are_records(format, joined(dealt.map(chunk => chunk.of_site(site))), sightings, site)
  } by {
    chunks_add_up(format, dealt, survey, sightings, site)
  }

  (bounds, batch_of) = batches_of(dealt, survey.sites.ids.size)
  given: ProofOnly<Reports> = proof_only(reports)
  batches = parallel.filled_by(bounds.size - 1, batch => {
    sorted_batch(format, dealt, bounds[batch], bounds[batch + 1], given)
  })

  by_site = BySite { batches, bounds, batch_of, extent: survey.extent }
  prove every site in 0..survey.sites.ids.size {
    reports.are_sorted(format, by_site.of_site(site), site)
  } by {
    unfold by_site.of_site(site)
  }

  by_site
}

// Small sites share a batch, so that a small index starts no threads. Returns the batches' bounds,
// and each site's batch.
fn batches_of<R: Plain>(dealt: [Dealt<R>], site_count: Size) -> (List<Int>, List<Int>) {
  claim result.0.size >= 1 and every bound in result.0 { 0 <= bound <= site_count }
  claim result.1.size == site_count and every site, batch in result.1 {
    0 <= batch < result.0.size - 1 and result.0[batch] <= site < result.0[batch + 1]
  }

  var bounds: List<Int> = [0], batch_of = List<Int>(), start = 0
  batch_of.reserve_exact(site_count)
  for site in 0..site_count {
    invariant bounds.size >= 1
      and batch_of.size == site
      and every bound in bounds { 0 <= bound <= site }
    invariant every done, batch in batch_of {
      0 <= batch < bounds.size
        and bounds[batch] <= done
        and (batch == bounds.size - 1 or done < bounds[batch + 1])
    }

    batch_of.push(bounds.size - 1)
    end = dealt.sum(chunk => chunk.ends[site])
    if end - start >= least_chunk_size or site == site_count - 1 {
      bounds.push(site + 1)
      start = end
    }
  }

  (bounds, batch_of)
}

fn sorted_batch<F: Format>(
  format: F,
  dealt: [Dealt<F.Record>],
  first: Int,
  end: Int,
  reports: ProofOnly<Reports>,
) -> Dealt<F.Record> {
  proved require every site in first..end {
    reports.are_records(
      format,
      joined(dealt.map(chunk => chunk.of_site(site))),
      reports.sightings,
      site,
    )
  }

  claim every site in first..end {
    reports.are_sorted(format, result.of_site(site - first), site)
  }

  size =
    dealt.sum(chunk => chunk.ends[end - 1] - if first == 0 { 0 } else { chunk.ends[first - 1] })
  var batch = Dealt { records: List.filled(size, format.blank()), ends: [] }, at = 0
  batch.ends.reserve_exact(end - first)
  for site in first..end {
    invariant batch.ends.size == site - first
      and at == batch.start(site - first)
      and at <= batch.records.size
    invariant every other in batch.ends { other <= at }
    invariant every done in first..site {
      reports.are_sorted(format, batch.of_site(done - first), done)
    }

    pieces = dealt.map(chunk => chunk.site(site))
    prove pieces == dealt.map(chunk => chunk.of_site(site))
    proof records_are_valid(format, joined(pieces), reports, site)
    spec (before, from) = (batch, at)
    room = pieces.sum(piece => piece.size)
    at += sorting.sort_into(format, pieces, format.keys().bits, edit batch.records[at..at + room])
    batch.ends.push(at)
    proof site_is_sorted(format, batch.records[from..at], joined(pieces), reports, site)
  }

  batch
}

pub fn BySite.site(self, site: Int) -> [R] {
  claim result == @of_site(site)

  batch = @batch_of[site]
  @batches[batch].site(site - @bounds[batch])
}
