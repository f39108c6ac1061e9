// Why each site ends up with the best of its own sightings.
part of by_site

// The tallies' chunks have all the sightings, and no others.
spec fn are_chunks(tallies: [Tally], sightings: [Sighting]) -> Bool {
  (every tally in tallies {
    every sighting in tally.chunk { sightings.has(sighting) }
  })
    and every sighting in sightings {
      any tally in tallies { tally.chunk.has(sighting) }
    }
}

proof fn tallies_cover(tallies: [Tally], chunks: [[Sighting]], sightings: [Sighting]) {
  require joined(chunks) == sightings, tallies.size == chunks.size
  require every at, tally in tallies { tally.chunk == chunks[at] }
  claim are_chunks(tallies, sightings)

  best.joined_members(chunks, chunks.size)
}

proof fn finds_sites(tallies: [Tally], sightings: [Sighting]) {
  require are_chunks(tallies, sightings)
  claim every id: u32 {
    (any tally in tallies { tally.sites.get(id) > 0 })
      == any sighting in sightings { u32(sighting.site) == id }
  }
}

spec fn buckets_by_site(reports: Reports) -> Buckets {
  opaque

  claim result.count == reports.sites.ids.size and result.of.size == reports.sightings.size
  claim every at, sighting in reports.sightings { result.of[at] == reports.site_of(sighting) }

  Buckets {
    of: reports.sightings.map(sighting => reports.site_of(sighting)),
    count: reports.sites.ids.size,
  }
}

proof fn tallies_sites(tally: Tally, reports: Reports) {
  require reports.sightings == tally.chunk
  claim every site, id in reports.sites.ids {
    buckets_by_site(reports).size_of(site) == tally.sites.get(id)
  }
}

// The first few sightings have their records in their places.
spec fn are_placed<F: Format>(
  format: F,
  records: [F.Record],
  reports: Reports,
  buckets: Buckets,
  count: Int,
) -> Bool {
  count <= reports.sightings.size and every at in 0..count {
    spec place = buckets.target(at)
    0 <= place < records.size
      and is_valid(format, records[place])
      and format.meaning(records[place]) == reports.row_of(reports.sightings[at])
  }
}

proof fn site_is_dealt<F: Format>(format: F, dealt: Dealt<F.Record>, reports: Reports, site: Int) {
  spec (buckets, sightings) = (buckets_by_site(reports), reports.sightings)

  require buckets.are_valid(), 0 <= site < buckets.count, dealt.ends.size == buckets.count
  require dealt.records.size == sightings.size,
    are_placed(format, dealt.records, reports, buckets, sightings.size)
  require every other, end in dealt.ends { end == buckets.start(other) + buckets.size_of(other) }

  claim reports.are_records(format, dealt.of_site(site), sightings, site)

  buckets.start_next(site)
  (from, records) = (buckets.start(site), dealt.of_site(site))
  prove every at, record in records {
    is_valid(format, record) and any sighting in sightings {
      reports.site_of(sighting) == site and reports.row_of(sighting) == format.meaning(record)
    }
  } by {
    item = buckets.source(from + at)
    buckets.target_is_in_bucket(item)
    other = buckets.of[item]
    if other != site { buckets.starts_rise(min(other, site) + 1, max(other, site)) }
  }
}

proof fn chunks_add_up<F: Format>(
  format: F,
  dealt: [Dealt<F.Record>],
  survey: Survey,
  sightings: [Sighting],
  site: Int,
) {
  require are_chunks(survey.tallies, sightings), dealt.size == survey.tallies.size
  require every at, tally in survey.tallies {
    survey.reports(tally.chunk).are_records(format, dealt[at].of_site(site), tally.chunk, site)
  }

  spec (reports, pieces) = (survey.reports(sightings), dealt.map(chunk => chunk.of_site(site)))

  claim reports.are_records(format, joined(pieces), sightings, site)

  best.joined_members(pieces, pieces.size)
  prove every at, tally in survey.tallies {
    (every record in pieces[at] {
      is_valid(format, record) and any sighting in sightings {
        reports.site_of(sighting) == site and reports.row_of(sighting) == format.meaning(record)
      }
    })
      and every sighting in tally.chunk {
        if reports.site_of(sighting) == site {
          any record in joined(pieces) { reports.row_of(sighting) == format.meaning(record) }
        }
      }
  } by {
    unfold survey.reports(tally.chunk).are_records(format, pieces[at], tally.chunk, site)
  }

  unfold reports.are_records(format, joined(pieces), sightings, site)
}

proof fn records_are_valid<F: Format>(format: F, records: [F.Record], given: Reports, site: Int) {
  require given.are_records(format, records, given.sightings, site)
  claim best.differ_below(format, records, format.ordering().bits)
}

proof fn site_is_sorted<F: Format>(
  format: F,
  kept: [F.Record],
  source: [F.Record],
  given: Reports,
  site: Int,
) {
  require given.are_records(format, source, given.sightings, site), is_best_of(format, kept, source)
  claim given.are_sorted(format, kept, site)

  reports.best_rows(format, kept, source)
}
