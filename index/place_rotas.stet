// Builds the wider places' rotas, both by date and folded.
part of places

// Where the days on which each site had ordinary birds are read from.
trait SiteDays {
  // A site's rows, each of which is a visit.
  spec rows(self, site: Int) -> List<Row>

  // How many days a diary of some sites should have slots for.
  diary_days(self, sites: [Int]) -> Size

  add_visits(self, site: u32, edit diary: Diary)
    claim are_added(old diary.visits, diary.visits, @rows(Int(site)), site)
}

// A rota for each list of sites.
fn rotas_of<D: SiteDays>(
  wider: [List<Int>],
  site_days: D,
  timeline_count: Size,
  source: ProofOnly<Source>,
  is_folded: ProofOnly<Bool>,
) -> List<Rota> {
  proved require are_site_days(site_days, source, is_folded)
  proved require every sites in wider { are_sites(sites, source.reports.sites) }
  claim result.size == wider.size
  claim every number, rota in result { source.are_visits(rota.visits, wider[number], is_folded) }

  // An index that's small enough for one timeline starts no threads.
  if timeline_count == 1 {
    List.filled_by(wider.size, i => rota_of(wider[i], site_days, source, is_folded))
  } else {
    parallel.filled_by(wider.size, i => rota_of(wider[i], site_days, source, is_folded))
  }
}

fn rota_of<D: SiteDays>(
  sites: [Int],
  site_days: D,
  source: ProofOnly<Source>,
  is_folded: ProofOnly<Bool>,
) -> Rota {
  proved require are_site_days(site_days, source, is_folded)
  proved require are_sites(sites, source.reports.sites)
  claim source.are_visits(result.visits, sites, is_folded)

  var diary = Diary.new(site_days.diary_days(sites))
  for done, site in sites {
    // The diary accounts for every ordinary sighting at the sites so far, and makes none up.
    invariant source.are_visits(diary.visits, sites[..done], is_folded)

    spec before = diary.visits
    site_days.add_visits(u32(site), edit diary)
    proof visits_site(
      site_days.rows(site),
      before,
      diary.visits,
      sites[..done],
      u32(site),
      source,
      is_folded,
    )
  }

  spec visits = diary.visits
  rota = Rota.new(diary.visits)
  proof same_visits(visits, rota.visits, sites, source, is_folded)
  rota
}

// Dates come from the sorted records, which are quicker to read than a timeline.
data DatedSites<F: Format> { format: F, by_site: read BySite<F.Record>, is_sensitive: [Bool] }

DatedSites<F: Format> is SiteDays {
  spec fn rows(self, site: Int) -> List<Row> {
    rows_in(@format, without_hidden(@format, @by_site.of_site(site), @is_sensitive))
  }

  fn diary_days(self, sites: [Int]) -> Size {
    days = Int(@by_site.extent.last_day - @by_site.extent.first_day)
    min(days, sites.sum(site => @by_site.site(site).size))
  }

  simd fn add_visits(self, site: u32, edit diary: Diary) {
    (format, records, is_sensitive) = (@format, @by_site.site(Int(site)), @is_sensitive)
    for done, record in records {
      invariant are_added(
        old diary.visits,
        diary.visits,
        rows_in(format, without_hidden(format, records[..done], is_sensitive)),
        site,
      )

      row = format.row(record)
      if not is_sensitive[row.species] { diary.add(Visit { day: row.day, site }) }
    }
  }
}

// Folded days come from the sites' own sections, which have only their ordinary birds.
data FoldedSites { timelines: [Timeline], addresses: [Address] }

FoldedSites is SiteDays {
  spec fn rows(self, site: Int) -> List<Row> {
    address = @addresses.get(site) else return []
    if 0 <= address.timeline < @timelines.size {
      @timelines[address.timeline].rows_of(address.section)
    } else {
      []
    }
  }

  fn diary_days(self, _sites: [Int]) -> Size { year_size }

  simd fn add_visits(self, site: u32, edit diary: Diary) {
    address = @addresses[site]
    timeline = @timelines[address.timeline]
    run = timeline.run(address.section)
    for at in run.from..run.to {
      invariant are_added(old diary.visits, diary.visits, timeline.rows[run.from..at], site)

      diary.add(Visit { day: timeline.row(address.section, at).day, site })
    }
  }
}
