// Makes up a forum's sightings, at any scale. A few sites are busy, and a few birds are common.
import checklists {
  Almanac, Index, MonthDay, Period, Place, RegionId, Season, Sighting, SightingId, SiteId,
  SpeciesId, Years,
}
import random { Rng }
import time { Date }

pub const site_count = 2000
pub const region_count = 20
pub const day_count = 30 * 365
pub const species_count = 600

pub const sensitive: List<SpeciesId> = [7, 40, 333]

pub fn region_of(site: SiteId) -> RegionId { RegionId(Int(site) % region_count) }

pub fn sightings(count: Size) -> List<Sighting> {
  var rng = random.new(1)
  List.filled_by(count, id => Sighting {
    id: SightingId(id),
    site: SiteId(skewed(edit rng, site_count)),
    species: SpeciesId(min(skewed(edit rng, species_count), skewed(edit rng, species_count))),
    date: day(rng.below(day_count)),
  })
}

pub fn index_of(all: [Sighting]) -> Index { Index.new(all, sensitive, all_regions()) }
pub fn almanac_of(all: [Sighting]) -> Almanac { Almanac.new(all, sensitive, all_regions()) }

fn all_regions() -> Map<RegionId, List<SiteId>> {
  var regions = Map<RegionId, List<SiteId>>()
  for site in 0..site_count {
    regions.get_or_insert(region_of(SiteId(site)), []).push(SiteId(site))
  }

  regions
}

pub type Scope = site | region | everywhere

pub fn some_place(edit rng: Rng, scope: Scope) -> Place {
  match scope {
    :site => :site(SiteId(skewed(edit rng, site_count)))
    :region => :region(RegionId(rng.below(region_count)))
    :everywhere => :everywhere
  }
}

pub fn some_period(edit rng: Rng, days: Int) -> Period {
  first = rng.between(0, day_count - days)
  Period.new(day(first), day(first + days - 1)) catch _ { panic("a period has at least one day") }
}

// A season of about this many days, which may run over New Year.
pub fn some_season(edit rng: Rng, days: Int, years: Years?) -> Season {
  period = some_period(edit rng, days)
  Season { first: month_day(period.first), last: month_day(period.last), years }
}

pub fn month_day(date: Date) -> MonthDay {
  MonthDay.new(date.month, date.day) catch _ { panic("a date's day is in some year") }
}

pub fn year_before(period: Period) -> Period {
  first = Date.from_day_number(period.first.day_number() - 365)
  last = Date.from_day_number(period.last.day_number() - 365)
  Period.new(first, last) catch _ { panic("both ends moved alike") }
}

// A number below the limit, where n is about 1/n as likely as the first.
pub fn skewed(edit rng: Rng, limit: Int) -> Int {
  (F64(limit + 1).pow(rng.float()) - 1.0).to_int_clamped(0, limit - 1)
}

// Day 0 is 1 January 1997.
pub fn day(number: Int) -> Date { Date.from_day_number(9862 + number) }
