import random
import ./rows { Extent, Keys, Wide }
import ./sorting

fn sighted(day: Day, species: u32, origin: Number) -> Row { Row { day, species, origin: origin } }

fn timeline_of(sections: [List<Row>], species_count: Size = 8) -> Timeline {
  require sections.all(
    section => section.all(row => row.day <= 2000 and row.species < species_count)
  )

  extent = Extent { first_day: 0, last_day: 2000, species_count, largest_origin: 6000 }
  format = Wide { order: Keys.new(extent) }
  var all = List<Row>(), bounds: List<Int> = [0]
  for section in sections {
    var sorted = copy section
    sorted.truncate(sorting.sort_into(format, [section[..]], format.order.bits, edit sorted))
    all.append(sorted)
    bounds.push(all.size)
  }

  Timeline.new(format, all, bounds, extent)
}

fn Timeline.probes(self, section: Int, first: Day, last: Day) -> Int {
  @listing(@stretch(section, first, last)).probes
}

fn Timeline.firsts(self, section: Int, first: Day, last: Day) -> List<Row> {
  copy @listing(@stretch(section, first, last)).rows()
}

test "each species comes once, with its first row in the stretch" {
  timeline =
    timeline_of([[sighted(5, 1, 50), sighted(2, 1, 20), sighted(3, 7, 30)], [sighted(4, 1, 40)]])
  expect timeline.firsts(0, 0, 9) == [sighted(2, 1, 20), sighted(3, 7, 30)]
  expect timeline.firsts(0, 3, 5) == [sighted(3, 7, 30), sighted(5, 1, 50)]
  expect timeline.firsts(0, 4, 4) == [] and timeline.firsts(0, 6, 9) == []
  expect timeline.firsts(1, 0, 9) == [sighted(4, 1, 40)]
}

test "a species keeps one row for each day, which has its lowest origin" {
  timeline = timeline_of([[sighted(1, 3, 9), sighted(1, 2, 8), sighted(1, 3, 4), sighted(1, 3, 6)]])
  expect timeline.size() == 2
  expect timeline.firsts(0, 1, 1) == [sighted(1, 2, 8), sighted(1, 3, 4)]
}

test "a section with no rows has nothing, whatever is beside it" {
  timeline = timeline_of([[], [sighted(1, 1, 1)], []])
  expect timeline.firsts(0, 0, 9) == [] and timeline.firsts(2, 0, 9) == []
}

test "more rows of the same species take no more probes" {
  days = each(3, 20, 2000)
  timeline = timeline_of([List.filled_by(days * 3, i => sighted(Day(i / 3), u32(i % 3), i))])
  expect timeline.probes(0, each(Day(0), Day(1)), Day(days)) == 4
}

test "the finds are the same when there are too many species to keep a byte for each" {
  count = each(8, 1 << 14, (1 << 14) + 1, 100_000)
  last = u32(count - 1)
  timeline = timeline_of([[sighted(1, last, 1), sighted(2, 0, 2), sighted(3, last, 3)]], count)
  expect timeline.firsts(0, 0, 9) == [sighted(1, last, 1), sighted(2, 0, 2)]
}

test "a life list gives what a search would, up to any day" {
  var rng = random.new(each(1, 2, 3))
  timeline = timeline_of(List.filled_by(2, _ => List.filled_by(200, i => {
    sighted(Day(5 + rng.below(60)), u32(rng.below(rng.below(8) + 1)), i)
  })))

  var searched = copy timeline
  for edit header in searched.headers {
    expect not header.life_list.is_empty()
    header.life_list = Part.empty()
  }

  for section in 0..2 {
    for last in 0..70 {
      expect timeline.firsts(section, 0, Day(last)) == searched.firsts(section, 0, Day(last))
      expect timeline.probes(section, 0, Day(last)) == searched.probes(section, 0, Day(last))
    }
  }
}

test "a count and a first day are the listing's, however many rows each species has" {
  days = each(10, 130, 2000)
  species_count = each(12, 100_000)
  var common = List.filled_by(days * 10, i => sighted(Day(i / 10), u32(i % 10), 0))
  common.push(sighted(Day(days - 1), 10, 0))
  timeline = timeline_of([common], species_count)
  for (first, last) in [(0, days), (0, days - 2), (1, days), (1, days - 2), (days - 1, days)] {
    stretch = timeline.stretch(0, Day(first), Day(last))
    firsts = timeline.firsts(0, Day(first), Day(last))
    expect timeline.count(stretch) == firsts.size
    for species in [u32(0), 9, 10, 11] {
      expect timeline.first_day(stretch, species)
        == firsts.first_where(row => row.species == species)?.day
    }
  }
}

test "a listing leaves out the species of a census, with or without a life list" {
  var rows = List.filled_by(40, i => sighted(Day(i / 2), u32(i % 2), i))
  rows.push(sighted(15, 2, 40))
  timeline = timeline_of([rows], each(8, 100_000))
  listed = timeline.census(timeline.stretch(0, each(Day(0), Day(1)), 9)).species
  baseline = Baseline { listed, probes: 0, shows_sensitive: true, is_sensitive: [false; 3] }
  listing = timeline.new_listing(timeline.stretch(0, each(Day(0), Day(10)), 19), baseline)
  expect listing.rows() == [sighted(15, 2, 40)]
}
