fn sighted(day: Day, species: u32, sighting: Number) -> Row { Row { day, species, sighting } }

fn Timeline.firsts(self, section: Section, first_day: Int, last_day: Int) -> List<Row> {
  @first_appearances(@stretch(section, first_day, last_day)).finds.map(find => @row(find))
}

test "each species comes once, with its first row in the stretch" {
  var builder = Builder.new(species_count: 8)
  marsh = builder.add_place([sighted(5, 1, 50), sighted(2, 1, 20), sighted(3, 7, 30)])
  wood = builder.add_place([sighted(4, 1, 40)])
  timeline = builder.finish()

  expect timeline.firsts(marsh, 0, 9) == [sighted(2, 1, 20), sighted(3, 7, 30)]
  expect timeline.firsts(marsh, 3, 5) == [sighted(3, 7, 30), sighted(5, 1, 50)]
  expect timeline.firsts(marsh, 4, 4) == [] and timeline.firsts(marsh, 6, 9) == []
  expect timeline.firsts(wood, -9, 9) == [sighted(4, 1, 40)]
}

test "a species keeps one row for each day, which has its lowest sighting" {
  var builder = Builder.new(species_count: 8)
  marsh =
    builder.add_place([sighted(1, 3, 9), sighted(1, 2, 8), sighted(1, 3, 4), sighted(1, 3, 6)])
  timeline = builder.finish()

  expect timeline.size() == 2
  expect timeline.firsts(marsh, 1, 1) == [sighted(1, 2, 8), sighted(1, 3, 4)]
}

test "a place with no rows has nothing, whatever is beside it" {
  var builder = Builder.new(species_count: 8)
  before = builder.add_place([])
  _ = builder.add_place([sighted(1, 1, 1)])
  after = builder.add_place([])
  timeline = builder.finish()

  expect timeline.firsts(before, 0, 9) == [] and timeline.firsts(after, 0, 9) == []
}

test "more rows of the same species take no more probes" {
  days = each(2, 20, 2000)
  var builder = Builder.new(species_count: 8)
  marsh = builder.add_place(List.filled_by(days * 3, i => sighted(Day(i / 3), u32(i % 3), i)))
  timeline = builder.finish()

  expect timeline.first_appearances(timeline.stretch(marsh, 0, days)).probes == 4
}

test "the finds are the same when there are too many species to keep a byte for each" {
  count = each(8, 1 << 14, (1 << 14) + 1, 100_000)
  last = u32(count - 1)
  var builder = Builder.new(count)
  marsh = builder.add_place([sighted(1, last, 1), sighted(2, 0, 2), sighted(3, last, 3)])
  expect builder.finish().firsts(marsh, 0, 9) == [sighted(1, last, 1), sighted(2, 0, 2)]
}
