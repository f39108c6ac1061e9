import random
import ./helpers { dated_of, sighted }

fn rows_of(timeline: Timeline, section: Int) -> List<Row> {
  run = timeline.run(section)
  List.filled_by(run.to - run.from, at => timeline.row(section, run.from + at))
}

test "a species keeps one row for each day of the year, which leads to its earliest year" {
  dated = dated_of([[sighted(1, 9, 2)], [], [sighted(3, 9, 2), sighted(4, 9, 2), sighted(5, 1, 2)]])
  timeline = folded(dated, 8)
  expect rows_of(timeline, 0) == [Row { day: 9, species: 2, origin: 0 }]
  expect rows_of(timeline, 1) == []
  expect rows_of(timeline, 2)
    == [Row { day: 1, species: 2, origin: 3 }, Row { day: 9, species: 2, origin: 1 }]
}

// Only a timeline of billions of rows would need the wide format.
test "both formats keep the first dated row of each day of the year and species" (seed: u64) {
  var rng = random.new(seed)
  days = 1 + rng.below(year_size)
  dated = dated_of(List.filled_by(3, _ => List.filled_by(rng.below(200), _ => {
    sighted(rng.below(20), rng.below(days), u32(rng.below(8)))
  })))

  extent = Extent { first_day: 0, last_day: year_size - 1, species_count: 8, largest_origin: 600 }
  both = [folded(dated, 8), folded_as(Wide { order: Keys.new(extent) }, dated, extent)]
  for section in 0..3 {
    var expected = rows_of(dated, section)
    for at, edit row in expected {
      row = Row { ..row, day: row.day % year_size, origin: dated.run(section).from + at }
    }

    expected.sort_by(row => (row.day, row.species))
    expected.dedup_by(row => (row.day, row.species))
    for timeline in both { expect rows_of(timeline, section) == expected }
  }
}
