// Makes small timelines for the tests of seasons.
import ./days { Day, year_size }
import ./rows { Extent, Keys, Row, Wide }
import ./timeline { Timeline }

pub fn sighted(year: Int, day: Int, species: u32) -> Row {
  Row { day: Day(year * year_size + day), species, origin: 7 }
}

pub fn dated_of(sections: [List<Row>]) -> Timeline {
  extent = Extent { first_day: 0, last_day: 20 * year_size, species_count: 8, largest_origin: 7 }
  format = Wide { order: Keys.new(extent) }
  var all = List<Row>(), bounds: List<Int> = [0]
  for section in sections {
    var sorted = section.sorted_by(row => (row.day, row.species))
    sorted.dedup()
    all.append(sorted)
    bounds.push(all.size)
  }

  Timeline.new(format, all, bounds, extent)
}
