import random
import ./days { Day }
import ./rows { Extent, Keys, Narrow, Row, Wide }

fn plainly_sorted(rows: [Row]) -> List<Row> {
  var sorted = rows.sorted_by(row => (row.day, row.species, row.origin))
  sorted.dedup_by(row => (row.day, row.species))
  sorted
}

// Half of each column is at one of its ends.
fn some_rows(extent: Extent, size: Size) -> List<Row> {
  var rng = random.new(4)
  List.filled_by(size, _ => Row {
    day: Day(within(edit rng, extent.first_day, extent.last_day)),
    species: u32(within(edit rng, 0, extent.species_count - 1)),
    origin: within(edit rng, 0, extent.largest_origin),
  })
}

fn within(edit rng: random.Rng, low: Int, high: Int) -> Int {
  [low, high, rng.between(low, high), rng.between(low, high)][rng.below(4)]
}

fn extent_of(days: Day, species_count: Size, largest_origin: Int) -> Extent {
  Extent { first_day: 7, last_day: 7 + days - 1, species_count, largest_origin }
}

fn expect_sorted<F: Format>(format: F, rows: [Row]) {
  records = rows.map(row => format.record(row))
  var out = copy records, pieces = List<List<F.Record>>()
  out.truncate(sort_into(format, records.chunks(50).list(), format.keys().bits, edit out))
  expected = plainly_sorted(rows)
  expect out.map(record => format.row(record)) == expected

  for piece in rows.chunks(rows.size / 3 + 1) {
    pieces.push(plainly_sorted(piece).map(row => format.record(row)))
  }

  series = merged(format, pieces.map(piece => piece[..]), format.keys().bits)
  expect series.flatten().map(record => format.row(record)) == expected
}

test "both formats sort and merge as a plain sort does, with any number of passes" {
  extent = each(
    extent_of(1, 1, 9),
    extent_of(1, 5, 0),
    extent_of(300, 2, 1000),
    extent_of(200, 600, 1000),
    extent_of(10_000, 600, (1 << 40) - 1),
    extent_of(3_000_000, 1 << 32, 1023),
  )

  rows = some_rows(extent, each(0, 1, 63, 64, 3000))
  expect_sorted(Narrow.of(extent) else panic("each of these fits"), rows)
  expect_sorted(Wide { order: Keys.new(extent) }, rows)
}

test "a merge that's large enough to be split" {
  extent = extent_of(10_000, 600, 1000)
  expect_sorted(Narrow.of(extent) else panic("this fits"), some_rows(extent, 3 * merge_size))
}

expect Narrow.of(extent_of(10_000, 600, 1 << 40)) is none
expect Narrow.of(extent_of(2, 1, Int.max_value())) is not none
