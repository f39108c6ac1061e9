// Folds a timeline's years onto one, so that a search of it finds each species' first day of the
// year, however many years there were.
//
// A place keeps one folded row for each species on each day of the year. Its `sighting` is the
// position of a row in the *dated* timeline that it was folded from. Those are in order of date, so
// the lowest, which is the one that sorting keeps, has the earliest year.
import ./days { Day, fold, year_size }
import ./rows { Extent, Format, Keys, Narrow, Row, Wide }
import ./sorting
import ./timeline { Timeline }

// The folded timeline has the same places, with the same numbers.
pub fn folded(dated: Timeline, species_count: Size) -> Timeline {
  extent = Extent {
    first_day: 0,
    last_day: year_size - 1,
    species_count,
    largest_sighting: dated.size(),
  }

  match Narrow.of(extent) {
    some(narrow) => folded_as(narrow, dated, extent)
    none => folded_as(Wide { order: Keys.new(extent) }, dated, extent)
  }
}

fn folded_as<F: Format>(format: F, dated: Timeline, extent: Extent) -> Timeline {
  var all = List<F.Record>(), bounds: List<Int> = [0]
  for place in 0..dated.places() {
    all.append(best_of(format, records_of(format, dated, place)))
    bounds.push(all.size)
  }

  Timeline.new(format, all, bounds, extent)
}

// A record for each of a place's dated rows.
simd fn records_of<F: Format>(format: F, dated: Timeline, place: Int) -> List<F.Record> {
  run = dated.run(place)
  List.filled_by(run.to - run.from, at => {
    row = dated.row(place, run.from + at)
    format.record(Row { day: fold(row.day), species: row.species, sighting: run.from + at })
  })
}

fn best_of<F: Format>(format: F, records: [F.Record]) -> List<F.Record> {
  var kept = List.filled(records.size, format.blank())
  kept.truncate(sorting.sort_into(format, [records], format.keys().bits, edit kept))
  kept
}
