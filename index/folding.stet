// Folds a timeline's years onto one, so that a search of it finds each species' first day of the
// year, however many years there were.
//
// A section keeps one folded row for each species on each day of the year. Its `origin` is the
// position of a row in the *dated* timeline that it was folded from. Those are in order of date, so
// the lowest, which is the one that sorting keeps, has the earliest year.
import ../succinct/packed { Number }
import ./best { are_valid, is_best_of }
import ./days { fold, year_size }
import ./firsts { Span }
import ./reports { covers }
import ./rows { Extent, Format, Keys, Narrow, Row, Wide, is_in_order, rows_in }
import ./sorting
import ./timeline { Timeline }

// What a dated row is folded to.
pub spec fn folded_row(dated: [Row], at: Int) -> Row {
  require 0 <= at < dated.size

  Row { day: fold(dated[at].day), species: dated[at].species, origin: Number.of(at) else 0 }
}

// Some rows are in order, and lead to a span's first row of each species on each day of the year.
pub spec fn is_fold(rows: [Row], dated: Span) -> Bool {
  opaque

  is_in_order(rows, 0, rows.size)
    and 0 <= dated.from <= dated.to <= dated.rows.size
    and (every row in rows {
      dated.from <= row.origin < dated.to and row == folded_row(dated.rows, row.origin)
    })
    and every at in dated.from..dated.to {
      any row in rows { covers(row, folded_row(dated.rows, at)) }
    }
}

pub spec fn is_fold_of(timeline: Timeline, dated: Timeline) -> Bool {
  timeline.section_count() == dated.section_count() and every section in 0..dated.section_count() {
    is_fold(timeline.rows_of(section), dated.span(section))
  }
}

// The folded timeline has the same sections, with the same numbers.
pub fn folded(dated: Timeline, species_count: Size) -> Timeline {
  claim is_fold_of(result, dated)

  extent = Extent {
    first_day: 0,
    last_day: year_size - 1,
    species_count,
    largest_origin: dated.size(),
  }

  match Narrow.of(extent) {
    some(narrow) => folded_as(narrow, dated, extent)
    none => folded_as(Wide { order: Keys.new(extent) }, dated, extent)
  }
}

// The dated row that a folded one was made from.
pub inline fn unfolded(row: Row, dated: Timeline, section: Int) -> Row {
  proved require 0 <= section < dated.section_count()
    and dated.span(section).from <= row.origin < dated.span(section).to
  claim row.origin < dated.rows.size and result == dated.rows[row.origin]

  dated.row(section, position: row.origin)
}

// A format can hold any folded row of a timeline.
spec fn has_room<F: Format>(format: F, dated: Timeline, species_count: Size) -> Bool {
  every row: Row {
    if row.day < year_size and row.species < species_count and row.origin <= dated.rows.size {
      format.fits(row)
    }
  }
}

fn folded_as<F: Format>(format: F, dated: Timeline, extent: Extent) -> Timeline {
  proved require has_room(format, dated, extent.species_count)
  claim is_fold_of(result, dated)

  var all = List<F.Record>(), bounds: List<Int> = [0]
  for section in 0..dated.sections() {
    invariant bounds.size == section + 1 and bounds[0] == 0 and bounds[section] == all.size
    invariant every done in 0..section {
      0 <= bounds[done] <= bounds[done + 1] <= all.size
        and is_fold(rows_in(format, all)[bounds[done]..bounds[done + 1]], dated.span(done))
    }

    spec before = rows_in(format, all)
    records = folded_section(format, dated, section, extent.species_count)
    all.extend(records)
    prove rows_in(format, all)[before.size..] == rows_in(format, records)
    prove every done in 0..section {
      rows_in(format, all)[bounds[done]..bounds[done + 1]] == before[bounds[done]..bounds[done + 1]]
    }

    bounds.push(all.size)
  }

  prove every section in 0..dated.section_count() {
    is_in_order(rows_in(format, all), bounds[section], bounds[section + 1])
  }

  Timeline.new(format, all, bounds, extent)
}

fn folded_section<F: Format>(
  format: F,
  dated: Timeline,
  section: Int,
  species_count: Size,
) -> List<F.Record> {
  proved require has_room(format, dated, species_count) and 0 <= section < dated.section_count()
  claim is_fold(rows_in(format, result), dated.span(section))

  records = records_of(format, dated, section, species_count)
  proof best.one_piece(records)
  proof reports.valid_keys_are_short(format, records)
  var kept = List.filled(records.size, format.blank())
  kept.truncate(sorting.sort_into(format, [records[..]], format.keys().bits, edit kept))
  proof best_are_fold(format, kept, records, dated.span(section))
  kept
}

// There's a record for each of a span's rows, in the same order.
spec fn are_records<F: Format>(format: F, records: [F.Record], dated: Span) -> Bool {
  0 <= dated.from <= dated.to <= min(dated.rows.size, Int.max_value())
    and records.size == dated.to - dated.from
    and are_valid(format, records)
    and every at, record in records {
      format.meaning(record) == folded_row(dated.rows, dated.from + at)
    }
}

simd fn records_of<F: Format>(
  format: F,
  dated: Timeline,
  section: Int,
  species_count: Size,
) -> List<F.Record> {
  proved require has_room(format, dated, species_count) and 0 <= section < dated.section_count()
  claim are_records(format, result, dated.span(section))

  run = dated.run(section)
  List.filled_by(run.to - run.from, at => {
    format.record(folded_at(dated, section, run.from + at, species_count))
  })
}

inline fn folded_at(dated: Timeline, section: Int, at: Int, species_count: Size) -> Row {
  proved require 0 <= section < dated.section_count()
    and dated.span(section).from <= at < dated.span(section).to
  claim 0 <= at < dated.rows.size and result == folded_row(dated.rows, at)
  claim result.day < year_size and result.species < species_count and result.origin == at

  row = dated.row(section, at)
  if row.species >= species_count { panic("a species' number is below the count") }
  Row { day: fold(row.day), species: row.species, origin: at }
}

proof fn best_are_fold<F: Format>(format: F, kept: [F.Record], records: [F.Record], dated: Span) {
  require are_records(format, records, dated), is_best_of(format, kept, records)
  claim is_fold(rows_in(format, kept), dated)

  reports.best_rows(format, kept, records)
}
