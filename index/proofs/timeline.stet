// Why a timeline's columns hold its rows.
part of timeline

spec fn Header.span(self, rows: [Row]) -> Span { Span { rows, from: @from, to: @to } }

spec fn Header.is_within_days(self, rows: [Row]) -> Bool {
  is_in_order(rows, @from, @to)
    and @first_day <= @last_day
    and every at in @from..@to { @first_day <= rows[at].day <= @last_day }
}

spec fn Header.is_timed(self, rows: [Row], times: Rising) -> Bool {
  @is_within_days(rows) and every at in @from..@to { times.number(at) == rows[at].day + @offset }
}

// Two headers differ only in what's learned from the notes.
spec fn Header.is_like(self, other: Header) -> Bool {
  @from == other.from
    and @to == other.to
    and @offset == other.offset
    and @first_day == other.first_day
    and @last_day == other.last_day
}

// The headers have the rows up to `end`, one after another in position and in time.
spec fn are_laid_out(headers: [Header], rows: [Row], end: Int) -> Bool {
  end == (headers.last()?.to else 0)
    and (every header in headers { header.is_within_days(rows) and header.to <= end })
    and (every section, header in headers {
      header.from == if section == 0 { 0 } else { headers[section - 1].to }
    })
    and every section, header in headers {
      every earlier in 0..section {
        headers[earlier].to <= header.from
          and headers[earlier].offset + headers[earlier].last_day
            <= header.offset + header.first_day
      }
    }
}

proof fn times_rise(times: Rising, headers: [Header], rows: [Row]) {
  require are_laid_out(headers, rows, rows.size), times.size() == rows.size
  require every at in 0..rows.size {
    any header in headers {
      header.from <= at < header.to and times.number(at) == rows[at].day + header.offset
    }
  }

  claim every header in headers { header.is_timed(rows, times) }
  claim times.never_falls()
}

spec fn Table.holds(self, rows: [Row]) -> Bool {
  @origins.numbers == rows.map(row => row.origin) and @species.has_positions(rows)
}

// The first few rows have their notes, and `last_seen` has each species' last position among them.
spec fn is_noted(notes: [Int], last_seen: [Int], rows: [Row], count: Int) -> Bool {
  0 <= count <= min(rows.size, notes.size)
    and (every at in 0..count { is_note(rows, at, notes[at]) })
    and every species, last in last_seen {
      -1 <= last < count
        and (last == -1 or rows[last].species == species)
        and every at in last + 1..count { rows[at].species != species }
    }
}

proof fn notes_one(
  notes_before: [Int],
  seen_before: [Int],
  notes: [Int],
  last_seen: [Int],
  rows: [Row],
  from: Int,
  at: Int,
) {
  require 0 <= from <= at < min(rows.size, notes_before.size), rows[at].species < seen_before.size
  require is_noted(notes_before, seen_before, rows, at)

  spec note = seen_before[rows[at].species]

  require notes == notes_before.with_item_at(at, note)
  require last_seen == seen_before.with_item_at(rows[at].species, at)

  claim is_noted(notes, last_seen, rows, at + 1)
  claim firsts.firsts(rows, from, at + 1)
    == if note < from {
      firsts.firsts(rows, from, at) + [at]
    } else {
      firsts.firsts(rows, from, at)
    }
}

proof fn one_day_repeats_nothing(rows: [Row], from: Int, to: Int) {
  require is_in_order(rows, from, to), to - from < 2 or rows[from].day == rows[to - 1].day
  claim every at in from..to { is_first(rows, from, at) }
  claim firsts.firsts(rows, from, to).size == to - from
}
