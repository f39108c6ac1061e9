// Why a timeline's columns hold its rows.
part of timeline

spec fn Section.span(self, rows: [Row]) -> Span { Span { rows, from: @from, to: @to } }

spec fn Section.is_within_days(self, rows: [Row]) -> Bool {
  is_in_order(rows, @from, @to)
    and @first_day <= @last_day
    and every at in @from..@to { @first_day <= rows[at].day <= @last_day }
}

spec fn Section.is_timed(self, rows: [Row], times: Rising) -> Bool {
  @is_within_days(rows) and every at in @from..@to { times.number(at) == rows[at].day + @offset }
}

// Two sections differ only in what's learned from the notes.
spec fn Section.is_like(self, other: Section) -> Bool {
  @from == other.from
    and @to == other.to
    and @offset == other.offset
    and @first_day == other.first_day
    and @last_day == other.last_day
}

// The sections have the rows up to `end`, one after another in position and in time.
spec fn are_laid_out(sections: [Section], rows: [Row], end: Int) -> Bool {
  end == (sections.last()?.to else 0)
    and (every section in sections { section.is_within_days(rows) and section.to <= end })
    and (every place, section in sections {
      section.from == if place == 0 { 0 } else { sections[place - 1].to }
    })
    and every place, section in sections {
      every earlier in 0..place {
        sections[earlier].to <= section.from
          and sections[earlier].offset + sections[earlier].last_day
            <= section.offset + section.first_day
      }
    }
}

proof fn times_rise(times: Rising, sections: [Section], rows: [Row]) {
  require are_laid_out(sections, rows, rows.size), times.size() == rows.size
  require every at in 0..rows.size {
    any section in sections {
      section.from <= at < section.to and times.number(at) == rows[at].day + section.offset
    }
  }

  claim every section in sections { section.is_timed(rows, times) }
  claim times.never_falls()
}

spec fn Table.holds(self, rows: [Row]) -> Bool {
  @origins.numbers == rows.map(row => row.origin) and @species.has_positions(rows)
}

// The first few rows have their notes, and `last_seen` has each species' last position among them.
spec fn is_noted(notes: [Int], last_seen: [Int], rows: [Row], count: Int) -> Bool {
  0 <= count <= min(rows.size, notes.size)
    and (every at in 0..count { is_note(rows, at, notes[at]) })
    and every species, last in last_seen {
      -1 <= last < count
        and (last == -1 or rows[last].species == species)
        and every at in last + 1..count { rows[at].species != species }
    }
}

proof fn notes_one(
  notes_before: [Int],
  seen_before: [Int],
  notes: [Int],
  last_seen: [Int],
  rows: [Row],
  from: Int,
  at: Int,
) {
  require 0 <= from <= at < min(rows.size, notes_before.size), rows[at].species < seen_before.size
  require is_noted(notes_before, seen_before, rows, at)

  spec note = seen_before[rows[at].species]

  require notes == notes_before.with_item_at(at, note)
  require last_seen == seen_before.with_item_at(rows[at].species, at)

  claim is_noted(notes, last_seen, rows, at + 1)
  claim firsts.firsts(rows, from, at + 1)
    == if note < from {
      firsts.firsts(rows, from, at) + [at]
    } else {
      firsts.firsts(rows, from, at)
    }
}

proof fn one_day_repeats_nothing(rows: [Row], from: Int, to: Int) {
  require is_in_order(rows, from, to), to - from < 2 or rows[from].day == rows[to - 1].day
  claim every at in from..to { is_first(rows, from, at) }
  claim firsts.firsts(rows, from, to).size == to - from
}
