// Divides a season into *windows*, each of which is an unbroken run of days in some timeline.
import time { Year }
import ../checklists { MonthDay, Season, Years }
import ./days { Day, fold, year_size }

// The days from one to another, including both. If they're folded, it has those of every year.
pub data Window { first: Day, last: Day, is_folded: Bool } where first <= last

// A number within one year.
type Offset = Int where 0 <= it < year_size

// A season in the numbers of days.stet. Each year it runs from `start` through `length` more. Those
// that no date has, such as most years' 29 February, simply have no rows.
pub data Cycle { start: Offset, length: Offset, years: Years? }

pub fn Cycle.of(season: Season) -> Cycle {
  (start, end) = (offset_of(season.first), offset_of(season.last))
  Cycle { start, length: (end + year_size - start) % year_size, years: season.years }
}

fn offset_of(day: MonthDay) -> Offset { (day.month - 1) * 32 + day.day }

// How far a day is into its season.
pub inline fn Cycle.rank(self, day: Day) -> Offset {
  (Int(fold(day)) + year_size - @start) % year_size
}

// Over every year, a season is one folded window, or two over New Year. Otherwise it has one for
// each year, apart from those that are well before `first` or after `last`.
pub fn Cycle.windows(self, first: Day, last: Day) -> List<Window> {
  end = @start + @length
  years = @years else {
    if end < year_size { return [folded(@start, end)] }
    return [folded(@start, year_size - 1), folded(0, end - year_size)]
  }

  // The season that has `first` may have started in the year before.
  from = max(years.first, Int(first) / year_size - 1)
  to = min(years.last, Int(last) / year_size) + 1
  List.filled_by(max(to - from, 0), i => @in_year(from + i))
}

fn folded(first: Offset, last: Offset) -> Window {
  Window { first: Day(first), last: Day(last), is_folded: true }
}

// The season that starts in 9999 may be cut short by the end of the calendar.
fn Cycle.in_year(self, year: Year) -> Window {
  first = year * year_size + @start
  last = min(first + @length, 10_000 * year_size - 1)
  Window { first: Day(first), last: Day(last), is_folded: false }
}
