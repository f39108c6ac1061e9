// Divides a season into *windows*, each of which is an unbroken run of days in some timeline.
import time { Date }
import ../checklists { MonthDay, Season, Years }
import ./days { Day, Days, day_for, fold, last_year, year_size }
import ./given { is_in_season, order_in, rounds_in, year_in }

// The days from one to another, including both. If they're folded, it has those of every year.
pub data Window { first: Day, last: Day, is_folded: Bool } where first <= last

// A day's number in the timeline that a window is for.
pub spec fn Window.key(self, day: Day) -> Day {
  if @is_folded { fold(day) } else { day }
}

pub spec fn Window.has(self, day: Day) -> Bool { @first <= @key(day) <= @last }

// A number within one year.
type Offset = Int where 0 <= it < year_size

// A season in the numbers of days.stet. Each year it runs from `start` through `length` more. Those
// that no date has, such as most years' 29 February, simply have no rows.
pub data Cycle { start: Offset, length: Offset, years: Years? }

pub spec fn Cycle.is_of(self, season: Season) -> Bool {
  @start == offset_of(season.first)
    and @length == (offset_of(season.last) + year_size - @start) % year_size
    and @years == season.years
}

pub fn Cycle.of(season: Season) -> Cycle {
  claim result.is_of(season) and result.most_windows() == rounds_in(season)

  (start, end) = (offset_of(season.first), offset_of(season.last))
  Cycle { start, length: (end + year_size - start) % year_size, years: season.years }
}

fn offset_of(day: MonthDay) -> Offset { (day.month - 1) * 32 + day.day }

// How far a day is into its season.
pub inline fn Cycle.rank(self, day: Day) -> Offset {
  (Int(fold(day)) + year_size - @start) % year_size
}

// The year in which a day's season starts.
pub fn Cycle.year_of(self, day: Day) -> Int { (Int(day) + year_size - @start) / year_size - 1 }

pub spec fn Cycle.has(self, day: Day) -> Bool {
  @rank(day) <= @length
    and if @years is some(years) {
      years.first * year_size + @start <= day <= years.last * year_size + @start + @length
    } else {
      true
    }
}

pub proof fn Cycle.has_date(self, season: Season, date: Date) {
  require @is_of(season)
  claim @has(day_for(date)) == is_in_season(date, season)

  prove fold(day_for(date)) == (date.month - 1) * 32 + date.day
}

pub proof fn Cycle.keeps_year(self, season: Season, date: Date) {
  require @is_of(season)
  claim @year_of(day_for(date)) == year_in(season, date)
}

pub proof fn Cycle.keeps_order(self, season: Season, a: Date, b: Date) {
  require @is_of(season)
  claim (@rank(day_for(a)) < @rank(day_for(b)))
    == (order_in(season, a.month, a.day) < order_in(season, b.month, b.day))
  claim (@rank(day_for(a)) == @rank(day_for(b))) == (a.month == b.month and a.day == b.day)

  // Folding leaves just a date's month and day.
  prove fold(day_for(a)) == (a.month - 1) * 32 + a.day
  prove fold(day_for(b)) == (b.month - 1) * 32 + b.day
}

// A window has only days of the season, and has them in the season's order.
pub spec fn Cycle.is_window(self, window: Window) -> Bool {
  opaque

  window.is_folded == (@years is none) and every day: Day {
    if window.has(day) {
      @has(day) and @rank(day) - @rank(window.first) == Int(window.key(day)) - window.first
    }
  }
}

pub spec fn is_in(windows: [Window], day: Day) -> Bool {
  any window in windows { window.has(day) }
}

pub spec fn Cycle.most_windows(self) -> Int {
  if @years is some(years) {
    years.last - years.first + 1
  } else {
    1 + Int(@start + @length >= year_size)
  }
}

// Over every year, a season is one folded window, or two over New Year. Otherwise it has one for
// each of its years that's near some days.
//
// This goes by the calendar alone, so the decision to withhold can use it before it may look at a
// place's rows. A list uses `History.excerpts`, which reads them to jump over empty years.
pub fn Cycle.windows(self, near: Days) -> List<Window> {
  claim result.size <= @most_windows() and every window in result { @is_window(window) }
  claim every day: Day {
    if near.has(day) and @has(day) { is_in(result, day) }
  }

  if @years is none {
    end = @start + @length
    if end < year_size { return [folded(@start, end)] }
    return [folded(@start, year_size - 1), folded(0, end - year_size)]
  }

  years = @years_near(near)
  windows = List.filled_by(max(years.last + 1 - years.first, 0), i => @in_year(years.first + i))
  prove every day: Day {
    if near.has(day) and @has(day) {
      years.first <= (Int(day) - @start) / year_size <= years.last
        and windows[(Int(day) - @start) / year_size - years.first].has(day)
    }
  }

  windows
}

fn folded(first: Offset, last: Offset) -> Window {
  Window { first: Day(first), last: Day(last), is_folded: true }
}

// One of the season's years, which has some day of the calendar.
pub spec fn Cycle.has_year(self, year: Int) -> Bool {
  year <= last_year
    and year * year_size + @start + @length >= 0
    and if @years is some(years) { years.first <= year <= years.last } else { true }
}

// A run of a season's years, which includes both its first and its last. Unlike `Years`, it may be
// empty, and may start with the year -1, whose season runs over New Year into year 0.
pub data YearRun { first: Int, last: Int }

// The season's years, apart from those that are well before some days or after them.
pub fn Cycle.years_near(self, near: Days) -> YearRun {
  claim every year in result.first..=result.last { @has_year(year) }
  claim every day: Day {
    if near.has(day) and @has(day) { result.first <= @year_of(day) <= result.last }
  }

  (oldest, newest) = match @years {
    some(years) => (Int(years.first), Int(years.last))
    none => (if @start + @length < year_size { 0 } else { -1 }, last_year)
  }

  // The season that has the first day may have started in the year before.
  YearRun {
    first: max(oldest, Int(near.first) / year_size - 1),
    last: min(newest, Int(near.last) / year_size),
  }
}

// The season that starts in one of those years. Either end of the calendar may cut it short.
pub fn Cycle.in_year(self, year: Int) -> Window {
  proved require @has_year(year)
  claim not result.is_folded
    and every day: Day { result.has(day) == (@has(day) and @year_of(day) == year) }
  claim if @years is not none { @is_window(result) }

  start = year * year_size + @start
  last = min(start + @length, (last_year + 1) * year_size - 1)
  Window { first: Day(max(start, 0)), last: Day(last), is_folded: false }
}
