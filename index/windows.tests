import time { Date }
import ./days { day_of }

fn day(year: Int, month: Int, number: Int) -> Day {
  day_of(Date.of(year, month, number) else panic("the tests use real dates"))
}

fn cycle(first: (Int, Int), last: (Int, Int), years: Years? = none) -> Cycle {
  Cycle.of(Season { first: MonthDay(first.0, first.1), last: MonthDay(last.0, last.1), years })
}

fn Cycle.all_windows(self) -> List<Window> {
  @windows(Days { first: day(0, 1, 1), last: day(9999, 12, 31) })
}

fn dated(first: Day, last: Day) -> Window { Window { first, last, is_folded: false } }

test "over every year a season is one folded window, or two over New Year" {
  expect cycle((5, 1), (5, 31)).all_windows() == [folded(day(0, 5, 1), day(0, 5, 31))]
  expect cycle((1, 1), (12, 31)).all_windows() == [folded(day(0, 1, 1), day(0, 12, 31))]
  expect cycle((3, 1), (2, 29)).all_windows()
    == [folded(day(0, 3, 1), day(0, 12, 31)), folded(0, day(0, 2, 29))]
}

test "each chosen year is one window, even over New Year" {
  expect cycle((11, 1), (2, 28), Years(2024, 2025)).all_windows()
    == [dated(day(2024, 11, 1), day(2025, 2, 28)), dated(day(2025, 11, 1), day(2026, 2, 28))]
  expect cycle((11, 1), (2, 28), Years(9999, 9999)).all_windows()
    == [dated(day(9999, 11, 1), day(9999, 12, 31))]
}

test "years that can't reach a place's days get no windows" {
  windows = cycle((12, 1), (1, 31), Years(0, 9999))
    .windows(Days { first: day(2026, 1, 5), last: day(2026, 1, 9) })
  expect windows.map(window => window.first) == [day(2025, 12, 1), day(2026, 12, 1)]
  expect cycle((5, 1), (5, 31), Years(0, 1999))
      .windows(Days { first: day(2026, 1, 5), last: day(2026, 1, 9) })
    == []
}

test "over every year, only a season over New Year has the year -1" {
  (may, winter) = (cycle((5, 1), (5, 31)), cycle((11, 1), (2, 28)))
  calendar = Days { first: day(0, 1, 1), last: day(9999, 12, 31) }
  expect may.years_near(calendar) == YearRun { first: 0, last: 9999 }
  expect winter.years_near(calendar) == YearRun { first: -1, last: 9999 }
  expect winter.in_year(-1) == dated(0, day(0, 2, 28))
  expect cycle((11, 1), (2, 28), Years(0, 9999)).years_near(calendar)
    == YearRun { first: 0, last: 9999 }
}

test "over every year, a place's days still limit the years" {
  expect cycle((11, 1), (2, 28)).years_near(Days { first: day(2020, 1, 5), last: day(2026, 1, 9) })
    == YearRun { first: 2019, last: 2026 }
}

test "a day's rank ignores its year, and goes on rising over New Year" {
  winter = cycle((11, 1), (3, 1))
  days = [day(2030, 11, 1), day(5, 12, 31), day(9999, 1, 1), day(2024, 2, 29), day(2023, 3, 1)]
  ranks = days.map(number => winter.rank(number))
  expect ranks == [0, 62, 64, 124, 128] and winter.length == 128
}
