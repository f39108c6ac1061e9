// What a place has at some time of year.
import checklists { BadYears, MonthDay, NoSuchDay, Years }

test "a day that no year has is refused" {
  (month, day) = each((2, 30), (4, 31), (5, 0), (5, 32), (13, 1), (0, 1))
  expect MonthDay.new(month, day) fails NoSuchDay { .. }
}

test "there are 366 days of the year" {
  var count = 0
  for month in -1..=14 {
    for day in -1..=33 {
      made = MonthDay.new(month, day) catch _ { continue }
      expect made.month == month and made.day == day
      count += 1
    }
  }

  expect count == 366 and MonthDay.new(2, 29).day == 29
}

test "years are refused if they're backward or outside the calendar" {
  (first, last) = each((2026, 2025), (-1, 2026), (2026, 10_000))
  expect Years.new(first, last) fails BadYears { .. }
  expect Years.new(0, 9999).last == 9999 and Years.new(2026, 2026).first == 2026
}
