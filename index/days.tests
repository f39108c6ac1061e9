test "a date comes back from its day" (date: Date) { expect date_of(day_of(date)) == date }

test "days are in the order of their dates" (a: Date, b: Date) {
  expect (day_of(a) < day_of(b)) == (a < b)
  if a.plus_days(1) is some(next) { expect day_of(a) < day_of(next) }
}
