// Turns dates into numbers that keep their order, and back.
import time { Date }

// The calendar runs from year 0 through this one.
pub const last_year = 9999

// Every month gets 32 numbers, so that neither direction needs to know how long a month is.
pub type Day = u32 where it < (last_year + 1) * year_size

// A run of days, which includes both its first and its last.
pub data Days { first: Day, last: Day }

pub spec fn Days.has(self, day: Day) -> Bool { @first <= day <= @last }

pub spec fn day_for(date: Date) -> Day { Day((date.year * 12 + date.month - 1) * 32 + date.day) }

pub inline fn day_of(date: Date) -> Day {
  claim result == day_for(date)

  Day((date.year * 12 + date.month - 1) * 32 + date.day)
}

// So every year has this many numbers, and a month and day are at the same place in each.
pub const year_size = 12 * 32

// Folding lays all years over year 0, which has every day that any year has.
pub inline fn fold(day: Day) -> Day { day % year_size }

const shortest_months: [u8; 12] = [31, 28, 31, 30, 31, 30, 31, 31, 30, 31, 30, 31]

// Some numbers aren't those of any date, but no row has one.
pub spec fn date_for(number: Day) -> Date {
  opaque

  Date.of(number / 32 / 12, number / 32 % 12 + 1, number % 32)
    else Date { year: 0, month: 1, day: 1 }
}

pub inline fn date_of(number: Day) -> Date {
  claim result == date_for(number)

  months = number >> 5
  (year, month, day) = (Int(months / 12), Int(months % 12), Int(number & 31))

  // A Date's own check branches on its month, which comes in no pattern. After this one, the
  // compiler leaves that out for every date but 29 February.
  if 1 <= day <= shortest_months[month] { return Date { year, month: month + 1, day } }
  Date { year, month: month + 1, day }
}
