// Turns dates into numbers that keep their order, and back.
import time { Date }

// Every month gets 32 numbers, so that neither direction needs to know how long a month is.
pub type Day = u32 where it < 10_000 * 12 * 32

pub inline fn day_of(date: Date) -> Day { Day((date.year * 12 + date.month - 1) * 32 + date.day) }

pub inline fn date_of(day: Day) -> Date {
  months = day >> 5
  Date { year: Int(months / 12), month: Int(months % 12) + 1, day: Int(day & 31) }
}
