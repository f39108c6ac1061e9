// A season is the same days of the year, in every year or in some chosen ones.
part of checklists

// A day that some year has, which may be 29 February.
pub type MonthDay { pub readonly month: time.Month, pub readonly day: time.Day }

pub MonthDay is Equal

pub data NoSuchDay { month: Int, day: Int }

NoSuchDay is Shown {
  fn text(self) -> Text { "no year has a day {@day} in month {@month}" }
}

const longest_months: [Int; 12] = [31, 29, 31, 30, 31, 30, 31, 31, 30, 31, 30, 31]

pub fn MonthDay.new(month: Int, day: Int) -> MonthDay fails NoSuchDay {
  // A leap year has every day that any year has.
  claim fails == (Date.of(2024, month, day) is none)
  claim if succeeds { result.month == month and result.day == day }

  if not (1 <= month <= 12 and 1 <= day <= longest_months[month - 1]) {
    fail NoSuchDay { month, day }
  }

  MonthDay { month, day }
}

// A run of years, which includes both its first and its last.
pub type Years { pub readonly first: Year, pub readonly last: Year }
  claim @first <= @last

pub Years is Equal

pub data BadYears { first: Int, last: Int }

BadYears is Shown {
  fn text(self) -> Text {
    "the years {@first} to {@last} are backward, or outside 0 to 9999"
  }
}

pub fn Years.new(first: Int, last: Int) -> Years fails BadYears {
  claim succeeds == (0 <= first <= last <= 9999)
  claim if succeeds { result.first == first and result.last == last }

  if not 0 <= first <= last <= 9999 { fail BadYears { first, last } }
  Years { first, last }
}

// The days from `first` to `last`, including both. If `last` comes before `first`, the season runs
// over New Year, and belongs to the year in which it starts. With no `years`, it covers them all.
pub data Season { first: MonthDay, last: MonthDay, years: Years? = none }
