import ../checklists { Years }
import ./folding
import ./helpers { dated_of, sighted }

// From near the end of a year to near the start of the next.
fn winter(years: Years? = none) -> Cycle { Cycle { start: 380, length: 13, years } }

fn history_of(dated: Timeline, folded: Timeline, section: Int) -> History {
  History { dated, folded, section, ordinary_days: dated.days(section) }
}

fn earliest_of(rows: List<Row>, cycle: Cycle) -> Finds {
  dated = dated_of([[sighted(1, 381, 7)], rows])
  history_of(dated, folding.folded(dated, 8), section: 1).earliest(cycle)
}

test "the earliest day in the season wins, and then the earliest year" {
  rows = [sighted(1, 2, 1), sighted(6, 382, 1), sighted(5, 382, 1), sighted(2, 3, 0)]
  expect earliest_of(rows, winter(each(none, some(Years(0, 9999))))).rows
    == [sighted(5, 382, 1), sighted(2, 3, 0)]
  expect earliest_of(rows, winter(Years(0, 1))).rows == [sighted(1, 2, 1), sighted(2, 3, 0)]
}

test "a species that's seen every year takes a probe for each chosen year, or one for all" {
  rows = List.filled_by(10, year => sighted(year, 381, 1))
  expect earliest_of(rows, winter()).probes == 1
  expect earliest_of(rows, winter(Years(2, 5))).probes == 4
}

test "only the chosen years that have rows in the season are searched" {
  rows = [sighted(1, 381, 0), sighted(4, 100, 0), sighted(9, 2, 0), sighted(15, 381, 0)]
  dated = dated_of([rows])
  history = history_of(dated, folding.folded(dated, 8), section: 0)
  cycle = winter(Years(0, 9999))
  expect history.excerpts(cycle).map(excerpt => cycle.year_of(excerpt.window.first)) == [1, 8, 15]
}

test "a window has rows only if one is on its own days" {
  dated = dated_of([[sighted(1, 9, 0), sighted(3, 20, 0)]])
  history = history_of(dated, folding.folded(dated, 8), section: 0)
  expect history.has_rows(Window { first: 9, last: 9, is_folded: true })
  expect not history.has_rows(Window { first: 10, last: 19, is_folded: true })
  expect not history.has_rows(Window { first: 9, last: 9, is_folded: false })
  expect history.has_rows(Window { first: 9, last: sighted(1, 9, 0).day, is_folded: false })
}
