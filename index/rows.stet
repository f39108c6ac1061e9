// A row is what the index keeps of a species on one day at one place.
import ../succinct/packed { Number }
import ./days { Day }

// Species are numbered from 0, in the order of their ids.
pub data Row { day: Day, species: u32, sighting: Number }

// Sorts a place's rows. Of a species' rows on one day it keeps the one with the lowest sighting,
// since no stretch of whole days could have another as its earliest.
pub fn in_order(pieces: [[Row]]) -> List<Row> {
  var rows = List<Row>()
  for piece in pieces { rows.extend(piece) }

  // Within a day the order is by species alone. If it were by site or by sighting, the neighbors of
  // a sensitive species on a list would show where it was seen.
  rows.sort_by_int(row => (Int(row.day) << 32) | Int(row.species))

  var kept = List<Row>()
  for row in rows {
    if edit kept.last() is some(last) and last.day == row.day and last.species == row.species {
      last.sighting = min(last.sighting, row.sighting)
    } else {
      kept.push(row)
    }
  }

  kept
}
