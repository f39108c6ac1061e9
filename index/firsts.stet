// Says what a search has to find, for claims and proofs. None of this is compiled.
import ./days { Day }
import ./rows { Row, is_in_order }

// The rows of a list from one position up to another.
pub spec data Span { rows: List<Row>, from: Int, to: Int }

// No row from `from` up to this one has its species.
pub spec fn is_first(rows: [Row], from: Int, at: Int) -> Bool {
  opaque

  0 <= from <= at < rows.size
    and every earlier in from..at { rows[earlier].species != rows[at].species }
}

// Where the species of a row first appears, from `from` on.
pub spec fn first_like(rows: [Row], from: Int, at: Int) -> Int {
  opaque

  require 0 <= from <= at < rows.size
  decreases at
  claim from <= result <= at and rows[result].species == rows[at].species
  claim is_first(rows, from, result)

  earlier = range_list(from, at).find_where(other => rows[other].species == rows[at].species)
  proof unfold is_first(rows, from, at)
  prove every other in from..at { range_list(from, at)[other - from] == other }
  if earlier is some(offset) { first_like(rows, from, from + offset) } else { at }
}

// The positions of the first appearances in a range, in order.
pub spec fn firsts(rows: [Row], from: Int, to: Int) -> List<Int> {
  opaque

  decreases to - from
  claim result.size <= max(to - from, 0)
  claim every at in result {
    0 <= from <= at < min(to, rows.size) and is_first(rows, from, at)
  }

  if to <= from { return [] }
  proof unfold is_first(rows, from, to - 1)
  earlier = firsts(rows, from, to - 1)
  if is_first(rows, from, to - 1) { earlier + [to - 1] } else { earlier }
}

// Each species' first row in a range, in order.
pub spec fn first_rows(rows: [Row], from: Int, to: Int) -> List<Row> {
  firsts(rows, from, to).map(at => rows[at])
}

// A search takes one probe for each first appearance, and one for each run of other rows.
pub spec fn probes_for(rows: [Row], from: Int, to: Int) -> Int {
  opaque

  decreases to - from

  if to <= from { return 0 }
  is_probed = is_first(rows, from, to - 1) or is_first(rows, from, to - 2)
  probes_for(rows, from, to - 1) + Int(is_probed)
}

// One of the rows in a range has this species.
pub spec fn has_species(rows: [Row], from: Int, to: Int, species: u32) -> Bool {
  any at in max(from, 0)..min(to, rows.size) { rows[at].species == species }
}

pub proof fn firsts_differ(rows: [Row], from: Int, a: Int, b: Int) {
  require is_first(rows, from, a), is_first(rows, from, b)
  claim 0 <= from <= a < rows.size and from <= b < rows.size
  claim a == b or rows[a].species != rows[b].species
}

pub proof fn firsts_rise(rows: [Row], from: Int, to: Int, a: Int, b: Int) {
  require 0 <= a < b < firsts(rows, from, to).size
  decreases to - from
  claim firsts(rows, from, to)[a] < firsts(rows, from, to)[b]

  if b < firsts(rows, from, to - 1).size { firsts_rise(rows, from, to - 1, a, b) }
}

// A longer range has the same first appearances, and then some later ones.
pub proof fn firsts_grow(rows: [Row], from: Int, to: Int, further: Int) {
  require from <= to <= further
  decreases further - to

  spec some_firsts = firsts(rows, from, to)
  spec more = firsts(rows, from, further)

  claim some_firsts.size <= more.size and more[..some_firsts.size] == some_firsts
  claim every at in some_firsts.size..more.size { more[at] >= to }

  if to < further { firsts_grow(rows, from, to, further - 1) }
}

// Where a first appearance is among the others.
pub proof fn first_is_listed(rows: [Row], from: Int, to: Int, at: Int) {
  require from <= at < to, is_first(rows, from, at)
  claim firsts(rows, from, at).size < firsts(rows, from, to).size
  claim firsts(rows, from, to)[firsts(rows, from, at).size] == at
}

// A range has a species exactly when one of its first rows does.
pub proof fn species_is_listed(rows: [Row], from: Int, to: Int, species: u32) {
  require 0 <= from, to <= rows.size
  claim has_species(rows, from, to, species)
    == any row in first_rows(rows, from, to) { row.species == species }
}

pub proof fn run_of_firsts(rows: [Row], from: Int, start: Int, end: Int) {
  require from <= start <= end, every at in start..end { is_first(rows, from, at) }
  decreases end - start
  claim firsts(rows, from, end) == firsts(rows, from, start) + range_list(start, end)
  claim probes_for(rows, from, end) == probes_for(rows, from, start) + end - start

  if start < end { run_of_firsts(rows, from, start, end - 1) }
}

pub proof fn run_of_repeats(rows: [Row], from: Int, start: Int, end: Int) {
  require from < start <= end, is_first(rows, from, start - 1)
  require every at in start..end { not is_first(rows, from, at) }
  decreases end - start
  claim firsts(rows, from, end) == firsts(rows, from, start)
  claim probes_for(rows, from, end) == probes_for(rows, from, start) + Int(start < end)

  if start < end { run_of_repeats(rows, from, start, end - 1) }
}

// Each run of repeats comes after a first appearance of its own, so there are at most two probes
// for each species.
pub proof fn two_probes_each(rows: [Row], from: Int, to: Int) {
  require from <= to
  decreases to - from

  spec found = firsts(rows, from, to).size

  claim found <= probes_for(rows, from, to) <= 2 * found - Int(is_first(rows, from, to - 1))

  if from < to { two_probes_each(rows, from, to - 1) }
}

// A row's note is the position of the last one before it with its species, or -1. So a row is a
// first appearance in a range exactly when its note is before that range.
pub spec fn is_note(rows: [Row], at: Int, note: Int) -> Bool {
  opaque

  -1 <= note < at < rows.size
    and (note == -1 or rows[note].species == rows[at].species)
    and every between in note + 1..at { rows[between].species != rows[at].species }
}

pub spec fn are_notes(rows: [Row], notes: [Int]) -> Bool {
  notes.size == rows.size and every at, note in notes { is_note(rows, at, note) }
}

// After a range's last first appearance, one probe passes over all the rest.
pub proof fn after_last_first(rows: [Row], from: Int, to: Int) {
  require from <= to
  decreases to - from

  spec found = firsts(rows, from, to)

  claim if found.last() is some(last) {
    probes_for(rows, from, to) == probes_for(rows, from, last + 1) + Int(to > last + 1)
      and is_first(rows, from, to - 1) == (last == to - 1)
  } else {
    probes_for(rows, from, to) == 0 and not is_first(rows, from, to - 1)
  }

  if from < to { after_last_first(rows, from, to - 1) }
}

// The probes that it takes to get from one first appearance to the next.
pub proof fn probes_to_first(rows: [Row], from: Int, to: Int, index: Int) {
  spec found = firsts(rows, from, to)

  require 0 <= index < found.size

  claim probes_for(rows, from, found[index] + 1)
    == if index == 0 {
      1
    } else {
      probes_for(rows, from, found[index - 1] + 1) + 1 + Int(found[index] > found[index - 1] + 1)
    }

  at = found[index]

  after_last_first(rows, from, at)
}

// A day is that of a species' first row in a range, or none if it has no row there.
pub spec fn is_first_day(day: Day?, rows: [Row], from: Int, to: Int, species: u32) -> Bool {
  if day is some(known) {
    any row in first_rows(rows, from, to) { row.species == species and row.day == known }
  } else {
    every row in first_rows(rows, from, to) { row.species != species }
  }
}

pub proof fn first_of_its_species(rows: [Row], from: Int, to: Int, at: Int) {
  require 0 <= from <= at < to <= rows.size
  require every earlier in from..at { rows[earlier].species != rows[at].species }
  claim is_first_day(rows[at].day, rows, from, to, rows[at].species)
}

// Of a place's rows, those from one position up to another are the ones from one day through
// another.
pub spec fn is_period(place: Span, from: Int, to: Int, first: Day, last: Day) -> Bool {
  is_in_order(place.rows, place.from, place.to)
    and place.from <= from <= to <= place.to
    and every at in place.from..place.to {
      (from <= at < to) == (first <= place.rows[at].day <= last)
    }
}
