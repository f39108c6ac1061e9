import ./species { SpeciesSet }

// A row's species, which may only be read if a search has to look at it.
data Watched { species: u32, is_needed: Bool }

Watched is Stored {
  fn number(self) -> u32 {
    if not @is_needed { panic("the search read a row that it didn't have to") }
    @species
  }
}

type Few = u32 where it < 5

fn plain_notes(species: [u32]) -> List<Int> {
  List.filled_by(
    species.size,
    at => species[..at].find_last_where(other => other == species[at]) else -1,
  )
}

// A search needs each first appearance, and the row with the smallest note in each run of repeats.
fn needed_rows(notes: [Int], range: Run) -> List<Int> {
  var needed = List<Int>()
  positions = List.filled_by(range.to - range.from, i => range.from + i)
  for run in positions.chunks_by(at => notes[at] < range.from) {
    if notes[run[0]] < range.from {
      needed.extend(run)
    } else {
      needed.push(run.min_by(at => notes[at]) else panic("a run isn't empty"))
    }
  }

  needed
}

fn expect_only_probes_read(species: [u32], range: Run) {
  notes = plain_notes(species)
  needed = needed_rows(notes, range)
  by_position =
    List.filled_by(species.size, at => Watched { species: species[at], is_needed: needed.has(at) })
  (shape, by_slot) = Shape.new(notes, by_position)
  :few(marks) = SpeciesSet.new(200) else panic("these are few")
  var seen = copy marks
  gaps = gaps_in(shape, Orders { by_position, by_slot }, range, proof_only([]), edit seen, _ => {})
  found = range.to - range.from - gaps.sum(gap => gap.to - gap.from)
  expect found == needed.count(at => notes[at] < range.from)
  expect found + gaps.size == needed.size
}

test "a search reads just the rows that it counts as probes" (species: List<Few>, a: u8, b: u8) {
  (first, second) = (Int(a) % (species.size + 1), Int(b) % (species.size + 1))
  range = Run { from: min(first, second), to: max(first, second) }
  expect_only_probes_read(species.map(number => u32(number)), range)
}

test "a search reads one row of each long run of repeats" {
  species =
    List.filled_by(3000, at => u32(if at == 1000 { 3 } else if at == 2500 { 4 } else { at % 3 }))
  expect_only_probes_read(species, Run { from: each(0, 7, 1001), to: each(2400, 3000) })
}

test "a run of finds may be longer than a word of brackets" {
  is_falling = each(false, true)
  species = List.filled_by(
    800,
    at => u32(if is_falling and at / 200 % 2 == 1 { 199 - at % 200 } else { at % 200 }),
  )
  expect_only_probes_read(species, Run { from: each(0, 200, 250), to: each(400, 650) })
}
