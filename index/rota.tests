import random

fn visit(day: Day, site: u32) -> Visit { Visit { day, site } }

test "a period has several sites once it reaches from one stint to the next" {
  rota = Rota.new([visit(9, 2), visit(3, 1), visit(5, 1), visit(12, 2)])
  expect rota.visited(5, 9) == :several
  expect rota.visited(0, 8) == :at_most(1)
  expect rota.visited(6, 99) == :at_most(2)
  expect rota.visited(13, 99) == :nowhere
}

test "two sites on one day are several, and one site twice isn't" {
  expect Rota.new([visit(4, 1), visit(4, 2)]).visited(4, 4) == :several
  expect Rota.new([visit(4, 1), visit(4, 1)]).visited(4, 4) == :at_most(1)
  expect Rota.new([]).visited(0, 9) == :nowhere
}

test "a rota's days run from its first visit to its last" {
  expect Rota.new([visit(9, 2), visit(3, 1), visit(5, 1), visit(12, 2)]).days()
    == Days { first: 3, last: 12 }
  expect Rota.new([]).days() is none
}

// There are enough stints to fill several of a column's blocks.
test "a rota agrees with a reading of the period's visits" (seed: u64) {
  var rng = random.new(seed)
  (days, sites) = (1 << rng.below(12), 1 + rng.below(4))
  visits = List.filled_by(rng.below(600), _ => visit(Day(rng.below(days)), u32(rng.below(sites))))
  rota = Rota.new(visits)
  for _ in 0..20 {
    first = Day(rng.below(days))
    last = Day(first + rng.below(1 << rng.below(8)))
    found = Set.of(visits.filter(made => first <= made.day <= last).map(made => made.site))
    match rota.visited(first, last) {
      :nowhere => expect found.size == 0
      :at_most(site) => expect found.all(other => other == site)
      :several => expect found.size >= 2
    }
  }
}
