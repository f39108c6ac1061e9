// The sizes here are written out, so that raising a limit in scan.stet fails these tests.

fn count_of(rows: [u16], most: Size) -> Size? {
  count(rows, most, 1000, proof_only(Span { rows: [], from: 0, to: 0 }))
}

fn repeating(species: Size, size: Size) -> List<u16> {
  List.filled_by(size, at => u16(at % species))
}

test "a count gives up at once if its place has too few species for so many rows" {
  expect count_of(repeating(3, 144), 3) == 3
  expect count_of(repeating(3, 145), 3) is none
}

test "a count reads 48 rows for each species that it has found, and eight more" {
  species = each(1, 3, 100)
  expect count_of(repeating(species, 48 * (species + 8)), 1000) == species

  // Marking the last row would panic, since there's no such species.
  expect count_of(repeating(species, 48 * (species + 8)) + [u16(1000)], 1000) is none
}

test "a date is sought among 16,384 rows, and no further" {
  expect seek(repeating(3, 16_383) + [u16(7)], 7) == :at(16_383)
  expect seek(repeating(3, 16_384), 7) == :absent
  expect seek(repeating(3, 16_384) + [u16(7)], 7) == :too_far
}
