// Why a record keeps its row, and its key keeps the rows' order.
part of rows

proof fn key_fits(day: u32, last_day: u32, species: u32, last_species: u32) {
  require day <= last_day < 1 << 22, species <= last_species

  spec shift = last_species.bit_width()

  claim u64(species) >> shift == 0 by bits
  claim ((u64(day) <<% shift) | u64(species)) >> (last_day.bit_width() + shift) == 0 by bits
}

// Two numbers that are joined in a word come apart again.
proof fn comes_apart(high: u64, low: u64, shift: Int, bits: Int) {
  require 0 <= shift <= 63,
    0 <= bits <= 63,
    bits + shift <= 64,
    low >> shift == 0,
    high >> bits == 0

  spec joined = (high <<% shift) | low

  claim joined >> shift == high by bits
  claim joined & ((u64(1) << shift) - 1) == low by bits
}

proof fn high_part_first(a: u64, b: u64, shift: Int) {
  require 0 <= shift <= 63

  spec mask = (u64(1) << shift) - 1

  claim (a < b)
    == (a >> shift < b >> shift or (a >> shift == b >> shift and a & mask < b & mask)) by bits
  claim ((a ^ b) >> shift == 0) == (a >> shift == b >> shift) by bits
  claim a & mask <= Int.max_value() by bits
}

proof fn ranks_keep_order(keys: Keys, a: Row, b: Row) {
  require keys.fits(a), keys.fits(b)
  claim (keys.rank(a) < keys.rank(b)) == a.is_before(b)

  comes_apart(u64(a.day - keys.first_day), a.species, keys.species_bits, 22)
  comes_apart(u64(b.day - keys.first_day), b.species, keys.species_bits, 22)
  high_part_first(keys.rank(a), keys.rank(b), keys.species_bits)
}

proof fn narrow_reads_back(format: Narrow, row: Row) {
  require format.fits(row)

  spec keys = format.order
  spec record = (keys.rank(row) <<% format.origin_bits) | u64(row.origin)

  claim format.meaning(record) == row and is_valid(format, record)

  comes_apart(keys.rank(row), u64(row.origin), format.origin_bits, keys.bits)
  comes_apart(u64(row.day - keys.first_day), row.species, keys.species_bits, 22)
}

proof fn lower_word_wins(format: Narrow, first: u64, second: u64) {
  spec is_same = (first ^ second) >> format.origin_bits == 0

  claim beats(format, first, second) == (is_same and first <= second)

  high_part_first(first, second, format.origin_bits)
}
