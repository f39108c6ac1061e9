// Why sorting keeps the best record for each key, in order.
part of sorting

spec fn bits_below(key: u64, high: Int) -> u64 {
  if 0 <= high < 64 { key & ((u64(1) << high) - 1) } else { key }
}

// A key's bits from `low` up to `high`.
spec fn bits_of(key: u64, low: Int, high: Int) -> u64 {
  opaque

  if 0 <= low < 64 { bits_below(key, high) >> low } else { 0 }
}

// The records are in order of some bits of their keys.
spec fn is_sorted_by<F: Format>(format: F, records: [F.Record], low: Int, high: Int) -> Bool {
  opaque

  every later, record in records {
    every earlier in 0..later {
      bits_of(format.rank(records[earlier]), low, high) <= bits_of(format.rank(record), low, high)
    }
  }
}

// The records are in order but for their keys' lowest bits.
spec fn is_sorted_above<F: Format>(format: F, records: [F.Record], low: Int) -> Bool {
  0 <= low < 64 and every later, record in records {
    every earlier in 0..later {
      format.rank(records[earlier]) >> low <= format.rank(record) >> low
    }
  }
}

spec fn digit_of(key: u64, shift: Int, width: Int) -> Int {
  if 0 <= shift < 64 and 0 <= width < 64 { (key >> shift) & ((u64(1) << width) - 1) } else { 0 }
}

spec fn buckets_for<F: Format>(format: F, records: [F.Record], shift: Int, width: Int) -> Buckets {
  opaque

  require 0 <= shift < 64, 0 <= width <= most_digit_bits
  claim result.are_valid() and result.count == 1 << width and result.of.size == records.size
  claim every at, record in records { result.of[at] == digit_of(format.rank(record), shift, width) }

  Buckets {
    of: records.map(record => digit_of(format.rank(record), shift, width)),
    count: 1 << width,
  }
}

proof fn digit_comes_first(a: u64, b: u64, low: Int, shift: Int, width: Int) {
  require 0 <= low <= shift < 64, 0 <= width <= most_digit_bits
  require digit_of(a, shift, width) < digit_of(b, shift, width)
    or (digit_of(a, shift, width) == digit_of(b, shift, width)
      and bits_of(a, low, shift) <= bits_of(b, low, shift))
  claim bits_of(a, low, shift + width) <= bits_of(b, low, shift + width)

  digit_is_on_top(a, shift, width)
  digit_is_on_top(b, shift, width)
  top_comes_first(bits_below(a, shift + width), bits_below(b, shift + width), low, shift)
}

proof fn digit_is_on_top(key: u64, shift: Int, width: Int) {
  require 0 <= shift < 64, 0 <= width <= most_digit_bits
  claim bits_below(key, shift + width) >> shift == digit_of(key, shift, width) by bits
  claim bits_below(bits_below(key, shift + width), shift) == bits_below(key, shift) by bits
}

proof fn top_comes_first(a: u64, b: u64, low: Int, shift: Int) {
  require 0 <= low <= shift < 64
  require a >> shift < b >> shift
    or (a >> shift == b >> shift and bits_below(a, shift) >> low <= bits_below(b, shift) >> low)
  claim a >> low <= b >> low

  if a >> shift == b >> shift { same_top(a, b, low, shift, shift) } else { prove a < b }
}

// One pass of a radix sort loses nothing, and puts one more digit in order.
proof fn after_dealing<F: Format>(
  format: F,
  source: [F.Record],
  out: [F.Record],
  next: [Int],
  low: Int,
  shift: Int,
  width: Int,
) {
  require 0 <= low <= shift < 64, 0 <= width <= most_digit_bits

  spec buckets = buckets_for(format, source, shift, width)

  require buckets.are_dealt(source, source.size, out, next),
    is_sorted_by(format, source, low, shift)

  claim have_same_members(out, source) and is_sorted_by(format, out, low, shift + width)

  prove every place, record in out { record == source[buckets.source(place)] }
  prove every later, record in out {
    every earlier in 0..later {
      bits_of(format.rank(out[earlier]), low, shift + width)
        <= bits_of(format.rank(record), low, shift + width)
    }
  } by {
    (a, b) = (buckets.source(earlier), buckets.source(later))
    buckets.targets_in_order(min(a, b), max(a, b))
    digit_comes_first(format.rank(source[a]), format.rank(source[b]), low, shift, width)
  }
}

proof fn same_top(a: u64, b: u64, low: Int, high: Int, top: Int) {
  require 0 <= low <= high < 64, high <= top < 128, a >> high == b >> high
  require bits_below(a, top) >> low <= bits_below(b, top) >> low
  claim a >> low <= b >> low

  same_above(a, b, high, top)
  shifts_in_parts(a, low, top)
}

proof fn same_above(a: u64, b: u64, high: Int, top: Int) {
  require 0 <= high < 64, high <= top < 128, a >> high == b >> high
  claim a - bits_below(a, top) == b - bits_below(b, top)

  if top < 64 {
    shifts_twice(a, high, top)
    shifts_twice(b, high, top)
  }
}

proof fn shifts_twice(key: u64, high: Int, top: Int) {
  require 0 <= high <= top < 64
  claim key >> top == (key >> high) >> (top - high) by bits
  claim key - bits_below(key, top) == (key >> top) <<% top by bits
}

proof fn shifts_in_parts(key: u64, low: Int, top: Int) {
  require 0 <= low < 64, low <= top < 128
  claim key >> low
    == (bits_below(key, top) >> low) + (u64(key - bits_below(key, top)) >> low) by bits
}

proof fn sorted_by_all_bits<F: Format>(
  format: F,
  records: [F.Record],
  source: [F.Record],
  low: Int,
  high: Int,
  top: Int,
) {
  require 0 <= low <= high <= top < 128, differ_below(format, source, high)
  require have_same_members(records, source), is_sorted_by(format, records, low, top)
  claim is_sorted_above(format, records, low) and are_valid(format, records)

  unfold have_same_members(records, source)
  prove every later, record in records {
    every earlier in 0..later {
      format.rank(records[earlier]) >> low <= format.rank(record) >> low
    }
  } by {
    unfold bits_of(format.rank(records[earlier]), low, top)
    unfold bits_of(format.rank(record), low, top)
    same_top(format.rank(records[earlier]), format.rank(record), low, high, top)
  }
}

proof fn members_carry_over<T: Exact>(a: [T], b: [T], c: [T]) {
  require have_same_members(a, b), have_same_members(b, c)
  claim have_same_members(a, c)
}

proof fn best_of_same_members<F: Format>(
  format: F,
  kept: [F.Record],
  a: [F.Record],
  b: [F.Record],
) {
  require is_best_of(format, kept, a), have_same_members(a, b)
  claim is_best_of(format, kept, b)
}

// The next record in order either follows the last one that's kept, or competes with it.
proof fn keeps_one<F: Format>(
  format: F,
  source: [F.Record],
  at: Int,
  before: [F.Record],
  after: [F.Record],
) {
  require 0 < at < source.size, are_valid(format, source), is_sorted_above(format, source, 0)
  require is_best_of(format, before, source[..at]), before.size > 0

  spec (last, record) = (before[before.size - 1], source[at])

  require format.rank(last) == format.rank(source[at - 1])
  require after
    == if format.rank(last) != format.rank(record) {
      before + [record]
    } else if beats(format, last, record) {
      before
    } else {
      before.with_item_at(before.size - 1, record)
    }

  claim is_best_of(format, after, source[..at + 1])
}

// The best records have been kept for all the keys below a limit.
spec fn is_kept_below<F: Format>(
  format: F,
  kept: [F.Record],
  source: [F.Record],
  limit: Int,
) -> Bool {
  opaque

  keys_rise(format, kept)
    and (every record in kept { source.has(record) and format.rank(record) < limit })
    and every record in source {
      format.rank(record) >= limit or is_beaten(format, record, kept)
    }
}

proof fn passes_keys<F: Format>(
  format: F,
  kept: [F.Record],
  source: [F.Record],
  limit: Int,
  next: Int,
) {
  require is_kept_below(format, kept, source, limit), limit <= next
  require every record in source { not (limit <= format.rank(record) < next) }
  claim is_kept_below(format, kept, source, next)
}

// What `sort_by_table` holds for the 4,096 keys from `base` on.
spec data Table<R> { cells: List<R>, marks: List<[u8; 64]>, lines: u64, base: Int }

spec fn Table.is_marked(self, cell: Int) -> Bool {
  0 <= cell < 4096 and @marks.size == 64 and @marks[cell / 64][cell % 64] != 0
}

// The table has the best of the first few records that are in its group.
spec fn is_tabled<F: Format>(
  format: F,
  table: Table<F.Record>,
  source: [F.Record],
  count: Int,
) -> Bool {
  opaque

  table.cells.size == 4096
    and 0 <= count <= source.size
    and (every cell in table.cells { source.has(cell) })
    and (every cell in 0..4096 {
      if table.is_marked(cell) {
        has_bit(table.lines, cell / 64) and format.rank(table.cells[cell]) == table.base + cell
      }
    })
    and every at in 0..count {
      spec cell = format.rank(source[at]) - table.base
      cell < 0 or (table.is_marked(cell) and beats(format, table.cells[cell], source[at]))
    }
}

proof fn tables_one<F: Format>(
  format: F,
  before: Table<F.Record>,
  after: Table<F.Record>,
  source: [F.Record],
  at: Int,
) {
  require is_tabled(format, before, source, at), 0 <= at < source.size

  spec (record, cell) = (source[at], format.rank(source[at]) - before.base)

  require 0 <= cell < 4096, before.cells.size == 4096, after.base == before.base
  require after.cells
    == if beats(format, before.cells[cell], record) {
      before.cells
    } else {
      before.cells.with_item_at(cell, record)
    }

  require every other in 0..4096 {
    after.is_marked(other) == (before.is_marked(other) or other == cell)
  }

  require after.lines == before.lines | (u64(1) << (cell / 64))

  claim is_tabled(format, after, source, at + 1)
}

// The table has all the records of its group.
spec fn is_full<F: Format>(
  format: F,
  table: Table<F.Record>,
  source: [F.Record],
  count: Int,
) -> Bool {
  0 <= count
    and is_tabled(format, table, source, count)
    and every at in count..source.size { format.rank(source[at]) >= table.base + 4096 }
}

proof fn passes_cells<F: Format>(
  format: F,
  table: Table<F.Record>,
  kept: [F.Record],
  source: [F.Record],
  count: Int,
  from: Int,
  to: Int,
) {
  require is_full(format, table, source, count), 0 <= from <= to <= 4096
  require is_kept_below(format, kept, source, table.base + from)
  require every cell in from..to { not table.is_marked(cell) }
  claim is_kept_below(format, kept, source, table.base + to)
}

proof fn keeps_cell<F: Format>(
  format: F,
  table: Table<F.Record>,
  kept: [F.Record],
  source: [F.Record],
  count: Int,
  cell: Int,
) {
  require is_full(format, table, source, count), table.is_marked(cell), table.cells.size == 4096
  require is_kept_below(format, kept, source, table.base + cell)
  claim is_kept_below(format, kept + [table.cells[cell]], source, table.base + cell + 1)
}

spec fn is_cleared(marks: [[u8; 64]], from: Int, to: Int) -> Bool {
  0 <= from and to <= marks.size and every line in from..to {
    every lane in 0..64 { marks[line][lane] == 0 }
  }
}

// A table that has the first few of some records.
spec data Reading<R> { table: Table<R>, source: List<R>, count: Int }

proof fn marked_lines_are_known<F: Format>(
  format: F,
  table: Table<F.Record>,
  source: [F.Record],
  count: Int,
) {
  require is_tabled(format, table, source, count), table.marks.size == 64
  claim every cell in 0..4096 { has_bit(table.lines, cell / 64) or not table.is_marked(cell) }
  claim every line in 0..64 {
    has_bit(table.lines, line) or every lane in 0..64 { table.marks[line][lane] == 0 }
  }

  prove every line in 0..64 {
    every lane in 0..64 { has_bit(table.lines, line) or table.marks[line][lane] == 0 }
  } by {
    prove has_bit(table.lines, line) or not table.is_marked(line * 64 + lane)
  }
}

// The records whose keys have a 0, or a 1, at some bit.
spec fn with_bit<F: Format>(
  format: F,
  records: [F.Record],
  bit: Int,
  value: Int,
) -> List<F.Record> {
  require 0 <= bit < 63

  records.filter(record => (format.rank(record) >> bit) & 1 == value)
}

spec fn is_half<F: Format>(
  format: F,
  half: [[F.Record]],
  source: [F.Record],
  bit: Int,
  value: Int,
) -> Bool {
  0 <= bit < 63
    and joined(half) == with_bit(format, source, bit, value)
    and every piece in half { keys_rise(format, piece) }
}

proof fn top_bit_decides(a: u64, b: u64, bit: Int) {
  require 0 <= bit < 63, a >> (bit + 1) == b >> (bit + 1)
  claim if (a >> bit) & 1 < (b >> bit) & 1 { a < b } by bits
  claim if (a >> bit) & 1 == (b >> bit) & 1 { a >> bit == b >> bit } by bits
}

proof fn splits_piece<F: Format>(format: F, pieces: [[F.Record]], at: Int, bit: Int, half: Int) {
  require 0 <= bit < 63, 0 <= at < pieces.size, differ_below(format, joined(pieces), bit + 1)

  spec piece = pieces[at]

  require keys_rise(format, piece), 0 <= half <= piece.size
  require half == 0 or (format.rank(piece[half - 1]) >> bit) & 1 == 0
  require half == piece.size or (format.rank(piece[half]) >> bit) & 1 == 1

  claim with_bit(format, piece, bit, 0) == piece[..half]
    and with_bit(format, piece, bit, 1) == piece[half..]

  best.joined_members(pieces, pieces.size)
  prove every place, record in piece { (format.rank(record) >> bit) & 1 == Int(place >= half) } by {
    if place < half {
      top_bit_decides(format.rank(piece[half - 1]), format.rank(record), bit)
    } else {
      top_bit_decides(format.rank(record), format.rank(piece[half]), bit)
    }
  }

  prove piece == piece[..half] + piece[half..]
  prove with_bit(format, piece[..half], bit, 0) == piece[..half]
    and with_bit(format, piece[half..], bit, 0).size == 0
  prove with_bit(format, piece[half..], bit, 1) == piece[half..]
    and with_bit(format, piece[..half], bit, 1).size == 0
}

proof fn halves_differ_below<F: Format>(
  format: F,
  source: [F.Record],
  lower: [F.Record],
  upper: [F.Record],
  bit: Int,
) {
  require 0 <= bit < 63, differ_below(format, source, bit + 1)
  require lower == with_bit(format, source, bit, 0), upper == with_bit(format, source, bit, 1)
  claim differ_below(format, lower, bit) and differ_below(format, upper, bit)

  prove every record in lower { format.rank(record) >> bit == format.rank(lower[0]) >> bit } by {
    top_bit_decides(format.rank(record), format.rank(lower[0]), bit)
  }

  prove every record in upper { format.rank(record) >> bit == format.rank(upper[0]) >> bit } by {
    top_bit_decides(format.rank(record), format.rank(upper[0]), bit)
  }
}

proof fn best_of_halves<F: Format>(
  format: F,
  source: [F.Record],
  lower: [F.Record],
  upper: [F.Record],
  first: [F.Record],
  second: [F.Record],
  bit: Int,
) {
  require 0 <= bit < 63, differ_below(format, source, bit + 1)
  require lower == with_bit(format, source, bit, 0), upper == with_bit(format, source, bit, 1)
  require is_best_of(format, first, lower), is_best_of(format, second, upper)
  claim is_best_of(format, first + second, source)

  prove every a in first {
    every b in second { format.rank(a) < format.rank(b) }
  } by {
    prove lower.has(a) and upper.has(b)
    top_bit_decides(format.rank(a), format.rank(b), bit)
  }
}
