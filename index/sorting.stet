// Puts a place's records in order of key. Of those with the same key it keeps the one with the
// lowest origin, since no stretch of whole days could have another as its earliest.
import masks { bitmask_x64 }
import parallel
import ../succinct/bits { lowest_bit }
import ./best {
  are_valid, differ_below, have_same_members, is_beaten, is_best_of, joined, joined_up_to,
  keys_rise,
}
import ./buckets { Buckets, count_up }
import ./rows { Format, beats }

part proofs/sorting

// Below this many records, a radix sort's counters cost more than comparing does.
const least_for_radix = 64

// A radix sort moves records to at most 2^12 places at a time.
const most_digit_bits = 12

// Where records are dense, the lowest bits of their keys are sorted by a table with a cell for each
// key. That pays from about `least_for_table` records for each time that the table is read out.
const table_bits = 12
const least_for_table = 32

// A merge is split until it has this many records, which fit in a core's cache.
const merge_size = 1 << 15

// Sorts the pieces' records into the start of `out`, which is as long as they are together, and
// returns how many it kept. Their keys may differ only in the lowest `bits`.
pub simd fn sort_into<F: Format>(
  format: F,
  pieces: [[F.Record]],
  bits: Int,
  edit out: [F.Record],
) -> Size {
  require 0 <= bits < 64
  proved require out.size == pieces.sum(piece => piece.size)
  proved require differ_below(format, joined(pieces), bits)
  claim result <= out.size and is_best_of(format, out[..result], joined(pieces))

  proof best.joined_size(pieces, pieces.size)
  is_small = out.size < least_for_radix or bits == 0
  is_dense =
    not is_small and bits > table_bits and out.size >> (bits - table_bits) >= least_for_table
  if is_small {
    compare_sort(format, pieces, edit out)
  } else {
    radix_sort(format, pieces, if is_dense { table_bits } else { 0 }, bits, edit out)
  }

  spec sorted = out
  kept = if is_dense { sort_by_table(format, edit out) } else { drop_repeats(format, edit out) }
  proof best_of_same_members(format, out[..kept], sorted, joined(pieces))
  kept
}

inline fn compare_sort<F: Format>(format: F, pieces: [[F.Record]], edit out: [F.Record]) {
  proved require out.size == joined(pieces).size and are_valid(format, joined(pieces))
  claim have_same_members(out, joined(pieces))
  claim is_sorted_above(format, out, 0) and are_valid(format, out)

  var at = 0
  for done, piece in pieces {
    invariant at == joined_up_to(pieces, done).size
      and at <= out.size
      and out[..at] == joined(pieces)[..at]

    proof best.piece_is_joined(pieces, done)
    out[at..at + piece.size].copy_from(piece)
    at += piece.size
  }

  out.sort_by(record => format.key(record))
}

// Copies records in order of their keys' bits from `low` up to `high`.
fn radix_sort<F: Format>(
  format: F,
  pieces: [[F.Record]],
  low: Int,
  high: Int,
  edit out: [F.Record],
) {
  require 0 <= low < high < 64, out.size > 0
  spec source = joined(pieces)

  proved require out.size == source.size and differ_below(format, source, high)
  claim have_same_members(out, source)
    and is_sorted_above(format, out, low)
    and are_valid(format, out)

  passes = (high - low).ceil_div(min(u64(out.size).bit_width(), most_digit_bits))
  width = (high - low).ceil_div(passes)
  var spare = List.filled(if passes > 1 { out.size } else { 0 }, format.blank())
  spec var sorted = source
  for pass in 0..passes {
    invariant passes == 1 or spare.size == out.size
    invariant sorted
      == if pass == 0 { source } else if (passes - pass) % 2 == 0 { out } else { spare }
    invariant have_same_members(sorted, source)
      and is_sorted_by(format, sorted, low, low + pass * width)

    // The records go back and forth, and end up in `out`.
    shift = low + pass * width
    proof best.one_piece(sorted)
    match (pass == 0, (passes - pass) % 2 == 1) {
      (true, true) => deal(format, pieces, proof_only(low), shift, width, edit out)
      (true, false) => deal(format, pieces, proof_only(low), shift, width, edit spare)
      (false, true) => deal(format, [spare[..]], proof_only(low), shift, width, edit out)
      (false, false) => deal(format, [out[..]], proof_only(low), shift, width, edit spare)
    }

    spec dealt = if (passes - pass) % 2 == 1 { out } else { spare[..] }
    proof members_carry_over(dealt, sorted, source)
    spec sorted = dealt
  }

  proof sorted_by_all_bits(format, out, source, low, high, low + passes * width)
}

// Copies records in order of one digit of their keys, and otherwise in the order that they had.
simd fn deal<F: Format>(
  format: F,
  pieces: [[F.Record]],
  low: ProofOnly<Int>,
  shift: Int,
  width: Int,
  edit out: [F.Record],
) {
  require 0 <= shift < 64, 0 <= width <= most_digit_bits
  spec source = joined(pieces)

  proved require out.size == source.size
    and 0 <= low <= shift
    and is_sorted_by(format, source, low, shift)
  claim have_same_members(out, source) and is_sorted_by(format, out, low, shift + width)

  mask = (u64(1) << width) - 1
  var next = List<Size>.filled(1 << width, 0)
  spec buckets = buckets_for(format, source, shift, width)
  for done, piece in pieces {
    spec first = joined_up_to(pieces, done).size

    proof best.piece_is_joined(pieces, done)
    for at, record in piece {
      invariant every bucket, size in next { size == buckets.tally(first + at, bucket) }

      prove record == source[first + at]
      next[Int((format.key(record) >> shift) & mask)] += 1
    }
  }

  count_up(edit next, proof_only(buckets))
  for done, piece in pieces {
    spec first = joined_up_to(pieces, done).size

    proof best.piece_is_joined(pieces, done)
    for at, record in piece {
      invariant buckets.are_dealt(source, first + at, out, next)

      proof buckets.deal_one(source, first + at, out, next)
      edit place = next[Int((format.key(record) >> shift) & mask)]
      out[place] = record
      place += 1
    }
  }

  proof after_dealing(format, source, out, next, low, shift, width)
}

// Finishes sorting records that are in order but for their keys' lowest bits, and returns how many
// it kept.
simd fn sort_by_table<F: Format>(format: F, edit records: [F.Record]) -> Size {
  spec source = old records

  proved require is_sorted_above(format, source, table_bits) and are_valid(format, source)
  claim result <= records.size and is_best_of(format, records[..result], source)

  // A cell needn't be cleared, since a record wins against any with another key.
  var cells = [records[0]; 1 << table_bits], marks = [[u8(0); 64]; 64]
  var read = 0, kept = 0
  spec var limit = 0
  while read < records.size {
    invariant 0 <= kept <= read <= records.size and records[read..] == source[read..]
    invariant is_kept_below(format, records[..kept], source, limit) and limit % 4096 == 0
    invariant every at, record in source { (at < read) == (format.rank(record) < limit) }
    invariant is_cleared(marks, 0, 64) and every cell in cells { source.has(cell) }

    group = format.key(records[read]) >> table_bits
    var marked_lines = u64(0)
    spec base = group * 4096
    proof passes_keys(format, records[..kept], source, limit, base)
    spec first = read
    while read < records.size and format.key(records[read]) >> table_bits == group {
      spec before = Table { cells, marks, lines: marked_lines, base }

      invariant first <= read <= records.size and is_tabled(format, before, source, read)

      cell = Int(format.key(records[read]) % (1 << table_bits))
      cells[cell] = format.winner(cells[cell], records[read])
      marks[cell / 64][cell % 64] = 1
      marked_lines |= u64(1) << (cell / 64)
      proof tables_one(
        format,
        before,
        Table { cells, marks, lines: marked_lines, base },
        source,
        read,
      )
      read += 1
    }

    spec table = Table { cells, marks, lines: marked_lines, base }
    kept = read_out(
      format,
      cells,
      edit marks,
      marked_lines,
      edit records[..read],
      kept,
      proof_only(Reading { table, source, count: read }),
    )
    spec limit = base + 4096
  }

  kept
}

// Writes the marked cells' records after those that are already kept, and clears their marks.
inline fn read_out<F: Format>(
  format: F,
  cells: [F.Record; 1 << table_bits],
  edit marks: [[u8; 64]; 64],
  lines: u64,
  edit out: [F.Record],
  already: Size,
  reading: ProofOnly<Reading<F.Record>>,
) -> Size {
  spec table = reading.table
  spec source = reading.source

  proved require table.cells == cells and table.marks == marks and table.lines == lines
  proved require is_full(format, table, source, reading.count)
  proved require already <= out.size and is_kept_below(format, out[..already], source, table.base)
  claim result <= out.size and is_kept_below(format, out[..result], source, table.base + 4096)
  claim is_cleared(marks, 0, 64)

  var marked_lines = lines, kept = already
  spec var next_line = 0
  proof marked_lines_are_known(format, table, source, reading.count)
  while marked_lines != 0 {
    invariant 0 <= next_line <= 64 and kept <= out.size and is_cleared(marks, 0, next_line)
    invariant every other in next_line..64 { marks[other] == table.marks[other] }
    invariant every other in 0..64 {
      has_bit(marked_lines, other) == (other >= next_line and has_bit(lines, other))
    }

    line = marked_lines.trailing_zeros()
    prove next_line <= line < 64 and every other in next_line..line { not has_bit(lines, other) }
    proof passes_cells(format, table, out[..kept], source, reading.count, next_line * 64, line * 64)
    marked_lines &= marked_lines - 1
    var marked = bitmask_x64(at => marks[line][at] != 0)
    marks[line] = [0; 64]
    spec var next = line * 64
    while marked != 0 {
      invariant every cell in line * 64..line * 64 + 64 {
        has_bit(marked, cell - line * 64) == (cell >= next and table.is_marked(cell))
      }

      cell = line * 64 + marked.trailing_zeros()
      proof lowest_bit(marked)
      proof passes_cells(format, table, out[..kept], source, reading.count, next, cell)
      proof keeps_cell(format, table, out[..kept], source, reading.count, cell)
      out[kept] = cells[cell]
      kept += 1
      marked &= marked - 1
      spec next = cell + 1
    }

    proof passes_cells(format, table, out[..kept], source, reading.count, next, line * 64 + 64)
    spec next_line = line + 1
  }

  kept
}

// Repeats come in no pattern, so each record is written either over the last one or after it.
inline fn drop_repeats<F: Format>(format: F, edit sorted: [F.Record]) -> Size {
  spec source = old sorted

  proved require is_sorted_above(format, source, 0) and are_valid(format, source)
  claim result <= sorted.size and is_best_of(format, sorted[..result], source)

  var kept = copy (sorted.first() else return 0), last = 0
  for at in 1..sorted.size {
    invariant 0 <= last < at and sorted[at..] == source[at..] and sorted[last] == kept

    spec before = sorted[..last + 1]
    record = sorted[at]
    last += Int(format.key(record) != format.key(kept))
    kept = format.winner(kept, record)
    sorted[last] = kept
    proof keeps_one(format, source, at, before, sorted[..last + 1])
  }

  last + 1
}

// Pieces that are each in order, and whose keys differ only in the lowest `bits`.
type Merge<F: Format> { format: F, pieces: [[F.Record]], bits: Int }
  claim differ_below(@format, joined(@pieces), @bits)
  claim every piece in @pieces { keys_rise(@format, piece) }

// Merges pieces that are each in order, and returns the records as a series of lists.
pub fn merged<F: Format>(format: F, pieces: [[F.Record]], bits: Int) -> List<List<F.Record>> {
  require 0 <= bits < 64
  proved require differ_below(format, joined(pieces), bits)
    and every piece in pieces { keys_rise(format, piece) }
  claim is_best_of(format, joined(result), joined(pieces))

  series_of(Merge { format, pieces, bits })
}

fn series_of<F: Format>(merge: Merge<F>) -> List<List<F.Record>> {
  decreases merge.bits
  claim is_best_of(merge.format, joined(result), joined(merge.pieces))

  (format, pieces, bits) = (merge.format, merge.pieces, merge.bits)

  // A split searches every piece, so it only pays while they're long.
  size = pieces.sum(piece => piece.size)
  if bits == 0 or size <= max(merge_size, 32 * pieces.size) {
    var records = List.filled(size, format.blank())
    records.truncate(sort_into(format, pieces, bits, edit records))
    records.shrink_to_fit()
    return [records]
  }

  (lower, upper) = split(format, pieces, bits - 1)
  proof halves_differ_below(format, joined(pieces), joined(lower), joined(upper), bits - 1)
  merges = [
    Merge { format, pieces: lower, bits: bits - 1 },
    Merge { format, pieces: upper, bits: bits - 1 },
  ]
  var halves = parallel.filled_by(2, half => series_of(merges[half]))
  second = halves.remove(1)
  var series = halves.remove(0)
  proof {
    best_of_halves(
      format,
      joined(pieces),
      joined(lower),
      joined(upper),
      joined(series),
      joined(second),
      bits - 1,
    )
    best.joined_lists(series, second, second.size)
  }

  series.append(second)
  series
}

// Divides pieces that are each in order by the highest bit in which their keys may differ.
fn split<F: Format>(
  format: F,
  pieces: [[F.Record]],
  bit: Int,
) -> (List<[F.Record]>, List<[F.Record]>) {
  require 0 <= bit < 63
  proved require differ_below(format, joined(pieces), bit + 1)
    and every piece in pieces { keys_rise(format, piece) }
  claim is_half(format, result.0, joined(pieces), bit, 0)
    and is_half(format, result.1, joined(pieces), bit, 1)

  var lower = List<[F.Record]>(), upper = List<[F.Record]>()
  proof best.joined_grows(pieces, 0, 0)
  for done, piece in pieces {
    invariant is_half(format, upper, joined_up_to(pieces, done), bit, 1)

    half = piece.partition_point(record => (format.key(record) >> bit) & 1 == 0)
    proof {
      splits_piece(format, pieces, done, bit, half)
      best.joined_lists(lower, [piece[..half]], 1)
      best.joined_lists(upper, [piece[half..]], 1)
      best.one_piece(piece[..half])
      best.one_piece(piece[half..])
    }

    if half > 0 { lower.push(piece[..half]) }
    if half < piece.size { upper.push(piece[half..]) }
  }

  (lower, upper)
}
