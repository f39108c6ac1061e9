// Puts a place's records in order of key. Of those with the same key it keeps the one with the
// lowest sighting, since no stretch of whole days could have another as its earliest.
import masks { bitmask_x64 }
import parallel
import ./rows { Format }

// Below this many records, a radix sort's counters cost more than comparing does.
const least_for_radix = 64

// A radix sort moves records to at most 2^12 places at a time.
const most_digit_bits = 12

// Where records are dense, the lowest bits of their keys are sorted by a table with a cell for each
// key. That pays from about `least_for_table` records for each time that the table is read out.
const table_bits = 12
const least_for_table = 32

// A merge is split until it has this many records, which fit in a core's cache.
const merge_size = 1 << 15

// Sorts the pieces' records into the start of `out`, which is as long as they are together, and
// returns how many it kept. Their keys may differ only in the lowest `bits`.
pub simd fn sort_into<F: Format>(
  format: F,
  pieces: [[F.Record]],
  bits: Int,
  edit out: [F.Record],
) -> Size {
  require 0 <= bits < 64

  if out.size < least_for_radix or bits == 0 {
    var at = 0
    for piece in pieces {
      out[at..at + piece.size].copy_from(piece)
      at += piece.size
    }

    out.sort_by(record => format.key(record))
    return drop_repeats(format, edit out)
  }

  if bits > table_bits and out.size >> (bits - table_bits) >= least_for_table {
    radix_sort(format, pieces, table_bits, bits, edit out)
    return sort_by_table(format, edit out)
  }

  radix_sort(format, pieces, 0, bits, edit out)
  drop_repeats(format, edit out)
}

// Copies records in order of their keys' bits from `low` up to `high`.
fn radix_sort<F: Format>(
  format: F,
  pieces: [[F.Record]],
  low: Int,
  high: Int,
  edit out: [F.Record],
) {
  require 0 <= low < high < 64, out.size > 0

  passes = (high - low).ceil_div(min(u64(out.size).bit_width(), most_digit_bits))
  width = (high - low).ceil_div(passes)
  var spare = List.filled(if passes > 1 { out.size } else { 0 }, format.blank())
  for pass in 0..passes {
    // The records go back and forth, and end up in `out`.
    shift = low + pass * width
    match (pass == 0, (passes - pass) % 2 == 1) {
      (true, true) => deal(format, pieces, shift, width, edit out)
      (true, false) => deal(format, pieces, shift, width, edit spare)
      (false, true) => deal(format, [spare[..]], shift, width, edit out)
      (false, false) => deal(format, [out[..]], shift, width, edit spare)
    }
  }
}

// Copies records in order of one digit of their keys, and otherwise in the order that they had.
simd fn deal<F: Format>(
  format: F,
  pieces: [[F.Record]],
  shift: Int,
  width: Int,
  edit out: [F.Record],
) {
  require 0 <= shift < 64, 0 <= width <= most_digit_bits

  mask = (u64(1) << width) - 1
  var next = List<Size>.filled(1 << width, 0), start = 0
  for piece in pieces {
    for record in piece { next[Int((format.key(record) >> shift) & mask)] += 1 }
  }

  for edit at in next { start += replace(edit at, start) }
  for piece in pieces {
    for record in piece {
      edit at = next[Int((format.key(record) >> shift) & mask)]
      out[at] = record
      at += 1
    }
  }
}

// Finishes sorting records that are in order but for their keys' lowest bits, and returns how many
// it kept.
simd fn sort_by_table<F: Format>(format: F, edit records: [F.Record]) -> Size {
  // A cell needn't be cleared, since a record wins against any with another key.
  var cells = [records[0]; 1 << table_bits], marks = [[u8(0); 64]; 64]
  var read = 0, kept = 0
  while read < records.size {
    group = format.key(records[read]) >> table_bits
    var marked_lines = u64(0)
    while read < records.size and format.key(records[read]) >> table_bits == group {
      cell = Int(format.key(records[read]) % (1 << table_bits))
      cells[cell] = format.winner(cells[cell], records[read])
      marks[cell / 64][cell % 64] = 1
      marked_lines |= u64(1) << (cell / 64)
      read += 1
    }

    while marked_lines != 0 {
      line = marked_lines.trailing_zeros()
      marked_lines &= marked_lines - 1
      var marked = bitmask_x64(at => marks[line][at] != 0)
      marks[line] = [0; 64]
      while marked != 0 {
        records[kept] = cells[line * 64 + marked.trailing_zeros()]
        kept += 1
        marked &= marked - 1
      }
    }
  }

  kept
}

// Repeats come in no pattern, so each record is written either over the last one or after it.
inline fn drop_repeats<F: Format>(format: F, edit sorted: [F.Record]) -> Size {
  var kept = copy (sorted.first() else return 0), last = 0
  for at in 1..sorted.size {
    record = sorted[at]
    last += Int(format.key(record) != format.key(kept))
    kept = format.winner(kept, record)
    sorted[last] = kept
  }

  last + 1
}

// Merges pieces that are each in order, and returns the records as a series of lists.
pub fn merged<F: Format>(format: F, pieces: [[F.Record]], bits: Int) -> List<List<F.Record>> {
  require 0 <= bits < 64
  decreases bits

  // A split searches every piece, so it only pays while they're long.
  size = pieces.sum(piece => piece.size)
  if bits == 0 or size <= max(merge_size, 32 * pieces.size) {
    var records = List.filled(size, format.blank())
    records.truncate(sort_into(format, pieces, bits, edit records))
    records.shrink_to_fit()
    return [records]
  }

  var lower = List<[F.Record]>(), upper = List<[F.Record]>()
  for piece in pieces {
    half = piece.partition_point(record => (format.key(record) >> (bits - 1)) & 1 == 0)
    if half > 0 { lower.push(piece[..half]) }
    if half < piece.size { upper.push(piece[half..]) }
  }

  halves = parallel.map([lower[..], upper[..]], half => merged(format, half, bits - 1))
  var series = List<List<F.Record>>()
  for half in take halves { series.append(half) }
  series
}
