// Says what sorting has to keep, for claims and proofs. None of this is compiled.
import ./rows { Format, beats, is_valid }

// The first few pieces, one after another.
pub spec fn joined_up_to<T: Exact>(pieces: [[T]], count: Int) -> List<T> {
  opaque

  if 0 < count <= pieces.size { joined_up_to(pieces, count - 1) + pieces[count - 1] } else { [] }
}

pub spec fn joined<T: Exact>(pieces: [[T]]) -> List<T> { joined_up_to(pieces, pieces.size) }

pub proof fn joined_grows<T: Exact>(pieces: [[T]], count: Int, more: Int) {
  require 0 <= count <= more <= pieces.size
  claim joined_up_to(pieces, count).is_prefix_of(joined_up_to(pieces, more))
  claim joined_up_to(pieces, 0).size == 0

  if count < more { joined_grows(pieces, count, more - 1) }
}

// Where a piece is among the others.
pub proof fn piece_is_joined<T: Exact>(pieces: [[T]], at: Int) {
  require 0 <= at < pieces.size

  spec (from, to) = (joined_up_to(pieces, at).size, joined_up_to(pieces, at + 1).size)

  claim to == from + pieces[at].size and to <= joined(pieces).size
  claim identical(joined(pieces)[from..to], pieces[at])

  joined_grows(pieces, at + 1, pieces.size)
}

pub proof fn one_piece<T: Exact>(piece: [T]) { claim identical(joined([piece]), piece) }

pub proof fn joined_size<T: Exact>(pieces: [[T]], count: Int) {
  require 0 <= count <= pieces.size
  claim joined_up_to(pieces, count).size == pieces[..count].sum(piece => piece.size)

  if count > 0 { joined_size(pieces, count - 1) }
}

pub proof fn joined_lists<T: Exact>(first: [[T]], second: [[T]], count: Int) {
  require 0 <= count <= second.size
  claim identical(
    joined_up_to(first + second, first.size + count),
    joined(first) + joined_up_to(second, count),
  )

  if count > 0 { joined_lists(first, second, count - 1) }
}

pub proof fn joined_members<T: Exact>(pieces: [[T]], count: Int) {
  require 0 <= count <= pieces.size

  spec all = joined_up_to(pieces, count)

  claim every item in all {
    any at in 0..count { pieces[at].has(item) }
  }

  claim every at in 0..count {
    every item in pieces[at] { all.has(item) }
  }

  if count > 0 { joined_members(pieces, count - 1) }
}

pub spec fn are_valid<F: Format>(format: F, records: [F.Record]) -> Bool {
  every record in records { is_valid(format, record) }
}

// No two records have the same key, and the keys are in order.
pub spec fn keys_rise<F: Format>(format: F, records: [F.Record]) -> Bool {
  every later, record in records {
    every earlier in 0..later { format.rank(records[earlier]) < format.rank(record) }
  }
}

// Some record has this one's key, and an origin that's no higher.
pub spec fn is_beaten<F: Format>(format: F, record: F.Record, kept: [F.Record]) -> Bool {
  any other in kept { beats(format, other, record) }
}

// For each key that the source has, the record with the lowest origin is kept, in order of key.
pub spec fn is_best_of<F: Format>(format: F, kept: [F.Record], source: [F.Record]) -> Bool {
  opaque

  keys_rise(format, kept)
    and are_valid(format, kept)
    and (every record in kept { source.has(record) })
    and every record in source { is_beaten(format, record, kept) }
}

// The keys differ only in their lowest bits.
pub spec fn differ_below<F: Format>(format: F, records: [F.Record], bits: Int) -> Bool {
  0 <= bits < 64 and every record in records {
    is_valid(format, record) and format.rank(record) >> bits == format.rank(records[0]) >> bits
  }
}

pub spec fn have_same_members<T: Exact>(a: [T], b: [T]) -> Bool {
  opaque

  (every item in a { b.has(item) }) and every item in b { a.has(item) }
}
