// How a scan's pieces add up, and why that can't overflow.

part of scan

// The piece has the winners among the `size` traces from `from`, leaving out any past `end`.
spec fn has_winners(
  piece: Scan,
  batch: Batch,
  settings: Settings,
  from: Int,
  size: Int,
  end: Int,
) -> Bool {
  0 <= from
    and 0 <= end <= batch.size()
    and piece.kept == winners(batch, settings, min(from, end), min(from + size, end))
}

// This many more traces can be added without an overflow.
spec fn has_room(traffic: Traffic, count: Int) -> Bool {
  most = Int.max_value() - count * u32.max_value()
  traffic.mandatory_bytes <= most
    and every kind in 0..kind_count { traffic.bytes_by_kind[kind] <= most }
}

spec fn mandatory_total(pieces: [Scan]) -> Int { pieces.sum(one => one.traffic.mandatory_bytes) }

spec fn kind_total(pieces: [Scan], kind: Int) -> Int {
  require 0 <= kind < kind_count

  pieces.sum(one => one.traffic.bytes_by_kind[kind])
}

// Between them, the pieces have measured the traces in `from..to`.
spec fn have_measured(pieces: [Scan], batch: Batch, from: Int, to: Int) -> Bool {
  0 <= from <= to <= batch.size()
    and mandatory_total(pieces) == mandatory_bytes_in(batch, from, to)
    and every kind in 0..kind_count {
      kind_total(pieces, kind) == bytes_of_kind(batch, kind, from, to)
    }
}

spec fn have_also_measured(now: [Scan], before: [Scan], batch: Batch, from: Int, to: Int) -> Bool {
  0 <= from <= to <= batch.size()
    and mandatory_total(now) == mandatory_total(before) + mandatory_bytes_in(batch, from, to)
    and every kind in 0..kind_count {
      kind_total(now, kind) == kind_total(before, kind) + bytes_of_kind(batch, kind, from, to)
    }
}

spec fn is_total(traffic: Traffic, pieces: [Scan]) -> Bool {
  traffic.mandatory_bytes == mandatory_total(pieces)
    and every kind in 0..kind_count { traffic.bytes_by_kind[kind] == kind_total(pieces, kind) }
}

proof fn a_prefix_has_no_more(pieces: [Scan], number: Int) {
  require 0 <= number < pieces.size
  claim mandatory_total(pieces[..number]) + pieces[number].traffic.mandatory_bytes
    <= mandatory_total(pieces)
  claim every kind in 0..kind_count {
    kind_total(pieces[..number], kind) + pieces[number].traffic.bytes_by_kind[kind]
      <= kind_total(pieces, kind)
  }
}

proof fn multiples_are_whole_blocks(count: Int, size: Int) {
  require size % block_size == 0
  claim count * size % block_size == 0
}

// A piece may run before the others of its wave, so each has room for all that's left.
proof fn every_piece_has_room(pieces: [Scan], batch: Batch, from: Int, done: Int, to: Int) {
  require have_measured(pieces, batch, from, done), to - from <= longest_span
  claim every number in 0..pieces.size { has_room(pieces[number].traffic, to - done) }
}
