// How a scan's parts add up, and why that can't overflow.

part of scan

// The part has the winners among the `size` traces from `from`, leaving out any past `end`.
spec fn has_winners(
  part: Scan,
  batch: Batch,
  settings: Settings,
  from: Int,
  size: Int,
  end: Int,
) -> Bool {
  0 <= from
    and 0 <= end <= batch.size()
    and part.kept == winners(batch, settings, min(from, end), min(from + size, end))
}

// This many more traces can be added without an overflow.
spec fn has_room(traffic: Traffic, count: Int) -> Bool {
  most = Int.max_value() - count * u32.max_value()
  traffic.mandatory_bytes <= most
    and every kind in 0..kind_count { traffic.bytes_by_kind[kind] <= most }
}

spec fn mandatory_total(parts: [Scan]) -> Int { parts.sum(one => one.traffic.mandatory_bytes) }

spec fn kind_total(parts: [Scan], kind: Int) -> Int {
  require 0 <= kind < kind_count

  parts.sum(one => one.traffic.bytes_by_kind[kind])
}

// Between them, the parts have measured the traces in `from..to`.
spec fn have_measured(parts: [Scan], batch: Batch, from: Int, to: Int) -> Bool {
  0 <= from <= to <= batch.size()
    and mandatory_total(parts) == mandatory_bytes_in(batch, from, to)
    and every kind in 0..kind_count {
      kind_total(parts, kind) == bytes_of_kind(batch, kind, from, to)
    }
}

spec fn have_added(now: [Scan], before: [Scan], batch: Batch, from: Int, to: Int) -> Bool {
  0 <= from <= to <= batch.size()
    and mandatory_total(now) == mandatory_total(before) + mandatory_bytes_in(batch, from, to)
    and every kind in 0..kind_count {
      kind_total(now, kind) == kind_total(before, kind) + bytes_of_kind(batch, kind, from, to)
    }
}

spec fn is_total(traffic: Traffic, parts: [Scan]) -> Bool {
  traffic.mandatory_bytes == mandatory_total(parts)
    and every kind in 0..kind_count { traffic.bytes_by_kind[kind] == kind_total(parts, kind) }
}

proof fn a_prefix_has_no_more(parts: [Scan], number: Int) {
  require 0 <= number < parts.size
  claim mandatory_total(parts[..number]) + parts[number].traffic.mandatory_bytes
    <= mandatory_total(parts)
  claim every kind in 0..kind_count {
    kind_total(parts[..number], kind) + parts[number].traffic.bytes_by_kind[kind]
      <= kind_total(parts, kind)
  }
}

proof fn multiples_are_whole_blocks(count: Int, size: Int) {
  require size % block_size == 0
  claim count * size % block_size == 0
}

// A part may run before the others of its wave, so each has room for all that's left.
proof fn every_part_has_room(parts: [Scan], batch: Batch, from: Int, done: Int, to: Int) {
  require have_measured(parts, batch, from, done), to - from <= longest_span
  claim every number in 0..parts.size { has_room(parts[number].traffic, to - done) }
}
