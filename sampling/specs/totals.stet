// What a batch's bytes add up to, trace by trace, in the words that claims use.

import ../batch { Batch }
import ../breakdown { Breakdown, bytes_at, key_count, key_of }
import ../kinds { kind_count }
import ../traffic { Traffic }

// The bytes in `from..to` of the traces of one kind that aren't mandatory.
pub spec fn bytes_of_kind(batch: Batch, kind: Int, from: Int, to: Int) -> Int {
  require 0 <= from, to <= batch.size()
  decreases to - from
  claim 0 <= result <= max(to - from, 0) * u32.max_value()

  if to <= from { return 0 }
  last = batch.at(to - 1)
  counts = last.kind() == kind and not last.is_mandatory
  bytes_of_kind(batch, kind, from, to - 1) + if counts { last.bytes } else { 0 }
}

pub spec fn mandatory_bytes_in(batch: Batch, from: Int, to: Int) -> Int {
  require 0 <= from, to <= batch.size()
  decreases to - from
  claim 0 <= result <= max(to - from, 0) * u32.max_value()

  if to <= from { return 0 }
  last = batch.at(to - 1)
  mandatory_bytes_in(batch, from, to - 1) + if last.is_mandatory { last.bytes } else { 0 }
}

// The traffic is that of the traces in `from..to`.
pub spec fn measures(traffic: Traffic, batch: Batch, from: Int, to: Int) -> Bool {
  require 0 <= from, to <= batch.size()

  traffic.mandatory_bytes == mandatory_bytes_in(batch, from, to) and every kind in 0..kind_count {
    traffic.bytes_by_kind[kind] == bytes_of_kind(batch, kind, from, to)
  }
}

// The batch's totals fit in Ints. That's so unless it has billions of the largest traces.
pub spec fn is_measurable(batch: Batch) -> Bool {
  mandatory_bytes_in(batch, 0, batch.size()) <= Int.max_value() and every kind in 0..kind_count {
    bytes_of_kind(batch, kind, 0, batch.size()) <= Int.max_value()
  }
}

// The bytes in `from..to` of the traces of one route and kind that aren't mandatory.
pub spec fn bytes_in_cell(batch: Batch, key: Int, from: Int, to: Int) -> Int {
  require 0 <= from, to <= batch.size()
  decreases to - from
  claim result >= 0

  if to <= from { return 0 }
  last = batch.at(to - 1)
  counts = key_of(last.route, last.kind()) == key and not last.is_mandatory
  bytes_in_cell(batch, key, from, to - 1) + if counts { last.bytes } else { 0 }
}

// The breakdown is that of the whole batch.
pub spec fn describes(breakdown: Breakdown, batch: Batch) -> Bool {
  breakdown.mandatory_bytes == mandatory_bytes_in(batch, 0, batch.size())
    and every key in 0..key_count {
      bytes_at(breakdown.cells, key) == bytes_in_cell(batch, key, 0, batch.size())
    }
}
