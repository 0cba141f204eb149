// What a scan has to find, in the words that its claims use. None of this is compiled.

part proofs/costs

import ./batch { Batch }
import ./breakdown {
  Breakdown, Cell, boost_at, bytes_at, cost_of_cells, key_count, key_of, CellKey,
}
import ./chance { Chance, all_parts }
import ./estimates { Kept }
import ./kinds { kind_count }
import ./settings { Settings }
import ./trace { Summary }
import ./traffic { Traffic }

// The list has just the traces that the settings keep, once each, in the batch's order, and each
// with its plain chance.
pub spec fn is_selection(kept: [Kept], batch: Batch, settings: Settings) -> Bool {
  (every one in kept { is_rightly_kept(one, batch, settings) })
    and is_in_order(kept)
    and every position in 0..batch.size() {
      if settings.keeps(batch.at(position)) { has_position(kept, position) }
    }
}

pub spec fn is_rightly_kept(one: Kept, batch: Batch, settings: Settings) -> Bool {
  one.position < batch.size()
    and one.summary == batch.at(one.position)
    and settings.keeps(one.summary)
    and one.chance == settings.chance(one.summary)
}

pub spec fn is_in_order(kept: [Kept]) -> Bool {
  every later in 0..kept.size {
    every earlier in 0..later { kept[earlier].position < kept[later].position }
  }
}

pub spec fn has_position(kept: [Kept], position: Int) -> Bool {
  any one in kept { one.position == position }
}

// The traces in `from..to` that the settings keep.
pub spec fn winners(batch: Batch, settings: Settings, from: Int, to: Int) -> [Kept] {
  require 0 <= from, to <= batch.size()
  decreases to - from
  claim result.size <= max(to - from, 0)

  if to <= from { return [] }
  summary = batch.at(to - 1)
  last = Kept { position: to - 1, summary, chance: settings.chance(summary) }
  winners(batch, settings, from, to - 1) + if settings.keeps(summary) { [last] } else { [] }
}

// The bytes in `from..to` of the traces of one kind that aren't mandatory.
pub spec fn bytes_of_kind(batch: Batch, kind: Int, from: Int, to: Int) -> Int {
  require 0 <= from, to <= batch.size()
  decreases to - from
  claim 0 <= result <= max(to - from, 0) * u32.max_value()

  if to <= from { return 0 }
  last = batch.at(to - 1)
  counts = last.kind() == kind and not last.is_mandatory
  bytes_of_kind(batch, kind, from, to - 1) + if counts { last.bytes } else { 0 }
}

pub spec fn mandatory_bytes_in(batch: Batch, from: Int, to: Int) -> Int {
  require 0 <= from, to <= batch.size()
  decreases to - from
  claim 0 <= result <= max(to - from, 0) * u32.max_value()

  if to <= from { return 0 }
  last = batch.at(to - 1)
  mandatory_bytes_in(batch, from, to - 1) + if last.is_mandatory { last.bytes } else { 0 }
}

// The traffic is that of the traces in `from..to`.
pub spec fn measures(traffic: Traffic, batch: Batch, from: Int, to: Int) -> Bool {
  require 0 <= from, to <= batch.size()

  traffic.mandatory_bytes == mandatory_bytes_in(batch, from, to) and every kind in 0..kind_count {
    traffic.bytes_by_kind[kind] == bytes_of_kind(batch, kind, from, to)
  }
}

// The bytes in `from..to` of the traces of one route and kind that aren't mandatory.
pub spec fn bytes_in_cell(batch: Batch, key: Int, from: Int, to: Int) -> Int {
  require 0 <= from, to <= batch.size()
  decreases to - from
  claim result >= 0

  if to <= from { return 0 }
  last = batch.at(to - 1)
  counts = key_of(last.route, last.kind()) == key and not last.is_mandatory
  bytes_in_cell(batch, key, from, to - 1) + if counts { last.bytes } else { 0 }
}

pub proof fn cell_ranges_join(batch: Batch, from: Int, middle: Int, to: Int) {
  require 0 <= from <= middle <= to <= batch.size()
  decreases to - middle
  claim every key in 0..key_count {
    bytes_in_cell(batch, key, from, to)
      == bytes_in_cell(batch, key, from, middle) + bytes_in_cell(batch, key, middle, to)
  }

  if middle < to { cell_ranges_join(batch, from, middle, to - 1) }
}

// The breakdown is that of the whole batch.
pub spec fn describes(breakdown: Breakdown, batch: Batch) -> Bool {
  breakdown.mandatory_bytes == mandatory_bytes_in(batch, 0, batch.size())
    and every key in 0..key_count {
      bytes_at(breakdown.cells, key) == bytes_in_cell(batch, key, 0, batch.size())
    }
}

// What the traces before `to` would be expected to take at a rate of `parts`, in bytes times
// `all_parts`. Mandatory ones are left out.
pub spec fn expected_cost(batch: Batch, settings: Settings, parts: Int, to: Int) -> Int {
  require to <= batch.size(), 1 <= parts <= all_parts
  decreases to

  if to <= 0 { return 0 }
  expected_cost(batch, settings, parts, to - 1) + cost_of(batch.at(to - 1), settings, parts)
}

spec fn cost_of(summary: Summary, settings: Settings, parts: Int) -> Int {
  require 1 <= parts <= all_parts

  if summary.is_mandatory { return 0 }
  summary.bytes * Settings { ..settings, rate: Chance { parts } }.chance(summary).parts
}

pub proof fn winners_are_the_selection(batch: Batch, settings: Settings) {
  claim is_selection(winners(batch, settings, 0, batch.size()), batch, settings)

  winners_so_far(batch, settings, batch.size())
}

proof fn winners_so_far(batch: Batch, settings: Settings, to: Int) {
  require 0 <= to <= batch.size()

  spec kept = winners(batch, settings, 0, to)
  claim every one in kept { one.position < to and is_rightly_kept(one, batch, settings) }
  claim is_in_order(kept)
  claim every position in 0..to {
    if settings.keeps(batch.at(position)) { has_position(kept, position) }
  }

  if to > 0 { winners_so_far(batch, settings, to - 1) }
}

// Each trace before `to` is certain to be kept.
pub spec fn is_all_certain(batch: Batch, settings: Settings, to: Int) -> Bool {
  require to <= batch.size()

  every position in 0..to { settings.chance(batch.at(position)) == Chance.certain() }
}

pub proof fn the_list_shows_certainty(batch: Batch, settings: Settings, to: Int) {
  require 0 <= to <= batch.size()

  spec kept = winners(batch, settings, 0, to)
  claim is_all_certain(batch, settings, to)
    == (kept.size == to and every one in kept { one.chance == Chance.certain() })

  if to > 0 { the_list_shows_certainty(batch, settings, to - 1) }
}

pub proof fn ranges_join(batch: Batch, settings: Settings, from: Int, middle: Int, to: Int) {
  require 0 <= from <= middle <= to <= batch.size()
  decreases to - middle
  claim winners(batch, settings, from, to)
    == winners(batch, settings, from, middle) + winners(batch, settings, middle, to)
  claim mandatory_bytes_in(batch, from, to)
    == mandatory_bytes_in(batch, from, middle) + mandatory_bytes_in(batch, middle, to)
  claim every kind in 0..kind_count {
    bytes_of_kind(batch, kind, from, to)
      == bytes_of_kind(batch, kind, from, middle) + bytes_of_kind(batch, kind, middle, to)
  }

  if middle < to { ranges_join(batch, settings, from, middle, to - 1) }
}

// The batch's totals fit in Ints. That's so unless it has billions of the largest traces.
pub spec fn is_measurable(batch: Batch) -> Bool {
  mandatory_bytes_in(batch, 0, batch.size()) <= Int.max_value() and every kind in 0..kind_count {
    bytes_of_kind(batch, kind, 0, batch.size()) <= Int.max_value()
  }
}
