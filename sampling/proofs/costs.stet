// A batch's expected bytes come to the same, whether they're added up by trace or by cell.

import ../batch { Batch }
import ../breakdown {
  Breakdown, Cell, CellKey, boost_at, bytes_at, cost_of_cells, key_count, key_of,
}
import ../chance { Chance, all_parts }
import ../settings { Settings }
import ../specs/expected { expected_cost }
import ../specs/totals { bytes_in_cell, describes }
import ../trace { Summary }

pub proof fn every_cost_is_by_trace(breakdown: Breakdown, batch: Batch, settings: Settings) {
  require describes(breakdown, batch)
  claim every parts in 1..=all_parts {
    breakdown.cost(settings, parts) == expected_cost(batch, settings, parts, batch.size())
  } by {
    cost_is_by_trace(breakdown, batch, settings, parts)
  }
}

proof fn cost_is_by_trace(breakdown: Breakdown, batch: Batch, settings: Settings, parts: Int) {
  require describes(breakdown, batch), 1 <= parts <= all_parts
  claim breakdown.cost(settings, parts) == expected_cost(batch, settings, parts, batch.size())

  cells_by_key(breakdown.cells, settings, parts, breakdown.cells.size)
  traces_by_key(batch, settings, parts, batch.size())
  keys_agree(breakdown, batch, settings, parts, key_count)
}

spec fn parts_at(settings: Settings, parts: Int, key: CellKey) -> Int {
  min(parts * boost_at(settings, key), all_parts)
}

// The cost of those of the cells that have one of the first `count` keys.
spec fn cost_of_cell_keys(cells: [Cell], settings: Settings, parts: Int, count: Int) -> Int {
  require count <= key_count
  decreases count

  if count <= 0 { return 0 }
  key = count - 1
  cost_of_cell_keys(cells, settings, parts, key)
    + bytes_at(cells, key) * parts_at(settings, parts, key)
}

// The same, for the traces before `to`.
spec fn cost_of_keys(batch: Batch, settings: Settings, parts: Int, to: Int, count: Int) -> Int {
  require to <= batch.size(), count <= key_count
  decreases count

  if count <= 0 { return 0 }
  key = count - 1
  cost_of_keys(batch, settings, parts, to, key)
    + bytes_in_cell(batch, key, 0, to) * parts_at(settings, parts, key)
}

proof fn keys_agree(
  breakdown: Breakdown,
  batch: Batch,
  settings: Settings,
  parts: Int,
  count: Int,
) {
  require describes(breakdown, batch), count <= key_count
  decreases count
  claim cost_of_cell_keys(breakdown.cells, settings, parts, count)
    == cost_of_keys(batch, settings, parts, batch.size(), count)

  if count > 0 { keys_agree(breakdown, batch, settings, parts, count - 1) }
}

proof fn cells_by_key(cells: [Cell], settings: Settings, parts: Int, to: Int) {
  require 0 <= to <= cells.size
  decreases to
  claim cost_of_cell_keys(cells[..to], settings, parts, key_count)
    == cost_of_cells(cells, settings, parts, to)

  a_cell_adds_to_its_key(cells, settings, parts, to, key_count)
  if to > 0 { cells_by_key(cells, settings, parts, to - 1) }
}

proof fn a_cell_adds_to_its_key(
  cells: [Cell],
  settings: Settings,
  parts: Int,
  to: Int,
  count: Int,
) {
  require 0 <= to <= cells.size, count <= key_count
  decreases count
  claim cost_of_cell_keys(cells[..to], settings, parts, count)
    == if to == 0 {
      0
    } else {
      last = cells[to - 1]
      cost_of_cell_keys(cells[..to - 1], settings, parts, count)
        + if last.key < count { last.bytes * parts_at(settings, parts, last.key) } else { 0 }
    }

  if count > 0 {
    a_cell_adds_to_its_key(cells, settings, parts, to, count - 1)
  }
}

proof fn traces_by_key(batch: Batch, settings: Settings, parts: Int, to: Int) {
  require 0 <= to <= batch.size(), 1 <= parts <= all_parts
  decreases to
  claim cost_of_keys(batch, settings, parts, to, key_count)
    == expected_cost(batch, settings, parts, to)

  a_trace_adds_to_its_key(batch, settings, parts, to, key_count)
  if to > 0 {
    traces_by_key(batch, settings, parts, to - 1)
    a_chance_goes_by_its_key(batch.at(to - 1), settings, parts)
  }
}

proof fn a_chance_goes_by_its_key(summary: Summary, settings: Settings, parts: Int) {
  require 1 <= parts <= all_parts
  claim summary.is_mandatory
    or Settings { ..settings, rate: Chance { parts } }.chance(summary).parts
      == parts_at(settings, parts, key_of(summary.route, summary.kind()))
}

proof fn a_trace_adds_to_its_key(
  batch: Batch,
  settings: Settings,
  parts: Int,
  to: Int,
  count: Int,
) {
  require 0 <= to <= batch.size(), count <= key_count
  decreases count
  claim cost_of_keys(batch, settings, parts, to, count)
    == if to == 0 {
      0
    } else {
      last = batch.at(to - 1)
      key = key_of(last.route, last.kind())
      cost_of_keys(batch, settings, parts, to - 1, count)
        + if key < count and not last.is_mandatory {
          last.bytes * parts_at(settings, parts, key)
        } else {
          0
        }
    }

  if count > 0 {
    a_trace_adds_to_its_key(batch, settings, parts, to, count - 1)
  }
}

pub proof fn expected_cost_ignores_the_rate(batch: Batch, settings: Settings, parts: Int, to: Int) {
  require to <= batch.size(), 1 <= parts <= all_parts
  decreases to
  claim every rate: Chance {
    expected_cost(batch, Settings { ..settings, rate }, parts, to)
      == expected_cost(batch, settings, parts, to)
  }

  if to > 0 {
    expected_cost_ignores_the_rate(batch, settings, parts, to - 1)
  }
}
