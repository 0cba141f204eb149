// Two ranges of a batch that meet have, between them, the winners and the bytes of the whole range.

import ../batch { Batch }
import ../breakdown { key_count }
import ../kinds { kind_count }
import ../settings { Settings }
import ../specs/selection { winners }
import ../specs/totals { bytes_in_cell, bytes_of_kind, mandatory_bytes_in }

pub proof fn ranges_join(batch: Batch, settings: Settings, from: Int, middle: Int, to: Int) {
  require 0 <= from <= middle <= to <= batch.size()
  decreases to - middle
  claim winners(batch, settings, from, to)
    == winners(batch, settings, from, middle) + winners(batch, settings, middle, to)
  claim mandatory_bytes_in(batch, from, to)
    == mandatory_bytes_in(batch, from, middle) + mandatory_bytes_in(batch, middle, to)
  claim every kind in 0..kind_count {
    bytes_of_kind(batch, kind, from, to)
      == bytes_of_kind(batch, kind, from, middle) + bytes_of_kind(batch, kind, middle, to)
  }

  if middle < to { ranges_join(batch, settings, from, middle, to - 1) }
}

pub proof fn cell_ranges_join(batch: Batch, from: Int, middle: Int, to: Int) {
  require 0 <= from <= middle <= to <= batch.size()
  decreases to - middle
  claim every key in 0..key_count {
    bytes_in_cell(batch, key, from, to)
      == bytes_in_cell(batch, key, from, middle) + bytes_in_cell(batch, key, middle, to)
  }

  if middle < to { cell_ranges_join(batch, from, middle, to - 1) }
}
