// Decides on every trace of a batch, and measures the batch in the same pass.
// `plain_scan` says what the answer is, and `scan` gets the same one with vector loops.

import cpu/simd512
import ./batch { Batch }
import ./scanner { Columns, Cutoffs, Scanner, block_size, stretch_size }
import ./estimates { Kept }
import ./settings { Settings }
import ./traffic { Traffic }

pub data Scan { kept: List<Kept> = [], traffic: Traffic = Traffic {} }

pub fn plain_scan(batch: Batch, settings: Settings) -> Scan {
  var found = Scan {}
  scan_singly(batch, settings, 0, edit found)
  found
}

fn scan_singly(batch: Batch, settings: Settings, from: Size, edit found: Scan) {
  for position in from..batch.size() {
    summary = batch.at(position)
    found.traffic.add(summary)
    if settings.keeps(summary) {
      found.kept.push(Kept { position, summary, chance: settings.chance(summary) })
    }
  }
}

pub fn scan(batch: Batch, settings: Settings) -> Scan {
  tested claim same as plain_scan

  end = batch.size().round_down(block_size)
  var found = if end == 0 { Scan {} } else { scan_blocks(batch, 0, end, Cutoffs.of(settings)) }
  scan_singly(batch, settings, end, edit found)
  found
}

// After this many traces, there's enough to go by to make room for all that will be kept.
const forecast_size = 16 * stretch_size

simd fn scan_blocks(batch: Batch, from: Size, to: Size, cutoffs: Cutoffs) -> Scan {
  require from <= to <= batch.size(), (to - from) % block_size == 0

  simd512.enable()
  var kept = List<Kept>(), state = Scanner.new()
  for start in from..to by stretch_size {
    if start - from == forecast_size { kept.reserve_exact(forecast(kept.size, to - start)) }
    state.scan(Columns.of(batch, start, min(start + stretch_size, to)), cutoffs, edit kept)
  }

  Scan { kept, traffic: state.traffic() }
}

// Returns how many of the remaining traces are likely to be kept, with a margin for chance.
fn forecast(kept_so_far: Size, remaining: Size) -> Size {
  min((kept_so_far + kept_so_far / 8 + 16) * remaining.ceil_div(forecast_size), remaining)
}
