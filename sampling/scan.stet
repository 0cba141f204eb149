// Decides on every trace of a batch, and measures the batch in the same pass.
// `plain_scan` says what the answer is, and `scan` gets the same one with vector loops.

import masks
import ./batch { Batch }
import ./chance { Chance }
import ./estimates { Kept }
import ./kinds { kind_count }
import ./settings { Settings }
import ./trace { TraceId }
import ./traffic { Traffic }

pub data Scan { kept: List<Kept> = [], traffic: Traffic = Traffic {} }

pub fn plain_scan(batch: Batch, settings: Settings) -> Scan {
  var found = Scan {}
  scan_singly(batch, settings, 0, edit found)
  found
}

fn scan_singly(batch: Batch, settings: Settings, from: Size, edit found: Scan) {
  for position in from..batch.size() {
    summary = batch.at(position)
    found.traffic.add(summary)
    if settings.keeps(summary) {
      found.kept.push(Kept { position, summary, chance: settings.chance(summary) })
    }
  }
}

// A block's decisions fill one 64-bit mask.
const block_size = 64

// The tables have a slot for each kind, and one more for all mandatory traces.
const mandatory_slot = kind_count
const slot_count = kind_count + 1

// Most traces are of a few kinds. With one tally for each, every addition would wait for the one
// before it, which more than doubles the time, so neighbors take turns among several.
const tallies_per_slot = 4

type Cutoffs = [u32; slot_count]
type Tallies = [[Int; tallies_per_slot]; slot_count]

pub fn scan(batch: Batch, settings: Settings) -> Scan {
  tested claim same as plain_scan

  var cutoffs = [Chance.certain().cutoff(); slot_count]
  for kind in 0..kind_count { cutoffs[kind] = settings.chance_of_kind(kind).cutoff() }

  var tallies = [[0; tallies_per_slot]; slot_count]
  var found = Scan { kept: scan_blocks(batch, settings.seed, cutoffs, edit tallies) }
  for kind in 0..kind_count { found.traffic.bytes_by_kind[kind] = tallies[kind].sum() }
  found.traffic.mandatory_bytes = tallies[mandatory_slot].sum()

  scan_singly(batch, settings, batch.size().round_down(block_size), edit found)
  found
}

// Scans the whole blocks, and leaves the few traces after them.
simd fn scan_blocks(
  batch: Batch,
  seed: u32,
  cutoffs: Cutoffs,
  edit tallies: Tallies,
) -> List<Kept> {
  var kept = List<Kept>(), start: Size = 0
  var slots = [u32(0); block_size], draws = [u32(0); block_size], limits = [u32(0); block_size]
  while start + block_size <= batch.size() {
    end = start + block_size
    highs = batch.id_highs[start..end]
    lows = batch.id_lows[start..end]
    micros = batch.micros[start..end]
    bytes = batch.bytes[start..end]
    is_error = batch.is_error[start..end]
    is_mandatory = batch.is_mandatory[start..end]

    for k in 0..block_size {
      draws[k] = TraceId { high: highs[k], low: lows[k] }.draw(seed)
    }

    for k in 0..block_size {
      slots[k] = slot_of(micros[k], bytes[k], is_error[k], is_mandatory[k])
    }

    // This loop alone is scalar, since several traces of a vector may add to the same tally.
    for k in 0..block_size {
      tallies[slots[k]][k % tallies_per_slot] += bytes[k]
      limits[k] = cutoffs[slots[k]]
    }

    var winners = masks.bitmask_x64(k => draws[k] <= limits[k])
    while winners != 0 {
      k = masks.first_set_bit(winners)
      chance = Chance { parts: Int(limits[k]) + 1 }
      kept.push(Kept { position: start + k, summary: batch.at(start + k), chance })
      winners = masks.clear_first_set_bit(winners)
    }

    start = end
  }

  kept
}

// This is `kinds.kind_of` in 32-bit lanes, of which a vector holds twice as many.
inline fn slot_of(micros: u64, bytes: u32, is_error: Bool, is_mandatory: Bool) -> u32 {
  short_micros = if u32.wrap(micros >> 32) == 0 { u32.wrap(micros) } else { u32.max_value() }
  var kind = min(u32(short_micros.bit_width()), kinds.last_duration_band)
  kind += if bytes >= kinds.medium_bytes { kinds.duration_bands } else { 0 }
  kind += if bytes >= kinds.large_bytes { kinds.duration_bands } else { 0 }
  kind += if bytes >= kinds.huge_bytes { kinds.duration_bands } else { 0 }
  kind += if is_error { kinds.first_error_kind } else { 0 }
  if is_mandatory { mandatory_slot } else { kind }
}
