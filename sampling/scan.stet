// Decides on every trace of a batch, and measures the batch in the same pass.
// `plain_scan` says what the answer is, and `scan` gets the same one with vector loops and threads.

import ./answer { bytes_of_kind, is_selection, mandatory_bytes_in, measures, ranges_join, winners }
import ./batch { Batch }
import ./estimates { Kept }
import ./kinds { kind_count }
import ./scanner { Columns, Cutoffs, Scanner, block_size, stretch_size }
import ./settings { Settings }
import ./traffic { Traffic }

pub data Scan { kept: List<Kept> = [], traffic: Traffic = Traffic {} }

// This is what the traces before `to` come to.
spec fn Scan.covers(self, batch: Batch, settings: Settings, to: Int) -> Bool {
  0 <= to <= batch.size()
    and @kept == winners(batch, settings, 0, to)
    and measures(@traffic, batch, 0, to)
}

pub fn plain_scan(batch: Batch, settings: Settings) -> Scan {
  claim result.covers(batch, settings, batch.size())
  claim is_selection(result.kept, batch, settings) by {
    answer.winners_are_the_selection(batch, settings)
  }

  var found = Scan {}
  scan_singly(batch, settings, 0, edit found)
  found
}

fn scan_singly(batch: Batch, settings: Settings, from: Size, edit found: Scan) {
  claim if (old found).covers(batch, settings, from) { found.covers(batch, settings, batch.size()) }

  for position in from..batch.size() {
    invariant if (old found).covers(batch, settings, from) {
      found.covers(batch, settings, position)
    }

    summary = batch.at(position)
    found.traffic.add(summary)
    if settings.keeps(summary) {
      found.kept.push(Kept { position, summary, chance: settings.chance(summary) })
    }
  }
}

// A large batch is cut into parts of this many blocks, which idle cores share. Tests choose less.
const default_part_blocks = 128
type PartBlocks = Int where 1 <= it <= default_part_blocks

// With fewer parts, waking the other cores and joining their results takes longer than it saves.
const fewest_parts = 8

pub fn scan(
  batch: Batch,
  settings: Settings,
  part_blocks: PartBlocks = default_part_blocks,
) -> Scan {
  tested claim same as plain_scan
  claim result.covers(batch, settings, batch.size())

  var found = Scan {}
  end = batch.size().round_down(block_size)
  if end > 0 {
    scan_whole_blocks(batch, end, Cutoffs.of(settings), part_blocks, edit found)
  }

  scan_singly(batch, settings, end, edit found)
  found
}

fn scan_whole_blocks(
  batch: Batch,
  end: Size,
  cutoffs: Cutoffs,
  part_blocks: PartBlocks,
  edit found: Scan,
) {
  proved require end % block_size == 0,
    0 < end <= batch.size(),
    found.covers(batch, cutoffs.settings, 0)
  claim found.covers(batch, cutoffs.settings, end)

  // A short preview shows about how many traces will be kept.
  start = min(part_blocks.ceil_div(4) * block_size, end)
  scan_blocks(batch, 0, start, cutoffs, edit found)
  if start == end { return }
  preview = Preview { scanned: start, kept: found.kept.size }

  part_size = part_blocks * block_size
  if end - start >= fewest_parts * part_size and preview.is_sparse() {
    scan_in_parts(batch, end, cutoffs, part_size, preview, edit found)
  } else {
    found.kept.reserve_exact(preview.room_for(end - start))
    scan_blocks(batch, start, end, cutoffs, edit found)
    proof ranges_join(batch, cutoffs.settings, 0, start, end)
  }
}

// Until they're joined, kept traces take twice their space, so only this many parts run at a time.
const parts_per_wave = 32

// Scans from the end of the preview to `end`.
fn scan_in_parts(
  batch: Batch,
  end: Size,
  cutoffs: Cutoffs,
  part_size: Size,
  preview: Preview,
  edit found: Scan,
) {
  require part_size > 0, preview.scanned < end
  proved require end <= batch.size(), found.covers(batch, cutoffs.settings, preview.scanned)
  claim found.covers(batch, cutoffs.settings, end)

  // The parts' lists are allocated here, since each thread that allocated would keep its own heap.
  var parts = List.filled(min((end - preview.scanned).ceil_div(part_size), parts_per_wave), Scan {})
  for edit part in parts { part.kept.reserve_exact(preview.room_for(part_size)) }

  wave_size = parts.size * part_size
  for start in preview.scanned..end by wave_size {
    invariant parts.size * part_size == wave_size
    invariant found.kept == winners(batch, cutoffs.settings, 0, min(start, end))
    invariant have_measured(parts, batch, preview.scanned, min(start, end))

    parts.parallel_each((number, edit part) => {
      invariant have_measured(parts, batch, preview.scanned, min(start + number * part_size, end))
      invariant every k in 0..number {
        parts[k].kept == winners(
          batch,
          cutoffs.settings,
          min(start + k * part_size, end),
          min(start + k * part_size + part_size, end),
        )
      }

      from = start + number * part_size
      part.kept.clear()
      if from < end {
        scan_blocks(batch, from, min(from + part_size, end), cutoffs, edit part)
        proof ranges_join(
          batch,
          cutoffs.settings,
          preview.scanned,
          from,
          min(from + part_size, end),
        )
      }
    })

    // The first wave is a much better guide than the preview was.
    if start == preview.scanned {
      wave = Preview {
        scanned: min(wave_size, end - start),
        kept: parts.sum(part => part.kept.size),
      }

      found.kept.reserve_exact(wave.kept + wave.room_for(batch.size() - start - wave.scanned))
    }

    for number, part in parts {
      spec from = min(start + number * part_size, end)

      invariant found.kept == winners(batch, cutoffs.settings, 0, from)

      found.kept.extend(part.kept)
      proof ranges_join(batch, cutoffs.settings, 0, from, min(from + part_size, end))
    }
  }

  for number, part in parts {
    invariant found.traffic.mandatory_bytes
      == old found.traffic.mandatory_bytes + parts[..number].sum(one => one.traffic.mandatory_bytes)
    invariant every kind in 0..kind_count {
      found.traffic.bytes_by_kind[kind]
        == (old found).traffic.bytes_by_kind[kind]
          + parts[..number].sum(one => one.traffic.bytes_by_kind[kind])
    }

    found.traffic.merge(part.traffic)
  }

  proof ranges_join(batch, cutoffs.settings, 0, preview.scanned, end)
}

// Between them, the parts have measured the traces in `from..to`.
spec fn have_measured(parts: [Scan], batch: Batch, from: Int, to: Int) -> Bool {
  0 <= from <= to <= batch.size()
    and parts.sum(one => one.traffic.mandatory_bytes) == mandatory_bytes_in(batch, from, to)
    and every kind in 0..kind_count {
      parts.sum(one => one.traffic.bytes_by_kind[kind]) == bytes_of_kind(batch, kind, from, to)
    }
}

// What was kept from some traces, as a guide to the rest.
data Preview { scanned: Size where it > 0, kept: Size }

// Where more than a quarter are kept, joining the parts would take longer than sharing them saves.
fn Preview.is_sparse(self) -> Bool { 4 * @kept <= @scanned }

// Returns how many of `count` more traces to make room for, with a margin for chance. Any of the
// few after the last whole block may be kept.
fn Preview.room_for(self, count: Size) -> Size {
  likely = i128(@kept + @kept / 8 + 16) * count / @scanned
  Int(min(likely + block_size, count))
}

simd fn scan_blocks(batch: Batch, from: Size, to: Size, cutoffs: Cutoffs, edit found: Scan) {
  require from <= to <= batch.size(), (to - from) % block_size == 0
  claim found.kept == old found.kept + winners(batch, cutoffs.settings, from, to)
  claim found.traffic.mandatory_bytes
    == old found.traffic.mandatory_bytes + mandatory_bytes_in(batch, from, to)
  claim every kind in 0..kind_count {
    found.traffic.bytes_by_kind[kind]
      == (old found).traffic.bytes_by_kind[kind] + bytes_of_kind(batch, kind, from, to)
  }

  // As a local, the list's size stays in a register.
  var kept = found.kept.take(), state = Scanner.new()
  for start in from..to by stretch_size {
    invariant kept == old found.kept + winners(batch, cutoffs.settings, from, min(start, to))
    invariant state.has_measured(batch, from, min(start, to))

    end = min(start + stretch_size, to)
    state.scan(Columns.of(batch, start, end), cutoffs, edit kept)
    proof ranges_join(batch, cutoffs.settings, from, start, end)
  }

  found.kept = kept
  found.traffic.merge(state.traffic())
}
