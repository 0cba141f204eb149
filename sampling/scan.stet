// Decides on every trace of a batch, and measures the batch in the same pass.
// `plain_scan` says what the answer is, and `scan` gets the same one with vector loops and threads.

import ./answer { is_selection, measures, winners }
import ./batch { Batch }
import ./estimates { Kept }
import ./scanner { Columns, Cutoffs, Scanner, block_size, stretch_size }
import ./settings { Settings }
import ./traffic { Traffic }

pub data Scan { kept: List<Kept> = [], traffic: Traffic = Traffic {} }

// This is what the traces before `to` come to.
spec fn Scan.covers(self, batch: Batch, settings: Settings, to: Int) -> Bool {
  0 <= to <= batch.size()
    and @kept == winners(batch, settings, 0, to)
    and measures(@traffic, batch, 0, to)
}

pub fn plain_scan(batch: Batch, settings: Settings) -> Scan {
  claim result.covers(batch, settings, batch.size())
  claim is_selection(result.kept, batch, settings) by {
    answer.winners_are_the_selection(batch, settings)
  }

  var found = Scan {}
  scan_singly(batch, settings, 0, edit found)
  found
}

fn scan_singly(batch: Batch, settings: Settings, from: Size, edit found: Scan) {
  claim if (old found).covers(batch, settings, from) { found.covers(batch, settings, batch.size()) }

  for position in from..batch.size() {
    invariant if (old found).covers(batch, settings, from) {
      found.covers(batch, settings, position)
    }

    summary = batch.at(position)
    found.traffic.add(summary)
    if settings.keeps(summary) {
      found.kept.push(Kept { position, summary, chance: settings.chance(summary) })
    }
  }
}

// A large batch is cut into parts of this many blocks, which idle cores share. Tests choose less.
const default_part_blocks = 128
type PartBlocks = Int where 1 <= it <= default_part_blocks

// With fewer parts, waking the other cores and joining their results takes longer than it saves.
const fewest_parts = 8

pub fn scan(
  batch: Batch,
  settings: Settings,
  part_blocks: PartBlocks = default_part_blocks,
) -> Scan {
  tested claim same as plain_scan

  var found = Scan {}
  end = batch.size().round_down(block_size)
  if end > 0 {
    scan_whole_blocks(batch, end, Cutoffs.of(settings), part_blocks, edit found)
  }

  scan_singly(batch, settings, end, edit found)
  found
}

fn scan_whole_blocks(
  batch: Batch,
  end: Size,
  cutoffs: Cutoffs,
  part_blocks: PartBlocks,
  edit found: Scan,
) {
  // A short preview shows about how many traces will be kept.
  start = min(part_blocks.ceil_div(4) * block_size, end)
  scan_blocks(batch, 0, start, cutoffs, edit found)
  if start == end { return }
  preview = Preview { scanned: start, kept: found.kept.size }

  part_size = part_blocks * block_size
  if end - start >= fewest_parts * part_size and preview.is_sparse() {
    scan_in_parts(batch, end, cutoffs, part_size, preview, edit found)
  } else {
    found.kept.reserve_exact(preview.room_for(end - start))
    scan_blocks(batch, start, end, cutoffs, edit found)
  }
}

// Until they're joined, kept traces take twice their space, so only this many parts run at a time.
const parts_per_wave = 32

// Scans from the end of the preview to `end`.
fn scan_in_parts(
  batch: Batch,
  end: Size,
  cutoffs: Cutoffs,
  part_size: Size,
  preview: Preview,
  edit found: Scan,
) {
  require part_size > 0, preview.scanned < end

  // The parts' lists are allocated here, since each thread that allocated would keep its own heap.
  var parts = List.filled(min((end - preview.scanned).ceil_div(part_size), parts_per_wave), Scan {})
  for edit part in parts { part.kept.reserve_exact(preview.room_for(part_size)) }

  wave_size = parts.size * part_size
  for start in preview.scanned..end by wave_size {
    parts.parallel_each((number, edit part) => {
      from = start + number * part_size
      part.kept.clear()
      if from < end {
        scan_blocks(batch, from, min(from + part_size, end), cutoffs, edit part)
      }
    })

    // The first wave is a much better guide than the preview was.
    if start == preview.scanned {
      wave = Preview {
        scanned: min(wave_size, end - start),
        kept: parts.sum(part => part.kept.size),
      }

      found.kept.reserve_exact(wave.kept + wave.room_for(batch.size() - start - wave.scanned))
    }

    for part in parts { found.kept.extend(part.kept) }
  }

  for part in parts { found.traffic.merge(part.traffic) }
}

// What was kept from some traces, as a guide to the rest.
data Preview { scanned: Size where it > 0, kept: Size }

// Where more than a quarter are kept, joining the parts would take longer than sharing them saves.
fn Preview.is_sparse(self) -> Bool { 4 * @kept <= @scanned }

// Returns how many of `count` more traces to make room for, with a margin for chance. Any of the
// few after the last whole block may be kept.
fn Preview.room_for(self, count: Size) -> Size {
  likely = i128(@kept + @kept / 8 + 16) * count / @scanned
  Int(min(likely + block_size, count))
}

simd fn scan_blocks(batch: Batch, from: Size, to: Size, cutoffs: Cutoffs, edit found: Scan) {
  require from <= to <= batch.size(), (to - from) % block_size == 0

  // As a local, the list's size stays in a register.
  var kept = found.kept.take(), state = Scanner.new()
  for start in from..to by stretch_size {
    state.scan(Columns.of(batch, start, min(start + stretch_size, to)), cutoffs, edit kept)
  }

  found.kept = kept
  found.traffic.merge(state.traffic())
}
