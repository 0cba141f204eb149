// Decides on every trace of a batch, and measures the batch in the same pass.
// `plain_scan` says what the answer is, and `scan` gets the same one with vector loops and threads.

part proofs/pieces

import ./batch { Batch }
import ./estimates { Kept }
import ./kinds { kind_count }
import ./proofs/ranges { ranges_join }
import ./proofs/selections { winners_are_the_selection }
import ./scanner { Columns, Cutoffs, Scanner, block_size, stretch_size }
import ./settings { Settings }
import ./specs/selection { is_selection, winners }
import ./specs/totals { bytes_of_kind, is_measurable, mandatory_bytes_in, measures }
import ./traffic { Traffic }

pub data Scan { kept: List<Kept> = [], traffic: Traffic = Traffic {} }

// This is what the traces before `to` come to.
spec fn Scan.covers(self, batch: Batch, settings: Settings, to: Int) -> Bool {
  0 <= to <= batch.size()
    and @kept == winners(batch, settings, 0, to)
    and measures(@traffic, batch, 0, to)
}

pub fn plain_scan(batch: Batch, settings: Settings) -> Scan {
  claim result.covers(batch, settings, batch.size())
  claim is_selection(result.kept, batch, settings) by { winners_are_the_selection(batch, settings) }

  var found = Scan {}
  scan_singly(batch, settings, 0, edit found)
  found
}

fn scan_singly(batch: Batch, settings: Settings, from: Size, edit found: Scan) {
  proved require found.covers(batch, settings, from)
  claim found.covers(batch, settings, batch.size())

  for position in from..batch.size() {
    invariant found.covers(batch, settings, position)

    summary = batch.at(position)
    proof ranges_join(batch, settings, 0, position + 1, batch.size())
    prove if is_measurable(batch) {
      mandatory_bytes_in(batch, 0, position + 1) <= Int.max_value()
        and bytes_of_kind(batch, summary.kind(), 0, position + 1) <= Int.max_value()
    }

    found.traffic.add(summary)
    if settings.keeps(summary) {
      found.kept.push(Kept { position, summary, chance: settings.chance(summary) })
    }
  }
}

// A large batch is cut into pieces of this many blocks, which idle cores share. Tests choose less.
const default_piece_blocks = 128
type PieceBlocks = Int where 1 <= it <= default_piece_blocks

// With fewer pieces, waking the other cores and joining their results takes longer than it saves.
const fewest_pieces = 8

// Within a span of this many traces, no total can overflow, however large they are. So only joining
// spans can, and only where the plain scan would. Nearly every batch is one span.
const longest_span = 1 << 31

spec fn is_span(batch: Batch, from: Int, to: Int) -> Bool {
  0 <= from <= to <= batch.size() and (to - from) % block_size == 0 and to - from <= longest_span
}

pub fn scan(
  batch: Batch,
  settings: Settings,
  piece_blocks: PieceBlocks = default_piece_blocks,
) -> Scan {
  claim same as plain_scan
  claim result.covers(batch, settings, batch.size())
  claim is_selection(result.kept, batch, settings) by { winners_are_the_selection(batch, settings) }

  // `same as` only covers batches on which the plain scan returns.
  prove if plain_scan(batch, settings) returns plain {
    plain.covers(batch, settings, batch.size()) and is_measurable(batch)
  }

  var found = Scan {}
  end = batch.size().round_down(block_size)
  for from in 0..end by longest_span {
    invariant from % block_size == 0, found.covers(batch, settings, min(from, end))

    to = min(from + longest_span, end)
    cutoffs = Cutoffs.of(settings, batch.has_routes())
    traffic = scan_span(batch, from, to, cutoffs, piece_blocks, edit found.kept)
    proof ranges_join(batch, settings, 0, from, to)
    proof ranges_join(batch, settings, 0, to, batch.size())

    // The totals so far are no more than the whole batch's.
    prove if is_measurable(batch) { found.traffic.can_merge(traffic) }
    found.traffic.merge(traffic)
  }

  scan_singly(batch, settings, end, edit found)
  found
}

// Replaces a scan with one at a lower rate, whose list has no room to spare.
pub fn rescan(edit found: Scan, batch: Batch, settings: Settings) {
  claim found.covers(batch, settings, batch.size()), is_selection(found.kept, batch, settings)

  // The first list may have the whole batch, so it's freed before the second is made.
  _ = found.kept.take()
  found = scan(batch, settings)
  found.kept.shrink_to_fit()
}

// Like the scans that it calls, this appends the winners to `kept`, and returns the traffic.
fn scan_span(
  batch: Batch,
  from: Size,
  to: Size,
  cutoffs: Cutoffs,
  piece_blocks: PieceBlocks,
  edit kept: List<Kept>,
) -> Traffic {
  proved require is_span(batch, from, to), cutoffs.has_routes() == batch.has_routes()
  claim never panics
  claim kept == old kept + winners(batch, cutoffs.settings, from, to)
  claim measures(result, batch, from, to)

  // A short preview shows about how many traces will be kept.
  start = min(from + piece_blocks.ceil_div(4) * block_size, to)
  kept_before = kept.size
  var traffic = scan_blocks(batch, from, start, cutoffs, edit kept)
  if start == to { return traffic }
  preview = Preview { scanned: start - from, kept: kept.size - kept_before }

  proof ranges_join(batch, cutoffs.settings, from, start, to)
  piece_size = piece_blocks * block_size
  if to - start >= fewest_pieces * piece_size and preview.is_sparse() {
    traffic.merge(scan_in_pieces(batch, start, to, cutoffs, piece_size, preview, edit kept))
  } else {
    room = preview.room_for(to - start)
    kept.reserve_exact(room)
    traffic.merge(scan_blocks(batch, start, to, cutoffs, edit kept))
    release_if_unused(edit kept, room)
  }

  traffic
}

// Until they're joined, kept traces take twice their space, so only this many pieces run at a time.
const pieces_per_wave = 32

fn scan_in_pieces(
  batch: Batch,
  from: Size,
  to: Size,
  cutoffs: Cutoffs,
  piece_size: Size,
  preview: Preview,
  edit kept: List<Kept>,
) -> Traffic {
  require piece_size > 0, from < to
  proved require cutoffs.has_routes() == batch.has_routes()
  proved require is_span(batch, from, to), piece_size <= longest_span, piece_size % block_size == 0
  claim never panics
  claim kept == old kept + winners(batch, cutoffs.settings, from, to)
  claim measures(result, batch, from, to)

  // The pieces' lists are allocated here, since each thread that allocated would keep its own heap.
  var pieces = List.filled(min((to - from).ceil_div(piece_size), pieces_per_wave), Scan {})
  for edit piece in pieces { piece.kept.reserve_exact(preview.room_for(piece_size)) }

  wave_size = pieces.size * piece_size
  var room = 0
  proof multiples_are_whole_blocks(pieces.size, piece_size)
  for start in from..to by wave_size {
    invariant pieces.size * piece_size == wave_size, pieces.size <= pieces_per_wave
    invariant (start - from) % block_size == 0
    invariant kept == old kept + winners(batch, cutoffs.settings, from, min(start, to))
    invariant have_measured(pieces, batch, from, min(start, to))

    proof every_piece_has_room(pieces, batch, from, start, to)
    scan_wave(batch, start, to, cutoffs, piece_size, edit pieces)
    proof ranges_join(batch, cutoffs.settings, from, start, min(start + wave_size, to))

    // The first wave is a much better guide than the preview was.
    if start == from {
      // Each list's size is a Size, so a wave's worth of them can't overflow.
      proof sum_bounds(pieces, piece => piece.kept.size, 0, Size.largest())
      wave = Preview {
        scanned: min(wave_size, to - start),
        kept: pieces.sum(piece => piece.kept.size),
      }

      room = wave.kept + wave.room_for(batch.size() - start - wave.scanned)
      kept.reserve_exact(room)
    }

    for number, piece in pieces {
      spec done = min(start + number * piece_size, to)

      invariant kept == old kept + winners(batch, cutoffs.settings, from, done)

      kept.extend(piece.kept)
      proof ranges_join(batch, cutoffs.settings, from, done, min(done + piece_size, to))
    }
  }

  release_if_unused(edit kept, room)

  var traffic = Traffic {}
  for number, piece in pieces {
    invariant is_total(traffic, pieces[..number])

    proof a_prefix_has_no_more(pieces, number)
    traffic.merge(piece.traffic)
  }

  traffic
}

// Gives each piece the next traces from `start`, for as long as there are any before `end`.
fn scan_wave(
  batch: Batch,
  start: Size,
  end: Size,
  cutoffs: Cutoffs,
  piece_size: Size,
  edit pieces: [Scan],
) {
  proved require cutoffs.has_routes() == batch.has_routes()
  proved require is_span(batch, start, end),
    0 < piece_size <= longest_span,
    piece_size % block_size == 0
  proved require pieces.size <= pieces_per_wave,
    every piece in pieces { has_room(piece.traffic, end - start) }
  claim never panics
  claim have_also_measured(
    pieces,
    old pieces,
    batch,
    start,
    min(start + pieces.size * piece_size, end),
  )
  claim every number in 0..pieces.size {
    has_winners(
      pieces[number],
      batch,
      cutoffs.settings,
      start + number * piece_size,
      piece_size,
      end,
    )
  }

  pieces.parallel_each((number, edit piece) => {
    invariant have_also_measured(
      pieces,
      old pieces,
      batch,
      start,
      min(start + number * piece_size, end),
    )
    invariant every k in 0..number {
      has_winners(pieces[k], batch, cutoffs.settings, start + k * piece_size, piece_size, end)
    }

    from = start + number * piece_size
    piece.kept.clear()
    if from < end {
      to = min(from + piece_size, end)
      proof multiples_are_whole_blocks(number, piece_size)
      proof ranges_join(batch, cutoffs.settings, start, from, to)
      piece.traffic.merge(scan_blocks(batch, from, to, cutoffs, edit piece.kept))
    }
  })
}

// What was kept from some traces, as a guide to the rest.
data Preview { scanned: Size where it > 0, kept: Size }

// Where more than a quarter are kept, joining the pieces would take longer than sharing them saves.
fn Preview.is_sparse(self) -> Bool { 4 * @kept <= @scanned }

// Returns how many of `count` more traces to make room for, with a margin for chance. Any of the
// few after the last whole block may be kept.
fn Preview.room_for(self, count: Size) -> Size {
  likely = i128(@kept + @kept / 8 + 16) * count / @scanned
  Int(min(likely + block_size, count))
}

// A forecast is far too high if the winners come first, and the caller may hold the list for long.
// Shrinking copies it, so a forecast that was about right is left alone.
fn release_if_unused(edit kept: List<Kept>, room: Int) {
  claim kept == old kept

  if kept.size < room / 2 { kept.shrink_to_fit() }
}

simd fn scan_blocks(
  batch: Batch,
  from: Size,
  to: Size,
  cutoffs: Cutoffs,
  edit kept: List<Kept>,
) -> Traffic {
  require from <= to <= batch.size(), (to - from) % block_size == 0
  proved require to - from <= longest_span, cutoffs.has_routes() == batch.has_routes()
  claim never panics
  claim terminates
  claim kept == old kept + winners(batch, cutoffs.settings, from, to)
  claim measures(result, batch, from, to)

  // As a local, the list's size stays in a register.
  var local_kept = kept.take(), state = Scanner.new()
  for start in from..to by stretch_size {
    // All that's before this stretch has been decided and measured.
    invariant local_kept == old kept + winners(batch, cutoffs.settings, from, min(start, to)),
      state.has_measured(batch, from, min(start, to))

    end = min(start + stretch_size, to)
    proof ranges_join(batch, cutoffs.settings, from, start, end)
    state.scan(Columns.of(batch, start, end), cutoffs, edit local_kept)
  }

  kept = local_kept
  state.traffic()
}
