// The vector loops. They take a batch a stretch at a time, and make several short passes over each,
// since one long pass would spend most of its time waiting for multiplications.

part proofs/passes

import masks
import ./batch { Batch }
import ./chance { Chance }
import ./estimates { Kept }
import ./kinds { kind_count }
import ./proofs/ranges { ranges_join }
import ./settings { Factor, Settings, max_factor, scaled }
import ./specs/selection { winners }
import ./specs/totals { bytes_of_kind, mandatory_bytes_in, measures }
import ./trace { Route, Summary, TraceId, avalanche, route_count }
import ./traffic { ByteCount, Traffic }

// A block has a byte for each trace in one wide vector, and a bit for each in one mask.
pub const block_size = 64

// A longer stretch leaves memory idle during the passes that don't fetch from it.
pub const stretch_size = 4 * block_size

// One stretch of a batch, which begins at `start`.
pub type Columns {
  pub readonly batch: ProofOnly<Batch>,
  pub readonly start: Size,
  id_highs: [u64],
  id_lows: [u64],
  micros: [u64],
  bytes: [u32],
  is_error: [Bool],
  is_mandatory: [Bool],
  routes: [Route],
}
  where bytes.size <= stretch_size
    and id_highs.size == bytes.size
    and id_lows.size == bytes.size
    and micros.size == bytes.size
    and is_error.size == bytes.size
    and is_mandatory.size == bytes.size
    and (routes.size == 0 or routes.size == bytes.size)
  claim @bytes.size % block_size == 0, @start + @bytes.size <= @batch.size()
  claim every at in 0..@bytes.size { @at(at) == @batch.at(@start + at) }

spec fn Columns.at(self, at: Int) -> Summary {
  require 0 <= at < @bytes.size

  Summary {
    id: TraceId { high: @id_highs[at], low: @id_lows[at] },
    micros: @micros[at],
    bytes: @bytes[at],
    is_error: @is_error[at],
    is_mandatory: @is_mandatory[at],
    route: if @has_routes() { @routes[at] } else { 0 },
  }
}

pub inline fn Columns.of(batch: Batch, start: Size, end: Size) -> Columns {
  proved require (end - start) % block_size == 0

  Columns {
    batch: proof_only(batch),
    start,
    id_highs: batch.id_highs[start..end],
    id_lows: batch.id_lows[start..end],
    micros: batch.micros[start..end],
    bytes: batch.bytes[start..end],
    is_error: batch.is_error[start..end],
    is_mandatory: batch.is_mandatory[start..end],
    // Without routes the list is empty, so `start..end` isn't in it. All of it makes the empty
    // slice that `Columns.has_routes` looks for.
    routes: if batch.has_routes() { batch.routes[start..end] } else { batch.routes[..] },
  }
}

inline fn Columns.block_count(self) -> Size { @bytes.size / block_size }

pub inline fn Columns.has_routes(self) -> Bool { not @routes.is_empty() }

// One shuffle can look up a byte in a table of this size.
const shuffle_size = 64

type NarrowFactor = u16 where 1 <= it <= max_factor

// The settings, as the highest winning draw for each kind. For a batch without routes, those
// include route 0's factor, and there's no table of factors. For any other, they leave the factor
// out.
pub type Cutoffs {
  pub readonly settings: ProofOnly<Settings>,
  seed: u32,
  exact: [u32; kind_count],
  top_bytes: [[u8; shuffle_size]; kind_count / shuffle_size],
  route_factors: List<NarrowFactor>,
} where route_factors.size == 0 or route_factors.size == route_count
  claim @seed == @settings.seed
  claim every kind in 0..kind_count {
    @exact[kind] + 1
      == scaled(@settings.chance_of_kind(kind), shared_factor(@settings, @has_routes())).parts
  }
  claim every route, factor in @route_factors { factor == @settings.route_factor(u16(route)) }
  claim every kind in 0..kind_count {
    @top_bytes[kind / shuffle_size][kind % shuffle_size] == top_byte(@exact[kind])
  }

pub fn Cutoffs.of(settings: Settings, has_routes: Bool) -> Cutoffs {
  claim identical(result.settings, settings), result.has_routes() == has_routes

  shared = shared_factor(settings, has_routes)
  var exact = [u32(0); kind_count], top_bytes = [[u8(0); shuffle_size]; kind_count / shuffle_size]
  for kind in 0..kind_count {
    exact[kind] = scaled(settings.chance_of_kind(kind), shared).cutoff()
    top_bytes[kind / shuffle_size][kind % shuffle_size] = top_byte(exact[kind])
  }

  route_factors = if has_routes { table_of_factors(settings) } else { [] }
  Cutoffs { settings: proof_only(settings), seed: settings.seed, exact, top_bytes, route_factors }
}

fn shared_factor(settings: Settings, has_routes: Bool) -> Factor {
  if has_routes { 1 } else { settings.route_factor(0) }
}

// Filling this takes less time than looking up a few dozen routes in the settings would.
fn table_of_factors(settings: Settings) -> List<NarrowFactor> {
  claim result.size == route_count
  claim every route, factor in result { factor == settings.route_factor(u16(route)) }

  var factors = List<NarrowFactor>.filled(route_count, u16(settings.unlisted_route_factor))
  for route, factor in settings.route_factors {
    invariant every other: Route {
      factors[other]
        == if _rest.has(other) {
          settings.unlisted_route_factor
        } else {
          settings.route_factor(other)
        }
    }

    factors[route] = u16(factor)
  }

  factors
}

pub inline fn Cutoffs.has_routes(self) -> Bool { not @route_factors.is_empty() }

inline fn top_byte(number: u32) -> u8 { u8(number >> 24) }

// This is written as a choice among four lookups, so that each is a shuffle.
inline fn Cutoffs.top_byte_for(self, kind: u8) -> u8 {
  claim result == top_byte(@exact[kind])

  at = kind & (shuffle_size - 1)
  if kind >= 2 * shuffle_size {
    if kind >= 3 * shuffle_size { @top_bytes[3][at] } else { @top_bytes[2][at] }
  } else {
    if kind >= shuffle_size { @top_bytes[1][at] } else { @top_bytes[0][at] }
  }
}

// Most traces are of a few kinds. With one tally for each, every addition would wait for the one
// before it, so neighbors take turns among several.
const tallies_per_kind = 4

// The padding keeps a kind's tallies from being 4 KiB apart, which processors mistake for a clash.
const tally_row_size = kind_count + 8

// A bit for each trace of a stretch.
type Marks = [u64; stretch_size / block_size]

// A tally is unsigned because it briefly has mandatory traces too, which may take it past an Int.
type Tallies = [[u64; tally_row_size]; tallies_per_kind]

pub type Scanner {
  // These cover all the stretches so far.
  tallies: Tallies = [[0; tally_row_size]; tallies_per_kind],
  mandatory_bytes: ByteCount = 0,

  // The rest are what one pass leaves for the next. A hash is half done, and then becomes the draw.
  kinds: [u8; stretch_size] = [0; stretch_size],
  hashes: [u32; stretch_size] = [0; stretch_size],
  candidate_masks: Marks = [0; stretch_size / block_size],
  candidates: [u16; stretch_size] = [0; stretch_size],
}

// The scanner has measured the traces in `from..to`, and no others.
pub spec fn Scanner.has_measured(self, batch: Batch, from: Int, to: Int) -> Bool {
  0 <= from <= to <= batch.size()
    and @mandatory_bytes == mandatory_bytes_in(batch, from, to)
    and every kind in 0..kind_count {
      total(@tallies, kind) == bytes_of_kind(batch, kind, from, to)
    }
}

// Any tally can take another stretch, and the totals would still make a Traffic.
pub spec fn Scanner.is_in_range(self) -> Bool {
  every kind in 0..kind_count { total(@tallies, kind) <= Int.max_value() }
}

pub inline fn Scanner.new() -> Scanner { Scanner {} }

pub inline fn Scanner.traffic(self) -> Traffic {
  proved require @is_in_range()
  claim never panics
  claim result.mandatory_bytes == @mandatory_bytes
  claim every kind in 0..kind_count { result.bytes_by_kind[kind] == total(@tallies, kind) }

  var traffic = Traffic { mandatory_bytes: @mandatory_bytes }

  // Converting the sum, and not each tally, makes the compiler halve the width of all the vectors.
  for kind in 0..kind_count {
    traffic.bytes_by_kind[kind] = @tallies.sum(row => Int(row[kind]))
  }

  traffic
}

// Measures a stretch of whole blocks, and appends its winners to `kept`.
pub inline fn Scanner.scan(edit self, columns: Columns, cutoffs: Cutoffs, edit kept: List<Kept>) {
  spec batch = columns.batch
  spec end = columns.start + columns.bytes.size
  proved require @is_in_range(), columns.has_routes() == cutoffs.has_routes()
  proved require @mandatory_bytes + mandatory_bytes_in(batch, columns.start, end) <= Int.max_value()
  claim never panics
  claim kept == old kept + winners(batch, cutoffs.settings, columns.start, end)
  claim @mandatory_bytes == old @mandatory_bytes + mandatory_bytes_in(batch, columns.start, end)
  claim every kind in 0..kind_count {
    total(@tallies, kind)
      == total(old @tallies, kind) + bytes_of_kind(batch, kind, columns.start, end)
  } by {
    // Once the mandatory traces are taken back, the tallies have just the others' shares.
    shares_add_up(columns, kind, columns.bytes.size)
  }

  @find_kinds(columns)
  @absorb_and_tally(columns, cutoffs.seed)
  @mark_candidates(columns, cutoffs)
  count = @list_candidates(columns)
  @keep_winners(columns, count, cutoffs, edit kept)
}

// Every duration from here up is in the last band.
const last_band_micros: u64 = 1 << (kinds.last_duration_band - 1)

// Size bands start at powers of two, so a size's leading zeros say what it adds to the kind.
const size_terms: [u8; shuffle_size] = size_terms_by_zeros()

fn size_terms_by_zeros() -> [u8; shuffle_size] {
  var terms = [u8(0); shuffle_size]
  for zeros in 0..32 {
    terms[zeros] = u8(kinds.kind_of(0, u32.max_value() >> zeros, false))
  }

  terms
}

// This is `kinds.kind_of`, narrowed to bytes as early as it can be.
inline fn Scanner.find_kinds(edit self, columns: Columns) {
  claim has_kinds(@kinds, columns, columns.bytes.size)

  for block in 0..columns.block_count() {
    at = block * block_size
    var micros = [u32(0); block_size]
    var micros_zeros = [u8(0); block_size], bytes_zeros = [u8(0); block_size]
    for k in 0..block_size {
      micros[k] = u32(min(columns.micros[at + k], last_band_micros))
    }

    for k in 0..block_size { micros_zeros[k] = u8(micros[k].leading_zeros()) }
    for k in 0..block_size { bytes_zeros[k] = u8(columns.bytes[at + k].leading_zeros()) }
    for k in 0..block_size {
      invariant has_kinds(@kinds, columns, at + k)

      proof terms_make_the_kind(
        columns.micros[at + k],
        columns.bytes[at + k],
        columns.is_error[at + k],
      )
      error_term: u8 = if columns.is_error[at + k] { kinds.first_error_kind } else { 0 }
      @kinds[at + k] = (32 - micros_zeros[k]) | size_terms[bytes_zeros[k]] | error_term
    }
  }
}

// The 32-bit lanes in one wide vector.
const row_size = 16

// Tallying has to be scalar, since several traces of a vector may be of one kind. It and the
// prefetches cost almost nothing here, where the hash keeps only the vector units busy.
inline fn Scanner.absorb_and_tally(edit self, columns: Columns, seed: u32) {
  proved require has_kinds(@kinds, columns, columns.bytes.size)
  proved require @is_in_range()
  claim never panics
  claim has_absorbed(@hashes, columns, seed, 0, columns.bytes.size)
  claim has_added_shares(@tallies, old @tallies, columns, columns.bytes.size)

  for row in 0..columns.bytes.size / row_size {
    invariant has_added_shares(@tallies, old @tallies, columns, row * row_size)

    at = row * row_size
    columns.prefetch_row(at + stretch_size)
    for k in 0..row_size {
      id = TraceId { high: columns.id_highs[at + k], low: columns.id_lows[at + k] }
      @hashes[at + k] = id.absorbed(seed)
    }

    for k in 0..row_size {
      invariant has_added_shares(@tallies, old @tallies, columns, at + k)

      @tallies[k % tallies_per_kind][@kinds[at + k]] += columns.bytes[at + k]
    }
  }
}

// A cache line holds half a row of 64-bit numbers.
inline fn Columns.prefetch_row(self, at: Int) {
  @micros.prefetch(at)
  @micros.prefetch(at + row_size / 2)
  @bytes.prefetch(at)
  @id_highs.prefetch(at)
  @id_highs.prefetch(at + row_size / 2)
  @id_lows.prefetch(at)
  @id_lows.prefetch(at + row_size / 2)
}

// Finishes the hashes, and marks each trace that may win. Comparing only top bytes takes a block in
// one instruction, misses no winner, and lets through fewer than 1 in 256 traces that then lose,
// or that times their route's factor.
inline fn Scanner.mark_candidates(edit self, columns: Columns, cutoffs: Cutoffs) {
  proved require columns.has_routes() == cutoffs.has_routes()
  proved require has_kinds(@kinds, columns, columns.bytes.size)
  proved require has_absorbed(@hashes, columns, cutoffs.seed, 0, columns.bytes.size)
  claim has_draws(@hashes, columns, cutoffs.seed, columns.bytes.size)
  claim marks_winners(@candidate_masks, columns, cutoffs.settings, columns.bytes.size)

  for block in 0..columns.block_count() {
    invariant has_draws(@hashes, columns, cutoffs.seed, block * block_size)
    invariant has_absorbed(@hashes, columns, cutoffs.seed, block * block_size, columns.bytes.size)
    invariant marks_winners(@candidate_masks, columns, cutoffs.settings, block * block_size)

    at = block * block_size
    columns.is_error.prefetch(at + stretch_size)
    columns.is_mandatory.prefetch(at + stretch_size)

    var draws = [u32(0); block_size], tops = [u8(0); block_size]
    for k in 0..block_size { draws[k] = avalanche(@hashes[at + k]) }
    for k in 0..block_size { @hashes[at + k] = draws[k] }
    limits = @limits_of_block(columns, cutoffs, at)
    for k in 0..block_size { tops[k] = top_byte(draws[k]) }
    @candidate_masks[block] =
      masks.bitmask_x64(k => (tops[k] <= limits[k]) | columns.is_mandatory[at + k])
  }
}

// Returns the highest top byte that a winning draw may have, for each trace of the block from `at`.
inline fn Scanner.limits_of_block(
  self,
  columns: Columns,
  cutoffs: Cutoffs,
  at: Size,
) -> [u8; block_size] {
  proved require has_kinds(@kinds, columns, columns.bytes.size),
    at + block_size <= columns.bytes.size
  proved require columns.has_routes() == cutoffs.has_routes()
  claim never panics
  claim every k in 0..block_size {
    admits_winners(result[k], cutoffs.settings, columns.at(at + k))
  } by {
    if columns.has_routes() {
      scaled_limit_is_enough(
        cutoffs.exact[@kinds[at + k]],
        cutoffs.route_factors[columns.routes[at + k]],
      )
    }
  }

  var limits = [u8(0); block_size]
  for k in 0..block_size { limits[k] = cutoffs.top_byte_for(@kinds[at + k]) }
  if columns.has_routes() {
    var factors = [u16(1); block_size]
    by_route = cutoffs.route_factors[..route_count]
    for k in 0..block_size { factors[k] = by_route[columns.routes[at + k]] }
    for k in 0..block_size { limits[k] = scaled_limit(limits[k], factors[k]) }
  }

  limits
}

// Returns the highest top byte that a cutoff with this one can have once it's scaled by the factor.
inline fn scaled_limit(limit: u8, factor: u16) -> u8 {
  require factor >= 1

  capped = min(factor, 256)
  u8(min(u16(limit) * capped + (capped - 1), 255))
}

// A block seldom has more candidates than these, when 1 in 100 or 1 in 8 traces are kept.
const few = 4
const many = 12

// Turns the masks into positions, and returns their count. A loop that stopped at each mask's last
// bit would be mispredicted, so this writes a fixed number, and the next block overwrites the
// extras.
inline fn Scanner.list_candidates(edit self, columns: Columns) -> Size {
  claim result <= columns.bytes.size
  claim lists_marks(@candidates[..result], @candidate_masks, columns.bytes.size)

  var count: Size = 0
  for block in 0..columns.block_count() {
    invariant count <= block * block_size

    // No mark in an earlier block has been missed.
    invariant lists_marks(@candidates[..count], @candidate_masks, block * block_size)

    spec before = @candidates[..count]
    found = list_block(edit @candidates[count..count + block_size], @candidate_masks[block], block)
    count += found
    proof lists_another_block(before, @candidates[..count], @candidate_masks, block)
  }

  count
}

inline fn list_block(edit positions: [u16], marks: u64, block: Size) -> Size {
  require positions.size == block_size, block < stretch_size / block_size
  claim result == marks.count_ones()
  claim has_lanes(positions, marks, block, result)

  var mask = marks
  found = mask.count_ones()
  for k in 0..few {
    invariant mask == without_lanes(marks, k) and has_lanes(positions, marks, block, k)

    positions[k] = pop_position(edit mask, block)
  }

  if found > few {
    for k in few..many {
      invariant mask == without_lanes(marks, k) and has_lanes(positions, marks, block, k)

      positions[k] = pop_position(edit mask, block)
    }

    for k in many..found {
      invariant mask == without_lanes(marks, k) and has_lanes(positions, marks, block, k)

      positions[k] = pop_position(edit mask, block)
    }
  }

  found
}

inline fn pop_position(edit mask: u64, block: Size) -> u16 {
  lane = masks.first_set_bit(mask)
  mask = masks.clear_first_set_bit(mask)
  u16(block * block_size + lane)
}

inline fn Scanner.keep_winners(
  edit self,
  columns: Columns,
  count: Size,
  cutoffs: Cutoffs,
  edit kept: List<Kept>,
) {
  spec batch = columns.batch
  spec start = columns.start
  spec size = columns.bytes.size
  proved require has_kinds(@kinds, columns, size), has_draws(@hashes, columns, cutoffs.seed, size)
  proved require marks_winners(@candidate_masks, columns, cutoffs.settings, size)
  proved require columns.has_routes() == cutoffs.has_routes()
  proved require count <= size, lists_marks(@candidates[..count], @candidate_masks, size)
  proved require every turn in 0..tallies_per_kind {
    every kind in 0..kind_count {
      @tallies[turn][kind] >= share(columns, turn, kind, true, size)
    }
  }

  proved require @mandatory_bytes + mandatory_bytes_in(batch, start, start + size)
    <= Int.max_value()
  claim never panics
  claim kept == old kept + winners(batch, cutoffs.settings, start, start + size)
  claim @mandatory_bytes == old @mandatory_bytes + mandatory_bytes_in(batch, start, start + size)
  claim has_taken_back(@tallies, old @tallies, columns, size)

  for k, at in @candidates[..count] {
    spec done = past(@candidates[..count], k)

    invariant done <= size
    invariant kept == old kept + winners(batch, cutoffs.settings, start, start + done)
    invariant @mandatory_bytes
      == old @mandatory_bytes + mandatory_bytes_in(batch, start, start + done)
    invariant has_taken_back(@tallies, old @tallies, columns, done)

    proof losers_change_nothing(columns, cutoffs.settings, done, at)
    kind = @kinds[at]
    summary = Summary {
      id: TraceId { high: columns.id_highs[at], low: columns.id_lows[at] },
      micros: columns.micros[at],
      bytes: columns.bytes[at],
      is_error: kinds.is_error_kind(kind),
      is_mandatory: columns.is_mandatory[at],
      route: if columns.has_routes() { columns.routes[at] } else { 0 },
    }

    prove summary == columns.at(at)
    var chance = Chance { parts: Int(cutoffs.exact[kind]) + 1 }
    if columns.has_routes() {
      chance = scaled(chance, cutoffs.route_factors[summary.route])
    }

    if summary.is_mandatory {
      chance = Chance.certain()

      // It was tallied under its kind, like any other trace.
      proof shares_only_grow(columns, at % tallies_per_kind, kind, at + 1, size)
      proof ranges_join(batch, cutoffs.settings, start, start + at + 1, start + size)
      prove @tallies[at % tallies_per_kind][kind] >= summary.bytes
      @tallies[at % tallies_per_kind][kind] -= summary.bytes
      @mandatory_bytes += summary.bytes
    }

    if @hashes[at] < chance.parts {
      kept.push(Kept { position: columns.start + Int(at), summary, chance })
    }
  }

  proof losers_change_nothing(columns, cutoffs.settings, past(@candidates[..count], count), size)
}
