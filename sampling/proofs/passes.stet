// What each of the scanner's passes leaves for the next, and the lemmas that show it.

part of scanner

spec fn has_kinds(found: [u8; stretch_size], columns: Columns, end: Int) -> Bool {
  end <= columns.bytes.size and every at in 0..end { found[at] == columns.at(at).kind() }
}

proof fn terms_make_the_kind(micros: u64, bytes: u32, is_error: Bool) {
  spec duration_term = 32 - u8(u32(min(micros, last_band_micros)).leading_zeros())
  spec error_term = u8(if is_error { kinds.first_error_kind } else { 0 })
  claim (u8(duration_term) | size_terms[bytes.leading_zeros()] | error_term)
    == kinds.kind_of(micros, bytes, is_error)
}

spec fn has_absorbed(
  hashes: [u32; stretch_size],
  columns: Columns,
  seed: u32,
  from: Int,
  to: Int,
) -> Bool {
  0 <= from
    and to <= columns.bytes.size
    and every at in from..to { hashes[at] == columns.at(at).id.absorbed(seed) }
}

spec fn has_draws(hashes: [u32; stretch_size], columns: Columns, seed: u32, end: Int) -> Bool {
  end <= columns.bytes.size and every at in 0..end { hashes[at] == columns.at(at).id.draw(seed) }
}

// No draw that's below the trace's chance has a top byte over the limit.
spec fn admits_winners(limit: u8, settings: Settings, summary: Summary) -> Bool {
  summary.is_mandatory or settings.chance(summary).parts <= (limit + 1) * (1 << 24)
}

proof fn scaled_limit_is_enough(cutoff: u32, factor: NarrowFactor) {
  claim min((cutoff + 1) * factor, 1 << 32)
    <= (scaled_limit(top_byte(cutoff), factor) + 1) * (1 << 24)
}

spec fn is_marked(marks: Marks, at: Int) -> Bool {
  0 <= at < stretch_size and has_bit(marks[at / block_size], at % block_size)
}

// Every winner before `end` is marked, and some losers may be too.
spec fn marks_winners(marks: Marks, columns: Columns, settings: Settings, end: Int) -> Bool {
  end <= columns.bytes.size and every at in 0..end {
    if settings.keeps(columns.at(at)) { is_marked(marks, at) }
  }
}

// Where the traces begin that come after the first `count` candidates.
spec fn past(candidates: [u16], count: Int) -> Int {
  if 0 < count <= candidates.size { candidates[count - 1] + 1 } else { 0 }
}

spec fn has_no_marks(marks: Marks, from: Int, to: Int) -> Bool {
  from <= to and every at in from..to { not is_marked(marks, at) }
}

// The candidates rise, and leave out nothing that's marked before `end`.
spec fn lists_marks(candidates: [u16], marks: Marks, end: Int) -> Bool {
  has_no_marks(marks, past(candidates, candidates.size), end) and every k in 0..candidates.size {
    candidates[k] < end and has_no_marks(marks, past(candidates, k), candidates[k])
  }
}

// The mask without its first `count` set bits.
spec fn without_lanes(mask: u64, count: Int) -> u64 {
  decreases count

  if count <= 0 { mask } else { masks.clear_first_set_bit(without_lanes(mask, count - 1)) }
}

// The lane of the mask's set bit number `k`, or 64 if it has too few.
spec fn lane(mask: u64, k: Int) -> Int { masks.first_set_bit(without_lanes(mask, k)) }

spec fn past_lanes(mask: u64, count: Int) -> Int {
  if count > 0 { lane(mask, count - 1) + 1 } else { 0 }
}

spec fn has_lanes(positions: [u16], mask: u64, block: Int, count: Int) -> Bool {
  count <= positions.size
    and every k in 0..count { positions[k] == block * block_size + lane(mask, k) }
}

proof fn clearing_a_bit_counts_down(mask: u64) {
  claim (mask == 0) == (mask.count_ones() == 0)
  claim mask == 0 or masks.clear_first_set_bit(mask).count_ones() == mask.count_ones() - 1
}

proof fn lanes_left(mask: u64, count: Int) {
  require 0 <= count <= mask.count_ones()
  decreases count
  claim without_lanes(mask, count).count_ones() == mask.count_ones() - count
  claim past_lanes(mask, count) <= lane(mask, count)
  claim (lane(mask, count) == block_size) == (count == mask.count_ones())
  claim every k in 0..block_size {
    has_bit(without_lanes(mask, count), k) == (has_bit(mask, k) and k >= past_lanes(mask, count))
  }

  clearing_a_bit_counts_down(without_lanes(mask, count))
  if count > 0 {
    lanes_left(mask, count - 1)
    clearing_a_bit_counts_down(without_lanes(mask, count - 1))
  }
}

proof fn nothing_between_lanes(marks: Marks, block: Int, count: Int) {
  require 0 <= block < marks.size, 0 <= count <= marks[block].count_ones()

  spec start = block * block_size
  claim has_no_marks(
    marks,
    start + past_lanes(marks[block], count),
    start + lane(marks[block], count),
  )
  claim (lane(marks[block], count) == block_size) == (count == marks[block].count_ones())

  lanes_left(marks[block], count)
}

proof fn lists_another_block(before: [u16], now: [u16], marks: Marks, block: Int) {
  require 0 <= block < marks.size, lists_marks(before, marks, block * block_size)
  require now.size == before.size + marks[block].count_ones(), now[..before.size] == before
  require has_lanes(now[before.size..], marks[block], block, marks[block].count_ones())
  claim lists_marks(now, marks, (block + 1) * block_size)

  nothing_between_lanes(marks, block, marks[block].count_ones())
  prove every k in before.size..now.size {
    now[k] < (block + 1) * block_size and has_no_marks(marks, past(now, k), now[k])
  } by {
    nothing_between_lanes(marks, block, k - before.size)
  }
}

spec fn total(tallies: Tallies, kind: Int) -> Int {
  require 0 <= kind < kind_count

  tallies[0][kind] + tallies[1][kind] + tallies[2][kind] + tallies[3][kind]
}

// What goes to one tally from the traces before `end`: either the mandatory ones, or the others.
spec fn share(columns: Columns, turn: Int, kind: Int, is_mandatory: Bool, end: Int) -> Int {
  require end <= columns.bytes.size
  decreases end
  claim 0 <= result <= max(end, 0) * u32.max_value()

  if end <= 0 { return 0 }
  last = columns.at(end - 1)
  counts = (end - 1) % tallies_per_kind == turn
    and last.kind() == kind
    and last.is_mandatory == is_mandatory
  share(columns, turn, kind, is_mandatory, end - 1) + if counts { last.bytes } else { 0 }
}

// All the traces before `end` have been added.
spec fn has_added_shares(now: Tallies, before: Tallies, columns: Columns, end: Int) -> Bool {
  end <= columns.bytes.size and every turn in 0..tallies_per_kind {
    every kind in 0..kind_count {
      now[turn][kind]
        == before[turn][kind]
          + share(columns, turn, kind, false, end)
          + share(columns, turn, kind, true, end)
    }
  }
}

// The mandatory traces before `end` have been taken out again.
spec fn has_taken_back(now: Tallies, before: Tallies, columns: Columns, end: Int) -> Bool {
  end <= columns.bytes.size and every turn in 0..tallies_per_kind {
    every kind in 0..kind_count {
      now[turn][kind] == before[turn][kind] - share(columns, turn, kind, true, end)
    }
  }
}

// Each trace goes to just one of its kind's tallies.
proof fn shares_add_up(columns: Columns, kind: Int, end: Int) {
  require 0 <= end <= columns.bytes.size
  decreases end
  claim bytes_of_kind(columns.batch, kind, columns.start, columns.start + end)
    == share(columns, 0, kind, false, end)
      + share(columns, 1, kind, false, end)
      + share(columns, 2, kind, false, end)
      + share(columns, 3, kind, false, end)

  if end > 0 { shares_add_up(columns, kind, end - 1) }
}

// This is why the traces between two candidates can be skipped.
proof fn losers_change_nothing(columns: Columns, settings: Settings, from: Int, to: Int) {
  spec batch = columns.batch
  spec start = columns.start

  require 0 <= from <= to <= columns.bytes.size
  require every at in from..to { not settings.keeps(columns.at(at)) }
  decreases to - from

  claim winners(batch, settings, start, start + to) == winners(batch, settings, start, start + from)
  claim mandatory_bytes_in(batch, start, start + to)
    == mandatory_bytes_in(batch, start, start + from)
  claim every turn in 0..tallies_per_kind {
    every kind in 0..kind_count {
      share(columns, turn, kind, true, to) == share(columns, turn, kind, true, from)
    }
  }

  if from < to { losers_change_nothing(columns, settings, from, to - 1) }
}

proof fn shares_only_grow(columns: Columns, turn: Int, kind: Int, from: Int, to: Int) {
  require from <= to <= columns.bytes.size
  decreases to - from
  claim share(columns, turn, kind, true, from) <= share(columns, turn, kind, true, to)

  if from < to { shares_only_grow(columns, turn, kind, from, to - 1) }
}
