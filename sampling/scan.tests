import random
import /tests/inputs
import ./trace { Summary }

test "the vector version agrees with the plain one around the ends of blocks" {
  count = each(0, 1, 63, 64, 65, 127, 128, 129, 1000)
  var rng = random.new(count)
  batch = Batch.of(inputs.odd_summaries(edit rng, count))
  settings = inputs.odd_settings(edit rng)
  expect scan(batch, settings) == plain_scan(batch, settings)
}

test "the vector version agrees with the plain one on random batches" (seed: u32, extra: u8) {
  var rng = random.new(seed)
  batch = Batch.of(inputs.odd_summaries(edit rng, block_size + Int(extra)))
  settings = inputs.odd_settings(edit rng)
  expect scan(batch, settings) == plain_scan(batch, settings)
}

test "a lane finds the same kind as the plain version" (summary: Summary) {
  slot = slot_of(summary.micros, summary.bytes, summary.is_error, summary.is_mandatory)
  expect Int(slot) == if summary.is_mandatory { mandatory_slot } else { summary.kind() }
}

// Random traces would hit this tie only once in 2^32.
test "in each lane, a draw that equals the cutoff wins, and one above it loses" {
  summaries =
    List.filled_by(block_size, n => Summary { id: TraceId { low: u64(n) }, micros: 1, bytes: 1 })
  batch = Batch.of(summaries)
  for lane, summary in summaries {
    draw = Int(summary.id.draw(0))
    for parts in [draw, draw + 1] {
      kept = scan(batch, Settings { rate: Chance { parts } }).kept
      expect kept.any(one => one.position == lane) == (parts > draw)
    }
  }
}

test "a full block of the largest mandatory traces is kept and counted" {
  largest = Summary {
    id: TraceId { low: 0 },
    micros: u64.max_value(),
    bytes: u32.max_value(),
    is_mandatory: true,
  }

  found = scan(Batch.of(List.filled(block_size, largest)), Settings { rate: Chance { parts: 1 } })
  expect found.kept.size == block_size
  expect found.traffic == Traffic { mandatory_bytes: block_size * Int(u32.max_value()) }
}
