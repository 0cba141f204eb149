import random
import /test/inputs
import ./chance { Chance }
import ./trace { Summary, TraceId }

test "the vector version agrees with the plain one around the ends of blocks and stretches" {
  count = each(0, 1, 63, 64, 65, 127, 128, 129, 255, 256, 257, 320, 512, 1000, 2048, 2048 + 65)
  var rng = random.new(count)
  batch = Batch.of(inputs.odd_summaries(edit rng, count))
  settings = inputs.odd_settings(edit rng)
  expect scan(batch, settings) == plain_scan(batch, settings)
}

test "the vector version agrees with the plain one on random batches" (seed: u32, extra: u8) {
  var rng = random.new(seed)
  batch = Batch.of(inputs.odd_summaries(edit rng, block_size + Int(extra)))
  settings = inputs.odd_settings(edit rng)
  expect scan(batch, settings) == plain_scan(batch, settings)
}

test "the vector version agrees with the plain one on batches with routes" (seed: u32, extra: u8) {
  var rng = random.new(seed)
  unrouted = inputs.odd_summaries(edit rng, block_size + 2 * Int(extra))
  routed = inputs.on_odd_routes(edit rng, unrouted)
  settings = inputs.odd_settings_for(edit rng, routed + unrouted[..10])
  for batch in [Batch.of(routed), Batch.of(unrouted)] {
    expect scan(batch, settings) == plain_scan(batch, settings)
  }
}

test "cutting a batch with routes into pieces changes nothing" (seed: u32) {
  var rng = random.new(seed)
  loser = Summary { id: TraceId { low: 1 }, micros: 0, bytes: 1 }
  summaries = inputs.on_odd_routes(edit rng, inputs.odd_summaries(edit rng, 10 * block_size))
  batch = Batch.of(List.filled(block_size, loser) + summaries)
  settings = inputs.odd_settings_for(edit rng, summaries)
  expect scan(batch, settings, piece_blocks: 1) == plain_scan(batch, settings)
}

test "a lane finds the same kind as the plain version" (summary: Summary, settings: Settings) {
  batch = Batch.of(List.filled(block_size, summary))
  expect scan(batch, settings) == plain_scan(batch, settings)
}

test "lanes find the same kinds on both sides of every band's edge" {
  var batch = Batch.new(), rng = random.new(1)
  for micros_bits in 0..64 {
    for bytes_bits in 0..32 {
      for below in 0..2 {
        batch.add(Summary {
          id: TraceId { low: rng.next() },
          micros: (u64(1) << micros_bits) - u64(below),
          bytes: (u32(1) << bytes_bits) - u32(below),
          is_error: rng.chance(0.5),
        })
      }
    }
  }

  settings = inputs.odd_settings(edit rng)
  expect scan(batch, settings) == plain_scan(batch, settings)
}

test "any number of winners in a block are all kept" {
  winners = each(0..=block_size)
  batch = Batch.of(List.filled_by(stretch_size, n => Summary {
    id: TraceId { low: u64(n) },
    micros: 1,
    bytes: 1,
    is_mandatory: n * 37 % block_size < winners,
  }))

  kept = scan(batch, Settings { rate: Chance { parts: 1 } }).kept
  expect kept.size == winners * (stretch_size / block_size)
  expect kept.all(one => batch.at(one.position) == one.summary and one.summary.is_mandatory)
}

// Its preview keeps nothing, so it's cut into pieces, however many of the other traces are kept.
fn batch_for_pieces(edit rng: random.Rng, count: Size, settings: Settings) -> Batch {
  loser = Summary { id: TraceId { low: 0 }, micros: 0, bytes: 1 }
  losers = List.filled_by(1000, n => Summary { ..loser, id: TraceId { low: u64(n) } })
  preview = List.filled(block_size, losers.first_where(one => not settings.keeps(one)) else loser)
  Batch.of(preview + inputs.odd_summaries(edit rng, count))
}

test "cutting a batch into pieces changes nothing" (seed: u32, extra: u8) {
  var rng = random.new(seed)
  piece_blocks = 1 + rng.below(3)
  settings = inputs.odd_settings(edit rng)
  batch =
    batch_for_pieces(edit rng, fewest_pieces * piece_blocks * block_size + Int(extra), settings)
  expect scan(batch, settings, piece_blocks) == plain_scan(batch, settings)
}

test "the last wave of pieces may be of any length" {
  wave_size = pieces_per_wave * block_size
  count = wave_size + each(-1, 0, 1, block_size, wave_size, wave_size + 3 * block_size + 1)
  var rng = random.new(count)
  settings = Settings { rate: Chance.one_in(100) }
  batch = batch_for_pieces(edit rng, count, settings)
  expect scan(batch, settings, piece_blocks: 1) == plain_scan(batch, settings)
}

test "a preview that's far out changes nothing" {
  is_dense_first = each(false, true)
  piece_blocks = each(4, default_piece_blocks)
  batch = Batch.of(List.filled_by(4096, n => Summary {
    id: TraceId { low: u64(n) },
    micros: 1,
    bytes: 1,
    is_mandatory: (n < piece_blocks * block_size / 4) == is_dense_first,
  }))

  settings = Settings { rate: Chance { parts: 1 } }
  expect scan(batch, settings, piece_blocks) == plain_scan(batch, settings)
}

// Random traces would hit this tie only once in 2^32.
test "in each lane, a draw that equals the cutoff wins, and one above it loses" {
  summaries =
    List.filled_by(block_size, n => Summary { id: TraceId { low: u64(n) }, micros: 1, bytes: 1 })
  batch = Batch.of(summaries)
  for lane, summary in summaries {
    draw = Int(summary.id.draw(0))
    for parts in [draw, draw + 1] {
      kept = scan(batch, Settings { rate: Chance { parts } }).kept
      expect kept.any(one => one.position == lane) == (parts > draw)
    }
  }
}

test "a route's factor takes each lane's chance to just either side of its draw" {
  factor = each(2, 3, 255, 256, 257, 1024)
  summaries = List.filled_by(block_size, n => Summary {
    id: TraceId { low: u64(n) },
    micros: 1,
    bytes: 1,
    route: 4095,
  })

  batch = Batch.of(summaries)
  for lane, summary in summaries {
    losing = Int(summary.id.draw(0)) / factor
    for parts in [losing, losing + 1] {
      kept = scan(batch, Settings { rate: Chance { parts }, unlisted_route_factor: factor }).kept
      expect kept.any(one => one.position == lane) == (parts > losing)
    }
  }
}

test "a full block of the largest mandatory traces is kept and counted" {
  largest = Summary {
    id: TraceId { low: 0 },
    micros: u64.max_value(),
    bytes: u32.max_value(),
    is_mandatory: true,
  }

  found = scan(Batch.of(List.filled(block_size, largest)), Settings { rate: Chance { parts: 1 } })
  expect found.kept.size == block_size
  expect found.traffic == Traffic { mandatory_bytes: block_size * Int(u32.max_value()) }
}
