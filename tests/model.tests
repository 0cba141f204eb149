// A slow version of the decision, as README.md describes it. It calls none of the package's
// code, and works in exact numbers instead of wrapping ones.

import tracesample { Chance, Kept, Settings, Summary, TraceId }

const word: i128 = 1 << 32

fn rotated(n: i128, by_bits: Int) -> i128 {
  moved = (n % word) * (1 << by_bits)
  moved % word + moved / word
}

fn folded(n: i128, by_bits: Int) -> i128 { (n % word) ^ ((n % word) / (1 << by_bits)) }

fn draw(id: TraceId, seed: i128) -> i128 {
  primes: [i128; 3] = [2_654_435_761, 2_246_822_519, 3_266_489_917]
  words = [i128(id.low) % word, i128(id.low) / word, i128(id.high) % word, i128(id.high) / word]
  starts = [seed + primes[0] + primes[1], seed + primes[1], seed, seed + word - primes[0]]
  var sum: i128 = 16
  for lane, turn in [1, 7, 12, 18] {
    sum += rotated(rotated(starts[lane] + words[lane] * primes[1], 13) * primes[0], turn)
  }

  folded(folded(folded(sum, 15) * primes[1], 13) * primes[2], 16)
}

fn parts(settings: Settings, summary: Summary) -> Int {
  if summary.is_mandatory { return 1 << 32 }

  var band = 0
  while band < 31 and summary.micros >= u64(1) << band { band += 1 }
  longest = if band == 31 { i128(u64.max_value()) } else { i128((1 << band) - 1) }
  size_band = [4096, 65_536, 1_048_576].count(start => summary.bytes >= start)

  var product = i128(settings.rate.parts)
  product *= min(1 + longest / settings.favors.slow_micros, settings.favors.slowest)
  product *= settings.rarity[band + 32 * size_band + if summary.is_error { 128 } else { 0 }]
  if summary.is_error { product *= settings.favors.error }
  Int(min(product, word))
}

pub fn select(summaries: [Summary], settings: Settings) -> List<Kept> {
  var kept = List<Kept>()
  for position, summary in summaries {
    chance = Chance { parts: parts(settings, summary) }
    if draw(summary.id, settings.seed) < chance.parts {
      kept.push(Kept { position, summary, chance })
    }
  }

  kept
}
