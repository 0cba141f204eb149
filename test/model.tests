// A slow version of the decision and of the Sampler, as README.md and NOTES.md describe them. It
// calls none of the package's code, and works in exact numbers instead of wrapping ones.

import tracesample { AccountLine, Chance, Kept, Policy, Route, Settings, Summary, TraceId }

const word: i128 = 1 << 32

fn rotated(n: i128, by_bits: Int) -> i128 {
  moved = (n % word) * (1 << by_bits)
  moved % word + moved / word
}

fn folded(n: i128, by_bits: Int) -> i128 { (n % word) ^ ((n % word) / (1 << by_bits)) }

fn draw(id: TraceId, seed: i128) -> i128 {
  primes: [i128; 3] = [2_654_435_761, 2_246_822_519, 3_266_489_917]
  words = [i128(id.low) % word, i128(id.low) / word, i128(id.high) % word, i128(id.high) / word]
  starts = [seed + primes[0] + primes[1], seed + primes[1], seed, seed + word - primes[0]]
  var sum: i128 = 16
  for lane, turn in [1, 7, 12, 18] {
    sum += rotated(rotated(starts[lane] + words[lane] * primes[1], 13) * primes[0], turn)
  }

  folded(folded(folded(sum, 15) * primes[1], 13) * primes[2], 16)
}

fn kind_of(summary: Summary) -> Int {
  var band = 0
  while band < 31 and summary.micros >= u64(1) << band { band += 1 }
  size_band = [4096, 65_536, 1_048_576].count(start => summary.bytes >= start)
  band + 32 * size_band + if summary.is_error { 128 } else { 0 }
}

fn parts_for(settings: Settings, route: Route, kind: Int) -> Int {
  band = kind % 32
  longest = if band == 31 { i128(u64.max_value()) } else { i128((1 << band) - 1) }
  var product = i128(settings.rate.parts)
  product *= min(1 + longest / settings.favors.slow_micros, settings.favors.slowest)
  product *= settings.rarity[kind]
  product *= settings.route_factors.get(route) else settings.unlisted_route_factor
  if kind >= 128 { product *= settings.favors.error }
  Int(min(product, word))
}

fn parts(settings: Settings, summary: Summary) -> Int {
  if summary.is_mandatory { 1 << 32 } else { parts_for(settings, summary.route, kind_of(summary)) }
}

pub fn select(summaries: [Summary], settings: Settings) -> List<Kept> {
  var kept = List<Kept>()
  for position, summary in summaries {
    chance = Chance { parts: parts(settings, summary) }
    if draw(summary.id, settings.seed) < chance.parts {
      kept.push(Kept { position, summary, chance })
    }
  }

  kept
}

pub fn account(summaries: [Summary], kept: [Kept]) -> List<AccountLine> {
  Set.of(summaries.map(summary => summary.route)).keys().sorted().map(route => {
    all = summaries.filter(summary => summary.route == route)
    winners = kept.filter(one => one.summary.route == route)
    AccountLine {
      route,
      traces: all.size,
      bytes: all.sum(summary => Int(summary.bytes)),
      kept_traces: winners.size,
      kept_bytes: winners.sum(one => Int(one.summary.bytes)),
    }
  })
}

// A batch's bytes for each route and kind, and its mandatory ones.
type Tally = kind_on(Route, Int) | mandatory
type Bytes = Map<Tally, Int>

fn measured(summaries: [Summary]) -> Bytes {
  var bytes = Bytes()
  for summary in summaries {
    tally: Tally = if summary.is_mandatory {
      :mandatory
    } else {
      :kind_on(summary.route, kind_of(summary))
    }

    bytes.get_or_insert(tally, 0) += summary.bytes
  }

  bytes
}

// Returns the settings for a Sampler that has learned from these batches.
pub fn settings_after(batches: [List<Summary>], policy: Policy, debt: Int) -> Settings {
  var latest = Bytes(), average = Bytes()
  for number, summaries in batches {
    latest = measured(summaries)
    for tally in Set.of(average.keys() + latest.keys()) {
      (before, now) = (average.get(tally) else 0, latest.get(tally) else 0)
      gap_left = if number == 0 { 0 } else { (before - now) * 3 / 4 }
      average[tally] = now + gap_left
    }
  }

  var by_kind = [0; 256], by_route = Map<Route, Int>()
  for tally, bytes in average {
    if tally is :kind_on(route, kind) and bytes > 0 {
      by_kind[kind] += bytes
      by_route.get_or_insert(route, 0) += bytes
    }
  }

  var settings = Settings { rate: Chance { parts: 1 }, seed: policy.seed, favors: policy.favors }
  commonest = by_kind.max() else 0
  for kind, edit factor in settings.rarity {
    while factor < policy.rarest and (factor + 1).pow(2) * by_kind[kind] <= commonest {
      factor += 1
    }
  }

  if by_route.values().max() is some(busiest) {
    settings.unlisted_route_factor = policy.quietest
    for route, bytes in by_route {
      var factor = 1
      while factor < policy.quietest and (factor + 1).pow(2) * bytes <= busiest { factor += 1 }
      settings.route_factors[route] = factor
    }
  }

  // Each bit of the rate is set if it then still fits.
  for bit in reverse 0..32 {
    higher = Settings { ..settings, rate: Chance { parts: settings.rate.parts + (1 << bit) } }
    if [latest, average].all(bytes => fits(bytes, higher, policy, debt)) { settings = higher }
  }

  if settings.rate.parts < policy.floor.parts { settings.rate = policy.floor }
  settings
}

// Returns the settings that a batch really gets, if these were announced for it.
pub fn limited(announced: Settings, summaries: [Summary], policy: Policy, debt: Int) -> Settings {
  percent = policy.surge_percent else return announced
  usual = lowered_to(i128(policy.budget) * percent / 100, summaries, announced)
  if debt / 100 < policy.budget or usual.rate.parts <= policy.floor.parts { return usual }

  left = policy.budget - (measured(summaries).get(:mandatory) else 0)
  held = lowered_to(max(reserve(policy), left), summaries, usual)
  if held.rate.parts < policy.floor.parts { Settings { ..usual, rate: policy.floor } } else { held }
}

fn reserve(policy: Policy) -> i128 {
  policy.budget - i128(policy.budget) * (100 - policy.reserve_percent) / 100
}

fn lowered_to(limit: i128, summaries: [Summary], announced: Settings) -> Settings {
  if is_within(limit, summaries, announced) { return announced }

  var settings = Settings { ..announced, rate: Chance { parts: 1 } }
  for bit in reverse 0..32 {
    higher = Settings { ..settings, rate: Chance { parts: settings.rate.parts + (1 << bit) } }
    if is_within(limit, summaries, higher) { settings = higher }
  }

  settings
}

fn is_within(limit: i128, summaries: [Summary], settings: Settings) -> Bool {
  var cost: i128 = 0
  for summary in summaries {
    if not summary.is_mandatory { cost += i128(summary.bytes) * parts(settings, summary) }
  }

  cost / word < limit or cost == limit * word
}

fn fits(bytes: Bytes, settings: Settings, policy: Policy, debt: Int) -> Bool {
  var cost: i128 = 0
  for tally, amount in bytes {
    if tally is :kind_on(route, kind) { cost += i128(amount) * parts_for(settings, route, kind) }
  }

  left = max(policy.budget - (bytes.get(:mandatory) else 0), 0)
  after_repaying = min(max(left - (debt + 3) / 4, left - left / 2), left - debt / 100)
  cost <= word * max(reserve(policy), after_repaying)
}
