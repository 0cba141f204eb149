// Makes summaries and settings for the tests.

import random
import tracesample { Chance, Factor, Favors, Route, Settings, Summary, TraceId }

// Returns summaries of every kind, many of them at the edge of a band.
pub fn odd_summaries(edit rng: random.Rng, count: Size) -> List<Summary> {
  List.filled_by(count, _ => Summary {
    id: TraceId { high: rng.next(), low: rng.next() },
    micros: odd_number(edit rng, 64),
    bytes: u32(odd_number(edit rng, 32)),
    is_error: rng.chance(0.3),
    is_mandatory: rng.chance(0.05),
  })
}

// Puts the summaries on a few routes or on many. Some are far busier than others.
pub fn on_odd_routes(edit rng: random.Rng, summaries: [Summary]) -> List<Summary> {
  routes = List.filled_by(1 + rng.below(1 << rng.below(8)), _ => odd_route(edit rng))
  summaries.map(summary => Summary {
    ..summary,
    route: routes[rng.below(1 + rng.below(routes.size))],
  })
}

fn odd_route(edit rng: random.Rng) -> Route { u16(odd_number(edit rng, 13) / 2) }

fn odd_number(edit rng: random.Rng, bits: Int) -> u64 {
  ones = u64.max_value() >> (63 - rng.below(bits))
  match rng.below(3) {
    0 => ones
    1 => ones - ones / 2
    else => rng.next() & ones
  }
}

// Returns settings that keep some traces and drop others, with chances that differ by kind.
pub fn odd_settings(edit rng: random.Rng) -> Settings {
  var settings = Settings {
    rate: Chance.one_in(1 + rng.below(500)),
    seed: u32.wrap(rng.next()),
    favors: Favors {
      error: 1 + rng.below(4),
      slow_micros: max(odd_number(edit rng, 64), 1),
      slowest: 1 + rng.below(4),
    },
  }

  for edit factor in settings.rarity { factor = 1 + rng.below(32) }
  settings
}

// Returns odd settings that also favor some of these summaries' routes, by any factor.
pub fn odd_settings_for(edit rng: random.Rng, summaries: [Summary]) -> Settings {
  var settings = odd_settings(edit rng)
  settings.rate.parts = max(settings.rate.parts >> rng.below(12), 1)
  settings.unlisted_route_factor = odd_factor(edit rng)
  for summary in summaries {
    if rng.chance(0.1) { settings.route_factors[summary.route] = odd_factor(edit rng) }
  }

  settings
}

fn odd_factor(edit rng: random.Rng) -> Factor { 1 + Int(odd_number(edit rng, 11) / 2) }

// Returns a floor of any size, though more often a high one, which makes a difference.
pub fn odd_floor(edit rng: random.Rng) -> Chance {
  Chance { parts: 1 + (rng.below(1 << 32) >> rng.below(1 + rng.below(33))) }
}

// Returns a service's traffic: 1 in 50 traces is an error, and 1 in 50 is slow. The identifiers
// count up, which is harder on the hash than random ones are.
pub fn service_traffic(edit rng: random.Rng, count: Size) -> List<Summary> {
  high = rng.next()
  List.filled_by(count, n => Summary {
    id: TraceId { high, low: u64(n) },
    micros: u64(
      if rng.chance(0.02) { 1_000_000 + rng.below(1_000_000) } else { 9000 + rng.below(20_000) }
    ),
    bytes: u32(500 + rng.below(1000)),
    is_error: rng.chance(0.02),
  })
}
