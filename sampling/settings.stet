// The plain version of the decision, for one trace at a time.

part proofs/chances

import ./chance { Chance, all_parts }
import ./kinds { Kind, kind_count }
import ./trace { Route, Summary }

// How many times as likely a trace is to be kept. Three of these times a rate still fit in an Int.
pub const max_factor = 1024
pub type Factor = Int where 1 <= it <= max_factor
internal type Boost = Int where 1 <= it <= max_factor * max_factor * max_factor

pub type SlowMicros = u64 where it >= 1

// How much more to value errors and slow traces than others.
pub data Favors {
  error: Factor = 8,
  // A trace that takes n times this long is favored at least n + 1 times, up to `slowest`.
  slow_micros: SlowMicros = 250_000,
  slowest: Factor = 16,
}

// Everything that a decision depends on, apart from the trace.
pub data Settings {
  // The chance of a trace that nothing favors.
  rate: Chance,
  seed: u32 = 0,
  favors: Favors = Favors {},
  // How much each kind of trace is favored for being rare.
  rarity: [Factor; kind_count] = [1; kind_count],
  // How much each route is favored for being quiet. Listing only some keeps the settings small.
  route_factors: Map<Route, Factor> = Map(),
  unlisted_route_factor: Factor = 1,
}

pub fn Settings.route_factor(self, route: Route) -> Factor {
  @route_factors.get(route) else @unlisted_route_factor
}

pub fn Settings.keeps(self, summary: Summary) -> Bool {
  claim if summary.is_mandatory { result }
  claim result == (summary.id.draw(@seed) < @chance(summary).parts)

  summary.id.draw(@seed) <= @chance(summary).cutoff()
}

pub fn Settings.chance(self, summary: Summary) -> Chance {
  if summary.is_mandatory { return Chance.certain() }
  scaled(@chance_of_kind(summary.kind()), @route_factor(summary.route))
}

// Returns the chance on a route whose factor is 1.
internal fn Settings.chance_of_kind(self, kind: Kind) -> Chance {
  Chance { parts: min(@rate.parts * @boost(kind), all_parts) }
}

internal inline fn scaled(chance: Chance, factor: Factor) -> Chance {
  Chance { parts: min(chance.parts * factor, all_parts) }
}

// Returns the number that the rate is multiplied by for this kind.
internal fn Settings.boost(self, kind: Kind) -> Boost {
  @favors.for_error(kind) * @favors.for_slowness(kind) * @rarity[kind]
}

fn Favors.for_error(self, kind: Kind) -> Factor {
  if kinds.is_error_kind(kind) { @error } else { 1 }
}

fn Favors.for_slowness(self, kind: Kind) -> Factor {
  Int(min(kinds.longest_micros(kind) / @slow_micros, u64(@slowest - 1))) + 1
}
