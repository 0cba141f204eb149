// Estimates the original traffic from the traces that were kept (the Horvitz-Thompson estimator).

import ./chance { Chance, all_parts }
import ./routes { RouteIndex }
import ./trace { Route, Summary }

pub data Kept {
  // Where the trace was in its batch.
  position: Size,
  summary: Summary,
  // The chance that it had of being kept.
  chance: Chance,
}

// Returns how many of the original traces this one stands for.
pub fn Kept.weight(self) -> F64 {
  claim identical(result, 4_294_967_296.0 / F64(@chance.parts))

  weight_of(@chance)
}

fn weight_of(chance: Chance) -> F64 { F64(all_parts) / F64(chance.parts) }

pub data Estimate { value: F64 = 0.0, variance: F64 = 0.0 }

const chunk_size = 128

// Estimates how many of the original traces pass a test.
pub fn Estimate.count(kept: [Kept], matches: fn(Summary) -> Bool) -> Estimate {
  // Only the matches need a division. They're collected without a branch, which would be
  // mispredicted.
  var estimate = Estimate {}, chances = [Chance.certain(); chunk_size]
  for chunk in kept.chunks(chunk_size) {
    var found = 0
    for one in chunk {
      chances[found] = one.chance
      found += Int(matches(one.summary))
    }

    for chance in chances[..found] { estimate.include(1.0, chance) }
  }

  estimate
}

// Estimates the sum of some amount over the original traces.
pub fn Estimate.total(kept: [Kept], amount: fn(Summary) -> F64) -> Estimate {
  var estimate = Estimate {}
  for one in kept { estimate.include(amount(one.summary), one.chance) }
  estimate
}

pub data RouteEstimate { route: Route, estimate: Estimate = Estimate {} }

// Returns a count for each route that's in the list, in order of route.
pub fn Estimate.count_by_route(kept: [Kept], matches: fn(Summary) -> Bool) -> List<RouteEstimate> {
  Estimate.total_by_route(kept, summary => F64(Int(matches(summary))))
}

// Returns a sum for each route that's in the list, in order of route.
pub fn Estimate.total_by_route(kept: [Kept], amount: fn(Summary) -> F64) -> List<RouteEstimate> {
  index = RouteIndex.of(kept.map(one => one.summary.route))
  var lines = index.routes.map(route => RouteEstimate { route })
  for one in kept {
    lines[index.slot(one.summary.route)].estimate.include(amount(one.summary), one.chance)
  }

  lines
}

inline fn Estimate.include(edit self, amount: F64, chance: Chance) {
  weighted = amount * weight_of(chance)
  @value += weighted
  @variance += weighted * weighted * (1.0 - chance.probability())
}

// Adds the estimate for other traces, such as another batch's.
pub fn Estimate.add(edit self, other: Estimate) {
  @value += other.value
  @variance += other.variance
}

// The truth is usually within two of these. But this is worked out from the kept traces, which
// can't show what's missing, so it may be far too low, however many were kept. `Sample.warning`
// checks the count of all traces and their bytes, and nothing checks other estimates.
pub fn Estimate.standard_error(self) -> F64 { @variance.sqrt() }
