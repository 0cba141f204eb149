// Estimates the original traffic from the traces that were kept (the Horvitz-Thompson estimator).

import ./chance { Chance, all_parts }
import ./trace { Summary }

pub data Kept {
  // Where the trace was in its batch.
  position: Size,
  summary: Summary,
  // The chance that it had of being kept.
  chance: Chance,
}

// Returns how many of the original traces this one stands for.
pub fn Kept.weight(self) -> F64 { F64(all_parts) / F64(@chance.parts) }

pub data Estimate { value: F64 = 0.0, variance: F64 = 0.0 }

// Estimates how many of the original traces pass a test.
pub fn Estimate.count(kept: [Kept], matches: fn(Summary) -> Bool) -> Estimate {
  Estimate.total(kept, summary => if matches(summary) { 1.0 } else { 0.0 })
}

// Estimates the sum of some amount over the original traces.
pub fn Estimate.total(kept: [Kept], amount: fn(Summary) -> F64) -> Estimate {
  var estimate = Estimate {}
  for one in kept {
    weighted = amount(one.summary) * one.weight()
    estimate.value += weighted
    estimate.variance += weighted * weighted * (1.0 - one.chance.probability())
  }

  estimate
}

// Adds the estimate for other traces, such as another batch's.
pub fn Estimate.add(edit self, other: Estimate) {
  @value += other.value
  @variance += other.variance
}

// The truth is within two of these about 95% of the time, if a few dozen traces or more went into
// the estimate. It's worked out from the kept traces too, so with few of them it may be far too
// low.
pub fn Estimate.standard_error(self) -> F64 { @variance.sqrt() }
