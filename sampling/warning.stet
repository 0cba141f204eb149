// Checks a sample's estimates against the two totals that are known exactly.

import ./estimates { Estimate, Kept }

// The totals whose estimates are more than four standard errors out.
pub data Warning { count: Discrepancy?, bytes: Discrepancy? }

pub data Discrepancy { estimate: Estimate, exact: Int }

pub fn estimated_count(kept: [Kept]) -> Estimate { Estimate.count(kept, _ => true) }

pub fn estimated_bytes(kept: [Kept]) -> Estimate {
  Estimate.total(kept, summary => F64(summary.bytes))
}
