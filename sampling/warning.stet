// Checks a sample's estimates against the two totals that are known exactly.

import ./estimates { Estimate }

// The totals whose estimates are more than four standard errors out.
pub data Warning { count: Discrepancy?, bytes: Discrepancy? }

pub data Discrepancy { estimate: Estimate, exact: Int }
