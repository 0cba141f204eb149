// Checks a sample's estimates against the two totals that are known exactly. Kept traces can't show
// what's missing, so an estimate can be far out and still have a small standard error.

import ./account { AccountLine }
import ./chance { Chance }
import ./estimates { Estimate, Kept }

// The totals whose estimates are more than four standard errors out.
pub data Warning { count: Discrepancy?, bytes: Discrepancy? }

pub data Discrepancy { estimate: Estimate, exact: Int }

Warning is Shown {
  fn text(self) -> Text {
    var clauses = List<Text>()
    if @count is some(count) { clauses.push(count.described("traces", places: 2)) }
    if @bytes is some(bytes) { clauses.push(bytes.described("bytes", places: 0)) }
    clauses.join("; ")
  }
}

fn Discrepancy.described(self, unit: Str, places: Int) -> Text {
  value = @estimate.value.to_fixed(places)
  error = @estimate.standard_error().to_fixed(places)
  "estimated {value} {unit} with a standard error of {error}, but there were {@exact}"
}

pub fn estimated_count(kept: [Kept]) -> Estimate { Estimate.count(kept, _ => true) }

pub fn estimated_bytes(kept: [Kept]) -> Estimate {
  Estimate.total(kept, summary => F64(summary.bytes))
}

internal fn Warning.of(kept: [Kept], account: [AccountLine]) -> Warning? {
  traces = account.sum(line => line.traces)

  // Nothing is in doubt then, though an estimate of over 2^53 bytes may have been rounded.
  if kept.size == traces and kept.all(one => one.chance == Chance.certain()) { return none }

  count = discrepancy(estimated_count(kept), traces)
  bytes = discrepancy(estimated_bytes(kept), account.sum(line => line.bytes))
  if count is none and bytes is none { none } else { Warning { count, bytes } }
}

fn discrepancy(estimate: Estimate, exact: Int) -> Discrepancy? {
  gap = (estimate.value - F64(exact)).abs()
  if gap > 4.0 * estimate.standard_error() { Discrepancy { estimate, exact } } else { none }
}
