// What a Sampler returns for each batch.

import ./account { AccountLine, account_by_route, account_of_route_0, is_exact }
import ./batch { Batch }
import ./estimates { Kept }
import ./routes { RouteIndex }
import ./settings { Settings }
import ./specs/selection { is_selection, winners }
import ./specs/totals { mandatory_bytes_in, measures }
import ./traffic { ByteCount, Traffic }
import ./warning { Warning }

// What was kept from one batch.
pub data Sample {
  kept: List<Kept>,
  kept_bytes: ByteCount,
  overrun: Overrun?,
  // The settings that were really used. With these, `select` makes the same decisions on any
  // machine.
  settings: Settings,
  // A line for each route that's in the batch, in order of route.
  account: List<AccountLine> = [],
}

// Returns a warning if the estimate of the batch's number of traces, or of their bytes, is more
// than four standard errors out. Store the sample anyway, as dropping it would bias later totals.
pub fn Sample.warning(self) -> Warning? { Warning.of(@kept, @account) }

pub data Overrun { excess_bytes: ByteCount, mandatory_bytes: ByteCount }

Overrun is Shown {
  fn text(self) -> Text {
    "{@excess_bytes} bytes over the budget, with {@mandatory_bytes} bytes of mandatory traces"
  }
}

// The sample has just the traces that its settings keep of the batch, and all its figures are
// exact.
pub spec fn is_true_to(sample: Sample, batch: Batch, budget: Int) -> Bool {
  is_selection(sample.kept, batch, sample.settings)
    and sample.kept == winners(batch, sample.settings, 0, batch.size())
    and is_exact(sample.account, batch, sample.kept)
    and sample.kept_bytes == sample.kept.sum(one => Int(one.summary.bytes))
    and (sample.overrun is not none) == (sample.kept_bytes > budget)
    and if sample.overrun is some(overrun) {
      overrun.excess_bytes == sample.kept_bytes - budget
        and overrun.mandatory_bytes == mandatory_bytes_in(batch, 0, batch.size())
    }
}

// Makes the sample from what a scan of the batch found under these settings. It's inline because a
// call costs a small batch nearly 1% more.
internal inline fn Sample.of(
  take kept: List<Kept>,
  take settings: Settings,
  batch: Batch,
  index: RouteIndex,
  traffic: Traffic,
  budget: ByteCount,
) -> Sample {
  proved require is_selection(kept, batch, settings),
    kept == winners(batch, settings, 0, batch.size())
  proved require index.is_of(batch.routes), measures(traffic, batch, 0, batch.size())
  claim is_true_to(result, batch, budget), identical(result.settings, settings)

  kept_bytes = kept.sum(one => Int(one.summary.bytes))
  excess_bytes = kept_bytes - budget
  mandatory_bytes = traffic.mandatory_bytes
  overrun = if excess_bytes > 0 { Overrun { excess_bytes, mandatory_bytes } } else { none }
  account = if batch.has_routes() {
    account_by_route(batch, index, kept)
  } else {
    account_of_route_0(batch, traffic, kept, kept_bytes)
  }

  Sample { kept, kept_bytes, overrun, settings, account }
}
