// Decides which request traces to keep within a storage budget. Start with `Sampler`.

pub module

import ./sampling/account
import ./sampling/batch
import ./sampling/chance
import ./sampling/estimates
import ./sampling/kinds
import ./sampling/policy
import ./sampling/sample
import ./sampling/sampler
import ./sampling/scan
import ./sampling/settings
import ./sampling/specs/selection { is_selection, winners }
import ./sampling/trace
import ./sampling/traffic
import ./sampling/warning

// What goes in.
pub type TraceId = trace.TraceId
pub type Summary = trace.Summary
pub type Batch = batch.Batch
pub type UnevenColumns = batch.UnevenColumns

// Sampling to a budget.
pub type Policy = policy.Policy
pub type Sampler = sampler.Sampler

// What a decision depends on.
pub type Settings = settings.Settings
pub type Favors = settings.Favors
pub type Chance = chance.Chance

// What comes out.
pub type Sample = sample.Sample
pub type Overrun = sample.Overrun
pub type Warning = warning.Warning
pub type Discrepancy = warning.Discrepancy
pub type AccountLine = account.AccountLine
pub type Kept = estimates.Kept
pub type Estimate = estimates.Estimate
pub type RouteEstimate = estimates.RouteEstimate

// Numbers with a range.
pub type ByteCount = traffic.ByteCount
pub type Factor = settings.Factor
pub type Kind = kinds.Kind
pub type Parts = chance.Parts
pub type Percent = policy.Percent
pub type Route = trace.Route
pub type SlowMicros = settings.SlowMicros
pub type SurgePercent = policy.SurgePercent

// Returns the traces that fixed settings keep, in the batch's order.
pub fn select(batch: Batch, settings: Settings) -> List<Kept> {
  claim is_selection(result, batch, settings)
  claim result == winners(batch, settings, 0, batch.size())

  scan.scan(batch, settings).kept
}
