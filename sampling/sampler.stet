// Takes each batch through its steps, and keeps the debt and the history between batches.

import ./batch { Batch }
import ./breakdown { Breakdown }
import ./history { History, has_learned, remember }
import ./limits { are_limited_from, limited_rate }
import ./planning { are_suited, plan, plan_first }
import ./policy { Policy }
import ./proofs/costs { every_cost_is_by_trace }
import ./routes { RouteIndex }
import ./sample { Sample, is_true_to }
import ./scan { rescan, scan }
import ./settings { Settings }
import ./specs/totals { describes }
import ./traffic { ByteCount }

pub type Sampler {
  pub policy: Policy,
  // The overruns that later batches haven't yet made up for.
  pub readonly debt: ByteCount,
  history: History?,
}

pub fn Sampler.new(policy: Policy) -> Sampler {
  claim result.debt == 0 and result.policy == policy
  claim result.next_settings() is none

  Sampler { policy, debt: 0, history: none }
}

// Samples a batch under settings that come from earlier batches, or at a lower rate if the
// surge limit or the allowance calls for one, and learns from it for the next.
pub fn Sampler.sample(edit self, batch: Batch) -> Sample {
  spec planned = (old self).planned_for(batch)

  claim is_true_to(result, batch, @policy.budget)
  claim are_limited_from(result.settings, planned, batch, @policy, old @debt)
  claim has_learned(@history, old @history, batch)
  claim @debt == max(old @debt + result.kept_bytes - @policy.budget, 0)
  claim @policy == old @policy

  // The first batch's settings are suited to the batch itself.
  claim if old @history is none and @history is some(first) {
    are_suited(planned, @policy, old @debt, first)
  }

  // A batch that the plan foresaw is never limited, unless it was planned at the floor.
  claim if (old self).foresees(batch) {
    result.settings == planned or planned.rate == @policy.floor
  }

  // A scan measures the batch too, so only a limited batch takes a second one.
  var settings = @planned_for(batch)
  var found = scan(batch, settings)
  index = RouteIndex.of(batch.routes)
  breakdown = Breakdown.of(batch, index, found.traffic)

  // The plan and the limits add up costs by cell, and the claims by trace.
  proof every_cost_is_by_trace(breakdown, batch, settings)
  proof if @history is some(before) and describes(before.latest, batch) {
    every_cost_is_by_trace(before.latest, batch, settings)
  }

  rate = limited_rate(@policy, @debt, settings, breakdown)
  if rate != settings.rate {
    settings.rate = rate
    rescan(edit found, batch, settings)
  }

  // A pause in traffic says nothing about the next batch, so it mustn't raise the rate.
  if batch.size() > 0 { remember(edit @history, breakdown) }

  sample = Sample.of(found.kept, settings, batch, index, found.traffic, @policy.budget)
  @debt = max(@debt + (sample.kept_bytes - @policy.budget), 0)
  sample
}

// The batch is the first with a trace, or it has the same bytes of each kind on each route as the
// latest one, and the same mandatory bytes.
spec fn Sampler.foresees(self, batch: Batch) -> Bool {
  history = @history else return batch.size() > 0
  describes(history.latest, batch)
}

// Returns the settings for the next batch, or none until a trace has been seen. Their rate is the
// most that it will get, since the surge limit or the allowance may lower it.
pub fn Sampler.next_settings(self) -> Settings? {
  claim (result is none) == (@history is none)
  claim if @history is some(history) and result is some(settings) {
    are_suited(settings, @policy, @debt, history)
  }

  plan(@policy, @debt, try @history)
}

// Returns the settings that a batch gets unless the surge limit or the allowance lowers their rate.
fn Sampler.planned_for(self, batch: Batch) -> Settings {
  claim if @next_settings() is some(announced) { identical(result, announced) }

  @next_settings() else plan_first(@policy, @debt, batch)
}
