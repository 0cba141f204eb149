// Adjusts the settings between batches to approach a budget, and reports going over it.

import ./account { AccountLine, account_by_route, account_of_route_0, is_exact }
import ./answer {
  cost_is_by_trace, describes, expected_cost, has_position, is_selection, mandatory_bytes_in,
  winners,
}
import ./batch { Batch }
import ./breakdown { Breakdown }
import ./chance { Chance, all_parts }
import ./estimates { Kept }
import ./history { History, remember }
import ./limits {
  allowance_applies, is_within_allowance, is_within_surge_limit, limited_rate, meets_both_limits,
}
import ./planning { are_suited, plan, plan_first }
import ./policy { Policy }
import ./routes { RouteIndex }
import ./scan { scan }
import ./settings { Settings }
import ./traffic { ByteCount }
import ./warning { Warning }

// What was kept from one batch.
pub data Sample {
  kept: List<Kept>,
  kept_bytes: ByteCount,
  overrun: Overrun?,
  // The settings that were really used. With these, `select` makes the same decisions on any
  // machine.
  settings: Settings,
  // A line for each route that's in the batch, in order of route.
  account: List<AccountLine> = [],
}

// Returns a warning if the estimate of the batch's number of traces, or of their bytes, is more
// than four standard errors out. Store the sample anyway, as dropping it would bias later totals.
pub fn Sample.warning(self) -> Warning? { Warning.of(@kept, @account) }

pub data Overrun { excess_bytes: ByteCount, mandatory_bytes: ByteCount }

Overrun is Shown {
  fn text(self) -> Text {
    "{@excess_bytes} bytes over the budget, with {@mandatory_bytes} bytes of mandatory traces"
  }
}

pub type Sampler {
  pub policy: Policy,
  // The overruns that later batches haven't yet made up for.
  pub readonly debt: ByteCount,
  history: History?,
}

pub fn Sampler.new(policy: Policy) -> Sampler {
  claim result.debt == 0 and result.policy == policy
  claim result.next_settings() is none

  Sampler { policy, debt: 0, history: none }
}

// Samples a batch under settings that come from earlier batches, or at a lower rate if the
// surge limit or the allowance calls for one, and learns from it for the next.
pub fn Sampler.sample(edit self, batch: Batch) -> Sample {
  spec planned = (old self).planned_for(batch)
  spec all_mandatory_bytes = mandatory_bytes_in(batch, 0, batch.size())

  claim is_selection(result.kept, batch, result.settings)
  claim result.kept == winners(batch, result.settings, 0, batch.size())
  claim every position in 0..batch.size() {
    if batch.is_mandatory[position] { has_position(result.kept, position) }
  }

  // The traces that aren't mandatory are never expected to take more than the surge limit, unless
  // the rate is already the lowest.
  claim result.settings.rate.parts == 1
    or is_within_surge_limit(
      @policy,
      expected_cost(batch, result.settings, result.settings.rate.parts, batch.size()),
    )

  // With the limit on, a batch that starts 100 budgets in debt is never expected to add to it,
  // unless the others take no more than their reserve, or the rate is no higher than the floor.
  claim if allowance_applies(@policy, old @debt) {
    cost = expected_cost(batch, result.settings, result.settings.rate.parts, batch.size())
    is_within_allowance(@policy, cost, all_mandatory_bytes)
      or result.settings.rate.parts <= @policy.floor.parts
  }

  // The rate is never below the floor, unless the batch would be over the surge limit there.
  claim result.settings.rate.parts >= @policy.floor.parts
    or not is_within_surge_limit(
      @policy,
      expected_cost(batch, planned, @policy.floor.parts, batch.size()),
    )

  // The settings are the ones that were planned, and their rate is only lower if the limit is on.
  claim identical(result.settings, Settings { ..planned, rate: result.settings.rate })
    and result.settings.rate.parts <= planned.rate.parts
    and (@policy.surge_percent is not none or result.settings == planned)

  // It's lowered no more than it has to be.
  claim every higher in result.settings.rate.parts + 1..=planned.rate.parts {
    cost = expected_cost(batch, planned, higher, batch.size())
    not meets_both_limits(@policy, old @debt, higher, cost, all_mandatory_bytes)
  }

  // A batch with the same bytes of each kind on each route as the latest one is never limited,
  // unless it was planned at the floor.
  claim if old @history is some(before) and describes(before.latest, batch) {
    result.settings == planned or planned.rate == @policy.floor
  }

  // The same goes for the first batch, whose settings are suited to the batch itself.
  claim if old @history is none and @history is some(first) {
    first.average == first.latest
      and are_suited(planned, @policy, old @debt, first)
      and (result.settings == planned or planned.rate == @policy.floor)
  }

  // Any batch that has a trace becomes the latest, and an empty one teaches nothing.
  claim if batch.size() == 0 {
    @history == old @history
  } else {
    @history is some(history) and describes(history.latest, batch)
  }

  // The running average follows it.
  claim if batch.size() > 0 and old @history is some(before) and @history is some(after) {
    after.average.has_followed(before.average, after.latest)
  }

  claim is_exact(result.account, batch, result.kept)
  claim result.kept_bytes == result.kept.sum(kept => Int(kept.summary.bytes))
  claim (result.overrun is not none) == (result.kept_bytes > @policy.budget)
  claim if result.overrun is some(overrun) {
    overrun.excess_bytes == result.kept_bytes - @policy.budget
      and overrun.mandatory_bytes == all_mandatory_bytes
  }

  claim @debt == max(old @debt + result.kept_bytes - @policy.budget, 0)
  claim @policy == old @policy

  var settings = @planned_for(batch)
  var found = scan(batch, settings)

  // A scan measures the batch too, so only a limited batch takes a second one.
  index = RouteIndex.of(batch.routes)
  traffic = Breakdown.of(batch, index, found.traffic)
  rate = limited_rate(@policy, @debt, settings, traffic)
  prove every parts in 1..=all_parts {
    traffic.cost(settings, parts) == expected_cost(batch, settings, parts, batch.size())
  } by {
    // The limit adds up by cell, and the claims by trace.
    cost_is_by_trace(traffic, batch, settings, parts)
  }

  // A batch like the latest costs what the plan expected.
  proof if @history is some(before) and describes(before.latest, batch) {
    cost_is_by_trace(before.latest, batch, settings, settings.rate.parts)
  }

  if rate != settings.rate {
    // The first list may have the whole batch, so it's freed before the second is made.
    _ = found.kept.take()
    settings.rate = rate
    found = scan(batch, settings)
    found.kept.shrink_to_fit()
  }

  // A pause in traffic says nothing about the next batch, so it mustn't raise the rate.
  if batch.size() > 0 { remember(edit @history, traffic) }

  kept_bytes = found.kept.sum(kept => Int(kept.summary.bytes))
  excess_bytes = kept_bytes - @policy.budget
  @debt = max(@debt + excess_bytes, 0)
  mandatory_bytes = found.traffic.mandatory_bytes
  overrun = if excess_bytes > 0 { Overrun { excess_bytes, mandatory_bytes } } else { none }
  account = if batch.has_routes() {
    account_by_route(batch, index, found.kept)
  } else {
    account_of_route_0(batch, found.traffic, found.kept, kept_bytes)
  }

  Sample { kept: found.kept, kept_bytes, overrun, settings, account }
}

// Returns the settings for the next batch, or none until a trace has been seen. Their rate is the
// most that it will get, since the surge limit or the allowance may lower it.
pub fn Sampler.next_settings(self) -> Settings? {
  claim (result is none) == (@history is none)
  claim if @history is some(history) and result is some(settings) {
    are_suited(settings, @policy, @debt, history)
  }

  plan(@policy, @debt, try @history)
}

// Returns the settings that a batch gets unless the surge limit or the allowance lowers their rate.
fn Sampler.planned_for(self, batch: Batch) -> Settings {
  claim if @next_settings() is some(announced) { identical(result, announced) }

  @next_settings() else plan_first(@policy, @debt, batch)
}
