// Lowers the planned rate for a batch that the plan didn't foresee. There are two limits on what
// its traces that aren't mandatory are expected to take: the surge limit, and in deep debt, the
// allowance. A cost here is in bytes times `all_parts`.

import ./batch { Batch }
import ./breakdown { Breakdown }
import ./chance { Chance, all_parts }
import ./policy { Policy, deep_debt_budgets }
import ./settings { Settings }
import ./specs/expected { expected_cost }
import ./specs/totals { mandatory_bytes_in }
import ./traffic { ByteCount }

// The surge limit is off, or this cost is within it.
pub spec fn is_within_surge_limit(policy: Policy, cost: Int) -> Bool {
  percent = policy.surge_percent else return true
  cost <= (policy.budget * percent / 100) * all_parts
}

// The surge limit is on, and the debt is deep.
pub spec fn allowance_applies(policy: Policy, debt: Int) -> Bool {
  policy.surge_percent is not none and debt >= deep_debt_budgets * policy.budget
}

// A batch's allowance is what its mandatory traces leave of the budget, or the reserve if that's
// more.
pub spec fn is_within_allowance(policy: Policy, cost: Int, mandatory_bytes: Int) -> Bool {
  cost <= (policy.budget - mandatory_bytes) * all_parts
    or cost <= (policy.budget * policy.reserve_percent).ceil_div(100) * all_parts
}

// Neither limit rules out a rate of `parts`, at which a batch has this cost. Unlike the surge
// limit, the allowance gives way to the floor.
spec fn meets_both_limits(
  policy: Policy,
  debt: Int,
  parts: Int,
  cost: Int,
  mandatory_bytes: Int,
) -> Bool {
  is_within_surge_limit(policy, cost)
    and if allowance_applies(policy, debt) {
      parts <= policy.floor.parts or is_within_allowance(policy, cost, mandatory_bytes)
    }
}

// The settings are the planned ones, with a rate that's lowered just as far as the limits require.
pub spec fn are_limited_from(
  settings: Settings,
  planned: Settings,
  batch: Batch,
  policy: Policy,
  debt: Int,
) -> Bool {
  parts = settings.rate.parts
  mandatory = mandatory_bytes_in(batch, 0, batch.size())
  cost = expected_cost(batch, planned, parts, batch.size())
  identical(settings, Settings { ..planned, rate: settings.rate })
    and parts <= planned.rate.parts
    and (policy.surge_percent is not none or settings == planned)
    and (parts == 1 or meets_both_limits(policy, debt, parts, cost, mandatory))
    and every higher in parts + 1..=planned.rate.parts {
      higher_cost = expected_cost(batch, planned, higher, batch.size())
      not meets_both_limits(policy, debt, higher, higher_cost, mandatory)
    }
}

// Returns the highest rate, up to the planned one, that meets both limits, or the lowest rate if
// there's none. The weights stay honest, since neither a breakdown nor the debt depends on the
// batch's identifiers.
pub fn limited_rate(
  policy: Policy,
  debt: ByteCount,
  planned: Settings,
  breakdown: Breakdown,
) -> Chance {
  spec mandatory = breakdown.mandatory_bytes
  claim result.parts <= planned.rate.parts
  claim result.parts == 1
    or meets_both_limits(
      policy,
      debt,
      result.parts,
      breakdown.cost(planned, result.parts),
      mandatory,
    )
  claim every higher in result.parts + 1..=planned.rate.parts {
    not meets_both_limits(policy, debt, higher, breakdown.cost(planned, higher), mandatory)
  }

  // So traffic that the rate was planned for is never limited. In deep debt, a plan has only the
  // reserve.
  spec room = if allowance_applies(policy, debt) { policy.reserve() } else { policy.budget }
  claim if breakdown.fits(planned, planned.rate.parts, room) { result == planned.rate }

  percent = policy.surge_percent else return planned.rate
  for_surge = breakdown.rate_within(planned, i128(policy.budget) * percent / 100)
  if debt < i128(policy.budget) * deep_debt_budgets { return for_surge }

  Chance { parts: min(for_surge.parts, rate_for_allowance(policy, planned, breakdown).parts) }
}

// Without an allowance, traffic that keeps surprising the plan would take the whole surge limit for
// good, however deep the debt.
fn rate_for_allowance(policy: Policy, planned: Settings, breakdown: Breakdown) -> Chance {
  allowance = max(policy.budget - breakdown.mandatory_bytes, policy.reserve())
  Chance { parts: max(breakdown.rate_within(planned, allowance).parts, policy.floor.parts) }
}
