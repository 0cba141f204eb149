// Plans a batch's settings from the policy, the debt and the traffic that came before it.

import ./batch { Batch }
import ./breakdown { Breakdown, cost_ignores_the_rate, cost_rises }
import ./chance { Chance, all_parts }
import ./history { History }
import ./policy { Policy, deep_debt_budgets }
import ./routes { RouteIndex }
import ./scan { scan }
import ./settings { Settings }
import ./traffic { ByteCount }

// The settings follow the policy, rank kinds and routes by the running average, and have the
// highest rate that fits both it and the latest batch, or the floor if that's higher or none fits.
pub spec fn are_suited(
  settings: Settings,
  policy: Policy,
  debt: ByteCount,
  history: History,
) -> Bool {
  settings.seed == policy.seed
    and settings.favors == policy.favors
    and history.average.ranks_kinds(settings.rarity, policy.rarest)
    and history.average.ranks_routes(
      settings.route_factors, settings.unlisted_route_factor, policy.quietest,
    )
    and settings.rate.parts >= policy.floor.parts
    and (settings.rate == policy.floor
      or fits_history(settings, settings.rate.parts, policy, debt, history))
    and every higher in settings.rate.parts + 1..=all_parts {
      not fits_history(settings, higher, policy, debt, history)
    }
}

spec fn fits_history(
  settings: Settings,
  parts: Int,
  policy: Policy,
  debt: ByteCount,
  history: History,
) -> Bool {
  history.latest.fits(settings, parts, room_beside(policy, debt, history.latest))
    and history.average.fits(settings, parts, room_beside(policy, debt, history.average))
}

// The rate has to fit both the latest batch and the average, so it falls at once and rises slowly.
// It stops falling at the floor.
pub fn plan(policy: Policy, debt: ByteCount, history: History) -> Settings {
  claim are_suited(result, policy, debt, history)

  (route_factors, unlisted_route_factor) = history.average.route_factors(policy.quietest)
  var settings = Settings {
    rate: Chance.certain(),
    seed: policy.seed,
    favors: policy.favors,
    rarity: history.average.rarity(policy.rarest),
    route_factors,
    unlisted_route_factor,
  }

  latest = history.latest.rate_that_fits(settings, room_beside(policy, debt, history.latest))
  average = history.average.rate_that_fits(settings, room_beside(policy, debt, history.average))
  spec draft = settings
  fitting = min(latest.parts, average.parts)
  settings.rate = Chance { parts: max(fitting, policy.floor.parts) }
  proof {
    cost_ignores_the_rate(history.latest.cells, draft, settings.rate, history.latest.cells.size)
    cost_ignores_the_rate(history.average.cells, draft, settings.rate, history.average.cells.size)
    cost_rises(history.latest.cells, draft, fitting, latest.parts, history.latest.cells.size)
    cost_rises(history.average.cells, draft, fitting, average.parts, history.average.cells.size)
  }

  settings
}

// With no earlier batch to go by, the first is measured before it's sampled. The weights stay
// honest, since a measurement doesn't depend on identifiers.
pub fn plan_first(policy: Policy, debt: ByteCount, batch: Batch) -> Settings {
  traffic = scan(batch, Settings { rate: Chance { parts: 1 } }).traffic
  plan(policy, debt, History.of(Breakdown.of(batch, RouteIndex.of(batch.routes), traffic)))
}

// Returns the bytes to aim for with the traces that aren't mandatory. A batch repays a quarter of
// the debt, or half of its room if that's less, so that one surge doesn't spoil the next estimates.
// But there's a least repayment, or overruns that keep coming could outrun it.
fn room_beside(policy: Policy, debt: ByteCount, breakdown: Breakdown) -> ByteCount {
  spec left = policy.budget - breakdown.mandatory_bytes
  spec promised = (policy.budget * policy.reserve_percent + 99) / 100

  // However deep the debt, the other traces get their reserve.
  claim 100 * result >= policy.budget * policy.reserve_percent

  // Only the least repayment ever takes more than half of their room.
  claim 2 * result >= left or result >= left - debt / deep_debt_budgets

  // Only the reserve is ever a reason to aim over the budget.
  claim result <= max(left, promised)

  // A deep debt leaves them nothing more.
  claim if debt >= deep_debt_budgets * policy.budget { result == promised }

  // Only debt is a reason to aim under the budget.
  claim if debt == 0 { result >= left }

  room = max(policy.budget - breakdown.mandatory_bytes, 0)
  least_repayment = debt / deep_debt_budgets
  repayment = max(min(debt.ceil_div(4), room / 2), least_repayment)
  max(room - repayment, policy.reserve())
}
