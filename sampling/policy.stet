// What the caller asks of a Sampler.

import ./chance { Chance }
import ./settings { Factor, Favors }
import ./traffic { ByteCount }

pub type Percent = Int where 0 <= it <= 100
pub type SurgePercent = Int where it >= 100

pub data Policy {
  // The bytes to keep from each batch, including mandatory traces.
  budget: ByteCount,
  seed: u32 = 0,
  favors: Favors = Favors {},
  // The most that a trace is favored for being rare.
  rarest: Factor = 16,
  // The most that a trace is favored for being on a quiet route.
  quietest: Factor = 64,
  // The share of the budget that other traces get even if mandatory ones or debt leave them less.
  // Without it, a flood would leave nothing to estimate the rest from.
  reserve_percent: Percent = 5,
  // The surge limit, as a share of the budget. A batch gets a lower rate than was announced if its
  // traces that aren't mandatory would be expected to take more. At a debt of 100 budgets, it's
  // held to the budget too. With none, there's neither limit, and debt may grow without end.
  surge_percent: SurgePercent? = 200,
  // The lowest rate to plan for a batch, whatever the budget and the debt. Only the surge limit can
  // take a batch below it.
  floor: Chance = Chance { parts: 1 },
}

// A debt of this many budgets is deep. A plan always repays at least the debt over this number, so
// a deep debt takes its whole budget, and a deeper one can't lower it any further. That's why the
// allowance in limits.stet takes over at just that point.
pub const deep_debt_budgets = 100

// Returns the reserve in bytes, rounded up.
internal fn Policy.reserve(self) -> ByteCount { Int((i128(@budget) * @reserve_percent + 99) / 100) }
