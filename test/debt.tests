// Batches that start 100 budgets in debt. Most of the exact figures are the owner's.

import random
import tracesample {
  Batch, Chance, Estimate, Policy, Sample, Sampler, Settings, Summary, TraceId, select,
}
import ./helpers {
  batch_of, default_policy, expect_unbiased, figures, next_settings, on_route, ordinary,
  ordinary_mandatory, rate_and_count,
}
import ./inputs

fn thinly_spread(number: Int) -> Batch {
  Batch.of(List.filled_by(50, position => Summary {
    ..ordinary,
    id: TraceId { high: u64(number), low: u64(position) },
    route: u16((50 * number + position) % 4096),
  }))
}

test "thinly spread traffic stops overspending at a debt of 100 budgets" {
  set_time_limit(120s)
  var sampler = Sampler.new(Policy { budget: 40_000 }), total = 0
  for number in 0..1000 {
    sample = sampler.sample(thinly_spread(number))
    total += sample.kept_bytes
    if number == 101 { expect (total, sampler.debt) == (8_112_000, 4_032_000) }
    if number == 999 { expect rate_and_count(sample) == (26_843_545, 19) }
  }

  expect total == 44_092_000 and sampler.debt == 4_092_000
}

// With no bytes spared, the debt is exactly 100 budgets.
fn in_debt(bytes_spared: u32 = 0) -> Sampler {
  var sampler = Sampler.new(default_policy)
  large = Summary { ..ordinary_mandatory, bytes: 100_954_000 - bytes_spared }
  _ = sampler.sample(batch_of(0, [(100_000, ordinary), (1, large)]))
  sampler
}

fn on_a_new_route(number: u64 = 1, mandatory_traces: Int = 0) -> Batch {
  batch_of(number, [(100_000, on_route(7)), (mandatory_traces, ordinary_mandatory)])
}

test "at a debt of exactly 100 budgets, a batch is held to the budget" {
  var sampler = in_debt()
  announced = next_settings(sampler)
  expect sampler.debt == 100_000_000 and announced.rate.parts == 1_073_741

  batch = on_a_new_route()
  sample = sampler.sample(batch)
  expect rate_and_count(sample) == (335_544, 516) and sampler.debt == 100_032_000
  expect sample.settings == Settings { ..announced, rate: sample.settings.rate }
  expect sample.kept.all(one => one.chance.parts == 64 * 335_544)
  expect select(batch, sample.settings) == sample.kept
}

test "a byte short of 100 budgets in debt, a batch is only held to the surge limit" {
  var sampler = in_debt(bytes_spared: 1)
  expect sampler.debt == 99_999_999
  expect rate_and_count(sampler.sample(on_a_new_route())) == (671_088, 987)
}

test "a batch's own mandatory bytes come out of its allowance, down to the reserve" {
  (mandatory_traces, expected) = each((200, (201_326, 522)), (600, (16_777, 628)))
  var sampler = in_debt()
  expect rate_and_count(sampler.sample(on_a_new_route(1, mandatory_traces))) == expected
}

test "debt doesn't take a rate below the floor, but the surge limit still does" {
  (parts, expected) = each((500_000, (500_000, 748)), (900_000, (671_088, 987)))
  var sampler = in_debt()
  sampler.policy.floor = Chance { parts }
  expect rate_and_count(sampler.sample(on_a_new_route())) == expected
}

test "with the limit off, a batch gets the announced rate whatever the debt" {
  var sampler = in_debt()
  sampler.policy.surge_percent = none
  expect rate_and_count(sampler.sample(on_a_new_route())) == (1_073_741, 1579)
}

test "the tighter hold ends once an empty batch has repaid some of the debt" {
  var sampler = in_debt()
  _ = sampler.sample(Batch.new())
  expect sampler.debt == 99_000_000
  expect rate_and_count(sampler.sample(on_a_new_route(2))) == (671_088, 966)
  expect sampler.debt == 99_932_000
}

test "the debt is measured in the budget that holds now" {
  (bytes_spared, budget, expected) =
    each((0, 1_000_001, (671_089, 987)), (1, 999_999, (335_543, 516)))
  var sampler = in_debt(u32(bytes_spared))
  sampler.policy.budget = budget
  expect rate_and_count(sampler.sample(on_a_new_route())) == expected
}

test "with no reserve, mandatory traces that are over the budget leave the others nothing" {
  var sampler = in_debt()
  sampler.policy.reserve_percent = 0
  sample = sampler.sample(on_a_new_route(mandatory_traces: 600))
  expect rate_and_count(sample) == (1, 600) and sample.kept.all(one => one.summary.is_mandatory)
  expect sample.overrun?.excess_bytes == 200_000 and sampler.debt == 100_200_000

  warning = sample.warning() else panic("it lost all the others")
  expect figures(warning.count, 2) == "600.00 ± 0.00 against 100600" and warning.bytes is not none
}

test "estimates from batches that debt holds tighter are unbiased" {
  var rng = random.new(1)
  batch = Batch.of(inputs.service_traffic(edit rng, 4000))
  expect_unbiased([4000], seed => {
    var sampler = Sampler.new(Policy { budget: 100_000, seed })
    _ = sampler.sample(batch_of(0, [(1, Summary { ..ordinary_mandatory, bytes: 20_000_000 })]))
    sample = sampler.sample(batch)
    expect sample.kept_bytes < 150_000
    [Estimate.count(sample.kept, _ => true)]
  })
}

test "whatever comes, a deep debt is only expected to grow for the reserve or the floor" (
  seed: u32,
) {
  var rng = random.new(seed), sampler = Sampler.new(Policy { budget: 0 })
  pool = inputs.on_odd_routes(edit rng, inputs.odd_summaries(edit rng, 60))
  budget = 1 + (pool.sum(summary => Int(summary.bytes)) >> (3 + rng.below(8)))
  flood = batch_of(0, [(100, Summary { ..ordinary_mandatory, bytes: u32.max_value() })])
  while sampler.debt < 110 * budget { _ = sampler.sample(flood) }

  for _ in 0..5 {
    sampler.policy = Policy {
      budget,
      reserve_percent: rng.below(101) >> rng.below(8),
      surge_percent: 100 + rng.below(400),
      floor: if rng.chance(0.3) { inputs.odd_floor(edit rng) } else { Chance { parts: 1 } },
    }

    summaries = pool.filter(_ => rng.chance(0.3))
    settings = sampler.sample(Batch.of(summaries)).settings

    // These are in parts of a byte.
    var all_cost: i128 = 0, optional_cost: i128 = 0
    for summary in summaries {
      cost = i128(summary.bytes) * settings.chance(summary).parts
      all_cost += cost
      if not summary.is_mandatory { optional_cost += cost }
    }

    reserve = (budget * sampler.policy.reserve_percent).ceil_div(100)
    expect all_cost <= i128(budget) << 32
      or optional_cost <= i128(reserve) << 32
      or settings.rate.parts <= sampler.policy.floor.parts
  }
}
