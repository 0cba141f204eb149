// The floor under the rate. Most of the exact figures are the owner's.

import json
import random
import tracesample { Batch, Chance, Estimate, Policy, Sample, Sampler, Summary, TraceId }
import ./helpers {
  announced_rate, batch_of, default_policy, expect_unbiased, on_route, ordinary, ordinary_batch,
  ordinary_mandatory, rate_and_count, rounded,
}
import ./inputs

fn with_floor(parts: Int) -> Sampler {
  Sampler.new(Policy { ..default_policy, floor: Chance { parts } })
}

fn excess(sample: Sample) -> Int { sample.overrun?.excess_bytes else 0 }

expect default_policy.floor == Chance { parts: 1 }

test "a rate that's at or above the floor stays as it is" {
  var sampler = each(Sampler.new(default_policy), with_floor(20_000_000), with_floor(21_303_037))
  for number, expected in [(21_474_836, 488), (21_474_836, 516), (21_303_037, 469)] {
    expect rate_and_count(sampler.sample(ordinary_batch(u64(number)))) == expected
  }
}

test "a rate that's one part below the floor is raised to it" {
  var sampler = with_floor(21_303_038)
  expect rate_and_count(sampler.sample(ordinary_batch(0))) == (21_474_836, 488)
  expect rate_and_count(sampler.sample(ordinary_batch(1))) == (21_474_836, 516)
  expect sampler.sample(ordinary_batch(2)).settings.rate.parts == 21_303_038
}

fn pass_a_flood(edit sampler: Sampler) {
  _ = sampler.sample(ordinary_batch(0))
  flood = batch_of(1, [(100_000, ordinary), (2000, ordinary_mandatory)])
  expect sampler.sample(flood).kept.size == 2516
  expect sampler.debt == 4_032_000
}

test "with no floor, little is kept after a flood of mandatory traces" {
  var sampler = Sampler.new(default_policy)
  pass_a_flood(edit sampler)
  expect rate_and_count(sampler.sample(ordinary_batch(2))) == (1_073_741, 23)
  expect rate_and_count(sampler.sample(ordinary_batch(3))) == (2_684_354, 64)
}

test "a floor keeps the traffic in sight, and the debt is repaid more slowly" {
  var sampler = Sampler.new(Policy { ..default_policy, floor: Chance.one_in(400) })
  pass_a_flood(edit sampler)
  for (number, debt) in [(2, 3_506_000), (3, 2_980_000)] {
    sample = sampler.sample(ordinary_batch(u64(number)))
    expect rate_and_count(sample) == (10_737_418, 237) and sampler.debt == debt
    expect rounded(Estimate.count(sample.kept, _ => true), 2) == "94800.00 ± 6150.22"
  }
}

test "a floor keeps steady traffic over budget, and the debt is repaid once it's lowered" {
  var sampler = with_floor(30_000_000)
  for number, (count, over) in [(657, 314_000), (700, 400_000), (671, 342_000)] {
    sample = sampler.sample(ordinary_batch(u64(number)))
    expect rate_and_count(sample) == (30_000_000, count) and excess(sample) == over
  }

  expect sampler.debt == 1_056_000
  sampler.policy.floor = Chance { parts: 1 }
  expect rate_and_count(sampler.sample(ordinary_batch(3))) == (15_805_479, 360)
  expect sampler.debt == 776_000
}

test "a route's factor multiplies the floor" {
  var sampler = with_floor(25_000_000)
  sample = sampler.sample(batch_of(0, [(99_900, ordinary), (100, on_route(7))]))
  expect sample.settings.rate.parts == 25_000_000
  expect sample.settings.route_factor(0) == 1 and sample.settings.route_factor(7) == 31
  expect sample.kept.map(one => (Int(one.summary.route), Int(one.chance.parts)))
    == List.filled(562, (0, 25_000_000)) + List.filled(16, (7, 775_000_000))
  expect excess(sample) == 156_000
}

test "a floor that's certain keeps everything" {
  batch = ordinary_batch(0, 600)
  var certain = Sampler.new(Policy { ..default_policy, floor: Chance.certain() })
  sample = certain.sample(batch)
  expect sample.kept.size == 600 and sample.kept.all(one => one.weight() == 1.0)
  expect excess(sample) == 200_000

  var without = Sampler.new(default_policy)
  expect rate_and_count(without.sample(batch)) == (3_579_139_413, 512)
}

test "a new floor is announced at once" {
  var sampler = Sampler.new(default_policy)
  _ = sampler.sample(ordinary_batch(0))
  expect announced_rate(sampler) == 21_474_836

  sampler.policy.floor = Chance { parts: 25_000_000 }
  expect announced_rate(sampler) == 25_000_000
  sample = sampler.sample(ordinary_batch(1))
  expect rate_and_count(sample) == (25_000_000, 588) and excess(sample) == 176_000
}

test "a floor announces nothing until a trace has been seen" {
  var sampler = with_floor(25_000_000)
  expect sampler.next_settings() is none
  empty = sampler.sample(Batch.new())
  expect empty.kept.is_empty() and empty.overrun is none
  expect sampler.next_settings() is none
  expect rate_and_count(sampler.sample(ordinary_batch(1))) == (25_000_000, 588)
}

test "the surge limit wins over the floor, by no more than it has to" {
  // At this rate, a batch is expected to take just under the limit of two budgets.
  highest = 42_949_672
  floor = each(highest, highest + 1, 1 << 32)
  var sampler = with_floor(floor)
  expect sampler.sample(ordinary_batch(0)).settings.rate.parts == highest

  expect announced_rate(sampler) == floor
  sample = sampler.sample(ordinary_batch(1))
  expect rate_and_count(sample) == (highest, 987)
  expect sample.kept.all(one => one.chance.parts == highest)
}

test "an outage is still limited, unless the limit is off" {
  // These are errors, and of a kind that's new, so they're favored 128 times.
  (surge_percent, rate) = each((some(200), 335_544), (none, 25_000_000))
  var sampler = with_floor(25_000_000)
  sampler.policy.surge_percent = surge_percent
  _ = sampler.sample(ordinary_batch(0))
  outage = sampler.sample(batch_of(1, [(100_000, Summary { ..ordinary, is_error: true })]))
  expect outage.settings.rate.parts == rate
  expect outage.kept.all(one => one.chance.parts == 128 * rate)
}

test "raising the floor never removes a trace from the next sample" (seed: u32) {
  var rng = random.new(seed)
  pool = inputs.on_odd_routes(edit rng, inputs.odd_summaries(edit rng, 100))
  var sampler = Sampler.new(Policy {
    budget: pool.sum(summary => Int(summary.bytes)) >> rng.below(12),
    surge_percent: each(none, some(200)),
  })

  for _ in 0..rng.below(3) {
    _ = sampler.sample(Batch.of(pool.filter(_ => rng.chance(0.5))))
  }

  var before = Set<Int>()
  for parts in List.filled_by(5, _ => inputs.odd_floor(edit rng).parts).sorted() {
    var raised = copy sampler
    raised.policy.floor = Chance { parts }
    after = Set.of(raised.sample(Batch.of(pool)).kept.map(one => Int(one.position)))
    expect after.has_all(before)
    before = after
  }
}

test "estimates are unbiased at the floor, and where the limit goes below it" {
  // This traffic reaches the budget at about 1 in 120, and the limit at about 1 in 60.
  (floor, is_limited) = each((Chance.one_in(80), false), (Chance.one_in(2), true))
  var rng = random.new(1)
  batch = Batch.of(inputs.service_traffic(edit rng, 4000))
  expect_unbiased([4000], seed => {
    var sampler = Sampler.new(Policy { budget: 100_000, seed, floor })
    sample = sampler.sample(batch)
    expect announced_rate(sampler) == floor.parts
    expect if is_limited {
      sample.settings.rate.parts < floor.parts
    } else {
      sample.settings.rate == floor
    }

    [Estimate.count(sample.kept, _ => true)]
  })
}

data Config { policy: Policy }
Config is json.Json

test "a policy can be saved as JSON, and one from before floors has none" {
  config = Config { policy: Policy { ..default_policy, floor: Chance.one_in(400) } }
  expect json.try_decode<Config>(json.encode(config)) == config
  expect json.decode<Config>(`{"policy":{"budget":1000000}}`).policy == default_policy
}
