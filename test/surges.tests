// The surge limit. Most of the exact figures are the owner's.

import random
import tracesample {
  Batch, Chance, Estimate, Overrun, Policy, Sample, Sampler, Summary, TraceId, select,
}
import ./helpers {
  announced_rate, batch_of, default_policy, expect_unbiased, ordinary, ordinary_batch,
  ordinary_mandatory, rate_and_count,
}
import ./inputs

const full_rate = 1 << 32

// Its first batch had only ten traces, so it announces the full rate.
fn unprepared(policy: Policy = default_policy) -> Sampler {
  var sampler = Sampler.new(policy)
  _ = sampler.sample(ordinary_batch(0, 10))
  sampler
}

fn over_by(excess_bytes: Int) -> Overrun { Overrun { excess_bytes, mandatory_bytes: 0 } }

test "a surge after a tiny first batch is limited, and the next is planned as usual" {
  var sampler = unprepared()
  expect announced_rate(sampler) == full_rate

  batch = ordinary_batch(1)
  surge = sampler.sample(batch)
  expect rate_and_count(surge) == (42_949_672, 987)
  expect surge.kept.all(kept => kept.chance.parts == 42_949_672)
  expect surge.overrun == over_by(974_000) and sampler.debt == 974_000
  expect select(batch, surge.settings) == surge.kept

  expect announced_rate(sampler) == 16_245_713
  expect rate_and_count(sampler.sample(ordinary_batch(2))) == (16_245_713, 367)
  expect sampler.debt == 708_000
}

test "a move to a kind that was rare is limited" {
  var sampler = Sampler.new(default_policy)
  first = sampler.sample(batch_of(0, [(100_000, Summary { ..ordinary, micros: 16_000 })]))
  expect first.kept.size == 488
  expect announced_rate(sampler) == 21_474_836

  surge = sampler.sample(batch_of(1, [(100_000, Summary { ..ordinary, micros: 17_000 })]))
  expect rate_and_count(surge) == (2_684_354, 987)
  expect surge.kept.all(kept => kept.chance.parts == 42_949_664)
}

test "an outage is limited" {
  var sampler = Sampler.new(default_policy)
  _ = sampler.sample(ordinary_batch(0))
  surge = sampler.sample(batch_of(1, [(100_000, Summary { ..ordinary, is_error: true })]))
  expect rate_and_count(surge) == (335_544, 987)
  expect surge.kept.all(kept => kept.chance.parts == 42_949_632)
}

test "a batch that's exactly at the limit is left alone, and one more trace is too many" {
  var at_limit = unprepared(), past_limit = unprepared()
  sample = at_limit.sample(ordinary_batch(1, 1000))
  expect rate_and_count(sample) == (full_rate, 1000) and sample.overrun == over_by(1_000_000)
  expect rate_and_count(past_limit.sample(ordinary_batch(1, 1001))) == (4_290_676_619, 999)
}

test "mandatory traces are kept in a surge, and don't move the limit" {
  var sampler = unprepared()
  surge = sampler.sample(batch_of(1, [(100_000, ordinary), (5000, ordinary_mandatory)]))
  expect rate_and_count(surge) == (42_949_672, 5000 + 987)
  expect surge.kept.count(kept => kept.summary.is_mandatory and kept.weight() == 1.0) == 5000
  expect surge.overrun == Overrun { excess_bytes: 10_974_000, mandatory_bytes: 10_000_000 }
}

test "the limit can be as low as the budget, or off" {
  (surge_percent, rate, count, excess_bytes) =
    each((some(100), 21_474_836, 516, 32_000), (none, full_rate, 100_000, 199_000_000))
  var sampler = unprepared(Policy { ..default_policy, surge_percent })
  surge = sampler.sample(ordinary_batch(1))
  expect rate_and_count(surge) == (rate, count) and surge.overrun == over_by(excess_bytes)
}

test "with no budget, a surge gets the lowest rate" {
  var sampler = Sampler.new(Policy { budget: 0 })
  _ = sampler.sample(batch_of(0, [(10, ordinary_mandatory)]))
  surge = sampler.sample(ordinary_batch(1))
  expect rate_and_count(surge) == (1, 0) and surge.overrun is none
  expect sampler.debt == 20_000
}

test "steady traffic isn't limited" {
  var sampler = Sampler.new(default_policy)
  for number, expected in [(21_474_836, 488), (21_474_836, 516), (21_303_037, 469)] {
    expect rate_and_count(sampler.sample(ordinary_batch(u64(number)))) == expected
  }
}

test "the limit is rounded down to a whole byte" {
  // One and a half budgets are 1,024.5 bytes.
  var sampler = Sampler.new(Policy { budget: 683, surge_percent: 150 })
  _ = sampler.sample(batch_of(0, [(1, Summary { ..ordinary, bytes: 1 })]))
  expect sampler.sample(batch_of(1, [(2, Summary { ..ordinary, bytes: 2048 })])).settings.rate
    == Chance.one_in(4)
}

test "a new limit applies to the next batch, and debt doesn't move it" {
  var sampler = unprepared()
  _ = sampler.sample(batch_of(1, [(10_000, ordinary_mandatory)]))
  expect sampler.debt == 19_000_000

  // Once the others are announced at the full rate, only the limit holds them back.
  sampler.policy.surge_percent = 400
  expect announced_rate(sampler) == full_rate
  expect sampler.sample(ordinary_batch(2, 4000)).settings.rate == Chance.one_in(2)
}

test "a limit may be more bytes than an Int holds" {
  budget = each(1_000_000, Int.max_value())
  var sampler = unprepared(Policy { budget, surge_percent: Int.max_value() })
  expect rate_and_count(sampler.sample(ordinary_batch(1, 2000))) == (full_rate, 2000)
}

test "identifiers play no part in a limited batch's settings" (seed: u32) {
  var rng = random.new(seed)
  summaries = inputs.odd_summaries(edit rng, 200)
  renamed = summaries.map(summary => Summary { ..summary, id: TraceId { low: rng.next() } })
  var one = unprepared(), other = unprepared()
  settings = one.sample(Batch.of(summaries)).settings
  expect settings.rate.parts < full_rate
  expect other.sample(Batch.of(renamed)).settings == settings
}

test "estimates from limited batches are unbiased" {
  var rng = random.new(1)
  summaries = inputs.service_traffic(edit rng, 4000)
  batch = Batch.of(summaries)
  expect_unbiased([4000, summaries.count(summary => summary.is_error)], seed => {
    var sampler = unprepared(Policy { budget: 100_000, seed })
    sample = sampler.sample(batch)
    expect sample.settings.rate.parts < full_rate / 20
    errors = Estimate.count(sample.kept, summary => summary.is_error)
    [Estimate.count(sample.kept, _ => true), errors]
  })
}
