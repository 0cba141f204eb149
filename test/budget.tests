import random
import tracesample {
  Batch, Chance, Estimate, Overrun, Policy, Sampler, Summary, SurgePercent, TraceId,
}
import ./helpers { expect_close, mandatory, next_settings, ordinary }
import ./inputs
import ./model

// This is about a tenth of 5,000 traces of service traffic.
const budget = 500_000

fn service_batch(edit rng: random.Rng, count: Size = 5000) -> Batch {
  Batch.of(inputs.service_traffic(edit rng, count))
}

test "every sample is the model's, and is accounted for" (
  policy: Policy,
  batches: List<List<Summary>>,
) {
  var sampler = Sampler.new(policy), total_excess: i128 = 0
  for summaries in batches {
    announced = sampler.next_settings()
    debt = sampler.debt
    sample = sampler.sample(Batch.of(summaries))
    if announced is some(settings) {
      expect sample.settings == model.limited(settings, summaries, policy, debt)
    }

    expect sample.settings.seed == policy.seed and sample.settings.favors == policy.favors
    expect sample.kept == model.select(summaries, sample.settings)
    expect sample.account == model.account(summaries, sample.kept)

    excess_bytes = sample.kept.sum(kept => Int(kept.summary.bytes)) - policy.budget
    mandatory_bytes = summaries.sum(summary => Int(summary.bytes) * Int(summary.is_mandatory))
    expect sample.overrun
      == if excess_bytes > 0 { Overrun { excess_bytes, mandatory_bytes } } else { none }

    total_excess += excess_bytes
    expect total_excess <= sampler.debt
  }
}

test "one byte over the budget is an overrun, and a later batch makes up for it" {
  var sampler = Sampler.new(Policy { budget: 100 })
  expect sampler.sample(Batch.of([mandatory(100)])).overrun is none
  over = sampler.sample(Batch.of([mandatory(101)])).overrun else panic("it's over")
  expect "{over}" == "1 bytes over the budget, with 101 bytes of mandatory traces"
  expect sampler.debt == 1
  expect sampler.sample(Batch.new()).overrun is none
  expect sampler.debt == 0
}

test "with no budget, only mandatory traces are kept" {
  var rng = random.new(1), sampler = Sampler.new(Policy { budget: 0 })
  var batch = service_batch(edit rng)
  batch.add(mandatory(7))
  expect sampler.sample(batch).kept.map(kept => kept.summary) == [mandatory(7)]
}

test "traffic that fits is all kept" {
  var rng = random.new(2), sampler = Sampler.new(Policy { budget: each(200_000, Int.max_value()) })
  for _ in 0..3 {
    sample = sampler.sample(service_batch(edit rng, 100))
    expect sample.kept.size == 100 and sample.kept.all(kept => kept.weight() == 1.0)
  }
}

test "steady traffic comes close to the budget from the first batch, with honest estimates" {
  var rng = random.new(3), sampler = Sampler.new(Policy { budget })
  var total = 0, count = Estimate {}
  for _ in 0..20 {
    sample = sampler.sample(service_batch(edit rng))
    expect budget * 80 / 100 <= sample.kept_bytes <= budget * 120 / 100
    total += sample.kept_bytes
    count.add(Estimate.count(sample.kept, _ => true))
  }

  expect 20 * budget * 95 / 100 <= total <= 20 * budget * 101 / 100
  expect_close(count, 100_000)
}

// Returns the bytes kept from 3,000 batches. One in 25 has a trace of 50 budgets.
fn total_with_rare_large_traces(surge_percent: SurgePercent?) -> Int {
  var rng = random.new(10), sampler = Sampler.new(Policy { budget: 4000, surge_percent })
  var total = 0
  for _ in 0..3000 {
    summaries = List.filled_by(20, _ => {
      small = Summary { ..ordinary, id: TraceId { low: rng.next() } }
      if rng.chance(0.002) { Summary { ..small, micros: 5_000_000, bytes: 200_000 } } else { small }
    })

    total += sampler.sample(Batch.of(summaries)).kept_bytes
  }

  total
}

test "with no limit, traffic with a rare large trace comes close to the budget in the long run" {
  total = total_with_rare_large_traces(none)
  expect 3000 * 4000 * 90 / 100 <= total <= 3000 * 4000 * 110 / 100
}

// Each large trace is a surge, and the batches after it leave room for another. See rule 9 in
// NOTES.md.
test "with the limit, traffic with a rare large trace uses about 60% of the budget" {
  total = total_with_rare_large_traces(200)
  expect 3000 * 4000 * 50 / 100 <= total <= 3000 * 4000 * 70 / 100
}

test "a trace that's rare only in its size is favored" {
  var rng = random.new(4), sampler = Sampler.new(Policy { budget: budget / 10 })
  _ = sampler.sample(service_batch(edit rng))
  settings = next_settings(sampler)
  common = Summary { id: TraceId { low: 0 }, micros: 20_000, bytes: 1000 }
  expect settings.chance(common) == settings.rate
  expect settings.chance(Summary { ..common, bytes: 5000 }).parts == 16 * settings.rate.parts
}

test "with no limit, a surge is reported, is cut back in the next batch, and is repaid" {
  var rng = random.new(5), sampler = Sampler.new(Policy { budget, surge_percent: none })
  _ = sampler.sample(service_batch(edit rng))
  expect sampler.sample(service_batch(edit rng, 15_000)).overrun is not none
  expect sampler.debt > budget
  expect sampler.sample(service_batch(edit rng, 15_000)).kept_bytes < budget * 3 / 4

  for _ in 0..12 { _ = sampler.sample(service_batch(edit rng)) }
  expect sampler.debt < budget / 10
  expect sampler.sample(service_batch(edit rng)).kept_bytes > budget * 80 / 100
}

test "a limited surge of any size leaves about a budget of debt, and the recovery isn't starved" {
  var rng = random.new(5), sampler = Sampler.new(Policy { budget })
  _ = sampler.sample(service_batch(edit rng, 1000))
  expect sampler.sample(service_batch(edit rng, each(5000, 50_000))).overrun is not none
  expect budget * 80 / 100 < sampler.debt < budget * 120 / 100

  for _ in 0..16 { _ = sampler.sample(service_batch(edit rng)) }
  expect sampler.debt < budget / 10
  expect sampler.sample(service_batch(edit rng)).kept_bytes > budget * 80 / 100
}

test "with nothing mandatory or in reserve, no traffic runs up a debt without end" (seed: u32) {
  var rng = random.new(seed)
  policy = Policy {
    budget: 1 << rng.below(24),
    reserve_percent: 0,
    surge_percent: each(none, some(200)),
  }

  var sampler = Sampler.new(policy), largest_batch = 0
  for _ in 0..100 {
    summaries = inputs.odd_summaries(edit rng, 1 + rng.below(4)).map(summary => {
      Summary { ..summary, bytes: max(summary.bytes, 1), is_mandatory: false }
    })

    largest_batch = max(largest_batch, summaries.sum(summary => Int(summary.bytes)))
    _ = sampler.sample(Batch.of(summaries))

    // Any one batch may take the Sampler by surprise.
    expect sampler.debt <= 100 * policy.budget + largest_batch
  }
}

test "kinds of trace that have stopped coming give their room back" {
  var rng = random.new(9), sampler = Sampler.new(Policy { budget: 100 })
  tiny = Summary { id: TraceId { low: 0 }, micros: 20_000, bytes: 1 }
  _ = sampler.sample(Batch.of(List.filled_by(200, n => {
    Summary { ..tiny, id: TraceId { low: rng.next() }, micros: u64(1) << (n % 28), is_error: true }
  })))

  var total = 0
  for number in 0..50 {
    steady = List.filled_by(200, _ => Summary { ..tiny, id: TraceId { low: rng.next() } })
    sample = sampler.sample(Batch.of(steady))
    if number >= 30 { total += sample.kept_bytes }
  }

  expect 20 * 90 <= total <= 20 * 105
}

test "a pause or one small batch doesn't let the next batch flood in" {
  var rng = random.new(6)
  var sampler = Sampler.new(Policy { budget, surge_percent: each(none, some(200)) })
  _ = sampler.sample(service_batch(edit rng))
  for _ in 0..20 { _ = sampler.sample(Batch.new()) }
  _ = sampler.sample(service_batch(edit rng, 10))
  expect sampler.sample(service_batch(edit rng)).kept_bytes < budget * 3 / 2
}

test "mandatory traces come out of the budget, down to the reserve" {
  (mandatory_bytes, room) = each((300_000, 200_000), (900_000, 25_000))
  var rng = random.new(7), sampler = Sampler.new(Policy { budget })
  summaries = inputs.service_traffic(edit rng, 5000)
  settings = sampler.sample(Batch.of(summaries + [mandatory(u32(mandatory_bytes))])).settings
  var expected = 0.0
  for summary in summaries {
    expected += F64(summary.bytes) * settings.chance(summary).probability()
  }

  expect (expected - F64(room)).abs() < 1.0
}

test "a new budget applies to the next batch" {
  var rng = random.new(8), sampler = Sampler.new(Policy { budget })
  _ = sampler.sample(service_batch(edit rng))
  sampler.policy.budget = 100 * budget
  expect sampler.sample(service_batch(edit rng)).settings.rate == Chance.certain()
}
