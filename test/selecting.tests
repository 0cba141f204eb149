import random
import tracesample { AccountLine, Batch, Chance, Estimate, Sampler, Settings, Summary, select }
import ./helpers { default_policy, expect_close, ordinary_batch, rate_and_count }
import ./inputs
import ./model

test "generated summaries get the model's decisions" (
  summaries: List<Summary>,
  settings: Settings,
) {
  expect select(Batch.of(summaries), settings) == model.select(summaries, settings)
}

test "long batches get the model's decisions" (seed: u32, count: u8) {
  var rng = random.new(seed)
  summaries = inputs.odd_summaries(edit rng, 100 + Int(count))
  settings = inputs.odd_settings(edit rng)
  expect select(Batch.of(summaries), settings) == model.select(summaries, settings)
}

test "long batches with routes get the model's decisions" (seed: u32, count: u8) {
  var rng = random.new(seed)
  summaries = inputs.on_odd_routes(edit rng, inputs.odd_summaries(edit rng, 100 + Int(count)))
  settings = inputs.odd_settings_for(edit rng, summaries)
  expect select(Batch.of(summaries), settings) == model.select(summaries, settings)
}

test "a decision doesn't depend on the rest of the batch" (seed: u32, cut: u8) {
  var rng = random.new(seed)
  summaries = inputs.odd_summaries(edit rng, 256)
  settings = inputs.odd_settings(edit rng)
  joined =
    select(Batch.of(summaries[..cut]), settings) + select(Batch.of(summaries[cut..]), settings)
  whole = select(Batch.of(summaries), settings)
  expect joined.map(kept => (kept.summary, kept.chance))
    == whole.map(kept => (kept.summary, kept.chance))
}

test "a summary that's given twice is decided alike, and counted both times" {
  var batch = ordinary_batch(0, 50_000), sampler = Sampler.new(default_policy)
  for position in 0..50_000 { batch.add(batch.at(position)) }
  sample = sampler.sample(batch)
  expect rate_and_count(sample) == (21_474_836, 466)
  expect sample.kept[..233].map(one => one.position + 50_000)
    == sample.kept[233..].map(one => Int(one.position))
  expect sample.account == [
    AccountLine {
      route: 0,
      traces: 100_000,
      bytes: 200_000_000,
      kept_traces: 466,
      kept_bytes: 932_000,
    },
  ]
}

test "a sample can be thinned later by lowering the rate" (seed: u32) {
  var rng = random.new(seed)
  batch = Batch.of(inputs.odd_summaries(edit rng, 300))
  settings = inputs.odd_settings(edit rng)
  lower = Settings { ..settings, rate: Chance { parts: 1 + rng.below(settings.rate.parts) } }
  stored = Batch.of(select(batch, settings).map(kept => kept.summary))
  expect select(stored, lower).map(kept => kept.summary)
    == select(batch, lower).map(kept => kept.summary)
}

test "estimates are unbiased, and their standard errors are honest" {
  set_time_limit(120s)
  var rng = random.new(1)
  summaries = inputs.service_traffic(edit rng, 4000)
  batch = Batch.of(summaries)
  seeds = 200
  var sum = Estimate {}, covered = 0
  for seed in 0..seeds {
    kept = select(batch, Settings { rate: Chance.one_in(20), seed: u32(seed) })
    estimate = Estimate.count(kept, _ => true)
    sum.add(estimate)
    covered += Int((estimate.value - 4000.0).abs() <= 2.0 * estimate.standard_error())
  }

  expect_close(sum, 4000 * seeds)

  // It should be 191 of the 200, with a standard deviation of 3.
  expect 182 <= covered < seeds
}
