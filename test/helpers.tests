// The traces, batches and checks that several test files share. Random ones are in inputs.tests.

import tracesample {
  Batch, Discrepancy, Estimate, Policy, Route, Sample, Sampler, Settings, Summary, TraceId,
}

// This budget holds 500 ordinary traces.
pub const default_policy = Policy { budget: 1_000_000 }

pub const ordinary = Summary { id: TraceId { low: 0 }, micros: 20_000, bytes: 2000 }
pub const ordinary_mandatory = Summary { ..ordinary, is_mandatory: true }

pub fn on_route(route: Route) -> Summary { Summary { ..ordinary, route } }

pub fn mandatory(bytes: u32) -> Summary {
  Summary { id: TraceId { low: 0 }, micros: 1, bytes, is_mandatory: true }
}

// Each run is a number of traces, and what they're like. An identifier's high half is the batch's
// number, and its low half is the trace's position.
pub fn batch_of(number: u64, runs: [(Int, Summary)]) -> Batch {
  var batch = Batch.new()
  for (count, like) in runs {
    for _ in 0..count {
      batch.add(Summary { ..like, id: TraceId { high: number, low: u64(batch.size()) } })
    }
  }

  batch
}

pub fn ordinary_batch(number: u64, size: Size = 100_000) -> Batch {
  batch_of(number, [(size, ordinary)])
}

pub fn next_settings(sampler: Sampler) -> Settings {
  sampler.next_settings() else panic("it has seen traffic")
}

pub fn announced_rate(sampler: Sampler) -> Int { next_settings(sampler).rate.parts }

pub fn rate_and_count(sample: Sample) -> (Int, Int) {
  (sample.settings.rate.parts, sample.kept.size)
}

pub fn rounded(estimate: Estimate, places: Int) -> Text {
  "{estimate.value.to_fixed(places)} ± {estimate.standard_error().to_fixed(places)}"
}

pub fn figures(discrepancy: Discrepancy?, places: Int) -> Text? {
  discrepancy.map(found => "{rounded(found.estimate, places)} against {found.exact}")
}

pub fn expect_close(estimate: Estimate, truth: Int) {
  expect (estimate.value - F64(truth)).abs() <= 3.0 * estimate.standard_error()
}

// `estimates_with` samples the same traffic under a seed, and returns an estimate of each truth.
// Adding up many seeds shows a bias that's too small to see in one.
pub fn expect_unbiased(truths: [Int], estimates_with: fn(u32) -> List<Estimate>) {
  seeds = 100
  var sums = List.filled(truths.size, Estimate {})
  for seed in 0..seeds {
    estimates = estimates_with(u32(seed))
    for at, edit sum in sums { sum.add(estimates[at]) }
  }

  for at, sum in sums { expect_close(sum, seeds * truths[at]) }
}
