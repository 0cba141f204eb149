// Routes, from a Sampler's side. Tests that are named for a case have the owner's numbers.

import random
import tracesample { Batch, Policy, Route, Sample, Sampler, Summary, TraceId }
import ./inputs
import ./model

const default_policy = Policy { budget: 1_000_000 }
const usual = Summary { id: TraceId { low: 0 }, micros: 20_000, bytes: 2000 }

fn on(route: Route) -> Summary { Summary { ..usual, route } }

// Each run is a number of traces, and what they're like.
fn batch_of(number: u64, runs: [(Int, Summary)]) -> Batch {
  var batch = Batch.new()
  for (count, like) in runs {
    for _ in 0..count {
      batch.add(Summary { ..like, id: TraceId { high: number, low: u64(batch.size()) } })
    }
  }

  batch
}

fn lines(sample: Sample) -> List<(Int, Int, Int, Int, Int)> {
  sample.account.map(line => {
    (Int(line.route), line.traces, line.bytes, line.kept_traces, line.kept_bytes)
  })
}

test "case 1: traffic that's all on one route is sampled as if there were no routes" {
  route: Route = each(0, 4095)
  var sampler = Sampler.new(default_policy)
  for number, (rate, count) in [(21_474_836, 488), (21_474_836, 516), (21_303_037, 469)] {
    sample = sampler.sample(batch_of(u64(number), [(100_000, on(route))]))
    expect sample.settings.rate.parts == rate and sample.kept.size == count
    expect sample.kept.all(one => one.summary.route == route and one.chance.parts == rate)
    expect lines(sample) == [(Int(route), 100_000, 200_000_000, count, 2000 * count)]
  }
}

test "case 8: the account includes traces of no bytes" {
  ids: List<u64> = [0, 1, 2]
  batch = Batch.of_columns([0; 3], ids, [20_000; 3], [0, 10, 0], [false; 3], [false; 3], [5, 0, 5])
  var sampler = Sampler.new(default_policy)
  sample = sampler.sample(batch)
  expect sample.kept.map(one => one.summary.route) == [5, 0, 5]
  expect lines(sample) == [(0, 1, 10, 1, 10), (5, 2, 0, 2, 0)]
}

test "an empty batch has no lines" {
  var sampler = Sampler.new(default_policy)
  expect sampler.sample(Batch.new()).account.is_empty()
  _ = sampler.sample(batch_of(0, [(10, on(7))]))
  expect sampler.sample(Batch.new()).account.is_empty()
}

test "long batches get the model's account, with routes or without" (seed: u32) {
  var rng = random.new(seed), sampler = Sampler.new(Policy { budget: 1 << rng.below(40) })
  for _ in 0..3 {
    var summaries = inputs.odd_summaries(edit rng, rng.below(400))
    if rng.chance(0.7) { summaries = inputs.on_odd_routes(edit rng, summaries) }
    sample = sampler.sample(Batch.of(summaries))
    expect sample.account == model.account(summaries, sample.kept)
  }
}
