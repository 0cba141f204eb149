// Routes, from a Sampler's side. Most of the exact figures are the owner's.

import json
import random
import tracesample {
  Batch, Estimate, Overrun, Policy, Route, Sample, Sampler, Settings, Summary, TraceId, select,
}
import ./helpers {
  batch_of, default_policy, expect_unbiased, next_settings, on_route, ordinary, ordinary_batch,
  ordinary_mandatory, rounded,
}
import ./inputs
import ./model

fn lines(sample: Sample) -> List<(Int, Int, Int, Int, Int)> {
  sample.account.map(line => {
    (Int(line.route), line.traces, line.bytes, line.kept_traces, line.kept_bytes)
  })
}

// Returns the routes whose factor isn't this one, with theirs.
fn factors_other_than(usual_factor: Int, settings: Settings) -> List<(Int, Int)> {
  List
    .filled_by(4096, route => (route, Int(settings.route_factor(u16(route)))))
    .filter(((_, factor)) => factor != usual_factor)
}

fn counts(sample: Sample) -> List<Text> {
  Estimate
    .count_by_route(sample.kept, _ => true)
    .map(line => { "{line.route}: {rounded(line.estimate, 2)}" })
}

test "traffic that's all on one route is sampled as if there were no routes" {
  route: Route = each(0, 4095)
  var sampler = Sampler.new(default_policy)
  for number, (rate, count) in [(21_474_836, 488), (21_474_836, 516), (21_303_037, 469)] {
    sample = sampler.sample(batch_of(u64(number), [(100_000, on_route(route))]))
    expect sample.settings.rate.parts == rate and sample.kept.size == count
    expect sample.kept.all(one => one.summary.route == route and one.chance.parts == rate)
    expect lines(sample) == [(Int(route), 100_000, 200_000_000, count, 2000 * count)]
  }
}

test "a quiet route is favored" {
  var sampler = Sampler.new(default_policy)
  sample = sampler.sample(batch_of(0, [(99_900, on_route(0)), (100, on_route(7))]))
  expect factors_other_than(64, sample.settings) == [(0, 1), (7, 31)]
  expect sample.settings.rate.parts == 20_849_355
  expect lines(sample) == [(0, 99_900, 199_800_000, 471, 942_000), (7, 100, 200_000, 12, 24_000)]
  expect sample.kept.count(one => one.summary.route == 7 and one.chance.parts == 646_330_005) == 12
  expect counts(sample) == ["0: 97026.00 ± 4459.86", "7: 79.74 ± 21.22"]
}

test "with a cap of 1, a quiet route isn't favored" {
  var sampler = Sampler.new(Policy { ..default_policy, quietest: 1 })
  sample = sampler.sample(batch_of(0, [(99_900, on_route(0)), (100, on_route(7))]))
  expect sample.settings.rate.parts == 21_474_836
  expect sample.account.map(line => line.kept_traces) == [488, 0]
}

test "a route that has nothing kept is in the account, but has no estimate" {
  var sampler = Sampler.new(default_policy)
  sample = sampler.sample(batch_of(0, [(99_999, on_route(0)), (1, on_route(4095))]))
  expect sample.settings.route_factor(4095) == 64 and sample.settings.rate.parts == 21_461_315
  expect lines(sample) == [(0, 99_999, 199_998_000, 487, 974_000), (4095, 1, 2000, 0, 0)]
  expect Estimate.count_by_route(sample.kept, _ => true).map(line => line.route) == [0]
}

test "a move to a new route is limited, and its factor then falls" {
  var sampler = Sampler.new(default_policy)
  _ = sampler.sample(batch_of(0, [(100_000, on_route(0))]))
  announced = next_settings(sampler)
  expect announced.rate.parts == 21_474_836 and announced.route_factor(1) == 64

  batch = batch_of(1, [(50_000, on_route(0)), (50_000, on_route(1))])
  surge = sampler.sample(batch)
  expect surge.settings.rate.parts == 1_321_528
  expect surge.settings == Settings { ..announced, rate: surge.settings.rate }
  expect surge.account.map(line => line.kept_traces) == [19, 946]
  expect surge.overrun == Overrun { excess_bytes: 930_000, mandatory_bytes: 0 }
  expect select(batch, surge.settings) == surge.kept

  third = sampler.sample(batch_of(2, [(50_000, on_route(0)), (50_000, on_route(1))]))
  expect factors_other_than(64, third.settings) == [(0, 1), (1, 2)]
  expect third.settings.rate.parts == 10_987_957
  expect third.account.map(line => line.kept_traces) == [116, 250]
  expect sampler.debt == 662_000
}

test "with the limit off, a move to a new route floods in" {
  var sampler = Sampler.new(Policy { ..default_policy, surge_percent: none })
  _ = sampler.sample(batch_of(0, [(100_000, on_route(0))]))
  surge = sampler.sample(batch_of(1, [(50_000, on_route(0)), (50_000, on_route(1))]))
  expect surge.account.map(line => line.kept_traces) == [281, 16_060]
}

test "mandatory traces are in the account, but don't make their route busy" {
  var sampler = Sampler.new(default_policy)
  mandatory = Summary { ..on_route(3), is_mandatory: true }
  sample =
    sampler.sample(batch_of(0, [(99_000, on_route(0)), (300, mandatory), (100, on_route(3))]))
  expect sample.settings.route_factor(3) == 31 and sample.settings.rate.parts == 8_413_256
  expect lines(sample) == [(0, 99_000, 198_000_000, 203, 406_000), (3, 400, 800_000, 305, 610_000)]
  expect sample.overrun == Overrun { excess_bytes: 16_000, mandatory_bytes: 600_000 }
  expect counts(sample)[1] == "3: 382.34 ± 35.69"
}

test "while no route has recent bytes, every factor is 1" {
  var sampler = Sampler.new(default_policy)
  first = sampler.sample(batch_of(0, [(10, ordinary_mandatory)]))
  second = sampler.sample(ordinary_batch(1))
  for sample in [first, second] { expect factors_other_than(1, sample.settings).is_empty() }
  expect second.settings.rate.parts == 2_684_354 and second.kept.size == 987
  expect second.kept.all(one => one.chance.parts == 42_949_664)
}

test "the account includes traces of no bytes" {
  ids: List<u64> = [0, 1, 2]
  batch = Batch.of_columns([0; 3], ids, [20_000; 3], [0, 10, 0], [false; 3], [false; 3], [5, 0, 5])
  var sampler = Sampler.new(default_policy)
  sample = sampler.sample(batch)
  expect sample.kept.map(one => one.summary.route) == [5, 0, 5]
  expect lines(sample) == [(0, 1, 10, 1, 10), (5, 2, 0, 2, 0)]
}

test "an empty batch has no lines" {
  var sampler = Sampler.new(default_policy)
  expect sampler.sample(Batch.new()).account.is_empty()
  _ = sampler.sample(batch_of(0, [(10, on_route(7))]))
  expect sampler.sample(Batch.new()).account.is_empty()
}

test "long batches get the model's account, with routes or without" (seed: u32) {
  var rng = random.new(seed), sampler = Sampler.new(Policy { budget: 1 << rng.below(40) })
  for _ in 0..3 {
    var summaries = inputs.odd_summaries(edit rng, rng.below(400))
    if rng.chance(0.7) { summaries = inputs.on_odd_routes(edit rng, summaries) }
    sample = sampler.sample(Batch.of(summaries))
    expect sample.account == model.account(summaries, sample.kept)
  }
}

test "a new cap applies to the next batch" {
  var sampler = Sampler.new(default_policy)
  batch = batch_of(0, [(900, on_route(1)), (1, on_route(2))])
  _ = sampler.sample(batch)
  (cap, factor) = each((1, 1), (29, 29), (30, 30), (1024, 30))
  sampler.policy.quietest = cap
  settings = sampler.sample(batch).settings
  expect [settings.route_factor(1), settings.route_factor(2), settings.route_factor(3)]
    == [1, factor, cap]
}

test "a route that has stopped is forgotten in the end" {
  var sampler = Sampler.new(default_policy)
  _ = sampler.sample(batch_of(0, [(1, on_route(1)), (1, on_route(2))]))
  for _ in 0..30 { _ = sampler.sample(batch_of(1, [(1, on_route(1))])) }
  expect next_settings(sampler).route_factors.keys() == [1]
}

test "any traffic gets the same samples on one route as on none" (seed: u32, route: Route) {
  var rng = random.new(seed)
  policy = Policy { budget: 1 << rng.below(36), quietest: 1 + rng.below(1024) }
  var without = Sampler.new(policy), with_one = Sampler.new(policy)
  for _ in 0..4 {
    summaries = inputs.odd_summaries(edit rng, rng.below(200) >> rng.below(8))
    expected = without.sample(Batch.of(summaries))
    found = with_one.sample(Batch.of(summaries.map(summary => Summary { ..summary, route })))
    expect found.settings.rate == expected.settings.rate
    expect found.kept.map(one => (one.position, one.chance))
      == expected.kept.map(one => (one.position, one.chance))
  }
}

// Each route has about half the traffic of the one before.
fn routed_traffic(edit rng: random.Rng, count: Size) -> List<Summary> {
  inputs.service_traffic(edit rng, count).map(summary => {
    Summary { ..summary, route: u16(min(rng.next().trailing_zeros(), 7)) }
  })
}

test "steady traffic on routes comes close to the budget" {
  budget = 500_000
  var rng = random.new(1), sampler = Sampler.new(Policy { budget }), total = 0
  for _ in 0..20 {
    total += sampler.sample(Batch.of(routed_traffic(edit rng, 5000))).kept_bytes
  }

  expect 20 * budget * 95 / 100 <= total <= 20 * budget * 101 / 100
}

test "each route's estimates are unbiased, even in a limited batch" {
  var rng = random.new(2)
  summaries = routed_traffic(edit rng, 4000)
  batch = Batch.of(summaries)
  truths = List.filled_by(8, route => summaries.count(summary => summary.route == route))
  expect_unbiased(truths, seed => {
    var sampler = Sampler.new(Policy { budget: 100_000, seed })
    _ = sampler.sample(Batch.of(summaries[..100]))
    announced = next_settings(sampler)
    sample = sampler.sample(batch)
    expect sample.settings.rate.parts < announced.rate.parts

    var by_route = List.filled(truths.size, Estimate {})
    for line in Estimate.count_by_route(sample.kept, _ => true) {
      by_route[line.route] = line.estimate
    }

    by_route
  })
}

test "a batch that's counted in pieces gets the model's settings and account" {
  set_time_limit(120s)
  var rng = random.new(3), sampler = Sampler.new(default_policy)
  summaries = routed_traffic(edit rng, each(2 << 15, (3 << 15) + 1, (4 << 15) + 259))
  sample = sampler.sample(Batch.of(summaries))
  expect sample.settings == model.settings_after([summaries], default_policy, 0)
  expect sample.account == model.account(summaries, sample.kept)
}

// Returns the percent of the budget that's used in the first 100 batches, and in the next 100. Each
// has 20 traces, on any of the routes.
fn use_when_spread_thinly(quietest: Int) -> List<Int> {
  budget = 10_000
  var rng = random.new(4), sampler = Sampler.new(Policy { budget, quietest })
  List.filled_by(2, _ => {
    var total = 0
    for _ in 0..100 {
      summaries = List.filled_by(20, _ => Summary {
        ..on_route(u16(rng.below(512))),
        id: TraceId { low: rng.next() },
      })

      total += sampler.sample(Batch.of(summaries)).kept_bytes
    }

    total / budget
  })
}

// Each batch is mostly on routes with few recent bytes, so it's a surge. See rule 9 in NOTES.md.
test "traffic that's spread thinly runs ahead of the budget until debt stops it, unless the cap is low" {
  set_time_limit(120s)
  usually = use_when_spread_thinly(64)
  expect 140 <= usually[0] <= 200 and 90 <= usually[1] <= 110
  for percent in use_when_spread_thinly(2) { expect 90 <= percent <= 105 }
}

data Message { settings: Settings }
Message is json.Json

test "settings can be sent as JSON, and those from before routes still open" {
  var sampler = Sampler.new(default_policy)
  settings = sampler.sample(batch_of(0, [(900, on_route(0)), (1, on_route(4095))])).settings
  expect json.try_decode<Message>(json.encode(Message { settings })) == Message { settings }

  earlier = json.decode<Message>(`{"settings":{"rate":{"parts":1000},"seed":7}}`)
  expect earlier.settings.seed == 7 and factors_other_than(1, earlier.settings).is_empty()
}
