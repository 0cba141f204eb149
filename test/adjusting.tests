// How a Sampler chooses each batch's settings. These state the rules in README.md and NOTES.md one
// by one, in numbers that can be worked out by hand, and then try them together against the model.

import random
import tracesample { Batch, Chance, Policy, Sampler, Settings, Summary, TraceId }
import ./helpers { default_policy, mandatory, next_settings, ordinary_batch, rate_and_count }
import ./inputs
import ./model

// Nothing favors a trace of these kinds, other than being rare.
fn quick(bytes: u32, micros: u64 = 1) -> Summary {
  Summary { id: TraceId { low: 0 }, micros, bytes }
}

// As a power of two, this makes every rate for it a whole number of parts.
const flood_bytes = 1 << 30

// The bytes that these settings would be expected to keep of a flood.
fn aim(settings: Settings) -> F64 {
  F64(flood_bytes) * settings.chance(quick(flood_bytes)).probability()
}

test "a kind is favored for being rare up to the policy's limit, and so is one that's new" {
  (rarest, scarce_factor) = each((1, 1), (3, 3), (16, 16), (40, 30), (1024, 30))
  var sampler = Sampler.new(Policy { budget: 0, rarest })
  (common, scarce, unseen) = (quick(900, micros: 1), quick(1, micros: 2), quick(1, micros: 4))
  first = sampler.sample(Batch.of([common, scarce])).settings
  for settings in [first, next_settings(sampler)] {
    expect [common, scarce, unseen].map(summary => settings.rarity[summary.kind()])
      == [1, scarce_factor, rarest]
  }
}

test "rarity goes by the running average, and not by the latest batch" {
  var sampler = Sampler.new(Policy { budget: 0, rarest: 100 })
  (usual, new) = (quick(3600, micros: 1), quick(1200, micros: 2))
  _ = sampler.sample(Batch.of([usual]))
  _ = sampler.sample(Batch.of([new]))

  // The averages are now 2,700 and 300 bytes.
  rarity = next_settings(sampler).rarity
  expect rarity[usual.kind()] == 1 and rarity[new.kind()] == 3
}

test "mandatory traces don't make their kind common" {
  var sampler = Sampler.new(Policy { budget: 0 })
  batch = Batch.of([quick(400, micros: 2), quick(100), mandatory(4000)])
  expect sampler.sample(batch).settings.rarity[quick(100).kind()] == 2
}

test "when mandatory traces take the whole budget, the others get the policy's reserve" {
  reserve_percent = each(1, 5, 37, 100)
  var sampler = Sampler.new(Policy { budget: 1000, reserve_percent })
  first = sampler.sample(Batch.of([mandatory(each(1000, 5000)), quick(flood_bytes)])).settings
  expect aim(first) == F64(10 * reserve_percent)
  expect aim(next_settings(sampler)) == F64(10 * reserve_percent)
}

test "a small budget still has a reserve" {
  var sampler = Sampler.new(Policy { budget: 10 })
  expect aim(sampler.sample(Batch.of([mandatory(10), quick(flood_bytes)])).settings) == 1.0
}

test "with no reserve, the others get the lowest rate" {
  var sampler = Sampler.new(Policy { budget: 1000, reserve_percent: 0 })
  expect sampler.sample(Batch.of([mandatory(1000), quick(10)])).settings.rate.parts == 1
}

test "a batch repays a quarter of the debt, or half of its room if that's less" {
  (debt, repayment) = each((0, 0), (1, 1), (400, 100), (1996, 499), (2000, 500), (3000, 500))
  var sampler = Sampler.new(Policy { budget: 3000 - debt })
  _ = sampler.sample(Batch.of([mandatory(3000), quick(flood_bytes)]))
  expect sampler.debt == debt

  // This leaves 1,000 bytes beside the mandatory trace.
  sampler.policy.budget = 4000
  expect aim(next_settings(sampler)) == F64(1000 - repayment)
}

test "a batch repays at least a hundredth of a deep debt" {
  (debt, room) = each((50_000, 500), (50_100, 499), (80_000, 200), (99_900, 1))
  var sampler = Sampler.new(Policy { budget: 0 })
  _ = sampler.sample(Batch.of([mandatory(u32(debt)), quick(flood_bytes)]))
  expect sampler.debt == debt

  // The budget leaves 1,000 bytes beside the mandatory trace.
  sampler.policy = Policy { budget: debt + 1000, reserve_percent: 0 }
  expect aim(next_settings(sampler)) == F64(room)
}

test "the rate falls at once after a larger batch, and rises slowly after a smaller one" {
  // After five floods and then one, the average is four.
  (floods, planned_for) = each((8, 8), (1, 4))
  var sampler = Sampler.new(Policy { budget: 1024 })
  _ = sampler.sample(Batch.of(List.filled(5, quick(flood_bytes))))
  _ = sampler.sample(Batch.of(List.filled(floods, quick(flood_bytes))))
  expect aim(next_settings(sampler)) == F64(1024 / planned_for)
}

test "one trace is enough to learn from, even one of no size" {
  var sampler = Sampler.new(Policy { budget: 1000 })
  _ = sampler.sample(Batch.of([quick(0)]))
  expect next_settings(sampler).rate == Chance.certain()
}

test "an empty batch teaches nothing" {
  var sampler = Sampler.new(Policy { budget: 1000 })
  _ = sampler.sample(Batch.new())
  expect sampler.next_settings() is none

  _ = sampler.sample(Batch.of([quick(flood_bytes)]))
  _ = sampler.sample(Batch.new())
  expect aim(next_settings(sampler)) == 1000.0
}

test "a new seed changes which traces the next batch keeps, but not its rate" {
  (seed, count, first_position) = each((0, 516, 373), (7, 486, 212))
  var sampler = Sampler.new(default_policy)
  _ = sampler.sample(ordinary_batch(0))
  sampler.policy.seed = u32(seed)
  sample = sampler.sample(ordinary_batch(1))
  expect rate_and_count(sample) == (21_474_836, count) and sample.kept[0].position == first_position
}

test "steady traffic ends up with the same settings, whatever came before it" (seed: u32) {
  var rng = random.new(seed)
  past = Batch.of(inputs.odd_summaries(edit rng, 4))
  steady = Batch.of(inputs.odd_summaries(edit rng, 4))

  // With the whole budget in reserve, debt makes no difference.
  policy = Policy { budget: rng.below(1 << rng.below(34)), reserve_percent: 100 }
  var veteran = Sampler.new(policy), newcomer = Sampler.new(policy)
  _ = veteran.sample(past)

  // Four traces have under 2^34 bytes, and that times (3/4)^82 is under one.
  for _ in 0..82 { _ = veteran.sample(steady) }
  expect veteran.sample(steady).settings == newcomer.sample(steady).settings
}

// Runs each batch under its own policy.
fn expect_the_models_settings(steps: [(Policy, List<Summary>)]) {
  var sampler = Sampler.new(Policy { budget: 0 }), seen = List<List<Summary>>(), debt = 0
  for (policy, summaries) in steps {
    guides = if seen.is_empty() { [summaries] } else { seen }
    announced = model.settings_after(guides, policy, debt)
    expected = model.limited(announced, summaries, policy, debt)
    sampler.policy = policy
    expect seen.is_empty() or sampler.next_settings() == announced
    expect sampler.sample(Batch.of(summaries)).settings == expected

    kept_bytes = model.select(summaries, expected).sum(kept => Int(kept.summary.bytes))
    debt = max(debt + kept_bytes - policy.budget, 0)
    if not summaries.is_empty() { seen.push(summaries) }
  }
}

test "generated policies and batches get the model's settings" (
  steps: List<(Policy, List<Summary>)>,
) {
  expect_the_models_settings(steps)
}

// Generated budgets are seldom near a batch's size, where debt, room and the reserve all matter. So
// this gives each batch a budget and a surge limit that are, and `varied` changes the rest.
fn expect_the_models_settings_when_tight(
  edit rng: random.Rng,
  batches: [List<Summary>],
  varied: fn(edit random.Rng, Policy) -> Policy,
) {
  expect_the_models_settings(batches.map(summaries => {
    tight = Policy {
      budget: rng.below(2 + summaries.sum(summary => Int(summary.bytes))) >> rng.below(6),
      surge_percent: if rng.chance(0.25) { none } else { 100 + (rng.below(400) >> rng.below(10)) },
    }

    (varied(edit rng, tight), summaries)
  }))
}

// Each batch has its own share of one pool of traces, so routes come and go.
fn batches_from_a_pool(edit rng: random.Rng) -> List<List<Summary>> {
  pool = inputs.on_odd_routes(edit rng, inputs.odd_summaries(edit rng, 60))
  List.filled_by(5, _ => {
    share = rng.float()
    pool.filter(_ => rng.chance(share))
  })
}

test "tight budgets get the model's settings" (seed: u32) {
  var rng = random.new(seed)
  batches = List.filled_by(6, _ => inputs.odd_summaries(edit rng, rng.below(1 << rng.below(8))))
  expect_the_models_settings_when_tight(edit rng, batches, (edit picks, tight) => Policy {
    ..tight,
    favors: inputs.odd_settings(edit picks).favors,
    rarest: 1 + picks.below(40),
    reserve_percent: picks.below(101) >> picks.below(5),
  })
}

test "tight budgets get the model's settings as routes come and go" (seed: u32) {
  var rng = random.new(seed)
  batches = batches_from_a_pool(edit rng)
  expect_the_models_settings_when_tight(edit rng, batches, (edit picks, tight) => {
    Policy { ..tight, quietest: 1 + picks.below(1 << picks.below(11)) }
  })
}

test "tight budgets get the model's settings as the floor moves" (seed: u32) {
  var rng = random.new(seed)
  batches = batches_from_a_pool(edit rng)
  expect_the_models_settings_when_tight(edit rng, batches, (edit picks, tight) => {
    Policy { ..tight, floor: inputs.odd_floor(edit picks) }
  })
}

test "batches get the model's settings on either side of a debt of 100 budgets" (seed: u32) {
  var rng = random.new(seed)
  pool = inputs.on_odd_routes(edit rng, inputs.odd_summaries(edit rng, 60))
    .map(summary => { Summary { ..summary, bytes: summary.bytes >> 12 } })

  budget = pool.sum(summary => Int(summary.bytes)) >> (3 + rng.below(6))
  flood = [mandatory(u32(99 * budget + rng.below(1 + 5 * budget)))]
  expect_the_models_settings(List.filled_by(6, number => {
    share = rng.float()
    policy = Policy {
      budget,
      reserve_percent: rng.below(101) >> rng.below(8),
      surge_percent: if rng.chance(0.1) { none } else { 100 + rng.below(400) },
      floor: if rng.chance(0.5) { inputs.odd_floor(edit rng) } else { Chance { parts: 1 } },
    }

    (policy, if number == 0 { flood } else { pool.filter(_ => rng.chance(share)) })
  }))
}
