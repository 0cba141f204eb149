// Warnings of estimates that are far out. Most of the exact figures are the owner's.

import random
import tracesample {
  Batch, Chance, Discrepancy, Estimate, Policy, Sample, Sampler, Settings, Summary, TraceId, select,
  Warning,
}
import ./helpers {
  batch_of, default_policy, figures, ordinary, ordinary_batch, ordinary_mandatory, rounded,
}
import ./inputs

fn first_sample(batch: Batch, policy: Policy = default_policy) -> Sample {
  var sampler = Sampler.new(policy)
  sampler.sample(batch)
}

fn count_warning(sample: Sample) -> Text? { figures(sample.warning()?.count, 2) }

fn bytes_warning(sample: Sample) -> Text? { figures(sample.warning()?.bytes, 0) }

fn warns_of_both(sample: Sample) -> Bool {
  count_warning(sample) is not none and bytes_warning(sample) is not none
}

fn count_of(sample: Sample) -> Text { rounded(Estimate.count(sample.kept, _ => true), 2) }

test "an outage that crowds out the ordinary traces warns of both totals" {
  var sampler = Sampler.new(default_policy)
  for number, kept in [488, 516] {
    sample = sampler.sample(ordinary_batch(u64(number)))
    expect sample.kept.size == kept and sample.warning() is none
  }

  timeout = Summary { ..ordinary, micros: 5_000_000, is_error: true, route: 3 }
  outage = [2, 3, 4].map(number => {
    sampler.sample(batch_of(u64(number), [(90_000, ordinary), (10_000, timeout)]))
  })

  expect outage.map(sample => sample.kept.size) == [988, 345, 400]
  expect outage.all(warns_of_both)
  expect count_warning(outage[0]) == "9882.41 ± 298.27 against 100000"
  expect bytes_warning(outage[0]) == "19764825 ± 596543 against 200000000"
}

test "a sample of nothing but mandatory traces warns of both totals" {
  runs = [(100_000, ordinary), (50, ordinary_mandatory)]
  var sampler = Sampler.new(Policy { budget: 100_000 })
  for number in 0..2 {
    sample = sampler.sample(batch_of(u64(number), runs))
    expect count_of(sample) == "80050.14 ± 56567.93" and sample.warning() is none
  }

  third = sampler.sample(batch_of(2, runs))
  expect count_warning(third) == "50.00 ± 0.00 against 100050"
  expect bytes_warning(third) == "100000 ± 0 against 200100000"
}

test "a sample that misses the large traces warns of the bytes alone" {
  runs = [(100_000, ordinary), (400, Summary { ..ordinary, bytes: 500_000 })]
  var sampler = Sampler.new(default_policy)
  first = sampler.sample(batch_of(0, runs))
  expect first.kept.size == 260 and first.warning() is none

  second = sampler.sample(batch_of(1, runs))
  expect second.kept.size == 268 and count_warning(second) is none
  expect bytes_warning(second) == "215369179 ± 13139386 against 400000000"
}

test "durations can be far out with no warning" {
  long = Summary { ..ordinary, micros: 600_000_000, bytes: 2_000_000 }
  sample = first_sample(batch_of(0, [(100_000, ordinary), (20, long)]))
  expect sample.kept.size == 75 and sample.warning() is none
  expect rounded(Estimate.total(sample.kept, summary => F64(summary.micros) / 1e6), 0)
    == "2220 ± 256"
}

test "sampling twice with one seed warns of both totals" {
  set_time_limit(120s)
  kept = select(ordinary_batch(0, 1_000_000), Settings { rate: Chance.one_in(10) })
  batch = Batch.of(kept.map(one => one.summary))

  again = first_sample(batch)
  expect again.kept.size == 5037 and warns_of_both(again)
  expect count_warning(again) == "1008397.35 ± 14172.89 against 100099"

  reseeded = first_sample(batch, Policy { ..default_policy, seed: 1 })
  expect reseeded.kept.size == 500 and reseeded.warning() is none
}

test "identifiers of zero warn of both totals" {
  var batch = ordinary_batch(0, 50_000)
  for _ in 0..50_000 { batch.add(ordinary) }
  sample = first_sample(batch)
  expect warns_of_both(sample)
  expect count_warning(sample) == "46600.00 ± 3045.23 against 100000"
}

test "traces of no bytes that share an identifier warn of the count alone" {
  var batch = ordinary_batch(0)
  for _ in 0..100_000 { batch.add(Summary { ..ordinary, bytes: 0 }) }
  sample = first_sample(batch)
  warning = sample.warning() else panic("the count is half the truth")
  expect sample.kept.size == 488 and warning.bytes is none
  expect "{warning}"
    == "estimated 97600.00 traces with a standard error of 4407.09, but there were 200000"
}

test "a little over four standard errors is a warning, and a little under isn't" {
  batch = ordinary_batch(0, 1000)
  over = first_sample(batch, Policy { budget: 40_000, seed: 383 })
  expect over.kept.size == 8 and warns_of_both(over)
  expect count_warning(over) == "400.00 ± 140.00 against 1000"

  under = first_sample(batch, Policy { budget: 40_000, seed: 103 })
  expect under.kept.size == 9 and under.warning() is none
  expect count_of(under) == "450.00 ± 148.49"
}

test "a sample that keeps nothing warns of both totals" {
  sample = first_sample(ordinary_batch(0, 10), Policy { budget: 0 })
  expect sample.kept.is_empty() and warns_of_both(sample)
  expect count_warning(sample) == "0.00 ± 0.00 against 10"
}

test "an empty batch has no warning, and nor has one that's all kept" {
  size = each(0, 400)
  sample = first_sample(ordinary_batch(0, size))
  expect sample.kept.size == size and sample.warning() is none
}

test "exactly four standard errors isn't a warning" {
  // Two traces at 1 chance in 2 count 4 ± 2, and the others lose.
  half = Settings { rate: Chance.one_in(2) }
  summaries = List.filled_by(100, n => Summary { ..ordinary, id: TraceId { low: u64(n) } })
  (size, expected) = each((12, none), (13, some("4.00 ± 2.00 against 13")))
  batch = Batch.of(
    summaries.filter(one => half.keeps(one))[..2]
      + summaries.filter(one => not half.keeps(one))[..size - 2]
  )

  sample = first_sample(batch, Policy { budget: 1000 * size })
  expect count_of(sample) == "4.00 ± 2.00" and count_warning(sample) == expected
  expect (sample.warning() is none) == (expected is none)
}

test "a batch that was all certain has no warning, even if its estimate is rounded" {
  set_time_limit(120s)
  batch = batch_of(0, [(2_100_000, Summary { ..ordinary, bytes: u32.max_value() })])
  sample = first_sample(batch, Policy { budget: Int.max_value() })
  expect Estimate.total(sample.kept, summary => F64(summary.bytes)).value != F64(sample.kept_bytes)
  expect sample.kept.size == batch.size() and sample.warning() is none
}

test "a warning prints each total that's out" {
  count = Discrepancy { estimate: Estimate { value: 400.0, variance: 19_600.0 }, exact: 1000 }
  bytes = Discrepancy { estimate: Estimate { value: 900.4, variance: 100.0 }, exact: 70 }
  of_count = "estimated 400.00 traces with a standard error of 140.00, but there were 1000"
  of_bytes = "estimated 900 bytes with a standard error of 10, but there were 70"
  expect "{Warning { count, bytes: none }}" == of_count
  expect "{Warning { count: none, bytes }}" == of_bytes
  expect "{Warning { count, bytes }}" == "{of_count}; {of_bytes}"
}

// Returns traffic that's hard to estimate in one of several ways, or in none.
fn awkward_traffic(edit rng: random.Rng) -> List<Summary> {
  count = rng.below(300) >> rng.below(4)
  summaries = inputs.service_traffic(edit rng, count)
  match rng.below(6) {
    0 => inputs.on_odd_routes(edit rng, inputs.odd_summaries(edit rng, count))
    1 => summaries.map(summary => Summary { ..summary, id: TraceId { low: summary.id.low % 3 } })
    2 => summaries.filter(summary => Settings { rate: Chance.one_in(4) }.keeps(summary))
    3 => summaries.map(summary => Summary { ..summary, bytes: summary.bytes << u32(rng.below(20)) })
    4 => summaries.map(summary => Summary { ..summary, bytes: 0, is_mandatory: false })
      + inputs.odd_summaries(edit rng, 2)
    else => summaries
  }
}

fn if_far_out(estimate: Estimate, exact: Int) -> Discrepancy? {
  margin = 4.0 * estimate.standard_error()
  if estimate.value - F64(exact) > margin or F64(exact) - estimate.value > margin {
    Discrepancy { estimate, exact }
  } else {
    none
  }
}

// Checks each warning of a short run against the traces themselves, and returns them.
fn checked_warnings(seed: u32) -> List<Warning?> {
  var rng = random.new(seed), sampler = Sampler.new(default_policy)
  List.filled_by(3, _ => {
    summaries = awkward_traffic(edit rng)
    all_bytes = summaries.sum(summary => Int(summary.bytes))
    sampler.policy.budget = all_bytes >> rng.below(8)
    sample = sampler.sample(Batch.of(summaries))

    count = if_far_out(Estimate.count(sample.kept, _ => true), summaries.size)
    bytes = if_far_out(Estimate.total(sample.kept, summary => F64(summary.bytes)), all_bytes)
    expect sample.warning()
      == if count is none and bytes is none { none } else { Warning { count, bytes } }

    sample.warning()
  })
}

test "any sample warns of just the totals that are over four standard errors out" (seed: u32) {
  _ = checked_warnings(seed)
}

test "that traffic gives each kind of warning, for estimates that are high and low" {
  warnings = List.filled_by(100, seed => checked_warnings(u32(seed))).join([])
  expect Set.of(warnings.map(found => (found?.count is none, found?.bytes is none))).size == 4
  for totals in [warnings.filter_map(w => w?.count), warnings.filter_map(w => w?.bytes)] {
    expect Set.of(totals.map(total => total.estimate.value > F64(total.exact))).size == 2
  }
}
