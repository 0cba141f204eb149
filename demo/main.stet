// Samples a made-up service for 16 minutes, with an outage in the middle, and then compares
// estimates from the kept traces with the truth.

import random
import tracesample { Batch, Estimate, Kept, Policy, Sampler, Summary, TraceId }

const budget = 4_000_000

fn main() {
  var rng = random.new(1), sampler = Sampler.new(Policy { budget })
  var everything = List<Summary>(), stored = List<Kept>()

  Console.print("The budget is {budget.with_commas()} bytes a minute.\n")
  Console.print("minute   traces   base rate   kept      bytes")
  for minute in 1..=16 {
    summaries = minute_of_traffic(edit rng, is_outage: 5 <= minute <= 7)
    sample = sampler.sample(Batch.of(summaries))

    rate = "1 in {(1.0 / sample.settings.rate.probability()).to_fixed(0)}"
    var line = column(minute, 6) + column(summaries.size, 9) + rate.pad_start(12)
    line += column(sample.kept.size, 7) + column(sample.kept_bytes, 11)
    if sample.overrun is some(overrun) { line += "  over by {overrun.excess_bytes.with_commas()}" }
    Console.print(line)

    stored.extend(sample.kept)
    everything.extend(summaries)
  }

  used = 100.0 * F64(stored.sum(kept => Int(kept.summary.bytes))) / F64(16 * budget)
  Console.print("\nThat's {used.to_fixed(1)}% of the budget in all.\n")
  Console.print("               truth    kept   estimate")
  compare("all", everything, stored, _ => true)
  compare("errors", everything, stored, summary => summary.is_error)
  compare("over 1 s", everything, stored, summary => summary.micros > 1_000_000)
  compare("over 64 kB", everything, stored, summary => summary.bytes > 64_000)
  compare("mandatory", everything, stored, summary => summary.is_mandatory)
}

// In the outage, clients retry, and more requests fail.
fn minute_of_traffic(edit rng: random.Rng, is_outage: Bool) -> List<Summary> {
  List.filled_by(if is_outage { 300_000 } else { 200_000 }, _ => Summary {
    id: TraceId { high: rng.next(), low: rng.next() },
    micros: u64(around(edit rng, 30_000.0)),
    bytes: u32(around(edit rng, 1500.0)),
    is_error: rng.chance(if is_outage { 0.02 } else { 0.002 }),
    is_mandatory: rng.chance(0.0001),
  })
}

// Returns a number that's usually near the median, and now and then far above it.
fn around(edit rng: random.Rng, median: F64) -> Int {
  (median * rng.normal().exp()).to_int() else panic("a normal number is never that large")
}

fn compare(name: Str, everything: [Summary], stored: [Kept], matches: fn(Summary) -> Bool) {
  estimate = Estimate.count(stored, matches)
  truth = column(everything.count(matches), 10)
  kept = column(stored.count(one => matches(one.summary)), 8)
  margin = rounded(2.0 * estimate.standard_error())
  Console.print("{name.pad_end(10)}{truth}{kept}{rounded(estimate.value).pad_start(11)} ± {margin}")
}

fn column(number: Int, width: Size) -> Text { number.with_commas().pad_start(width) }

fn rounded(number: F64) -> Text { number.to_fixed(0).with_commas() }
