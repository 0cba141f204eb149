// Samples a made-up service for 16 minutes, with an outage in the middle, and then compares
// estimates from the kept traces with the truth, overall and for each route.

import random
import tracesample { AccountLine, Batch, Estimate, Kept, Policy, Route, Sampler, Summary, TraceId }

const budget = 4_000_000

// A route is its endpoint's position here.
const endpoints: List<Text> = ["/home", "/search", "/checkout", "/refund"]

fn main() {
  var rng = random.new(1), sampler = Sampler.new(Policy { budget })
  var everything = List<Summary>(), stored = List<Kept>()
  var accounts = List<AccountLine>()

  // This one doesn't favor quiet routes, for comparison.
  var even = Sampler.new(Policy { budget, quietest: 1 }), even_accounts = List<AccountLine>()

  Console.print("The budget is {budget.with_commas()} bytes a minute.\n")
  Console.print("minute   traces   base rate   kept      bytes")
  for minute in 1..=16 {
    summaries = minute_of_traffic(edit rng, is_outage: 5 <= minute <= 7)
    batch = Batch.of(summaries)
    sample = sampler.sample(batch)

    rate = "1 in {(1.0 / sample.settings.rate.probability()).to_fixed(0)}"
    var line = column(minute, 6) + column(summaries.size, 9) + rate.pad_start(12)
    line += column(sample.kept.size, 7) + column(sample.kept_bytes, 11)
    if sample.overrun is some(overrun) { line += "  over by {overrun.excess_bytes.with_commas()}" }
    Console.print(line)
    if sample.warning() is some(warning) { Console.print("        warning: {warning}") }

    stored.extend(sample.kept)
    everything.extend(summaries)
    accounts.extend(sample.account)
    even_accounts.extend(even.sample(batch).account)
  }

  used = 100.0 * F64(stored.sum(kept => Int(kept.summary.bytes))) / F64(16 * budget)
  Console.print("\nThat's {used.to_fixed(1)}% of the budget in all.\n")
  Console.print("               truth    kept   estimate")
  compare("all", everything, stored, _ => true)
  compare("errors", everything, stored, summary => summary.is_error)
  compare("over 1 s", everything, stored, summary => summary.micros > 1_000_000)
  compare("over 64 kB", everything, stored, summary => summary.bytes > 64_000)
  compare("mandatory", everything, stored, summary => summary.is_mandatory)
  compare_routes(accounts, even_accounts, stored)
}

// In the outage, clients retry, and more requests fail.
fn minute_of_traffic(edit rng: random.Rng, is_outage: Bool) -> List<Summary> {
  List.filled_by(if is_outage { 300_000 } else { 200_000 }, _ => Summary {
    id: TraceId { high: rng.next(), low: rng.next() },
    micros: u64(around(edit rng, 30_000.0)),
    bytes: u32(around(edit rng, 1500.0)),
    is_error: rng.chance(if is_outage { 0.02 } else { 0.002 }),
    is_mandatory: rng.chance(0.0001),
    route: any_route(edit rng),
  })
}

// Only 1 request in 10,000 is a refund.
fn any_route(edit rng: random.Rng) -> Route {
  match rng.below(10_000) {
    0 => 3
    1..=100 => 2
    101..=2000 => 1
    else => 0
  }
}

// Returns a number that's usually near the median, and now and then far above it.
fn around(edit rng: random.Rng, median: F64) -> Int {
  (median * rng.normal().exp()).to_int() else panic("a normal number is never that large")
}

fn compare(name: Str, everything: [Summary], stored: [Kept], matches: fn(Summary) -> Bool) {
  estimate = Estimate.count(stored, matches)
  truth = column(everything.count(matches), 10)
  kept = column(stored.count(one => matches(one.summary)), 8)
  Console.print("{name.pad_end(10)}{truth}{kept}{with_margin(estimate)}")
}

// The accounts give each route's true count, even if nothing of it was kept.
fn compare_routes(accounts: [AccountLine], even_accounts: [AccountLine], stored: [Kept]) {
  Console.print("\n               truth    kept   estimate             kept if not favored")
  for found in Estimate.count_by_route(stored, _ => true) {
    lines = accounts.filter(line => line.route == found.route)
    even_lines = even_accounts.filter(line => line.route == found.route)
    var text = endpoints[found.route].pad_end(10) + column(lines.sum(line => line.traces), 10)
    text += column(lines.sum(line => line.kept_traces), 8) + with_margin(found.estimate).pad_end(24)
    Console.print(text + column(even_lines.sum(line => line.kept_traces), 19))
  }
}

fn with_margin(estimate: Estimate) -> Text {
  "{rounded(estimate.value).pad_start(11)} ± {rounded(2.0 * estimate.standard_error())}"
}

fn column(number: Int, width: Size) -> Text { number.with_commas().pad_start(width) }

fn rounded(number: F64) -> Text { number.to_fixed(0).with_commas() }
