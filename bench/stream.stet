// Plays a collector's stream through one sampler, and times the package's share of the work.
// Standard output has a digest of every answer, so that two builds can be compared.

import clock { FineClock }
import random
import tracesample { Batch, Estimate, Policy, Route, Sample, Sampler, Summary, TraceId }

const typical_batch = 100_000

// Summaries that come singly arrive in messages of this many.
const message_size = 2000

// This is about what `Service` gives.
const mean_batch_bytes = 127_000 * 7300

fn main() -> u8 {
  args = Env.args()
  [percent_text, count_text, ..] = args else return usage()
  percent = percent_text.to_int() else return usage()
  count = count_text.to_int() else return usage()
  if not (0 <= percent <= 100 and count >= 1) { return usage() }

  var policy = Policy { budget: mean_batch_bytes * percent / 100 }, routes = 1
  match args[2..] {
    [] => {}
    ["--no-limit"] => policy.surge_percent = none
    ["--routes", number] => routes = number.to_int() else return usage()
    else => return usage()
  }

  if not (1 <= routes <= 4096) { return usage() }

  var service = Service.new(routes)
  var totals = Totals {}
  var times = Times {}
  var sampler = Sampler.new(policy)
  var rows = Batch.new(), is_by_rows = true
  start = FineClock.nanos()
  while totals.traces < count {
    size = service.batch_size()
    service.is_outage = count * 50 / 100 <= totals.traces < count * 52 / 100
    if is_by_rows {
      fill(edit rows, edit service, size, edit times)
      collect(edit sampler, rows, edit totals, edit times)
    } else {
      collect(edit sampler, service.columns(size), edit totals, edit times)
    }

    is_by_rows = not is_by_rows
  }

  times.whole = FineClock.nanos() - start
  Console.print("{totals}")
  Log.line("{times}")
  0
}

fn usage() -> u8 {
  Log.line("usage: stream BUDGET_PERCENT TRACES [--no-limit | --routes COUNT]")
  2
}

fn fill(edit batch: Batch, edit service: Service, size: Size, edit times: Times) {
  batch.clear()
  while batch.size() < size {
    message = List.filled_by(min(message_size, size - batch.size()), _ => service.summary())
    start = FineClock.nanos()
    for summary in message { batch.add(summary) }
    times.adding += FineClock.nanos() - start
  }
}

fn collect(edit sampler: Sampler, batch: Batch, edit totals: Totals, edit times: Times) {
  start = FineClock.nanos()
  sample = sampler.sample(batch)
  sampled = FineClock.nanos()
  totals.traces += batch.size()
  totals.add(sample)
  times.sampling += sampled - start
  times.reading += FineClock.nanos() - sampled
}

data Totals {
  traces: Int = 0,
  kept: Int = 0,
  kept_bytes: Int = 0,
  digest: u64 = 0,
  errors: Estimate = Estimate {},
  bytes: Estimate = Estimate {},
}

fn Totals.add(edit self, sample: Sample) {
  var digest = @digest
  for kept in sample.kept {
    digest = digest.rotate_left(5) +% (kept.summary.id.low ^ kept.weight().bits())
  }

  @digest = digest
  @kept += sample.kept.size
  @kept_bytes += sample.kept_bytes
  @errors.add(Estimate.count(sample.kept, summary => summary.is_error))
  @bytes.add(Estimate.total(sample.kept, summary => F64(summary.bytes)))
}

Totals is Shown {
  fn text(self) -> Text {
    percent = 100.0 * F64(@kept_bytes) / @bytes.value
    """
      kept {@kept} of {@traces} traces, {percent.to_fixed(2)}% of the bytes, digest {@digest.hex(16)}
      errors: {@errors.value} ± {@errors.standard_error()}
      bytes: {@bytes.value} ± {@bytes.standard_error()}
      """
  }
}

// In nanoseconds. The whole run also includes making up the traffic.
data Times { adding: Int = 0, sampling: Int = 0, reading: Int = 0, whole: Int = 0 }

Times is Shown {
  fn text(self) -> LogLine {
    (add, sample, read_kept) = (@adding / 1_000_000, @sampling / 1_000_000, @reading / 1_000_000)
    all = add + sample + read_kept
    "add {add} + sample {sample} + read {read_kept} = {all} ms, of {@whole / 1_000_000} ms"
  }
}

// Log-normal numbers are slow to make, so durations and sizes are picked from tables of them.
type Service {
  rng: random.Rng,
  durations: List<u32>,
  sizes: List<u32>,
  routes: List<Route>,
  is_outage: Bool = false,
}

// The nth busiest route has about 1/n of the busiest one's traffic.
fn Service.new(route_count: Int) -> Service {
  var rng = random.new(1)
  durations = List.filled_by(1 << 16, _ => around(edit rng, 30_000.0, spread: 1.4))
  sizes = List.filled_by(1 << 16, _ => around(edit rng, 2048.0, spread: 1.6))
  routes = List<Route>.filled_by(if route_count == 1 { 0 } else { 1 << 16 }, _ => {
    u16(F64(route_count + 1).pow(rng.float()).to_int_clamped(1, route_count) - 1)
  })

  Service { rng, durations, sizes, routes }
}

fn around(edit rng: random.Rng, median: F64, spread: F64) -> u32 {
  u32((median * (spread * rng.normal()).exp()).to_int_clamped(0, u32.max_value()))
}

// One batch in 20 has any size at all, and the others are near the typical one.
fn Service.batch_size(edit self) -> Size {
  spread = if @rng.chance(0.05) { 2.0 } else { 0.4 }
  Int(around(edit @rng, F64(typical_batch), spread)).clamp(2000, 1_000_000)
}

inline fn Service.summary(edit self) -> Summary {
  id = TraceId { high: @rng.next(), low: @rng.next() }
  picks = @rng.next()
  errors_per_hundred = if @is_outage { 30 } else { 1 }
  Summary {
    id,
    micros: @durations[u16.wrap(picks)],
    bytes: @sizes[u16.wrap(picks >> 16)],
    is_error: u16.wrap(picks >> 32) < errors_per_hundred * 65_536 / 100,
    is_mandatory: u16.wrap(picks >> 48) < 65_536 / 5000,
    route: if @routes.is_empty() { 0 } else { @routes[u16.wrap(@rng.next())] },
  }
}

fn Service.columns(edit self, size: Size) -> Batch {
  var id_highs = List.filled(size, u64(0)), id_lows = List.filled(size, u64(0))
  var micros = List.filled(size, u64(0)), bytes = List.filled(size, u32(0))
  var is_error = List.filled(size, false), is_mandatory = List.filled(size, false)
  var routes = List<Route>.filled(size, 0)
  for at in 0..size {
    summary = @summary()
    (id_highs[at], id_lows[at]) = (summary.id.high, summary.id.low)
    (micros[at], bytes[at]) = (summary.micros, summary.bytes)
    (is_error[at], is_mandatory[at]) = (summary.is_error, summary.is_mandatory)
    routes[at] = summary.route
  }

  Batch.of_columns(id_highs, id_lows, micros, bytes, is_error, is_mandatory, routes)
}
