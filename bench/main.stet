// Times the package on made-up traffic. Its arguments are the number of traces in a batch, and
// optionally the number of routes.

import random
import tracesample { Batch, Policy, Sampler, Settings, Summary, TraceId, select }
import extra/timing

fn main() -> u8 {
  (count, routes) = match Env.args().map(argument => argument.to_int() else 0) {
    [traces] => (traces, 1)
    [traces, in_use] => (traces, in_use)
    else => return usage()
  }

  if not (count >= 1 and 1 <= routes <= 4096) { return usage() }

  var rng = random.new(1)
  summaries = List.filled_by(count, _ => any_summary(edit rng, routes))
  var batch = Batch.of(summaries)

  // The budget is a hundredth of the traffic.
  var sampler = Sampler.new(Policy { budget: summaries.sum(summary => Int(summary.bytes)) / 100 })
  settings = sampler.sample(batch).settings

  rows = timing.inputs_with_size([summaries], "traces", _ => count)
  columns = timing.inputs_with_size([batch], "traces", _ => count)
  report = timing.run(timing.Options { rounds: 20 }, (edit bench) => {
    bench.time("keeps", rows, input => input.count(summary => settings.keeps(summary)))
    bench.time("select", columns, input => select(input, settings))
    bench.time("sample", columns, input => sampler.sample(input))
    bench.time("refill", rows, input => {
      batch.clear()
      for summary in input { batch.add(summary) }
      batch.size()
    })
  })

  Console.print(report.text())
  0
}

fn usage() -> u8 {
  Log.line("usage: bench TRACES_PER_BATCH [ROUTES]")
  2
}

// The nth busiest route has about 1/n of the busiest one's traffic. They're spread over all 4,096.
fn any_summary(edit rng: random.Rng, routes: Int) -> Summary {
  Summary {
    id: TraceId { high: rng.next(), low: rng.next() },
    micros: u64((20_000.0 * rng.normal().exp()).to_int_clamped(0, 1 << 40)),
    bytes: u32(500 + rng.below(6000)),
    is_error: rng.chance(0.01),
    is_mandatory: rng.chance(0.0002),
    route: if routes == 1 {
      0
    } else {
      u16((F64(routes + 1).pow(rng.float()).to_int_clamped(1, routes) - 1) * 4095 / (routes - 1))
    },
  }
}
