// Times the package on made-up traffic. Its argument is the number of traces in a batch.

import random
import tracesample { Batch, Policy, Sampler, Settings, Summary, TraceId, select }
import extra/timing

fn main() -> u8 {
  [argument] = Env.args() else return usage()
  count = argument.to_int() else return usage()
  if count < 1 { return usage() }

  var rng = random.new(1)
  summaries = List.filled_by(count, _ => any_summary(edit rng))
  var batch = Batch.of(summaries)

  // The budget is a hundredth of the traffic.
  var sampler = Sampler.new(Policy { budget: summaries.sum(summary => Int(summary.bytes)) / 100 })
  settings = sampler.sample(batch).settings

  rows = timing.inputs_with_size([summaries], "traces", _ => count)
  columns = timing.inputs_with_size([batch], "traces", _ => count)
  report = timing.run(timing.Options { rounds: 20 }, (edit bench) => {
    bench.time("keeps", rows, input => input.count(summary => settings.keeps(summary)))
    bench.time("select", columns, input => select(input, settings))
    bench.time("sample", columns, input => sampler.sample(input))
    bench.time("refill", rows, input => {
      batch.clear()
      for summary in input { batch.add(summary) }
      batch.size()
    })
  })

  Console.print(report.text())
  0
}

fn usage() -> u8 {
  Log.line("usage: bench TRACES_PER_BATCH")
  2
}

fn any_summary(edit rng: random.Rng) -> Summary {
  Summary {
    id: TraceId { high: rng.next(), low: rng.next() },
    micros: u64((20_000.0 * rng.normal().exp()).to_int_clamped(0, 1 << 40)),
    bytes: u32(500 + rng.below(6000)),
    is_error: rng.chance(0.01),
    is_mandatory: rng.chance(0.0002),
  }
}
