// Holds on to samples under a memory limit, which counts a list's spare room as well as its items.

import tasks
import tracesample { Batch, Policy, Sample, Sampler, Summary, TraceId }

fn main() { mandatory_traces_first() }

// The batch takes 6 MB, and the samples 10 MB in all.
fn mandatory_traces_first() {
  _ = tasks.isolated(limits: tasks.Limits { memory: 64 << 20 }, () => {
    batch = Batch.of(List.filled_by(200_000, n => {
      Summary { id: TraceId { low: u64(n) }, micros: 1, bytes: 2000, is_mandatory: n < 2000 }
    }))

    var sampler = Sampler.new(Policy { budget: 4_000_000 }), samples = List<Sample>()
    for _ in 0..100 { samples.push(sampler.sample(batch)) }
    samples.size
  })
}
