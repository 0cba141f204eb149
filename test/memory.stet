// Holds samples and batches under a memory limit, which counts a list's spare room too.

import random
import tasks
import tracesample { Batch, Chance, Policy, Sample, Sampler, Settings, Summary, TraceId, select }

// These are README.md's sizes.
const summary_bytes = 30
const kept_trace_bytes = 48

// A sample's settings have a factor for each kind.
const sample_bytes = 2200

// A list that grows by doubling has up to as much again to spare, and a forecast may be a bit out.
const spare_factor = 3

// This is for the stack, the allocator and whatever else doesn't grow with the traces.
const overhead_bytes = 1 << 20

fn main() {
  mandatory_traces_first()
  for seed in 0..60 { selections_take_about_their_size(seed) }
  for bits in 8..16 { limited_samples_take_their_size(1 << bits) }
  a_surge_needs_room_for_its_batch_once()
  a_batch_for_each_service()
  for bits in 6..20 { batches_take_about_their_size((1 << bits) + 1) }
  a_few_routes_dont_pay_for_all()
  every_route_takes_about_its_cells()
}

// The batch takes 6 MB, and the samples 10 MB in all.
fn mandatory_traces_first() {
  _ = tasks.isolated(limits: tasks.Limits { memory: 64 << 20 }, () => {
    batch = batch_with_run(200_000, from: 0, to: 2000)
    var sampler = Sampler.new(Policy { budget: 4_000_000 }), samples = List<Sample>()
    for _ in 0..100 { samples.push(sampler.sample(batch)) }
    samples.size
  })
}

// A run of winners, of any length and in any place, may mislead whatever forecasts the list's size.
fn selections_take_about_their_size(seed: Int) {
  var rng = random.new(seed)
  size = (1 << (12 + seed % 10)) + rng.below(4096)
  from = rng.below(size) >> rng.below(12)
  batch = batch_with_run(size, from, to: from + (size >> (5 + rng.below(4))))
  settings = Settings { rate: Chance.one_in(1 << (7 + rng.below(20))) }

  // A call may set aside room for its whole batch while it runs.
  copies = 32
  traces = size + spare_factor * copies * select(batch, settings).size
  limits = tasks.Limits { memory: overhead_bytes + traces * kept_trace_bytes }
  _ = tasks.isolated(
    limits: limits,
    () => List.filled_by(copies, _ => select(batch, settings)).size,
  )
}

// The batch is announced at the full rate, and the limit keeps about `count` of its traces.
fn limited_samples_take_their_size(count: Size) {
  batch = batch_with_run(16 * count, from: 0, to: 0)
  copies = 500_000 / count
  traces = batch.size() + (copies + 2) * limited_sample(batch, count).kept.size
  memory = overhead_bytes + copies * sample_bytes + traces * kept_trace_bytes
  _ = tasks.isolated(
    limits: tasks.Limits { memory },
    () => List.filled_by(copies, _ => limited_sample(batch, count)).size,
  )
}

// What the announced rate would have kept is gone before the limited list is made.
fn a_surge_needs_room_for_its_batch_once() {
  batch = batch_with_run(200_000, from: 0, to: 0)
  limits = tasks.Limits { memory: overhead_bytes + batch.size() * kept_trace_bytes }
  _ = tasks.isolated(limits: limits, () => limited_sample(batch, 80_000).kept.size)
}

fn limited_sample(batch: Batch, count: Size) -> Sample {
  var sampler = Sampler.new(Policy { budget: count * 1000 })
  _ = sampler.sample(Batch.of([ordinary(0)]))
  sampler.sample(batch)
}

// Their traces take 26 MB in all.
fn a_batch_for_each_service() {
  _ = tasks.isolated(limits: tasks.Limits { memory: 64 << 20 }, () => {
    List.filled_by(50, _ => added_singly(17_000)).size
  })
}

// The sizes are less than twice apart, so a list that grows by too much anywhere is caught soon
// after. Two million traces in all keep the overhead from hiding it.
fn batches_take_about_their_size(size: Size) {
  copies = 2_000_000 / size
  limits = tasks.Limits { memory: overhead_bytes + spare_factor * copies * size * summary_bytes }
  _ = tasks.isolated(limits: limits, () => List.filled_by(copies, _ => added_singly(size)).size)
}

// A table of even a byte for each route would take more than a sample's allowance here.
fn a_few_routes_dont_pay_for_all() {
  batch = Batch.of([0, 7, 4095].map(route => Summary { ..ordinary(route), route: u16(route) }))
  copies = 2000
  limits = tasks.Limits { memory: overhead_bytes + copies * 2 * (sample_bytes + 800) }
  _ = tasks.isolated(limits: limits, () => {
    List.filled_by(copies, _ => {
      var sampler = Sampler.new(Policy { budget: 1_000_000 })
      sample = sampler.sample(batch)
      (sampler, sample)
    }).size
  })
}

// With a count for every kind, just one batch's traffic would take 8 MB.
fn every_route_takes_about_its_cells() {
  batch = Batch.of(List.filled_by(4096, n => Summary { ..ordinary(n), route: u16(n) }))
  _ = tasks.isolated(limits: tasks.Limits { memory: overhead_bytes + (1 << 20) }, () => {
    var sampler = Sampler.new(Policy { budget: 100_000 })
    for _ in 0..3 { _ = sampler.sample(batch) }
    sampler.debt
  })
}

fn added_singly(size: Size) -> Batch {
  var batch = Batch.new()
  for n in 0..size { batch.add(ordinary(n)) }
  batch
}

// The traces in `from..to` are mandatory.
fn batch_with_run(size: Size, from: Int, to: Int) -> Batch {
  Batch.of(List.filled_by(size, n => Summary { ..ordinary(n), is_mandatory: from <= n < to }))
}

fn ordinary(n: Int) -> Summary {
  Summary { id: TraceId { low: u64(n) }, micros: 1, bytes: 2000 }
}
