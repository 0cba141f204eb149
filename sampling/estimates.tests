import random
import /test/inputs
import ./trace { TraceId }

fn kept_one_in(n: Int, bytes: u32, is_error: Bool = false) -> Kept {
  summary = Summary { id: TraceId { low: 0 }, micros: 1, bytes, is_error }
  Kept { position: 0, summary, chance: Chance.one_in(n) }
}

expect kept_one_in(1, 0).weight() == 1.0
expect kept_one_in(all_parts, 0).weight() == 4_294_967_296.0
expect Estimate.count([], _ => true) == Estimate { value: 0.0, variance: 0.0 }

test "each trace counts for its weight, and a certain one adds no doubt" {
  kept = [kept_one_in(1, 100), kept_one_in(4, 10, is_error: true), kept_one_in(2, 1)]
  expect Estimate.count(kept, _ => true) == Estimate { value: 7.0, variance: 14.0 }
  expect Estimate.count(kept, summary => summary.is_error)
    == Estimate { value: 4.0, variance: 12.0 }

  bytes = Estimate.total(kept, summary => F64(summary.bytes))
  expect bytes == Estimate { value: 142.0, variance: 1202.0 }
}

test "a count is exactly a total of ones and zeros" (seed: u32, extra: u8) {
  var rng = random.new(seed)
  share = each(0.0, 0.1, 1.0)
  kept = List.filled_by(2 * Int(extra), _ => {
    kept_one_in(1 + rng.below(1 << rng.below(33)), 0, is_error: rng.chance(share))
  })

  expect Estimate.count(kept, summary => summary.is_error)
    == Estimate.total(kept, summary => if summary.is_error { 1.0 } else { 0.0 })
}

test "estimates of separate batches add up" {
  var estimate = Estimate { value: 10.0, variance: 9.0 }
  estimate.add(Estimate { value: 5.0, variance: 16.0 })
  expect estimate.value == 15.0 and estimate.standard_error() == 5.0
}

expect Estimate.count_by_route([], _ => true).is_empty()

test "a route is listed even if none of its traces match" {
  var kept = [kept_one_in(4, 10, is_error: true), kept_one_in(2, 1), kept_one_in(1, 100)]
  kept[0].summary.route = 4095
  expect Estimate.count_by_route(kept, summary => summary.is_error) == [
    RouteEstimate { route: 0, estimate: Estimate { value: 0.0, variance: 0.0 } },
    RouteEstimate { route: 4095, estimate: Estimate { value: 4.0, variance: 12.0 } },
  ]
}

test "estimates by route are exactly those of each route alone" (seed: u32, count: u8) {
  var rng = random.new(seed)
  summaries = inputs.on_odd_routes(edit rng, inputs.odd_summaries(edit rng, Int(count)))
  kept = summaries.map(summary => {
    Kept { position: 0, summary, chance: Chance.one_in(1 + rng.below(1 << rng.below(33))) }
  })

  routes = Set.of(summaries.map(summary => summary.route)).keys().sorted()
  expect Estimate.count_by_route(kept, summary => summary.is_error) == routes.map(route => {
    estimate = Estimate.count(kept, summary => summary.route == route and summary.is_error)
    RouteEstimate { route, estimate }
  })

  expect Estimate.total_by_route(kept, summary => F64(summary.bytes)) == routes.map(route => {
    alone = kept.filter(one => one.summary.route == route)
    RouteEstimate { route, estimate: Estimate.total(alone, summary => F64(summary.bytes)) }
  })
}
