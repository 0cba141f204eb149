import random
import /tests/inputs
import ./trace { Summary, TraceId }

// Each entry is a route, a kind and its bytes.
fn breakdown_of(entries: [(Route, Kind, Int)], mandatory_bytes: ByteCount = 0) -> Breakdown {
  var totals = Map<CellKey, ByteCount>()
  for (route, kind, bytes) in entries {
    if bytes > 0 { totals.get_or_insert(key_of(route, kind), 0) += bytes }
  }

  cells = totals.keys().sorted().map(key => Cell { key, bytes: totals[key] })
  Breakdown { cells, mandatory_bytes }
}

fn measured(summaries: [Summary]) -> Breakdown {
  var traffic = Traffic {}
  for summary in summaries { traffic.add(summary) }
  batch = Batch.of(summaries)
  if not batch.has_routes() { return Breakdown.of_route_0(traffic) }
  Breakdown.by_route(batch, RouteIndex.of(batch.routes), traffic)
}

test "a key gives back its route and kind" (route: Route, kind: Kind) {
  expect route_of(key_of(route, kind)) == route and kind_of(key_of(route, kind)) == kind
}

test "a breakdown has each route's bytes of each kind, and mandatory ones apart" (seed: u32) {
  var rng = random.new(seed)
  unrouted = inputs.odd_summaries(edit rng, rng.below(3 * stretch_size) >> rng.below(8))
  for summaries in [inputs.on_odd_routes(edit rng, unrouted), unrouted] {
    others = summaries.filter(summary => not summary.is_mandatory)
    expect measured(summaries) == breakdown_of(
      others.map(summary => (summary.route, summary.kind(), Int(summary.bytes))),
      summaries.sum(summary => Int(summary.bytes) * Int(summary.is_mandatory)),
    )
  }
}

test "traces that are mandatory or have no bytes make no cells" {
  empty = Summary { id: TraceId { low: 0 }, micros: 1, bytes: 0, route: 7 }
  expect measured([empty, Summary { ..empty, bytes: 9, is_mandatory: true }]) == breakdown_of([], 9)
}
