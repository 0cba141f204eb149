import random
import /test/inputs
import ./kinds { first_error_kind }
import ./settings { Favors }
import ./trace { TraceId }

const plain_settings = Settings { rate: Chance.certain() }

// Each entry is a route, a kind and its bytes.
fn breakdown_of(entries: [(Route, Kind, Int)], mandatory_bytes: ByteCount = 0) -> Breakdown {
  var totals = Map<CellKey, ByteCount>()
  for (route, kind, bytes) in entries {
    if bytes > 0 { totals.get_or_insert(key_of(route, kind), 0) += bytes }
  }

  cells = totals.keys().sorted().map(key => Cell { key, bytes: totals[key] })
  Breakdown { cells, mandatory_bytes }
}

fn unrouted_breakdown(entries: [(Kind, Int)], mandatory_bytes: ByteCount = 0) -> Breakdown {
  breakdown_of(entries.map(((kind, bytes)) => (Route(0), kind, bytes)), mandatory_bytes)
}

fn measured(summaries: [Summary]) -> Breakdown {
  var traffic = Traffic {}
  for summary in summaries { traffic.add(summary) }
  batch = Batch.of(summaries)
  Breakdown.of(batch, RouteIndex.of(batch.routes), traffic)
}

test "a key gives back its route and kind" (route: Route, kind: Kind) {
  expect route_in_key(key_of(route, kind)) == route and kind_in_key(key_of(route, kind)) == kind
}

test "a breakdown has each route's bytes of each kind, and mandatory ones apart" (seed: u32) {
  var rng = random.new(seed)
  unrouted = inputs.odd_summaries(edit rng, rng.below(3 * classified_at_once) >> rng.below(8))
  for summaries in [inputs.on_odd_routes(edit rng, unrouted), unrouted] {
    others = summaries.filter(summary => not summary.is_mandatory)
    expect measured(summaries) == breakdown_of(
      others.map(summary => (summary.route, summary.kind(), Int(summary.bytes))),
      summaries.sum(summary => Int(summary.bytes) * Int(summary.is_mandatory)),
    )
  }
}

test "traces that are mandatory or have no bytes make no cells" {
  empty = Summary { id: TraceId { low: 0 }, micros: 1, bytes: 0, route: 7 }
  expect measured([empty, Summary { ..empty, bytes: 9, is_mandatory: true }]) == breakdown_of([], 9)
}

test "the average moves a quarter of the way" {
  var average = unrouted_breakdown([(0, 400)], mandatory_bytes: 100)
  average.blend(unrouted_breakdown([(1, 400)], mandatory_bytes: 500))
  expect average == unrouted_breakdown([(0, 300), (1, 100)], mandatory_bytes: 200)
}

test "each route's average of a kind moves by itself, and is dropped when it reaches zero" {
  var average = breakdown_of([(0, 3, 400), (1, 3, 1), (4095, 255, 2)])
  average.blend(breakdown_of([(0, 2, 1), (2, 3, 1), (4095, 255, 2)]))
  expect average == breakdown_of([(0, 2, 1), (0, 3, 300), (2, 3, 1), (4095, 255, 2)])
}

test "a kind's bytes are its sum over the routes" {
  factors = breakdown_of([(0, 0, 450), (7, 0, 450), (7, 1, 50), (9, 1, 50)]).rarity(16)
  expect factors[..3] == [1, 3, 16]
}

test "rarity is the square root of how much scarcer a kind is, up to the limit" {
  factors = unrouted_breakdown([(0, 5000), (1, 10_000), (2, 2500), (3, 100), (4, 1)]).rarity(16)
  expect factors[..6] == [1, 1, 2, 10, 16, 16]
}

test "a rarer kind never gets a lower factor" (traffic: Traffic, rarest: Factor, a: Kind, b: Kind) {
  factors = on_route_0(traffic).rarity(rarest)
  if traffic.bytes_by_kind[a] <= traffic.bytes_by_kind[b] { expect factors[a] >= factors[b] }
}

test "expected bytes count each kind at its chance, leave out mandatory traces, and round up" {
  breakdown = unrouted_breakdown([(0, 1000), (first_error_kind, 100)], mandatory_bytes: 7)
  expect breakdown.expected_bytes(Settings { rate: Chance.certain() }) == 1100
  expect breakdown.expected_bytes(Settings { rate: Chance.one_in(2) }) == 500 + 100
  expect breakdown.expected_bytes(Settings { rate: Chance.one_in(32) }) == 32 + 25
  expect breakdown.expected_bytes(Settings { rate: Chance { parts: 1 } }) == 1
}

test "expected bytes may be more than an Int holds" {
  breakdown = on_route_0(Traffic { bytes_by_kind: [Int.max_value(); kind_count] })
  expect breakdown.expected_bytes(plain_settings) == i128(Int.max_value()) * kind_count
}

test "room that a certain kind can't use goes to the others" {
  breakdown = unrouted_breakdown([(0, 1000), (first_error_kind, 100)])
  expect breakdown.rate_that_fits(plain_settings, 600) == Chance.one_in(2)
  expect breakdown.rate_that_fits(plain_settings, 1100) == Chance.certain()
  expect breakdown.rate_that_fits(plain_settings, 0) == Chance { parts: 1 }
}

expect unrouted_breakdown([]).rate_that_fits(plain_settings, 0) == Chance.certain()

fn fits(breakdown: Breakdown, settings: Settings, parts: Int, room: Int) -> Bool {
  tried = Settings { ..settings, rate: Chance { parts } }
  var cost: i128 = 0
  for cell in breakdown.cells {
    parts_on_route =
      tried.chance_of_kind(kind_in_key(cell.key)).parts * tried.route_factor(route_in_key(cell.key))
    cost += i128(cell.bytes) * min(parts_on_route, all_parts)
  }

  cost <= i128(room) * all_parts
}

fn expect_highest_fit(breakdown: Breakdown, settings: Settings, room: Int) {
  parts = breakdown.rate_that_fits(settings, room).parts
  expect parts == 1 or fits(breakdown, settings, parts, room)
  expect parts == all_parts or not fits(breakdown, settings, parts + 1, room)
}

test "the rate is the highest that fits" (traffic: Traffic, settings: Settings, room: ByteCount) {
  expect_highest_fit(on_route_0(traffic), settings, room)
}

test "the rate is the highest that fits, with each route's factor" (seed: u32) {
  var rng = random.new(seed)
  summaries = inputs.on_odd_routes(edit rng, inputs.odd_summaries(edit rng, 100))
  settings = inputs.odd_settings_for(edit rng, summaries)
  expect_highest_fit(measured(summaries), settings, rng.below(1 << rng.below(38)))
}

test "the rate is the highest that fits, past many bends" (seed: u32) {
  var rng = random.new(seed)
  breakdown = unrouted_breakdown(
    List.filled_by(100, _ => (rng.below(kind_count), rng.below(1 << rng.below(40))))
  )
  settings = Settings { ..plain_settings, rarity: breakdown.rarity(max(rng.below(1025), 1)) }
  expect_highest_fit(breakdown, settings, rng.below(1 << rng.below(42)))
}

// This kind becomes certain between 31 and 32 parts, and the line through 31 fills the room at
// 31.99.
test "the rate gets past a bend that lies between two whole rates" {
  var settings = Settings {
    ..plain_settings,
    favors: Favors { error: 267, slow_micros: 1, slowest: 886 },
  }

  settings.rarity[223] = 581
  breakdown = unrouted_breakdown([(223, 1_833_105_289_571_681_329)])
  expect breakdown.rate_that_fits(settings, 1_877_148_554_401_637_476) == Chance.certain()
}

test "room for all of the traffic keeps all of it" (settings: Settings, kind: Kind, bytes: u32) {
  expect unrouted_breakdown([(kind, Int(bytes))]).rate_that_fits(settings, bytes)
    == Chance.certain()
}
