import random
import ./kinds { Kind, first_error_kind }
import ./settings { Favors }
import ./trace { TraceId }

const plain_settings = Settings { rate: Chance.certain() }

fn traffic_of(entries: [(Kind, Int)]) -> Traffic {
  var traffic = Traffic {}
  for (kind, bytes) in entries { traffic.bytes_by_kind[kind] = bytes }
  traffic
}

test "mandatory bytes are counted apart" {
  summary = Summary { id: TraceId { low: 0 }, micros: 5, bytes: 10 }
  var traffic = Traffic {}
  traffic.add(summary)
  traffic.add(summary)
  traffic.add(Summary { ..summary, is_mandatory: true })
  expect traffic == Traffic { ..traffic_of([(3, 20)]), mandatory_bytes: 10 }
}

test "the average moves a quarter of the way" {
  var average = Traffic { ..traffic_of([(0, 400)]), mandatory_bytes: 100 }
  average.blend(Traffic { ..traffic_of([(1, 400)]), mandatory_bytes: 500 })
  expect average == Traffic { ..traffic_of([(0, 300), (1, 100)]), mandatory_bytes: 200 }
}

test "rarity is the square root of how much scarcer a kind is, up to the limit" {
  factors = traffic_of([(0, 5000), (1, 10_000), (2, 2500), (3, 100), (4, 1)]).rarity(16)
  expect factors[..6] == [1, 1, 2, 10, 16, 16]
}

test "a rarer kind never gets a lower factor" (traffic: Traffic, rarest: Factor, a: Kind, b: Kind) {
  factors = traffic.rarity(rarest)
  if traffic.bytes_by_kind[a] <= traffic.bytes_by_kind[b] { expect factors[a] >= factors[b] }
}

test "expected bytes count each kind at its chance, leave out mandatory traces, and round up" {
  traffic = Traffic { ..traffic_of([(0, 1000), (first_error_kind, 100)]), mandatory_bytes: 7 }
  expect traffic.expected_bytes(Settings { rate: Chance.certain() }) == 1100
  expect traffic.expected_bytes(Settings { rate: Chance.one_in(2) }) == 500 + 100
  expect traffic.expected_bytes(Settings { rate: Chance.one_in(32) }) == 32 + 25
  expect traffic.expected_bytes(Settings { rate: Chance { parts: 1 } }) == 1
}

test "expected bytes may be more than an Int holds" {
  traffic = Traffic { bytes_by_kind: [Int.max_value(); kind_count] }
  expect traffic.expected_bytes(plain_settings) == i128(Int.max_value()) * kind_count
}

test "room that a certain kind can't use goes to the others" {
  traffic = traffic_of([(0, 1000), (first_error_kind, 100)])
  expect traffic.rate_that_fits(plain_settings, 600) == Chance.one_in(2)
  expect traffic.rate_that_fits(plain_settings, 1100) == Chance.certain()
  expect traffic.rate_that_fits(plain_settings, 0) == Chance { parts: 1 }
}

expect Traffic {}.rate_that_fits(plain_settings, 0) == Chance.certain()

fn fits(traffic: Traffic, settings: Settings, parts: Int, room: Int) -> Bool {
  tried = Settings { ..settings, rate: Chance { parts } }
  var cost: i128 = 0
  for kind, bytes in traffic.bytes_by_kind {
    cost += i128(bytes) * tried.chance_of_kind(kind).parts
  }

  cost <= i128(room) * all_parts
}

fn expect_highest_fit(traffic: Traffic, settings: Settings, room: Int) {
  parts = traffic.rate_that_fits(settings, room).parts
  expect parts == 1 or fits(traffic, settings, parts, room)
  expect parts == all_parts or not fits(traffic, settings, parts + 1, room)
}

test "the rate is the highest that fits" (traffic: Traffic, settings: Settings, room: ByteCount) {
  expect_highest_fit(traffic, settings, room)
}

test "the rate is the highest that fits, past many bends" (seed: u32) {
  var rng = random.new(seed)
  traffic =
    traffic_of(List.filled_by(100, _ => (rng.below(kind_count), rng.below(1 << rng.below(40)))))
  settings = Settings { ..plain_settings, rarity: traffic.rarity(max(rng.below(1025), 1)) }
  expect_highest_fit(traffic, settings, rng.below(1 << rng.below(42)))
}

// This kind becomes certain between 31 and 32 parts, and the line through 31 fills the room at
// 31.99.
test "the rate gets past a bend that lies between two whole rates" {
  var settings = Settings {
    ..plain_settings,
    favors: Favors { error: 267, slow_micros: 1, slowest: 886 },
  }

  settings.rarity[223] = 581
  traffic = traffic_of([(223, 1_833_105_289_571_681_329)])
  expect traffic.rate_that_fits(settings, 1_877_148_554_401_637_476) == Chance.certain()
}

test "room for all of the traffic keeps all of it" (settings: Settings, kind: Kind, bytes: u32) {
  expect traffic_of([(kind, Int(bytes))]).rate_that_fits(settings, bytes) == Chance.certain()
}
