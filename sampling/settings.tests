import ./trace { TraceId }

const ordinary = Summary { id: TraceId { low: 1 }, micros: 20_000, bytes: 2000 }

fn at_parts(parts: Int) -> Settings { Settings { rate: Chance { parts } } }

test "the factors for errors, slowness and rarity multiply the rate" {
  var settings = at_parts(1000)
  slow_error = Summary { ..ordinary, micros: 1_000_000, is_error: true }
  expect settings.chance(ordinary).parts == 1000
  expect settings.chance(Summary { ..ordinary, is_error: true }).parts == 8000
  expect settings.chance(Summary { ..ordinary, micros: 250_000 }).parts == 2000
  expect settings.chance(Summary { ..ordinary, micros: u64.max_value() }).parts == 16_000
  expect settings.chance(slow_error).parts == 40_000

  settings.rarity[slow_error.kind()] = 3
  expect settings.chance(slow_error).parts == 120_000
  expect settings.chance(ordinary).parts == 1000
}

test "a route's factor multiplies the other three, up to certainty" {
  var settings = at_parts(1000)
  settings.route_factors[9] = 5
  slow_error = Summary { ..ordinary, micros: 300_000, is_error: true, route: 9 }
  expect settings.chance(slow_error).parts == 120_000
  expect settings.chance(Summary { ..slow_error, route: 8 }).parts == 24_000

  settings.favors = Favors { error: 1024, slow_micros: 1, slowest: 1024 }
  settings.rarity[slow_error.kind()] = 1024
  settings.route_factors[9] = 3
  settings.rate = Chance { parts: 1 }
  expect settings.chance(slow_error).parts == 3_221_225_472

  settings.route_factors[9] = 1024
  expect settings.chance(slow_error) == Chance.certain()
  settings.rate = Chance.certain()
  expect settings.chance(slow_error) == Chance.certain()
}

test "every route's factor is 1 by default" (route: Route) {
  expect at_parts(1).route_factor(route) == 1
}

test "the largest factors give certainty, and don't overflow" {
  settings = Settings {
    rate: Chance.certain(),
    favors: Favors { error: max_factor, slow_micros: 1, slowest: max_factor },
    rarity: [max_factor; kind_count],
  }

  expect settings.chance(Summary { ..ordinary, is_error: true }) == Chance.certain()
}

test "a trace is kept just when its draw is below its chance" {
  draw = Int(ordinary.id.draw(0))
  expect not at_parts(draw).keeps(ordinary)
  expect at_parts(draw + 1).keeps(ordinary)
}

test "a mandatory trace is kept at the lowest rate" {
  expect not at_parts(1).keeps(ordinary)
  expect at_parts(1).keeps(Summary { ..ordinary, is_mandatory: true })
}

test "a slow trace is favored at least as much as promised" (favors: Favors, micros: u64) {
  settings = Settings { rate: Chance { parts: 1 }, favors }
  promised = min(i128(micros / favors.slow_micros) + 1, favors.slowest)
  expect promised <= settings.chance(Summary { ..ordinary, micros }).parts <= favors.slowest
}
