// Works out what traffic is expected to take, and what rate would fit.

part of breakdown

// What the rate is multiplied by for a cell's traces.
pub spec fn boost_at(settings: Settings, key: CellKey) -> Int {
  settings.boost(kind_in_key(key)) * settings.route_factor(route_in_key(key))
}

// What the traces of the first `count` cells would be expected to take at a rate of `parts`, in
// bytes times `all_parts`.
pub spec fn cost_of_cells(cells: [Cell], settings: Settings, parts: Int, count: Int) -> Int {
  require count <= cells.size
  decreases count

  if count <= 0 { return 0 }
  last = cells[count - 1]
  cost_of_cells(cells, settings, parts, count - 1)
    + last.bytes * min(parts * boost_at(settings, last.key), all_parts)
}

pub spec fn Breakdown.cost(self, settings: Settings, parts: Int) -> Int {
  cost_of_cells(@cells, settings, parts, @cells.size)
}

pub spec fn Breakdown.fits(self, settings: Settings, parts: Int, room: Int) -> Bool {
  @cost(settings, parts) <= room * all_parts
}

// A cell's boost is the product of four factors: error, slowness, rarity and route.
const max_cell_boost = max_factor * max_factor * max_factor * max_factor
type CellBoost = Int where 1 <= it <= max_cell_boost

// A kind's boost takes a division and a route's factor a search, so each is only worked out once.
fn Breakdown.boosts(self, settings: Settings) -> List<CellBoost> {
  claim result.size == @cells.size
  claim every at, cell in @cells { result[at] == boost_at(settings, cell.key) }

  var by_kind = [0; kind_count]
  var boosts = List<CellBoost>(), route: Route = 0, factor = settings.route_factor(0)
  boosts.reserve_exact(@cells.size)
  for at, cell in @cells {
    invariant factor == settings.route_factor(route)
    invariant every kind in 0..kind_count {
      by_kind[kind] == 0 or by_kind[kind] == settings.boost(kind)
    }

    invariant boosts.size == at,
      every done in 0..at { boosts[done] == boost_at(settings, @cells[done].key) }

    if route_in_key(cell.key) != route {
      route = route_in_key(cell.key)
      factor = settings.route_factor(route)
    }

    kind = kind_in_key(cell.key)
    if by_kind[kind] == 0 { by_kind[kind] = settings.boost(kind) }
    boosts.push(by_kind[kind] * factor)
  }

  boosts
}

// Returns the bytes that the traces that aren't mandatory are expected to take, rounded up.
fn Breakdown.expected_bytes(self, settings: Settings) -> i128 {
  claim result == @cost(settings, settings.rate.parts).ceil_div(all_parts)

  var cost: i128 = 0
  for at, boost in @boosts(settings) {
    cost += i128(@cells[at].bytes) * min(i128(settings.rate.parts) * boost, all_parts)
  }

  (cost + all_parts - 1) / all_parts
}

// Returns the highest rate, up to the settings' own, at which the traces that aren't mandatory
// would be expected to take no more than `limit` bytes, or the lowest rate if there's none.
pub fn Breakdown.rate_within(self, settings: Settings, limit: i128) -> Chance {
  require limit >= 0
  claim result.parts <= settings.rate.parts
  claim result.parts == 1 or @fits(settings, result.parts, limit)
  claim every higher in result.parts + 1..=settings.rate.parts {
    not @fits(settings, higher, limit)
  }

  if @expected_bytes(settings) <= limit { return settings.rate }
  @rate_that_fits(settings, Int(limit))
}

// Returns the highest rate at which the traces that aren't mandatory would be expected to take no
// more than `room` bytes, or the lowest rate if there's none. The settings' own rate is ignored.
pub fn Breakdown.rate_that_fits(self, settings: Settings, room: ByteCount) -> Chance {
  claim never panics
  claim terminates
  claim result.parts == 1 or @fits(settings, result.parts, room)
  claim every higher in result.parts + 1..=all_parts { not @fits(settings, higher, room) } by {
    cost_rises(@cells, settings, result.parts + 1, higher, @cells.size)
  }

  // The cost rises in a straight line with the rate, and bends down wherever a cell becomes
  // certain, so following the line never overshoots. Each pass follows the line through the next
  // rate up, since the line through this one would miss a bend between the two.
  boosts = @boosts(settings)
  var rate = Chance { parts: 1 }
  loop {
    // It never overshoots.
    invariant rate.parts == 1 or @fits(settings, rate.parts, room)
    decreases all_parts - rate.parts

    certain_boost = all_parts.ceil_div(rate.parts + 1)
    var room_left = i128(room), slope: i128 = 0
    for at, boost in boosts {
      invariant room_left == room - certain_bytes(@cells, settings, rate.parts + 1, at)
      invariant slope == slope_at(@cells, settings, rate.parts + 1, at)

      bytes = @cells[at].bytes
      certain = bytes * Int(boost >= certain_boost)
      room_left -= certain
      slope += i128(bytes - certain) * boost
    }

    proof cost_meets_the_line(@cells, settings, rate.parts + 1, @cells.size)
    proof cost_is_under_the_line(@cells, settings, rate.parts + 1, all_parts, @cells.size)
    if room_left < 0 { return rate }
    if slope == 0 { return Chance.certain() }
    parts = Int(min(room_left * all_parts / slope, all_parts))
    proof cost_is_under_the_line(@cells, settings, rate.parts + 1, parts, @cells.size)
    if parts <= rate.parts { return rate }
    rate = Chance { parts }
  }
}
