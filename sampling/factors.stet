// Works out which kinds are rare, and which routes are quiet.

part of breakdown

spec fn cell_bytes_of_kind(cells: [Cell], kind: Int) -> Int {
  cells.sum(cell => if kind_in_key(cell.key) == kind { cell.bytes } else { 0 })
}

// No factor is over the limit, a kind with no bytes is at it, and a kind with fewer bytes than
// another never has a lower one.
pub spec fn Breakdown.ranks_kinds(self, factors: [Factor; kind_count], rarest: Factor) -> Bool {
  every kind in 0..kind_count {
    factors[kind] <= rarest
      and (cell_bytes_of_kind(@cells, kind) > 0 or factors[kind] == rarest)
      and every other in 0..kind_count {
        if cell_bytes_of_kind(@cells, kind) <= cell_bytes_of_kind(@cells, other) {
          factors[kind] >= factors[other]
        }
      }
  }
}

// Returns a factor for each kind.
pub fn Breakdown.rarity(self, rarest: Factor) -> [Factor; kind_count] {
  claim @ranks_kinds(result, rarest)

  var totals: [ByteCount; kind_count] = [0; kind_count]
  for at, cell in @cells {
    invariant every kind in 0..kind_count { totals[kind] == cell_bytes_of_kind(@cells[..at], kind) }

    totals[kind_in_key(cell.key)] += cell.bytes
  }

  var commonest = 0
  for bytes in totals { commonest = max(commonest, bytes) }

  var factors: [Factor; kind_count] = [rarest; kind_count]
  for kind, bytes in totals { factors[kind] = scarcity_factor(bytes, commonest, rarest) }
  factors
}

// Returns the factor for a kind or a route with these bytes, where none has more than `most_bytes`.
// One with 1/100 of that gets 10. The square root is halfway between sampling them all alike, which
// misses the scarce ones, and giving them all the same space, which leaves too little to estimate
// the totals.
fn scarcity_factor(bytes: ByteCount, most_bytes: ByteCount, cap: Factor) -> Factor {
  require bytes <= most_bytes

  if bytes == 0 { cap } else { min((most_bytes / bytes).isqrt(), cap) }
}

spec fn cell_bytes_of_route(cells: [Cell], route: Route) -> Int {
  cells.sum(cell => if route_in_key(cell.key) == route { cell.bytes } else { 0 })
}

spec fn are_silent(cells: [Cell]) -> Bool {
  every route: Route { cell_bytes_of_route(cells, route) == 0 }
}

// No factor is over the cap, and a route with fewer bytes than another never has a lower one. A
// route with no bytes is at the cap, unless no route has any, when all are at 1.
pub spec fn Breakdown.ranks_routes(
  self,
  listed: Map<Route, Factor>,
  unlisted: Factor,
  quietest: Factor,
) -> Bool {
  every route: Route {
    bytes = cell_bytes_of_route(@cells, route)
    factor = listed.get(route) else unlisted
    factor <= quietest
      and (bytes > 0 or factor == if are_silent(@cells) { 1 } else { quietest })
      and every other: Route {
        if bytes <= cell_bytes_of_route(@cells, other) {
          factor >= (listed.get(other) else unlisted)
        }
      }
  }
}

// Returns a factor for each route that has bytes, and the factor for all the others.
pub fn Breakdown.route_factors(self, quietest: Factor) -> (Map<Route, Factor>, Factor) {
  claim @ranks_routes(result.0, result.1, quietest)

  totals = @bytes_by_route()
  var busiest = 0
  for _, bytes in totals { busiest = max(busiest, bytes) }
  prove busiest == 0 or any _, bytes in totals { bytes == busiest }
  prove every route: Route { cell_bytes_of_route(@cells, route) <= busiest }
  prove are_silent(@cells) == (busiest == 0)
  if busiest == 0 { return (Map(), 1) }

  var factors = Map<Route, Factor>()
  factors.reserve(totals.size)
  for route, bytes in totals {
    invariant every other: Route {
      (factors.get(other) else quietest)
        == if _rest.has(other) {
          quietest
        } else {
          scarcity_factor(totals.get(other) else 0, busiest, quietest)
        }
    }

    factors[route] = scarcity_factor(bytes, busiest, quietest)
  }

  prove every route: Route {
    (factors.get(route) else quietest)
      == scarcity_factor(cell_bytes_of_route(@cells, route), busiest, quietest)
  }

  proof fewer_bytes_never_get_less(busiest, quietest)
  (factors, quietest)
}

// A route's cells are together, so they're added up before it's looked up.
fn Breakdown.bytes_by_route(self) -> Map<Route, ByteCount> {
  claim every route: Route {
    (result.get(route) else 0) == cell_bytes_of_route(@cells, route)
  }

  var totals = Map<Route, ByteCount>(), run: ByteCount = 0
  for at, cell in @cells {
    invariant every other: Route {
      is_running = at < @cells.size and other == route_in_key(@cells[at].key)
      (totals.get(other) else 0) + (if is_running { run } else { 0 })
        == cell_bytes_of_route(@cells[..at], other)
    }

    run += cell.bytes
    route = route_in_key(cell.key)
    if at + 1 == @cells.size or route_in_key(@cells[at + 1].key) != route {
      totals.get_or_insert(route, 0) += run
      run = 0
    }
  }

  totals
}
