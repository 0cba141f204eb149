// Numbers the routes that are in use, so that a table by route needs rows only for those.

import ./trace { Route }

pub type RouteIndex {
  // In order, once each. A route's place here is its slot.
  pub readonly routes: List<Route>,
  slots: List<u16>,
}
  claim every slot, route in @routes { route < @slots.size and @slots[route] == slot }
  claim every later in 0..@routes.size {
    every earlier in 0..later { @routes[earlier] < @routes[later] }
  }

pub spec fn RouteIndex.has(self, route: Route) -> Bool {
  route < @slots.size and @slots[route] < @routes.size and @routes[@slots[route]] == route
}

// It has the column's routes, and no others.
pub spec fn RouteIndex.is_of(self, column: [Route]) -> Bool {
  (every route in column { @has(route) }) and every route in @routes { column.has(route) }
}

pub fn RouteIndex.of(column: [Route]) -> RouteIndex {
  claim result.is_of(column)

  highest = column.max() else return RouteIndex { routes: [], slots: [] }

  // Until the routes are sorted, a slot only marks those that have been seen.
  var routes = List<Route>(), slots = List.filled(Int(highest) + 1, u16(0))
  for at, route in column {
    invariant every seen in routes { seen <= highest and slots[seen] == 1 and column.has(seen) }
    invariant every seen in 0..slots.size { slots[seen] == 0 or routes.has(u16(seen)) }
    invariant every seen in column[..at] { slots[seen] != 0 }
    invariant every later in 0..routes.size {
      every earlier in 0..later { routes[earlier] != routes[later] }
    }

    if slots[route] == 0 {
      slots[route] = 1
      routes.push(route)
    }
  }

  routes.sort()
  for slot, route in routes { slots[route] = u16(slot) }
  RouteIndex { routes, slots }
}

// The route has to be one of the index's.
pub inline fn RouteIndex.slot(self, route: Route) -> Size { @slots[route] }
