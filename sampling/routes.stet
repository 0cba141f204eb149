// Numbers the routes that are in use, so that a table by route needs rows only for those.

import ./trace { Route }

pub type RouteIndex {
  // In order, once each. A route's place here is its slot.
  pub readonly routes: List<Route>,
  slots: List<u16>,
}

pub fn RouteIndex.of(column: [Route]) -> RouteIndex {
  highest = column.max() else return RouteIndex { routes: [], slots: [] }

  // Until the routes are sorted, a slot only marks those that have been seen.
  var routes = List<Route>(), slots = List.filled(Int(highest) + 1, u16(0))
  for route in column {
    if slots[route] == 0 {
      slots[route] = 1
      routes.push(route)
    }
  }

  routes.sort()
  for slot, route in routes { slots[route] = u16(slot) }
  RouteIndex { routes, slots }
}

// The route has to be one of the index's.
pub inline fn RouteIndex.slot(self, route: Route) -> Size { @slots[route] }
