test "an index has each route once, in order, at its slot" (column: List<Route>) {
  index = RouteIndex.of(column + column)
  expect index.routes == Set.of(column).keys().sorted()
  for route in column { expect index.routes[index.slot(route)] == route }
}
