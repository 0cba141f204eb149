test "a batch gives back the summaries that went in" (summaries: List<Summary>) {
  batch = Batch.of(summaries)
  expect List.filled_by(batch.size(), position => batch.at(position)) == summaries
}

test "adding one at a time makes the same batch, as its lists grow" {
  count = each(1, 1024, 1025, 16_385)
  summaries = List.filled_by(count, n => Summary {
    id: TraceId { high: u64(n), low: u64(n + 1) },
    micros: u64(n + 2),
    bytes: u32(n + 3),
    is_error: n % 2 == 0,
    is_mandatory: n % 3 == 0,
  })

  var batch = Batch.new()
  for summary in summaries { batch.add(summary) }
  expect batch == Batch.of(summaries)
}

test "a batch that's cleared holds only what's added next" (before: List<Summary>, next: Summary) {
  var batch = Batch.of(before)
  batch.clear()
  batch.add(next)
  expect batch == Batch.of([next])
}

test "columns make the same batch as summaries" {
  summary = Summary { id: TraceId { high: 1, low: 2 }, micros: 3, bytes: 4, is_error: true }
  expect Batch.of_columns([1], [2], [3], [4], [true], [false]) == Batch.of([summary])
}

test "a column of another size is refused" {
  odd = each(0..6)
  sizes = List.filled_by(6, column => if column == odd { 3 } else { 2 })
  expect Batch.of_columns(
    List.filled(sizes[0], u64(0)),
    List.filled(sizes[1], u64(0)),
    List.filled(sizes[2], u64(0)),
    List.filled(sizes[3], u32(0)),
    List.filled(sizes[4], false),
    List.filled(sizes[5], false),
  ) fails UnevenColumns { .. }
}

test "a refusal prints each column's size" {
  _ = Batch.of_columns([1; 2], [2; 2], [3; 3], [4; 2], [false; 2], [false; 2]) catch e {
    expect "{e}" == "a batch's columns must be equally long, but their sizes are [2, 2, 3, 2, 2, 2]"
    return
  }

  expect false
}

fn summary_on(route: Route) -> Summary {
  Summary { id: TraceId { high: 1, low: 2 }, micros: 3, bytes: 4, route }
}

fn three_columns(take routes: List<Route>?) -> Batch {
  Batch.of_columns([1; 3], [2; 3], [3; 3], [4; 3], [false; 3], [false; 3], routes)
}

test "routes make the same batch however they're given, wherever the first one comes" {
  routes: List<Route> = [each(0, 5), each(0, 4095), each(0, 5)]
  summaries = routes.map(summary_on)
  var batch = Batch.of([summary_on(9)])
  batch.clear()
  for summary in summaries { batch.add(summary) }
  expect List.filled_by(3, position => batch.at(position)) == summaries
  expect Batch.of(summaries) == batch and three_columns(routes) == batch
}

test "a column of routes is refused if it's of another size, even an empty one" {
  size = each(0, 2, 4)
  route: Route = each(0, 5)
  _ = three_columns(List.filled(size, route)) catch e {
    expect e.sizes == [3, 3, 3, 3, 3, 3, size]
    return
  }

  expect false
}
