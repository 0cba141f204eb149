// Holds summaries as a list for each field, which is the layout that vector loops read fastest.

import ./trace { Route, Summary, TraceId }

pub type Batch {
  pub readonly id_highs: List<u64>,
  pub readonly id_lows: List<u64>,
  pub readonly micros: List<u64>,
  pub readonly bytes: List<u32>,
  pub readonly is_error: List<Bool>,
  pub readonly is_mandatory: List<Bool>,
  // This is empty if every trace is on route 0, so that such a batch doesn't pay for routes.
  pub readonly routes: List<Route> = [],
}
  claim @id_highs.size == @bytes.size, @id_lows.size == @bytes.size, @micros.size == @bytes.size
  claim @is_error.size == @bytes.size, @is_mandatory.size == @bytes.size
  claim @routes.size == 0 or @routes.size == @bytes.size

pub data UnevenColumns { sizes: List<Int> }

UnevenColumns is Shown {
  fn text(self) -> Text {
    "a batch's columns must be equally long, but their sizes are {@sizes}"
  }
}

pub fn Batch.new() -> Batch {
  claim result.size() == 0

  Batch { id_highs: [], id_lows: [], micros: [], bytes: [], is_error: [], is_mandatory: [] }
}

pub fn Batch.of(summaries: [Summary]) -> Batch {
  claim result.size() == summaries.size
  claim every position, summary in summaries { result.at(position) == summary }

  var batch = Batch.new()
  batch.reserve(summaries.size)
  for summary in summaries { batch.push(summary) }

  // The routes weren't reserved, so they're the one column that may have grown past its size.
  batch.routes.shrink_to_fit()
  batch
}

// Makes a batch of summaries that are already in columns, without copying them. With no routes,
// every trace is on route 0.
pub fn Batch.of_columns(
  take id_highs: List<u64>,
  take id_lows: List<u64>,
  take micros: List<u64>,
  take bytes: List<u32>,
  take is_error: List<Bool>,
  take is_mandatory: List<Bool>,
  take routes: List<Route>? = none,
) -> Batch fails UnevenColumns {
  claim succeeds
    == ([id_highs.size, id_lows.size, micros.size, is_error.size, is_mandatory.size].all(
      size => size == bytes.size
    ) and (routes?.size else bytes.size) == bytes.size)
  claim if succeeds {
    result.size() == bytes.size and every position in 0..bytes.size {
      result.at(position) == Summary {
        id: TraceId { high: id_highs[position], low: id_lows[position] },
        micros: micros[position],
        bytes: bytes[position],
        is_error: is_error[position],
        is_mandatory: is_mandatory[position],
        route: if routes is some(column) { column[position] } else { 0 },
      }
    }
  }

  var sizes: List<Int> = [
    id_highs.size,
    id_lows.size,
    micros.size,
    bytes.size,
    is_error.size,
    is_mandatory.size,
  ]
  if routes is some(column) { sizes.push(column.size) }
  if sizes.any(size => size != bytes.size) { fail UnevenColumns { sizes } }

  var column = routes else []
  if column.all(route => route == 0) { column = [] }
  Batch { id_highs, id_lows, micros, bytes, is_error, is_mandatory, routes: column }
}

pub fn Batch.size(self) -> Size { @bytes.size }

internal fn Batch.has_routes(self) -> Bool { not @routes.is_empty() }

pub fn Batch.at(self, position: Size) -> Summary {
  require position < @size()

  Summary {
    id: TraceId { high: @id_highs[position], low: @id_lows[position] },
    micros: @micros[position],
    bytes: @bytes[position],
    is_error: @is_error[position],
    is_mandatory: @is_mandatory[position],
    route: if @has_routes() { @routes[position] } else { 0 },
  }
}

pub inline fn Batch.add(edit self, summary: Summary) {
  claim @size() == (old self).size() + 1 and @at(@size() - 1) == summary
  claim every position in 0..(old self).size() { @at(position) == (old self).at(position) }

  if @id_highs.size % traces_per_line == 0 { @prefetch_room() }
  @push(summary)
}

// Adding is limited by its writes to memory, so it asks for the cache lines ahead of them. Asking
// for the marks' lines too costs more than it saves.
const traces_per_line = 8
const prefetch_distance = 64

inline fn Batch.prefetch_room(self) {
  ahead = @id_highs.size + prefetch_distance
  @id_highs.prefetch(ahead)
  @id_lows.prefetch(ahead)
  @micros.prefetch(ahead)
  @bytes.prefetch(ahead)
}

inline fn Batch.push(edit self, summary: Summary) {
  // The compiler takes a `catch` to be rare. As a plain branch, this makes every `add` 40% slower.
  push_route(edit @routes, summary.route) catch _ {
    @routes.grow_by(@bytes.size, 0)
    @routes.push(summary.route)
  }

  @id_highs.push(summary.id.high)
  @id_lows.push(summary.id.low)
  @micros.push(summary.micros)
  @bytes.push(summary.bytes)
  @is_error.push(summary.is_error)
  @is_mandatory.push(summary.is_mandatory)
}

type FirstRoute {}

// Fails for the first trace that isn't on route 0, since the column then has to be filled in.
inline fn push_route(edit routes: List<Route>, route: Route) {
  if not routes.is_empty() { routes.push(route) } else if route != 0 { fail FirstRoute {} }
}

// This leaves out the routes, since a batch that turns out to have none mustn't pay for them.
inline fn Batch.reserve(edit self, more: Size) {
  @id_highs.reserve_exact(more)
  @id_lows.reserve_exact(more)
  @micros.reserve_exact(more)
  @bytes.reserve_exact(more)
  @is_error.reserve_exact(more)
  @is_mandatory.reserve_exact(more)
}

// Empties the batch, and keeps its memory for the next one.
pub fn Batch.clear(edit self) {
  claim @size() == 0

  @id_highs.clear()
  @id_lows.clear()
  @micros.clear()
  @bytes.clear()
  @is_error.clear()
  @is_mandatory.clear()
  @routes.clear()
}
