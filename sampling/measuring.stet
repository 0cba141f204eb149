// Makes a batch's breakdown, starting from its bytes by kind, which a scan has measured.

part of breakdown

pub fn Breakdown.of(batch: Batch, index: RouteIndex, traffic: Traffic) -> Breakdown {
  if batch.has_routes() { by_route(batch, index, traffic) } else { on_route_0(traffic) }
}

// For a batch without routes, no trace is read again.
fn on_route_0(traffic: Traffic) -> Breakdown {
  var cells = List<Cell>()
  for kind, bytes in traffic.bytes_by_kind {
    if bytes > 0 { cells.push(Cell { key: key_of(0, kind), bytes }) }
  }

  Breakdown { cells, mandatory_bytes: traffic.mandatory_bytes }
}

// The tallies have a row for each route in the batch, and a column for each kind that has bytes.
fn by_route(batch: Batch, index: RouteIndex, traffic: Traffic) -> Breakdown {
  var present = List<Kind>(), columns = [u8(0); kind_count]
  for kind, bytes in traffic.bytes_by_kind {
    if bytes > 0 {
      columns[kind] = u8(present.size)
      present.push(kind)
    }
  }

  var cells = List<Cell>()
  if not present.is_empty() {
    cells = cells_of(tally(batch, index, columns, present.size), index.routes, present)
  }

  Breakdown { cells, mandatory_bytes: traffic.mandatory_bytes }
}

fn tally(
  batch: Batch,
  index: RouteIndex,
  columns: [u8; kind_count],
  width: Size,
) -> List<ByteCount> {
  pieces = Pieces.of(batch.size(), index.routes.size * width)
  var tables = parallel.filled_by(pieces.count, number => {
    tally_piece(batch, index, columns, width, pieces.start(number), pieces.start(number + 1))
  })

  var totals = tables.remove(0)
  for tallies in tables {
    for at, edit total in totals { total += tallies[at] }
  }

  totals
}

// Vectors find the kinds of this many traces, which are then tallied one by one.
const stretch_size = 256

simd fn tally_piece(
  batch: Batch,
  index: RouteIndex,
  columns: [u8; kind_count],
  width: Size,
  from: Size,
  to: Size,
) -> List<ByteCount> {
  var tallies = List<ByteCount>.filled(index.routes.size * width, 0)
  var found = [u8(0); stretch_size], counted = [u32(0); stretch_size]
  for start in from..to by stretch_size {
    end = min(start + stretch_size, to)
    (micros, bytes) = (batch.micros[start..end], batch.bytes[start..end])
    (is_error, is_mandatory) = (batch.is_error[start..end], batch.is_mandatory[start..end])
    for k in 0..end - start {
      found[k] = u8(kinds.kind_of(micros[k], bytes[k], is_error[k]))
      counted[k] = if is_mandatory[k] { 0 } else { bytes[k] }
    }

    // A trace whose kind has no column of its own adds nothing to the first.
    for k, route in batch.routes[start..end] {
      tallies[index.slot(route) * width + columns[found[k]]] += counted[k]
    }
  }

  tallies
}

// Every tally is written, and the next overwrites it if it's zero. A branch would be mispredicted.
fn cells_of(tallies: [ByteCount], routes: [Route], present: [Kind]) -> List<Cell> {
  var cells = List.filled(tallies.count(bytes => bytes > 0) + 1, Cell { key: 0, bytes: 0 })
  var count: Size = 0
  for slot, route in routes {
    for column, kind in present {
      bytes = tallies[slot * present.size + column]
      cells[count] = Cell { key: key_of(route, kind), bytes }
      count += Int(bytes > 0)
    }
  }

  cells.truncate(count)
  cells
}
