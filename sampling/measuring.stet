// Makes a batch's breakdown, starting from its bytes by kind, which a scan has measured.

part of breakdown

pub fn Breakdown.of(batch: Batch, index: RouteIndex, traffic: Traffic) -> Breakdown {
  proved require index.is_of(batch.routes), measures(traffic, batch, 0, batch.size())
  claim describes(result, batch)

  if not batch.has_routes() { return on_route_0(traffic) }

  columns = KindColumns.of(traffic)
  proof if columns.kinds.is_empty() { no_cell_has_more_than_its_kind(batch, batch.size()) }
  cells = if columns.kinds.is_empty() {
    []
  } else {
    cells_of(tally(batch, index, columns), index, columns)
  }

  Breakdown { cells, mandatory_bytes: traffic.mandatory_bytes }
}

// For a batch without routes, no trace is read again.
fn on_route_0(traffic: Traffic) -> Breakdown {
  claim result.mandatory_bytes == traffic.mandatory_bytes
  claim every key in 0..key_count {
    bytes_at(result.cells, key) == if key < kind_count { traffic.bytes_by_kind[key] } else { 0 }
  }

  var cells = List<Cell>()
  for kind, bytes in traffic.bytes_by_kind {
    invariant are_in_order(cells), every cell in cells { cell.key < kind }

    if bytes > 0 { cells.push(Cell { key: key_of(0, kind), bytes }) }
  }

  Breakdown { cells, mandatory_bytes: traffic.mandatory_bytes }
}

// The tallies have a row for each route in the batch, and a column for each kind that has bytes.
// Any other kind shares the first column, and adds nothing to it.
type KindColumns { kinds: List<Kind>, of_kind: [u8; kind_count] }
  claim are_numbered(@kinds, @of_kind)

fn KindColumns.of(traffic: Traffic) -> KindColumns {
  claim every kind in 0..kind_count { traffic.bytes_by_kind[kind] == 0 or result.has(kind) }

  var present = List<Kind>(), of_kind = [u8(0); kind_count]
  for kind, bytes in traffic.bytes_by_kind {
    if bytes > 0 {
      of_kind[kind] = u8(present.size)
      present.push(kind)
    }
  }

  KindColumns { kinds: present, of_kind }
}

fn tally(batch: Batch, index: RouteIndex, columns: KindColumns) -> List<ByteCount> {
  proved require has_places(batch, index, columns)
  claim has_tallied(result, index, columns, batch, 0, batch.size())

  pieces = Pieces.of(batch.size(), index.routes.size * columns.kinds.size)
  var tables = parallel.filled_by(pieces.count, number => {
    tally_piece(batch, index, columns, pieces.start(number), pieces.start(number + 1))
  })

  var totals = tables[0].take()
  for number in 1..pieces.count {
    invariant has_tallied(totals, index, columns, batch, 0, pieces.start(number))

    add_tallies(edit totals, tables[number])
    proof cell_ranges_join(batch, 0, pieces.start(number), pieces.start(number + 1))
  }

  totals
}

fn add_tallies(edit totals: [ByteCount], more: [ByteCount]) {
  require more.size == totals.size
  claim every at in 0..totals.size { totals[at] == (old totals)[at] + more[at] }

  for at, edit total in totals { total += more[at] }
}

// Vectors find the kinds of this many traces, which are then tallied one by one.
const classified_at_once = 256

simd fn tally_piece(
  batch: Batch,
  index: RouteIndex,
  columns: KindColumns,
  from: Size,
  to: Size,
) -> List<ByteCount> {
  require from <= to <= batch.size()
  proved require has_places(batch, index, columns)
  claim has_tallied(result, index, columns, batch, from, to)

  width = columns.kinds.size
  var tallies = List<ByteCount>.filled(index.routes.size * width, 0)
  var found = [u8(0); classified_at_once], counted = [u32(0); classified_at_once]
  for start in from..to by classified_at_once {
    end = min(start + classified_at_once, to)
    classify(batch, start, end, edit found, edit counted)
    for k, route in batch.routes[start..end] {
      invariant has_tallied(tallies, index, columns, batch, from, start + k)

      tallies[index.slot(route) * width + columns.of_kind[found[k]]] += counted[k]
    }
  }

  tallies
}

// Finds each trace's kind, and the bytes that count toward it.
inline fn classify(
  batch: Batch,
  start: Size,
  end: Size,
  edit found: [u8; classified_at_once],
  edit counted: [u32; classified_at_once],
) {
  require start <= end <= batch.size(), end - start <= classified_at_once
  claim every k in 0..end - start {
    found[k] == batch.at(start + k).kind() and counted[k] == counted_bytes(batch.at(start + k))
  }

  (micros, bytes) = (batch.micros[start..end], batch.bytes[start..end])
  (is_error, is_mandatory) = (batch.is_error[start..end], batch.is_mandatory[start..end])
  for k in 0..end - start {
    found[k] = u8(kinds.kind_of(micros[k], bytes[k], is_error[k]))
    counted[k] = if is_mandatory[k] { 0 } else { bytes[k] }
  }
}

// Every tally is written, and the next overwrites it if it's zero. A branch would be mispredicted.
fn cells_of(tallies: [ByteCount], index: RouteIndex, columns: KindColumns) -> List<Cell> {
  claim are_in_order(result)
  claim every key in 0..key_count {
    bytes_at(result, key) == tally_at(tallies, index, columns, key)
  }

  var cells = List.filled(tallies.count(bytes => bytes > 0) + 1, Cell { key: 0, bytes: 0 })
  var count: Size = 0
  for slot, route in index.routes {
    for column, kind in columns.kinds {
      invariant count <= cells.size,
        has_listed(cells[..count], tallies, index, columns, slot, column)

      bytes = tallies[slot * columns.kinds.size + column]
      cells[count] = Cell { key: key_of(route, kind), bytes }
      count += Int(bytes > 0)
    }
  }

  cells.truncate(count)
  cells
}
