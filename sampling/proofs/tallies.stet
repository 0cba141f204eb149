// What a table of tallies holds, and how it becomes a list of cells.

part of breakdown

// The kinds rise, and each one's column is its place among them.
spec fn are_numbered(present: [Kind], of_kind: [u8; kind_count]) -> Bool {
  (every column, kind in present { of_kind[kind] == column })
    and (every kind in 0..kind_count { of_kind[kind] < max(present.size, 1) })
    and every later in 0..present.size {
      every earlier in 0..later { present[earlier] < present[later] }
    }
}

spec fn KindColumns.has(self, kind: Kind) -> Bool {
  @of_kind[kind] < @kinds.size and @kinds[@of_kind[kind]] == kind
}

spec fn counted_bytes(summary: Summary) -> Int {
  if summary.is_mandatory { 0 } else { summary.bytes }
}

// Each trace has a row, and a column too unless it adds nothing.
spec fn has_places(batch: Batch, index: RouteIndex, columns: KindColumns) -> Bool {
  batch.has_routes() and columns.kinds.size > 0 and every position in 0..batch.size() {
    summary = batch.at(position)
    index.has(summary.route) and (counted_bytes(summary) == 0 or columns.has(summary.kind()))
  }
}

spec fn has_place(index: RouteIndex, columns: KindColumns, key: CellKey) -> Bool {
  index.has(route_in_key(key)) and columns.has(kind_in_key(key))
}

spec fn tally_at(
  tallies: [ByteCount],
  index: RouteIndex,
  columns: KindColumns,
  key: CellKey,
) -> Int {
  if not has_place(index, columns, key) { return 0 }
  tallies.get(
    index.slot(route_in_key(key)) * columns.kinds.size + columns.of_kind[kind_in_key(key)]
  ) else 0
}

spec fn has_tallied(
  tallies: [ByteCount],
  index: RouteIndex,
  columns: KindColumns,
  batch: Batch,
  from: Int,
  to: Int,
) -> Bool {
  0 <= from <= to <= batch.size()
    and tallies.size == index.routes.size * columns.kinds.size
    and every key in 0..key_count {
      tally_at(tallies, index, columns, key) == bytes_in_cell(batch, key, from, to)
    }
}

spec fn comes_before(
  key: CellKey,
  index: RouteIndex,
  columns: KindColumns,
  slot: Int,
  column: Int,
) -> Bool {
  has_place(index, columns, key)
    and (index.slot(route_in_key(key)) < slot
      or (index.slot(route_in_key(key)) == slot and columns.of_kind[kind_in_key(key)] < column))
}

// The cells are those of the tallies before this row and column.
spec fn has_listed(
  cells: [Cell],
  tallies: [ByteCount],
  index: RouteIndex,
  columns: KindColumns,
  slot: Int,
  column: Int,
) -> Bool {
  are_in_order(cells)
    and (every cell in cells { comes_before(cell.key, index, columns, slot, column) })
    and every key in 0..key_count {
      bytes_at(cells, key)
        == if comes_before(key, index, columns, slot, column) {
          tally_at(tallies, index, columns, key)
        } else {
          0
        }
    }
}

proof fn no_cell_has_more_than_its_kind(batch: Batch, to: Int) {
  require 0 <= to <= batch.size()
  decreases to
  claim every key in 0..key_count {
    bytes_in_cell(batch, key, 0, to) <= bytes_of_kind(batch, kind_in_key(key), 0, to)
  }

  if to > 0 { no_cell_has_more_than_its_kind(batch, to - 1) }
}
