// Breaks traffic down by route and kind. Of the million pairs, only those that have bytes are
// stored.

part factors, measuring, rates, proofs/factors, proofs/rates, proofs/tallies

import parallel
import ./batch { Batch }
import ./chance { Chance, all_parts }
import ./kinds { Kind, kind_count }
import ./pieces { Pieces }
import ./proofs/ranges { cell_ranges_join }
import ./routes { RouteIndex }
import ./settings { Factor, Settings, max_factor }
import ./specs/totals { bytes_in_cell, bytes_of_kind, describes, measures }
import ./trace { Route, Summary, route_count }
import ./traffic { ByteCount, Traffic }

// A route and a kind, as one number that sorts by route first.
pub const key_count = route_count * kind_count
pub type CellKey = Int where 0 <= it < key_count

pub fn key_of(route: Route, kind: Kind) -> CellKey { Int(route) * kind_count + kind }
pub fn route_in_key(key: CellKey) -> Route { u16(key / kind_count) }
pub fn kind_in_key(key: CellKey) -> Kind { key % kind_count }

// The bytes of one kind within one route, leaving out mandatory traces.
pub data Cell { key: CellKey, bytes: ByteCount }

pub type Breakdown {
  pub readonly cells: List<Cell> where it.size <= key_count,
  pub readonly mandatory_bytes: ByteCount,
}
  claim are_in_order(@cells)

spec fn are_in_order(cells: [Cell]) -> Bool {
  every later in 0..cells.size {
    every earlier in 0..later { cells[earlier].key < cells[later].key }
  }
}

pub spec fn bytes_at(cells: [Cell], key: Int) -> Int {
  cells.sum(cell => if cell.key == key { cell.bytes } else { 0 })
}

// Each count has moved from `before` toward `latest`.
pub spec fn Breakdown.has_followed(self, before: Breakdown, latest: Breakdown) -> Bool {
  is_quarter_way(@mandatory_bytes, before.mandatory_bytes, latest.mandatory_bytes)
    and have_followed(@cells, before.cells, latest.cells)
}

spec fn have_followed(now: [Cell], before: [Cell], latest: [Cell]) -> Bool {
  every key in 0..key_count {
    is_quarter_way(bytes_at(now, key), bytes_at(before, key), bytes_at(latest, key))
  }
}

// No more than three quarters of the gap is left, however small it was, so old traffic is forgotten
// in the end. Less than a byte more is closed.
spec fn is_quarter_way(now: Int, from: Int, to: Int) -> Bool {
  min(from, to) <= now <= max(from, to)
    and 4 * (to - now).abs() <= 3 * (to - from).abs() < 4 * ((to - now).abs() + 1)
}

// Moves this running average a quarter of the way toward the latest batch. A cell that reaches zero
// is dropped, so a route that has stopped costs nothing in the end.
pub fn Breakdown.blend(edit self, latest: Breakdown) {
  claim @has_followed(old self, latest)

  @cells = blended_cells(@cells, latest.cells)
  @mandatory_bytes = blended(@mandatory_bytes, latest.mandatory_bytes)
}

fn blended_cells(average: [Cell], latest: [Cell]) -> List<Cell> {
  proved require are_in_order(average), are_in_order(latest)
  claim are_in_order(result), have_followed(result, average, latest)

  var cells = List<Cell>(), in_average: Size = 0, in_latest: Size = 0
  cells.reserve(average.size + latest.size)
  while in_average < average.size or in_latest < latest.size {
    spec next = min(key_or_end(average, in_average), key_or_end(latest, in_latest))

    invariant are_in_order(cells), every cell in cells { cell.key < next }
    invariant have_followed(cells, average[..in_average], latest[..in_latest])
    invariant every later in next..key_count {
      bytes_at(average[..in_average], later) == 0 and bytes_at(latest[..in_latest], later) == 0
    }

    key = min(key_or_end(average, in_average), key_or_end(latest, in_latest))
    before = next_bytes(average, edit in_average, key)
    now = next_bytes(latest, edit in_latest, key)
    bytes = blended(before, now)
    if bytes > 0 { cells.push(Cell { key, bytes }) }
  }

  cells
}

inline fn key_or_end(cells: [Cell], at: Size) -> Int {
  if at < cells.size { cells[at].key } else { key_count }
}

// Moves past the cell at `at` and returns its bytes, if it has this key.
inline fn next_bytes(cells: [Cell], edit at: Size, key: CellKey) -> ByteCount {
  if key_or_end(cells, at) != key { return 0 }
  at += 1
  cells[at - 1].bytes
}

fn blended(average: ByteCount, latest: ByteCount) -> ByteCount {
  claim is_quarter_way(result, average, latest)

  step = (latest - average).abs().ceil_div(4)
  if latest > average { average + step } else { average - step }
}
