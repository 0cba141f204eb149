// Breaks traffic down by route and kind. Of the million pairs, only those that have bytes are
// stored.

part measuring

import ./batch { Batch }
import ./kinds { Kind, kind_count }
import ./routes { RouteIndex }
import ./trace { Route, route_count }
import ./traffic { ByteCount, Traffic }

// A route and a kind, as one number that sorts by route first.
pub const key_count = route_count * kind_count
pub type CellKey = Int where 0 <= it < key_count

pub fn key_of(route: Route, kind: Kind) -> CellKey { Int(route) * kind_count + kind }
pub fn route_of(key: CellKey) -> Route { u16(key / kind_count) }
pub fn kind_of(key: CellKey) -> Kind { key % kind_count }

// The bytes of one kind within one route, leaving out mandatory traces.
pub data Cell { key: CellKey, bytes: ByteCount }

pub type Breakdown {
  // In order of key.
  pub readonly cells: List<Cell> where it.size <= key_count,
  pub readonly mandatory_bytes: ByteCount,
}
