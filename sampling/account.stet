// Counts exactly what each route had in a batch, and what was kept of it.

import ./batch { Batch }
import ./estimates { Kept }
import ./routes { RouteIndex }
import ./trace { Route }
import ./traffic { ByteCount, Traffic }

// These include mandatory traces, and those of no bytes.
pub data AccountLine {
  route: Route,
  traces: Size = 0,
  bytes: ByteCount = 0,
  kept_traces: Size = 0,
  kept_bytes: ByteCount = 0,
}

pub fn account_by_route(batch: Batch, index: RouteIndex, kept: [Kept]) -> List<AccountLine> {
  var lines = index.routes.map(route => AccountLine { route })
  for position, route in batch.routes {
    edit line = lines[index.slot(route)]
    line.traces += 1
    line.bytes += batch.bytes[position]
  }

  for one in kept {
    edit line = lines[index.slot(one.summary.route)]
    line.kept_traces += 1
    line.kept_bytes += one.summary.bytes
  }

  lines
}

// For a batch without routes, the totals are already known, so no trace is read again.
pub fn account_of_route_0(
  batch: Batch,
  traffic: Traffic,
  kept: [Kept],
  kept_bytes: ByteCount,
) -> List<AccountLine> {
  if batch.size() == 0 { return [] }
  bytes = traffic.bytes_by_kind.sum() + traffic.mandatory_bytes
  [AccountLine { route: 0, traces: batch.size(), bytes, kept_traces: kept.size, kept_bytes }]
}
