// Counts exactly what each route had in a batch, and what was kept of it.

import parallel
import ./batch { Batch }
import ./estimates { Kept }
import ./pieces { Pieces }
import ./routes { RouteIndex }
import ./trace { Route }
import ./traffic { ByteCount, Traffic }

// These include mandatory traces, and those of no bytes.
pub data AccountLine {
  route: Route,
  traces: Size = 0,
  bytes: ByteCount = 0,
  kept_traces: Size = 0,
  kept_bytes: ByteCount = 0,
}

pub fn account_by_route(batch: Batch, index: RouteIndex, kept: [Kept]) -> List<AccountLine> {
  pieces = Pieces.of(batch.size(), index.routes.size)
  var tables = parallel.filled_by(pieces.count, number => {
    count_traces(batch, index, pieces.start(number), pieces.start(number + 1))
  })

  var lines = tables.remove(0)
  for more in tables {
    for slot, edit line in lines {
      line.traces += more[slot].traces
      line.bytes += more[slot].bytes
    }
  }

  for one in kept {
    edit line = lines[index.slot(one.summary.route)]
    line.kept_traces += 1
    line.kept_bytes += one.summary.bytes
  }

  lines
}

fn count_traces(batch: Batch, index: RouteIndex, from: Size, to: Size) -> List<AccountLine> {
  var lines = index.routes.map(route => AccountLine { route })
  bytes = batch.bytes[from..to]
  for at, route in batch.routes[from..to] {
    edit line = lines[index.slot(route)]
    line.traces += 1
    line.bytes += bytes[at]
  }

  lines
}

// For a batch without routes, the totals are already known, so no trace is read again.
pub fn account_of_route_0(
  batch: Batch,
  traffic: Traffic,
  kept: [Kept],
  kept_bytes: ByteCount,
) -> List<AccountLine> {
  if batch.size() == 0 { return [] }
  bytes = traffic.bytes_by_kind.sum() + traffic.mandatory_bytes
  [AccountLine { route: 0, traces: batch.size(), bytes, kept_traces: kept.size, kept_bytes }]
}
