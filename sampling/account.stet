// Counts exactly what each route had in a batch, and what was kept of it.

part proofs/accounts

import parallel
import ./batch { Batch }
import ./estimates { Kept }
import ./kinds { kind_count }
import ./pieces { Pieces }
import ./routes { RouteIndex }
import ./specs/totals { bytes_of_kind, mandatory_bytes_in, measures }
import ./trace { Route }
import ./traffic { ByteCount, Traffic }

// These include mandatory traces, and those of no bytes.
pub data AccountLine {
  route: Route,
  traces: Size = 0,
  bytes: ByteCount = 0,
  kept_traces: Size = 0,
  kept_bytes: ByteCount = 0,
}

// The account has a line for each of the batch's routes and no others, in order. Each counts just
// its own route's traces, and they add up to the batch and the list.
pub spec fn is_exact(account: [AccountLine], batch: Batch, kept: [Kept]) -> Bool {
  (every later in 0..account.size {
    every earlier in 0..later { account[earlier].route < account[later].route }
  })
    and (every position in 0..batch.size() {
      any line in account { line.route == batch.at(position).route }
    })
    and (every line in account { line.traces > 0 })
    and counts_traces(account, batch, 0, batch.size())
    and counts_kept(account, kept)
}

spec fn counts_traces(lines: [AccountLine], batch: Batch, from: Int, to: Int) -> Bool {
  0 <= from <= to <= batch.size()
    and (every line in lines {
      line.traces == traces_on(batch, line.route, from, to)
        and line.bytes == bytes_on(batch, line.route, from, to)
    })
    and lines.sum(line => line.traces) == to - from
    and lines.sum(line => line.bytes) == batch.bytes[from..to].sum()
}

spec fn counts_kept(lines: [AccountLine], kept: [Kept]) -> Bool {
  (every line in lines {
    line.kept_traces == kept.count(one => one.summary.route == line.route)
      and line.kept_bytes
        == kept.sum(one => if one.summary.route == line.route { Int(one.summary.bytes) } else { 0 })
  })
    and lines.sum(line => line.kept_traces) == kept.size
    and lines.sum(line => line.kept_bytes) == kept.sum(one => Int(one.summary.bytes))
}

spec fn traces_on(batch: Batch, route: Route, from: Int, to: Int) -> Int {
  require 0 <= from, to <= batch.size()
  decreases to - from
  claim result >= 0

  if to <= from { return 0 }
  traces_on(batch, route, from, to - 1) + Int(batch.at(to - 1).route == route)
}

spec fn bytes_on(batch: Batch, route: Route, from: Int, to: Int) -> Int {
  require 0 <= from, to <= batch.size()
  decreases to - from

  if to <= from { return 0 }
  last = batch.at(to - 1)
  bytes_on(batch, route, from, to - 1) + if last.route == route { last.bytes } else { 0 }
}

pub fn account_by_route(batch: Batch, index: RouteIndex, kept: [Kept]) -> List<AccountLine> {
  proved require batch.has_routes(), index.is_of(batch.routes)
  proved require every one in kept { index.has(one.summary.route) }
  claim is_exact(result, batch, kept)

  pieces = Pieces.of(batch.size(), index.routes.size)
  var tables = parallel.filled_by(pieces.count, number => {
    count_traces(batch, index, pieces.start(number), pieces.start(number + 1))
  })

  var lines = tables[0].take()
  for number in 1..pieces.count {
    invariant are_for(lines, index), counts_kept(lines, [])
    invariant counts_traces(lines, batch, 0, pieces.start(number))

    add_traces(edit lines, tables[number])
    proof route_ranges_join(batch, 0, pieces.start(number), pieces.start(number + 1))
  }

  for at, one in kept {
    invariant are_for(lines, index), counts_kept(lines, kept[..at])
    invariant counts_traces(lines, batch, 0, batch.size())

    edit line = lines[index.slot(one.summary.route)]
    line.kept_traces += 1
    line.kept_bytes += one.summary.bytes
  }

  proof each_trace_counts(batch, batch.size())
  lines
}

fn count_traces(batch: Batch, index: RouteIndex, from: Size, to: Size) -> List<AccountLine> {
  proved require batch.has_routes(), index.is_of(batch.routes)
  claim are_for(result, index), counts_traces(result, batch, from, to), counts_kept(result, [])

  var lines = index.routes.map(route => AccountLine { route })
  bytes = batch.bytes[from..to]
  for at, route in batch.routes[from..to] {
    invariant are_for(lines, index),
      counts_traces(lines, batch, from, from + at),
      counts_kept(lines, [])

    edit line = lines[index.slot(route)]
    line.traces += 1
    line.bytes += bytes[at]
  }

  lines
}

fn add_traces(edit lines: [AccountLine], more: [AccountLine]) {
  require more.size == lines.size
  claim have_gained(lines, old lines, more, lines.size)

  for slot in 0..lines.size {
    lines[slot].traces += more[slot].traces
    lines[slot].bytes += more[slot].bytes
  }
}

// For a batch without routes, the totals are already known, so no trace is read again.
pub fn account_of_route_0(
  batch: Batch,
  traffic: Traffic,
  kept: [Kept],
  kept_bytes: ByteCount,
) -> List<AccountLine> {
  proved require not batch.has_routes(), measures(traffic, batch, 0, batch.size())
  proved require kept.size <= batch.size(), every one in kept { one.summary.route == 0 }
  proved require kept_bytes == kept.sum(one => Int(one.summary.bytes))
  claim is_exact(result, batch, kept)

  if batch.size() == 0 { return [] }
  bytes = traffic.bytes_by_kind.sum() + traffic.mandatory_bytes
  proof route_0_has_everything(batch, batch.size())
  proof traffic_has_the_kinds(traffic, batch, kind_count)
  [AccountLine { route: 0, traces: batch.size(), bytes, kept_traces: kept.size, kept_bytes }]
}
