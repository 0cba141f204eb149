// How an account's lines add up.

part of account

// Each route's line is at its slot.
spec fn are_for(lines: [AccountLine], index: RouteIndex) -> Bool {
  lines.size == index.routes.size and every slot, line in lines { line.route == index.routes[slot] }
}

// The first `count` lines have gained the traces and bytes of `more`.
spec fn have_gained(
  now: [AccountLine],
  before: [AccountLine],
  more: [AccountLine],
  count: Int,
) -> Bool {
  0 <= count <= more.size
    and now.size == more.size
    and before.size == more.size
    and (every slot, line in now {
      line.route == before[slot].route
        and line.kept_traces == before[slot].kept_traces
        and line.kept_bytes == before[slot].kept_bytes
        and line.traces == before[slot].traces + (if slot < count { more[slot].traces } else { 0 })
        and line.bytes == before[slot].bytes + (if slot < count { more[slot].bytes } else { 0 })
    })
    and now.sum(line => line.traces)
      == before.sum(line => line.traces) + more[..count].sum(line => line.traces)
    and now.sum(line => line.bytes)
      == before.sum(line => line.bytes) + more[..count].sum(line => line.bytes)
}

proof fn route_ranges_join(batch: Batch, from: Int, middle: Int, to: Int) {
  require 0 <= from <= middle <= to <= batch.size()
  decreases to - middle
  claim every route: Route {
    traces_on(batch, route, from, to)
        == traces_on(batch, route, from, middle) + traces_on(batch, route, middle, to)
      and bytes_on(batch, route, from, to)
        == bytes_on(batch, route, from, middle) + bytes_on(batch, route, middle, to)
  }

  if middle < to { route_ranges_join(batch, from, middle, to - 1) }
}

proof fn each_trace_counts(batch: Batch, to: Int) {
  require 0 <= to <= batch.size()
  decreases to
  claim every position in 0..to { traces_on(batch, batch.at(position).route, 0, to) > 0 }

  if to > 0 { each_trace_counts(batch, to - 1) }
}

// The bytes before `to` of the first `count` kinds.
spec fn bytes_of_kinds(batch: Batch, to: Int, count: Int) -> Int {
  require to <= batch.size()
  decreases count

  if count <= 0 { return 0 }
  bytes_of_kinds(batch, to, count - 1) + bytes_of_kind(batch, count - 1, 0, to)
}

proof fn traffic_has_the_kinds(traffic: Traffic, batch: Batch, count: Int) {
  require measures(traffic, batch, 0, batch.size()), 0 <= count <= kind_count
  decreases count
  claim traffic.bytes_by_kind[..count].sum() == bytes_of_kinds(batch, batch.size(), count)

  if count > 0 { traffic_has_the_kinds(traffic, batch, count - 1) }
}

proof fn route_0_has_everything(batch: Batch, to: Int) {
  require not batch.has_routes(), 0 <= to <= batch.size()
  decreases to
  claim traces_on(batch, 0, 0, to) == to, bytes_on(batch, 0, 0, to) == batch.bytes[0..to].sum()
  claim bytes_on(batch, 0, 0, to)
    == bytes_of_kinds(batch, to, kind_count) + mandatory_bytes_in(batch, 0, to)

  a_trace_adds_to_its_kind(batch, to, kind_count)
  if to > 0 { route_0_has_everything(batch, to - 1) }
}

proof fn a_trace_adds_to_its_kind(batch: Batch, to: Int, count: Int) {
  require 0 <= to <= batch.size()
  decreases count
  claim bytes_of_kinds(batch, to, count)
    == if to == 0 {
      0
    } else {
      last = batch.at(to - 1)
      bytes_of_kinds(batch, to - 1, count)
        + if last.kind() < count and not last.is_mandatory { last.bytes } else { 0 }
    }

  if count > 0 { a_trace_adds_to_its_kind(batch, to, count - 1) }
}
