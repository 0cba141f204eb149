// A batch's expected bytes come to the same, whether they're added up by trace or by kind.

part of answer

pub proof fn cost_is_by_trace(traffic: Traffic, batch: Batch, settings: Settings, parts: Int) {
  require measures(traffic, batch, 0, batch.size()), 1 <= parts <= all_parts
  claim traffic.cost(settings, parts, kind_count)
    == expected_cost(batch, settings, parts, batch.size())

  traffic_has_the_kinds(traffic, batch, settings, parts, kind_count)
  kinds_have_the_traces(batch, settings, parts, batch.size())
}

// The cost of those of the traces before `to` that are of the first `count` kinds.
spec fn cost_of_kinds(batch: Batch, settings: Settings, parts: Int, to: Int, count: Int) -> Int {
  require to <= batch.size(), count <= kind_count
  decreases count

  if count <= 0 { return 0 }
  kind = count - 1
  cost_of_kinds(batch, settings, parts, to, kind)
    + bytes_of_kind(batch, kind, 0, to) * min(parts * settings.boost(kind), all_parts)
}

proof fn traffic_has_the_kinds(
  traffic: Traffic,
  batch: Batch,
  settings: Settings,
  parts: Int,
  count: Int,
) {
  require measures(traffic, batch, 0, batch.size()), count <= kind_count
  decreases count
  claim traffic.cost(settings, parts, count)
    == cost_of_kinds(batch, settings, parts, batch.size(), count)

  if count > 0 {
    traffic_has_the_kinds(traffic, batch, settings, parts, count - 1)
  }
}

proof fn kinds_have_the_traces(batch: Batch, settings: Settings, parts: Int, to: Int) {
  require 0 <= to <= batch.size(), 1 <= parts <= all_parts
  decreases to
  claim cost_of_kinds(batch, settings, parts, to, kind_count)
    == expected_cost(batch, settings, parts, to)

  a_trace_adds_to_its_kind(batch, settings, parts, to, kind_count)
  if to > 0 { kinds_have_the_traces(batch, settings, parts, to - 1) }
}

proof fn a_trace_adds_to_its_kind(
  batch: Batch,
  settings: Settings,
  parts: Int,
  to: Int,
  count: Int,
) {
  require 0 <= to <= batch.size(), count <= kind_count, 1 <= parts <= all_parts
  decreases count
  claim cost_of_kinds(batch, settings, parts, to, count)
    == if to == 0 {
      0
    } else {
      cost_of_kinds(batch, settings, parts, to - 1, count)
        + if batch.at(to - 1).kind() < count {
          cost_of(batch.at(to - 1), settings, parts)
        } else {
          0
        }
    }

  if count > 0 {
    a_trace_adds_to_its_kind(batch, settings, parts, to, count - 1)
  }
}
