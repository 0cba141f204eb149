// A batch's expected bytes come to the same, whether they're added up by trace or by cell.

part of answer

pub proof fn cost_is_by_trace(traffic: Breakdown, batch: Batch, settings: Settings, parts: Int) {
  require describes(traffic, batch), 1 <= parts <= all_parts
  claim traffic.cost(settings, parts) == expected_cost(batch, settings, parts, batch.size())
}
