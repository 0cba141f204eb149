// The straight line that `rate_that_fits` follows, and how the true cost lies against it.

part of traffic

// The bytes of those of the first `count` kinds that are certain to be kept at this rate.
spec fn certain_bytes(traffic: Traffic, settings: Settings, parts: Int, count: Int) -> Int {
  require count <= kind_count
  decreases count
  claim 0 <= result <= max(count, 0) * Int.max_value()

  if count <= 0 { return 0 }
  kind = count - 1
  is_certain = parts * settings.boost(kind) >= all_parts
  certain_bytes(traffic, settings, parts, kind)
    + if is_certain { traffic.bytes_by_kind[kind] } else { 0 }
}

// What one more part would add to the cost of the others.
spec fn slope_at(traffic: Traffic, settings: Settings, parts: Int, count: Int) -> Int {
  require count <= kind_count
  decreases count
  claim 0 <= result <= max(count, 0) * (1 << 93)

  if count <= 0 { return 0 }
  kind = count - 1
  boost = settings.boost(kind)
  slope_at(traffic, settings, parts, kind)
    + if parts * boost >= all_parts { 0 } else { traffic.bytes_by_kind[kind] * boost }
}

// The height at a rate of `parts` of the line through the cost at a rate of `through`.
spec fn line(traffic: Traffic, settings: Settings, through: Int, parts: Int, count: Int) -> Int {
  require count <= kind_count

  certain_bytes(traffic, settings, through, count) * all_parts
    + slope_at(traffic, settings, through, count) * parts
}

proof fn cost_meets_the_line(traffic: Traffic, settings: Settings, parts: Int, count: Int) {
  require count <= kind_count
  decreases count
  claim traffic.cost(settings, parts, count) == line(traffic, settings, parts, parts, count)

  if count > 0 { cost_meets_the_line(traffic, settings, parts, count - 1) }
}

proof fn cost_is_under_the_line(
  traffic: Traffic,
  settings: Settings,
  through: Int,
  parts: Int,
  count: Int,
) {
  require count <= kind_count
  decreases count
  claim traffic.cost(settings, parts, count) <= line(traffic, settings, through, parts, count)

  if count > 0 {
    cost_is_under_the_line(traffic, settings, through, parts, count - 1)
  }
}

pub proof fn cost_rises(traffic: Traffic, settings: Settings, lower: Int, higher: Int, count: Int) {
  require count <= kind_count, lower <= higher
  decreases count
  claim traffic.cost(settings, lower, count) <= traffic.cost(settings, higher, count)

  if count > 0 { cost_rises(traffic, settings, lower, higher, count - 1) }
}
