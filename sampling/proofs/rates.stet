// The straight line that `rate_that_fits` follows, and how the true cost lies against it.

part of breakdown

// The bytes of those of the first `count` cells that are certain to be kept at this rate.
spec fn certain_bytes(cells: [Cell], settings: Settings, parts: Int, count: Int) -> Int {
  require count <= cells.size
  decreases count
  claim 0 <= result <= max(count, 0) * Int.max_value()

  if count <= 0 { return 0 }
  last = cells[count - 1]
  is_certain = parts * boost_at(settings, last.key) >= all_parts
  certain_bytes(cells, settings, parts, count - 1) + if is_certain { last.bytes } else { 0 }
}

// What one more part would add to the cost of the others.
spec fn slope_at(cells: [Cell], settings: Settings, parts: Int, count: Int) -> Int {
  require count <= cells.size
  decreases count

  // A cell adds at most its bytes times its boost, which is under 2^103. So the slope of all 2^20
  // cells fits in the i128 that `rate_that_fits` adds it up in.
  claim 0 <= result <= max(count, 0) * Int.max_value() * max_cell_boost

  if count <= 0 { return 0 }
  last = cells[count - 1]
  boost = boost_at(settings, last.key)
  slope_at(cells, settings, parts, count - 1)
    + if parts * boost >= all_parts { 0 } else { last.bytes * boost }
}

// The height at a rate of `parts` of the line through the cost at a rate of `through`.
spec fn line(cells: [Cell], settings: Settings, through: Int, parts: Int, count: Int) -> Int {
  require count <= cells.size

  certain_bytes(cells, settings, through, count) * all_parts
    + slope_at(cells, settings, through, count) * parts
}

proof fn cost_meets_the_line(cells: [Cell], settings: Settings, parts: Int, count: Int) {
  require count <= cells.size
  decreases count
  claim cost_of_cells(cells, settings, parts, count) == line(cells, settings, parts, parts, count)

  if count > 0 { cost_meets_the_line(cells, settings, parts, count - 1) }
}

proof fn cost_is_under_the_line(
  cells: [Cell],
  settings: Settings,
  through: Int,
  parts: Int,
  count: Int,
) {
  require count <= cells.size
  decreases count
  claim cost_of_cells(cells, settings, parts, count) <= line(cells, settings, through, parts, count)

  if count > 0 {
    cost_is_under_the_line(cells, settings, through, parts, count - 1)
    last = cells[count - 1]
    a_cell_is_under_its_line(last.bytes, boost_at(settings, last.key), parts)
  }
}

proof fn a_cell_is_under_its_line(bytes: ByteCount, boost: Int, parts: Int) {
  claim bytes * min(parts * boost, all_parts) <= bytes * all_parts
  claim bytes * min(parts * boost, all_parts) <= bytes * boost * parts
}

pub proof fn cost_ignores_the_rate(cells: [Cell], settings: Settings, rate: Chance, count: Int) {
  require count <= cells.size
  decreases count
  claim every parts: Int {
    cost_of_cells(cells, Settings { ..settings, rate }, parts, count)
      == cost_of_cells(cells, settings, parts, count)
  }

  if count > 0 { cost_ignores_the_rate(cells, settings, rate, count - 1) }
}

pub proof fn cost_rises(cells: [Cell], settings: Settings, lower: Int, higher: Int, count: Int) {
  require count <= cells.size, lower <= higher
  decreases count
  claim cost_of_cells(cells, settings, lower, count)
    <= cost_of_cells(cells, settings, higher, count)

  if count > 0 { cost_rises(cells, settings, lower, higher, count - 1) }
}
