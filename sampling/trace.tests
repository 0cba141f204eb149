// These answers come from the xxHash project's own C library.
test "a draw is XXH32 of the identifier" {
  expect TraceId { high: 0, low: 0 }.draw(0) == 0x8e02_2b3a
  expect TraceId { high: 0, low: 1 }.draw(0) == 0xb675_d3c5
  expect TraceId { high: 1, low: 0 }.draw(0) == 0x565a_9300
  expect TraceId { high: 0, low: 0 }.draw(1) == 0x2ddf_560e
  expect TraceId { high: 0x4bf9_2f35_77b3_4da6, low: 0xa3ce_929d_0e0e_4736 }.draw(2027)
    == 0x8a07_b182
  expect TraceId { high: 0xffff_ffff_ffff_ffff, low: 0xffff_ffff_ffff_ffff }.draw(0xffff_ffff)
    == 0xa6c9_487d
}

test "identifiers that count up get evenly spread draws" {
  shift = each(0, 20, 32, 48)
  is_high = each(false, true)
  var counts = [0; 16]
  for n in 0..16_000 {
    word = u64(n) << shift
    id = if is_high { TraceId { high: word, low: 0 } } else { TraceId { low: word } }
    counts[id.draw(0) >> 28] += 1
  }

  // Each count should be 1,000, with a standard deviation of 31.
  for count in counts { expect 875 <= count <= 1125 }
}

expect Route.of(0) is not none and Route.of(4095) is not none
expect Route.of(-1) is none and Route.of(4096) is none

test "the route plays no part in the kind" (summary: Summary, route: Route) {
  expect Summary { ..summary, route }.kind() == summary.kind()
}
