import ./trace { TraceId }

test "mandatory bytes are counted apart" {
  summary = Summary { id: TraceId { low: 0 }, micros: 5, bytes: 10 }
  var traffic = Traffic {}
  traffic.add(summary)
  traffic.add(summary)
  traffic.add(Summary { ..summary, is_mandatory: true })

  var expected = Traffic { mandatory_bytes: 10 }
  expected.bytes_by_kind[3] = 20
  expect traffic == expected
}
