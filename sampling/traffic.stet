// Counts a batch's bytes by kind, over all of its routes.

import ./kinds { kind_count }
import ./trace { Summary }

pub type ByteCount = Int where it >= 0

pub data Traffic {
  // These leave out the mandatory traces.
  bytes_by_kind: [ByteCount; kind_count] = [0; kind_count],
  mandatory_bytes: ByteCount = 0,
}

pub fn Traffic.add(edit self, summary: Summary) {
  if summary.is_mandatory {
    @mandatory_bytes += summary.bytes
  } else {
    @bytes_by_kind[summary.kind()] += summary.bytes
  }
}

pub spec fn Traffic.can_merge(self, other: Traffic) -> Bool {
  @mandatory_bytes + other.mandatory_bytes <= Int.max_value() and every kind in 0..kind_count {
    @bytes_by_kind[kind] + other.bytes_by_kind[kind] <= Int.max_value()
  }
}

pub inline fn Traffic.merge(edit self, other: Traffic) {
  claim @mandatory_bytes == old @mandatory_bytes + other.mandatory_bytes
  claim every kind in 0..kind_count {
    @bytes_by_kind[kind] == (old self).bytes_by_kind[kind] + other.bytes_by_kind[kind]
  }

  for kind, edit bytes in @bytes_by_kind { bytes += other.bytes_by_kind[kind] }
  @mandatory_bytes += other.mandatory_bytes
}
