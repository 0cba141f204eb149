// Counts a batch's bytes by kind, and works out which kinds are rare and what rate would fit.

part proofs/rates

import ./chance { Chance, all_parts }
import ./kinds { kind_count }
import ./settings { Factor, Settings }
import ./trace { Summary }

pub type ByteCount = Int where it >= 0

pub data Traffic {
  // These leave out the mandatory traces.
  bytes_by_kind: [ByteCount; kind_count] = [0; kind_count],
  mandatory_bytes: ByteCount = 0,
}

pub fn Traffic.add(edit self, summary: Summary) {
  if summary.is_mandatory {
    @mandatory_bytes += summary.bytes
  } else {
    @bytes_by_kind[summary.kind()] += summary.bytes
  }
}

pub spec fn Traffic.can_merge(self, other: Traffic) -> Bool {
  @mandatory_bytes + other.mandatory_bytes <= Int.max_value() and every kind in 0..kind_count {
    @bytes_by_kind[kind] + other.bytes_by_kind[kind] <= Int.max_value()
  }
}

pub inline fn Traffic.merge(edit self, other: Traffic) {
  claim @mandatory_bytes == old @mandatory_bytes + other.mandatory_bytes
  claim every kind in 0..kind_count {
    @bytes_by_kind[kind] == (old self).bytes_by_kind[kind] + other.bytes_by_kind[kind]
  }

  for kind, edit bytes in @bytes_by_kind { bytes += other.bytes_by_kind[kind] }
  @mandatory_bytes += other.mandatory_bytes
}

// Each count has moved from `before` toward `latest`.
pub spec fn Traffic.has_followed(self, before: Traffic, latest: Traffic) -> Bool {
  is_quarter_way(@mandatory_bytes, before.mandatory_bytes, latest.mandatory_bytes)
    and every kind in 0..kind_count {
      is_quarter_way(@bytes_by_kind[kind], before.bytes_by_kind[kind], latest.bytes_by_kind[kind])
    }
}

// No more than three quarters of the gap is left, however small it was, so old traffic is forgotten
// in the end. Less than a byte more is closed.
spec fn is_quarter_way(now: Int, from: Int, to: Int) -> Bool {
  min(from, to) <= now <= max(from, to)
    and 4 * (to - now).abs() <= 3 * (to - from).abs() < 4 * ((to - now).abs() + 1)
}

// Moves this running average a quarter of the way toward the latest batch.
pub fn Traffic.blend(edit self, latest: Traffic) {
  claim @has_followed(old self, latest)

  for kind, edit bytes in @bytes_by_kind { bytes = blended(bytes, latest.bytes_by_kind[kind]) }
  @mandatory_bytes = blended(@mandatory_bytes, latest.mandatory_bytes)
}

fn blended(average: ByteCount, latest: ByteCount) -> ByteCount {
  claim is_quarter_way(result, average, latest)

  step = (latest - average).abs().ceil_div(4)
  if latest > average { average + step } else { average - step }
}

// No factor is over the limit, a kind with no bytes is at it, and a kind with fewer bytes than
// another never has a lower one.
pub spec fn Traffic.is_ranked_by(self, factors: [Factor; kind_count], rarest: Factor) -> Bool {
  every kind in 0..kind_count {
    factors[kind] <= rarest
      and (@bytes_by_kind[kind] > 0 or factors[kind] == rarest)
      and every other in 0..kind_count {
        if @bytes_by_kind[kind] <= @bytes_by_kind[other] { factors[kind] >= factors[other] }
      }
  }
}

// Returns a factor for each kind. One with 1/100 of the commonest kind's bytes gets 10. The square
// root is halfway between sampling all kinds alike, which misses the rare ones, and giving them all
// the same space, which leaves too little to estimate the totals.
pub fn Traffic.rarity(self, rarest: Factor) -> [Factor; kind_count] {
  claim @is_ranked_by(result, rarest)

  var commonest = 0
  for bytes in @bytes_by_kind { commonest = max(commonest, bytes) }

  var factors: [Factor; kind_count] = [rarest; kind_count]
  for kind, bytes in @bytes_by_kind { factors[kind] = rarity_factor(bytes, commonest, rarest) }
  factors
}

fn rarity_factor(bytes: ByteCount, commonest: ByteCount, rarest: Factor) -> Factor {
  require bytes <= commonest

  if bytes == 0 { rarest } else { min((commonest / bytes).isqrt(), rarest) }
}

// What the traces of the first `count` kinds would be expected to take at a rate of `parts`, in
// bytes times `all_parts`.
pub spec fn Traffic.cost(self, settings: Settings, parts: Int, count: Int) -> Int {
  require count <= kind_count
  decreases count

  if count <= 0 { return 0 }
  kind = count - 1
  @cost(settings, parts, kind) + @bytes_by_kind[kind] * min(parts * settings.boost(kind), all_parts)
}

pub spec fn Traffic.fits(self, settings: Settings, parts: Int, room: Int) -> Bool {
  @cost(settings, parts, kind_count) <= room * all_parts
}

// Returns the bytes that the traces that aren't mandatory are expected to take, rounded up.
pub fn Traffic.expected_bytes(self, settings: Settings) -> i128 {
  claim result == @cost(settings, settings.rate.parts, kind_count).ceil_div(all_parts)

  var cost: i128 = 0
  for kind, bytes in @bytes_by_kind {
    if bytes > 0 { cost += i128(bytes) * settings.chance_of_kind(kind).parts }
  }

  (cost + all_parts - 1) / all_parts
}

// Returns the highest rate at which the traces that aren't mandatory would be expected to take no
// more than `room` bytes, or the lowest rate if there's none. The settings' own rate is ignored.
pub fn Traffic.rate_that_fits(self, settings: Settings, room: ByteCount) -> Chance {
  claim never panics
  claim terminates
  claim result.parts == 1 or @fits(settings, result.parts, room)
  claim every higher in result.parts + 1..=all_parts { not @fits(settings, higher, room) } by {
    cost_rises(self, settings, result.parts + 1, higher, kind_count)
  }

  // The cost rises in a straight line with the rate, and bends down wherever a kind becomes
  // certain, so following the line never overshoots. Each pass follows the line through the next
  // rate up, since the line through this one would miss a bend between the two.
  var rate = Chance { parts: 1 }
  loop {
    // It never overshoots.
    invariant rate.parts == 1 or @fits(settings, rate.parts, room)
    decreases all_parts - rate.parts

    var room_left = i128(room), slope: i128 = 0
    for kind, bytes in @bytes_by_kind {
      invariant room_left == room - certain_bytes(self, settings, rate.parts + 1, kind)
      invariant slope == slope_at(self, settings, rate.parts + 1, kind)

      if bytes == 0 { continue }
      boost = settings.boost(kind)
      if (rate.parts + 1) * boost >= all_parts {
        room_left -= bytes
      } else {
        slope += i128(bytes) * boost
      }
    }

    proof cost_meets_the_line(self, settings, rate.parts + 1, kind_count)
    proof cost_is_under_the_line(self, settings, rate.parts + 1, all_parts, kind_count)
    if room_left < 0 { return rate }
    if slope == 0 { return Chance.certain() }
    parts = Int(min(room_left * all_parts / slope, all_parts))
    proof cost_is_under_the_line(self, settings, rate.parts + 1, parts, kind_count)
    if parts <= rate.parts { return rate }
    rate = Chance { parts }
  }
}
