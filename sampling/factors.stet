// Works out which kinds are rare.

part of breakdown

spec fn bytes_of_kind(cells: [Cell], kind: Int) -> Int {
  cells.sum(cell => if kind_of(cell.key) == kind { cell.bytes } else { 0 })
}

// No factor is over the limit, a kind with no bytes is at it, and a kind with fewer bytes than
// another never has a lower one.
pub spec fn Breakdown.ranks_kinds(self, factors: [Factor; kind_count], rarest: Factor) -> Bool {
  every kind in 0..kind_count {
    factors[kind] <= rarest
      and (bytes_of_kind(@cells, kind) > 0 or factors[kind] == rarest)
      and every other in 0..kind_count {
        if bytes_of_kind(@cells, kind) <= bytes_of_kind(@cells, other) {
          factors[kind] >= factors[other]
        }
      }
  }
}

// Returns a factor for each kind. One with 1/100 of the commonest kind's bytes gets 10. The square
// root is halfway between sampling all kinds alike, which misses the rare ones, and giving them all
// the same space, which leaves too little to estimate the totals.
pub fn Breakdown.rarity(self, rarest: Factor) -> [Factor; kind_count] {
  claim @ranks_kinds(result, rarest)

  var totals: [ByteCount; kind_count] = [0; kind_count]
  for cell in @cells { totals[kind_of(cell.key)] += cell.bytes }

  var commonest = 0
  for bytes in totals { commonest = max(commonest, bytes) }

  var factors: [Factor; kind_count] = [rarest; kind_count]
  for kind, bytes in totals { factors[kind] = rarity_factor(bytes, commonest, rarest) }
  factors
}

fn rarity_factor(bytes: ByteCount, commonest: ByteCount, rarest: Factor) -> Factor {
  require bytes <= commonest

  if bytes == 0 { rarest } else { min((commonest / bytes).isqrt(), rarest) }
}
