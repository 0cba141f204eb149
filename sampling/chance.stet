// Probabilities are whole numbers of parts in 2^32, so that no decision depends on rounding.

pub const all_parts = 1 << 32

// There's no zero, since a trace that's never kept would be missing from every estimate.
pub type Parts = Int where 1 <= it <= all_parts

pub data Chance { parts: Parts }

pub fn Chance.certain() -> Chance { Chance { parts: all_parts } }

// Returns 1 / n, rounded down to a whole part.
pub fn Chance.one_in(n: Parts) -> Chance { Chance { parts: all_parts / n } }

pub fn Chance.probability(self) -> F64 { F64(@parts) / F64(all_parts) }

// Returns the highest draw that wins.
internal fn Chance.cutoff(self) -> u32 {
  // The winning draws are 0 to the cutoff, so there are exactly `parts` of them.
  claim Int(result) + 1 == @parts

  u32(@parts - 1)
}
