// Why a chance may be capped both before and after its route's factor multiplies it.

part of settings

pub proof fn capping_twice_is_capping_once(parts: Int, factor: Int) {
  require factor >= 1
  claim min(min(parts, 1 << 32) * factor, 1 << 32) == min(parts * factor, 1 << 32)
}
