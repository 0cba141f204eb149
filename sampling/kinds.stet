// Sorts traces into kinds by duration, size and error mark. On one route, all traces of a kind have
// the same chance, unless they're mandatory.

// Each band of duration is twice as long as the one before, and the last has no end.
pub const duration_bands = 32
pub const last_duration_band = duration_bands - 1

// The first band of size is for traces under 4 KiB, and the others start at these sizes.
pub const medium_bytes: u32 = 4 << 10
pub const large_bytes: u32 = 64 << 10
pub const huge_bytes: u32 = 1 << 20
const size_bands = 4

// A kind is its duration band, plus 32 for each band of size, plus 128 for an error.
pub const first_error_kind = duration_bands * size_bands
pub const kind_count = 2 * first_error_kind

pub type Kind = Int where 0 <= it < kind_count
pub type DurationBand = Int where 0 <= it < duration_bands

pub fn kind_of(micros: u64, bytes: u32, is_error: Bool) -> Kind {
  size_band = Int(bytes >= medium_bytes) + Int(bytes >= large_bytes) + Int(bytes >= huge_bytes)
  band_of_duration(micros) + duration_bands * size_band + first_error_kind * Int(is_error)
}

fn band_of_duration(micros: u64) -> DurationBand { min(micros.bit_width(), last_duration_band) }

pub fn is_error_kind(kind: Kind) -> Bool { kind >= first_error_kind }

// Returns the longest duration that a trace of this kind can have.
pub fn longest_micros(kind: Kind) -> u64 {
  band = kind % duration_bands
  if band == last_duration_band { u64.max_value() } else { (u64(1) << band) - 1 }
}
