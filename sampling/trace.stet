// What the package knows of a trace, and the repeatable random number that its identifier gives.

import ./kinds { Kind }

// A 128-bit identifier, as in W3C Trace Context. A 64-bit one goes in `low`.
pub data TraceId { high: u64 = 0, low: u64 }

// The caller's own number for the endpoint that a trace came from. As a u16, it fits in what would
// be a Summary's padding.
pub const route_count = 4096
pub type Route = u16 where it < route_count

pub data Summary {
  id: TraceId,
  // How long the request took, in microseconds.
  micros: u64,
  // How much storage the whole trace would take.
  bytes: u32,
  is_error: Bool = false,
  is_mandatory: Bool = false,
  route: Route = 0,
}

pub fn Summary.kind(self) -> Kind { kinds.kind_of(@micros, @bytes, @is_error) }

const prime1: u32 = 0x9e37_79b1
const prime2: u32 = 0x85eb_ca77
const prime3: u32 = 0xc2b2_ae3d
const id_bytes: u32 = 16

// Returns the identifier's random number: XXH32 of its 16 bytes, least significant first.
// Other machines have to get the same number, so this can never change. XXH32 needs only 32-bit
// multiplication, which every vector unit has.
pub inline fn TraceId.draw(self, seed: u32) -> u32 { avalanche(@absorbed(seed)) }

// The hash comes in two halves, so that vector loops can run them apart.
internal inline fn TraceId.absorbed(self, seed: u32) -> u32 {
  first = absorb(seed +% prime1 +% prime2, u32.wrap(@low)).rotate_left(1)
  second = absorb(seed +% prime2, u32.wrap(@low >> 32)).rotate_left(7)
  third = absorb(seed, u32.wrap(@high)).rotate_left(12)
  fourth = absorb(seed -% prime1, u32.wrap(@high >> 32)).rotate_left(18)
  first +% second +% third +% fourth +% id_bytes
}

internal inline fn avalanche(absorbed: u32) -> u32 {
  var hash = (absorbed ^ (absorbed >> 15)) *% prime2
  hash = (hash ^ (hash >> 13)) *% prime3
  hash ^ (hash >> 16)
}

inline fn absorb(state: u32, word: u32) -> u32 {
  (state +% word *% prime2).rotate_left(13) *% prime1
}
