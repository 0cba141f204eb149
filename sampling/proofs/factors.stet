// Why factors never rank kinds or routes the wrong way round.

part of breakdown

proof fn fewer_bytes_never_get_less(most_bytes: ByteCount, cap: Factor) {
  claim every more in 0..=most_bytes {
    every fewer in 0..=more {
      scarcity_factor(fewer, most_bytes, cap) >= scarcity_factor(more, most_bytes, cap)
    }
  }
}
