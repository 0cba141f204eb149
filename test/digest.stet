// Samples the same traffic on any machine, and prints a digest of every decision, weight and rate.
// It exits with 1 if the vector loops ever disagree with the plain version. hosts.sh builds it for
// each kind of machine and checks the digest, and vectors.sh reads its machine code.

import random
import tracesample { Batch, Kept, Policy, Sampler, Settings, Summary, TraceId }

// The last isn't a whole number of blocks.
const batch_sizes = [64, 1000, 50_000, 50_000, 0, 50_000, 1_000_003]

fn main() -> u8 {
  policy = Policy { budget: 1 << 40, seed: 2027 }
  unlimited = digest_under(Policy { ..policy, surge_percent: none }) else return 1
  limited = digest_under(policy) else return 1
  routed = digest_under(policy, has_routes: true) else return 1
  Console.print("{unlimited}; with the limit, {limited}; with routes, {routed}")
  0
}

fn digest_under(policy: Policy, has_routes: Bool = false) -> Text? {
  var rng = random.new(1), sampler = Sampler.new(policy)
  var digest: u64 = 0, kept_count = 0
  for size in batch_sizes {
    summaries = List.filled_by(size, _ => any_summary(edit rng, has_routes))
    sample = sampler.sample(Batch.of(summaries))
    if sample.kept != plainly_kept(summaries, sample.settings) {
      Log.line("the vector and plain versions disagree on a batch of {size}")
      return none
    }

    digest = mixed(digest, u64(sample.settings.rate.parts))
    for kept in sample.kept {
      digest = mixed(mixed(digest, u64(kept.position)), kept.weight().bits())
    }

    if has_routes {
      for line in sample.account {
        for number in [
          Int(line.route),
          line.traces,
          line.bytes,
          line.kept_traces,
          line.kept_bytes,
        ] {
          digest = mixed(digest, u64(number))
        }
      }
    }

    kept_count += sample.kept.size
  }

  "{kept_count} kept, digest {digest.hex(16)}"
}

fn plainly_kept(summaries: [Summary], settings: Settings) -> List<Kept> {
  var kept = List<Kept>()
  for position, summary in summaries {
    if settings.keeps(summary) {
      kept.push(Kept { position, summary, chance: settings.chance(summary) })
    }
  }

  kept
}

// Durations, sizes and routes have any number of bits, so that every kind turns up.
fn any_summary(edit rng: random.Rng, has_routes: Bool) -> Summary {
  Summary {
    id: TraceId { high: rng.next(), low: rng.next() },
    micros: rng.next() >> rng.below(64),
    bytes: u32.wrap(rng.next()) >> rng.below(32),
    is_error: rng.below(10) == 0,
    is_mandatory: rng.below(1000) == 0,
    route: if has_routes { u16(rng.below(4096) >> rng.below(13)) } else { 0 },
  }
}

fn mixed(digest: u64, value: u64) -> u64 { (digest.rotate_left(5) ^ value) *% 0x100_0000_01b3 }
