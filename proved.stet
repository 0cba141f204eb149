// The rules that follow from the package's calls, by subject. README.md leads from each rule to its
// claim, which is either here or on the function that's responsible for it, such as
// `Sampler.sample`.
//
// The words that claims use are in sampling/specs if they describe a batch trace by trace, and
// otherwise beside the code that they're about. sampling/proofs has the lemmas, and the words that
// only the steps of a proof need.

import ./sampling/batch { Batch }
import ./sampling/chance { Chance }
import ./sampling/estimates { Estimate }
import ./sampling/limits { allowance_applies, is_within_allowance, is_within_surge_limit }
import ./sampling/policy { deep_debt_budgets }
import ./sampling/proofs/costs { expected_cost_ignores_the_rate }
import ./sampling/proofs/selections { the_list_shows_certainty }
import ./sampling/sample { Sample }
import ./sampling/sampler { Sampler }
import ./sampling/settings { Settings, capping_twice_is_capping_once }
import ./sampling/specs/expected { expected_cost }
import ./sampling/specs/selection { has_position, is_all_certain }
import ./sampling/specs/totals { mandatory_bytes_in }
import ./sampling/trace { Summary, TraceId }
import ./sampling/warning { Discrepancy, estimated_bytes, estimated_count }
import ./tracesample { select }

// ---- One trace, in the plain version ----

pub proof fn lowering_the_rate_only_removes(settings: Settings, lower: Chance, summary: Summary) {
  require lower.parts <= settings.rate.parts
  claim if Settings { ..settings, rate: lower }.keeps(summary) { settings.keeps(summary) }
}

pub proof fn the_full_rate_keeps_everything(settings: Settings, summary: Summary) {
  require settings.rate == Chance.certain()
  claim settings.keeps(summary)
}

// If the chance depended on the identifier, it would be tied to the draw, and weights would lie.
pub proof fn the_chance_ignores_the_identifier(settings: Settings, summary: Summary, id: TraceId) {
  claim settings.chance(Summary { ..summary, id }) == settings.chance(summary)
}

// `better` is at least as slow and as rare as `worse`, on a route that's favored at least as much,
// and is an error if `worse` is.
pub proof fn favored_traces_never_lose(settings: Settings, better: Summary, worse: Summary) {
  require better.micros >= worse.micros
  require better.is_error or not worse.is_error
  require better.is_mandatory or not worse.is_mandatory
  require settings.rarity[better.kind()] >= settings.rarity[worse.kind()]
  require settings.route_factor(better.route) >= settings.route_factor(worse.route)
  claim settings.chance(better).parts >= settings.chance(worse).parts
}

// ---- The documented numbers ----
// The other claims use the code's own kind, chance and depth of debt, so these hold them to
// README.md.

pub proof fn a_kind_is_as_documented(summary: Summary, band: Int) {
  require 0 <= band <= 31
  require band == 0 or summary.micros >= 1 << (band - 1), band == 31 or summary.micros < 1 << band

  spec size_band = [4096, 65_536, 1_048_576].count(start => summary.bytes >= start)
  claim summary.kind() == band + 32 * size_band + if summary.is_error { 128 } else { 0 }
}

pub proof fn a_chance_is_as_documented(settings: Settings, summary: Summary) {
  spec band = summary.kind() % 32
  spec longest = if band == 31 { (1 << 64) - 1 } else { (1 << band) - 1 }
  spec slowness = min(1 + longest / settings.favors.slow_micros, settings.favors.slowest)
  spec error = if summary.is_error { settings.favors.error } else { 1 }
  spec route = settings.route_factors.get(summary.route) else settings.unlisted_route_factor
  spec parts = settings.rate.parts * error * slowness * settings.rarity[summary.kind()] * route
  claim settings.chance(summary).parts
    == if summary.is_mandatory { 1 << 32 } else { min(parts, 1 << 32) }

  spec on_any_route = settings.rate.parts * error * slowness * settings.rarity[summary.kind()]
  spec unfavored = Settings { ..settings, route_factors: Map(), unlisted_route_factor: 1 }
  if not summary.is_mandatory {
    prove unfavored.chance(summary).parts == min(on_any_route, 1 << 32)
    prove settings.chance(summary).parts == min(unfavored.chance(summary).parts * route, 1 << 32)
  }

  capping_twice_is_capping_once(on_any_route, route)
}

pub proof fn a_deep_debt_is_as_documented() { claim deep_debt_budgets == 100 }

// ---- Whole batches, with the vector loops and threads ----

pub proof fn select_keeps_mandatory_traces(batch: Batch, settings: Settings, position: Size) {
  require position < batch.size(), batch.is_mandatory[position]
  claim any one in select(batch, settings) {
    one.position == position and one.chance.parts == 1 << 32
  }
}

pub fn a_sample_keeps_mandatory_traces(edit sampler: Sampler, batch: Batch) -> Sample {
  claim every position in 0..batch.size() {
    if batch.is_mandatory[position] { has_position(result.kept, position) }
  }

  sampler.sample(batch)
}

pub proof fn a_lower_rate_selects_a_subset(batch: Batch, settings: Settings, lower: Chance) {
  require lower.parts <= settings.rate.parts

  spec before = select(batch, settings)
  spec after = select(batch, Settings { ..settings, rate: lower })
  claim every one in after { has_position(before, one.position) }
}

// A summary gets one decision and one chance, whatever batch it's in, and wherever it is there.
pub proof fn a_summary_is_decided_alike(
  a: Batch,
  in_a: Size,
  b: Batch,
  in_b: Size,
  settings: Settings,
) {
  require in_a < a.size(), in_b < b.size(), a.at(in_a) == b.at(in_b)

  spec from_a = select(a, settings)
  spec from_b = select(b, settings)
  claim has_position(from_a, in_a) == has_position(from_b, in_b)
  claim every one in from_a {
    every other in from_b {
      if one.position == in_a and other.position == in_b { one.chance == other.chance }
    }
  }
}

pub fn select_repeats_a_sample(edit sampler: Sampler, batch: Batch) -> Bool {
  claim result

  sample = sampler.sample(batch)
  select(batch, sample.settings) == sample.kept
}

// ---- The surge limit and the allowance ----

// The traces that aren't mandatory are never expected to take more than the surge limit, unless the
// rate is already the lowest.
pub fn the_surge_limit_holds(edit sampler: Sampler, batch: Batch) -> Sample {
  spec parts = result.settings.rate.parts
  claim parts == 1
    or is_within_surge_limit(
      sampler.policy,
      expected_cost(batch, result.settings, parts, batch.size()),
    )

  sampler.sample(batch)
}

// With the surge limit on, a batch that starts in deep debt is never expected to add to it, unless
// the others take no more than their reserve, or the rate is no higher than the floor.
pub fn the_allowance_holds(edit sampler: Sampler, batch: Batch) -> Sample {
  spec parts = result.settings.rate.parts
  claim if allowance_applies(sampler.policy, old sampler.debt) {
    cost = expected_cost(batch, result.settings, parts, batch.size())
    is_within_allowance(sampler.policy, cost, mandatory_bytes_in(batch, 0, batch.size()))
      or parts <= sampler.policy.floor.parts
  }

  sampler.sample(batch)
}

// Whatever a sample has, the announced settings would have kept too.
pub fn the_limits_only_remove(edit sampler: Sampler, batch: Batch) -> ProofOnly<Bool> {
  claim result

  announced = sampler.next_settings() else return proof_only(true)
  sample = sampler.sample(batch)
  unlimited = select(batch, announced)
  proof_only(every one in sample.kept { has_position(unlimited, one.position) })
}

// ---- The floor ----

pub fn only_the_surge_limit_goes_below_the_floor(edit sampler: Sampler, batch: Batch) -> Sample {
  spec floor = (old sampler).policy.floor.parts
  claim result.settings.rate.parts >= floor
    or not is_within_surge_limit(
      sampler.policy,
      expected_cost(batch, result.settings, floor, batch.size()),
    )

  sampler.sample(batch)
}

// A higher floor changes nothing that's announced but the rate, and that only if it was lower.
pub fn a_floor_only_raises_the_rate(sampler: Sampler, floor: Chance) -> Bool {
  require floor.parts >= sampler.policy.floor.parts
  claim result

  after = with_floor(sampler, floor).next_settings()
  before = sampler.next_settings() else return after is none
  after == Settings { ..before, rate: Chance { parts: max(before.rate.parts, floor.parts) } }
}

// This includes a first batch, and one that the surge limit takes below either floor.
pub fn raising_the_floor_never_removes(
  sampler: Sampler,
  floor: Chance,
  batch: Batch,
) -> ProofOnly<Bool> {
  require floor.parts >= sampler.policy.floor.parts
  claim result

  before = sample_once(sampler, batch)
  after = sample_once(with_floor(sampler, floor), batch)

  // The earlier rate is still within the limit and the plan, so the limit can't go below it.
  spec parts = before.settings.rate.parts
  prove identical(before.settings, Settings { ..after.settings, rate: before.settings.rate })

  // Both samples' settings put the same cost on that rate, as only their own rates differ.
  proof expected_cost_ignores_the_rate(batch, after.settings, parts, batch.size())
  prove after.settings.rate.parts >= parts
  prove every one in before.kept { after.settings.keeps(batch.at(one.position)) } by {
    lowering_the_rate_only_removes(after.settings, before.settings.rate, one.summary)
  }

  proof_only(every one in before.kept { has_position(after.kept, one.position) })
}

fn with_floor(take sampler: Sampler, floor: Chance) -> Sampler {
  sampler.policy.floor = floor
  sampler
}

fn sample_once(take sampler: Sampler, batch: Batch) -> Sample { sampler.sample(batch) }

// ---- The warning ----

// The truth here comes from the batch itself, and not from the sample's account.
pub fn a_sample_warns_of_what_is_far_out(edit sampler: Sampler, batch: Batch) -> ProofOnly<Bool> {
  claim result

  sample = sampler.sample(batch)
  warning = sample.warning()
  proof the_list_shows_certainty(batch, sample.settings, batch.size())
  proof_only(
    if is_all_certain(batch, sample.settings, batch.size()) {
      warning is none
    } else {
      is_rightly_reported(warning?.count, estimated_count(sample.kept), batch.size())
        and is_rightly_reported(warning?.bytes, estimated_bytes(sample.kept), batch.bytes.sum())
        and (warning is none) == (warning?.count is none and warning?.bytes is none)
    }
  )
}

spec fn is_rightly_reported(report: Discrepancy?, estimate: Estimate, truth: Int) -> Bool {
  (report is not none) == ((estimate.value - F64(truth)).abs() > 4.0 * estimate.standard_error())
    and if report is some(found) { identical(found.estimate, estimate) and found.exact == truth }
}

// However it comes about, losing a whole batch never passes for having had no traffic.
pub fn losing_everything_is_never_silent(edit sampler: Sampler, batch: Batch) -> Bool {
  require batch.size() > 0
  claim result

  sample = sampler.sample(batch)

  // Nothing kept counts 0 ± 0.
  prove if sample.kept.is_empty() { identical(estimated_count(sample.kept), Estimate {}) }

  // The truth is at least 1, which is more than four of those standard errors away.
  prove F64(batch.size()) >= 1.0
  prove 4.0 * Estimate {}.standard_error() == 0.0
  prove (0.0 - F64(batch.size())).abs() > 0.0
  not sample.kept.is_empty() or sample.warning()?.count is not none
}
