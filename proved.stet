// Rules that compare one decision with another.

import ./sampling/chance { Chance }
import ./sampling/settings { Settings }
import ./sampling/trace { Summary, TraceId }

pub proof fn lowering_the_rate_only_removes(settings: Settings, lower: Chance, summary: Summary) {
  require lower.parts <= settings.rate.parts
  claim if Settings { ..settings, rate: lower }.keeps(summary) { settings.keeps(summary) }
}

pub proof fn the_full_rate_keeps_everything(settings: Settings, summary: Summary) {
  require settings.rate == Chance.certain()
  claim settings.keeps(summary)
}

// If the chance depended on the identifier, it would be tied to the draw, and weights would lie.
pub proof fn the_chance_ignores_the_identifier(settings: Settings, summary: Summary, id: TraceId) {
  claim settings.chance(Summary { ..summary, id }) == settings.chance(summary)
}

// `better` is at least as slow and as rare as `worse`, and is an error if `worse` is.
pub proof fn favored_traces_never_lose(settings: Settings, better: Summary, worse: Summary) {
  require better.micros >= worse.micros
  require better.is_error or not worse.is_error
  require better.is_mandatory or not worse.is_mandatory
  require settings.rarity[better.kind()] >= settings.rarity[worse.kind()]
  claim settings.chance(better).parts >= settings.chance(worse).parts
}
