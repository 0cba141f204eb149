// What a batch is expected to take at some rate, trace by trace, in the words that claims use.

import ../batch { Batch }
import ../chance { Chance, all_parts }
import ../settings { Settings }
import ../trace { Summary }

// What the traces before `to` would be expected to take at a rate of `parts`, in bytes times
// `all_parts`. Mandatory ones are left out.
pub spec fn expected_cost(batch: Batch, settings: Settings, parts: Int, to: Int) -> Int {
  require to <= batch.size(), 1 <= parts <= all_parts
  decreases to

  if to <= 0 { return 0 }
  expected_cost(batch, settings, parts, to - 1) + cost_of(batch.at(to - 1), settings, parts)
}

spec fn cost_of(summary: Summary, settings: Settings, parts: Int) -> Int {
  require 1 <= parts <= all_parts

  if summary.is_mandatory { return 0 }
  summary.bytes * Settings { ..settings, rate: Chance { parts } }.chance(summary).parts
}
