// Which of a batch's traces have to be kept, in the words that claims use.

import ../batch { Batch }
import ../chance { Chance }
import ../estimates { Kept }
import ../settings { Settings }

// The list has just the traces that the settings keep, once each, in the batch's order, and each
// with its plain chance.
pub spec fn is_selection(kept: [Kept], batch: Batch, settings: Settings) -> Bool {
  (every one in kept { is_rightly_kept(one, batch, settings) })
    and is_in_order(kept)
    and every position in 0..batch.size() {
      if settings.keeps(batch.at(position)) { has_position(kept, position) }
    }
}

pub spec fn is_rightly_kept(one: Kept, batch: Batch, settings: Settings) -> Bool {
  one.position < batch.size()
    and one.summary == batch.at(one.position)
    and settings.keeps(one.summary)
    and one.chance == settings.chance(one.summary)
}

pub spec fn is_in_order(kept: [Kept]) -> Bool {
  every later in 0..kept.size {
    every earlier in 0..later { kept[earlier].position < kept[later].position }
  }
}

pub spec fn has_position(kept: [Kept], position: Int) -> Bool {
  any one in kept { one.position == position }
}

// The traces in `from..to` that the settings keep.
pub spec fn winners(batch: Batch, settings: Settings, from: Int, to: Int) -> [Kept] {
  require 0 <= from, to <= batch.size()
  decreases to - from
  claim result.size <= max(to - from, 0)

  if to <= from { return [] }
  summary = batch.at(to - 1)
  last = Kept { position: to - 1, summary, chance: settings.chance(summary) }
  winners(batch, settings, from, to - 1) + if settings.keeps(summary) { [last] } else { [] }
}

// Each trace before `to` is certain to be kept.
pub spec fn is_all_certain(batch: Batch, settings: Settings, to: Int) -> Bool {
  require to <= batch.size()

  every position in 0..to { settings.chance(batch.at(position)) == Chance.certain() }
}
