// Decides on every trace of a batch.

import ./batch { Batch }
import ./estimates { Kept }
import ./settings { Settings }

// Returns the traces that these settings keep, in the batch's order.
pub fn select(batch: Batch, settings: Settings) -> List<Kept> {
  var kept = List<Kept>()
  for position in 0..batch.size() {
    summary = batch.at(position)
    if settings.keeps(summary) {
      kept.push(Kept { position, summary, chance: settings.chance(summary) })
    }
  }

  kept
}
