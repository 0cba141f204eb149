// Decides on every trace of a batch, and measures the batch in the same pass.

import ./batch { Batch }
import ./estimates { Kept }
import ./settings { Settings }
import ./traffic { Traffic }

pub data Scan { kept: List<Kept> = [], traffic: Traffic = Traffic {} }

pub fn scan(batch: Batch, settings: Settings) -> Scan {
  var found = Scan {}
  for position in 0..batch.size() {
    summary = batch.at(position)
    found.traffic.add(summary)
    if settings.keeps(summary) {
      found.kept.push(Kept { position, summary, chance: settings.chance(summary) })
    }
  }

  found
}
