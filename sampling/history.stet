// What a Sampler remembers of the traffic that it has seen.

import ./batch { Batch }
import ./breakdown { Breakdown }
import ./specs/totals { describes }

// The latest batch is the last one that wasn't empty, and the average is a running one.
pub data History { latest: Breakdown, average: Breakdown }

// Returns the history of just one batch.
pub fn History.of(take first: Breakdown) -> History { History { latest: first, average: first } }

// The running average has followed the latest batch, or starts from it if that's the first.
spec fn History.follows(self, before: History?) -> Bool {
  earlier = before else return @average == @latest
  @average.has_followed(earlier.average, @latest)
}

// Any batch that has a trace becomes the latest, and an empty one teaches nothing.
pub spec fn has_learned(now: History?, before: History?, batch: Batch) -> Bool {
  if batch.size() == 0 { return now == before }
  now is some(after) and describes(after.latest, batch) and after.follows(before)
}

pub fn remember(edit history: History?, take latest: Breakdown) {
  claim history is some(after) and after.latest == latest and after.follows(old history)

  if edit history is some(known) {
    known.average.blend(latest)
    known.latest = latest
  } else {
    history = History.of(latest)
  }
}
