// What follows from a list being a batch's winners.

import ../batch { Batch }
import ../chance { Chance }
import ../settings { Settings }
import ../specs/selection {
  has_position, is_all_certain, is_in_order, is_rightly_kept, is_selection, winners,
}

pub proof fn winners_are_the_selection(batch: Batch, settings: Settings) {
  claim is_selection(winners(batch, settings, 0, batch.size()), batch, settings)

  winners_so_far(batch, settings, batch.size())
}

proof fn winners_so_far(batch: Batch, settings: Settings, to: Int) {
  require 0 <= to <= batch.size()

  spec kept = winners(batch, settings, 0, to)
  claim every one in kept { one.position < to and is_rightly_kept(one, batch, settings) }
  claim is_in_order(kept)
  claim every position in 0..to {
    if settings.keeps(batch.at(position)) { has_position(kept, position) }
  }

  if to > 0 { winners_so_far(batch, settings, to - 1) }
}

pub proof fn the_list_shows_certainty(batch: Batch, settings: Settings, to: Int) {
  require 0 <= to <= batch.size()

  spec kept = winners(batch, settings, 0, to)
  claim is_all_certain(batch, settings, to)
    == (kept.size == to and every one in kept { one.chance == Chance.certain() })

  if to > 0 { the_list_shows_certainty(batch, settings, to - 1) }
}
