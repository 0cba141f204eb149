// Cuts a batch into pieces that idle cores can count by route, each into a table of its own.
// A scan cuts its own pieces, in scan.stet, since they have to be whole blocks.

const most_pieces = 4
pub type PieceCount = Int where 1 <= it <= most_pieces

// A piece has to be worth waking a core for, and worth clearing and adding up another table.
const fewest_traces = 1 << 15

pub data Pieces { traces: Size, count: PieceCount }

pub fn Pieces.of(traces: Size, table_size: Size) -> Pieces {
  Pieces { traces, count: (traces / max(fewest_traces, table_size)).clamp(1, most_pieces) }
}

// A piece ends where the next one starts.
pub fn Pieces.start(self, number: Int) -> Size {
  require 0 <= number <= @count

  number * @traces / @count
}
