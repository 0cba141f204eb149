// Holds summaries as a list for each field, which is the layout that vector loops read fastest.

import ./trace { Summary, TraceId }

pub type Batch {
  pub readonly id_highs: List<u64>,
  pub readonly id_lows: List<u64>,
  pub readonly micros: List<u64>,
  pub readonly bytes: List<u32>,
  pub readonly is_error: List<Bool>,
  pub readonly is_mandatory: List<Bool>,
}
  claim @id_highs.size == @bytes.size, @id_lows.size == @bytes.size, @micros.size == @bytes.size
  claim @is_error.size == @bytes.size, @is_mandatory.size == @bytes.size

pub data UnevenColumns { sizes: List<Int> }

UnevenColumns is Shown {
  fn text(self) -> Text {
    "a batch's columns must be equally long, but their sizes are {@sizes}"
  }
}

pub fn Batch.new() -> Batch {
  Batch { id_highs: [], id_lows: [], micros: [], bytes: [], is_error: [], is_mandatory: [] }
}

pub fn Batch.of(summaries: [Summary]) -> Batch {
  var batch = Batch.new()
  for summary in summaries { batch.add(summary) }
  batch
}

// Makes a batch of summaries that are already in columns, without copying them.
pub fn Batch.of_columns(
  take id_highs: List<u64>,
  take id_lows: List<u64>,
  take micros: List<u64>,
  take bytes: List<u32>,
  take is_error: List<Bool>,
  take is_mandatory: List<Bool>,
) -> Batch fails UnevenColumns {
  sizes: List<Int> = [
    id_highs.size,
    id_lows.size,
    micros.size,
    bytes.size,
    is_error.size,
    is_mandatory.size,
  ]
  if sizes.any(size => size != bytes.size) { fail UnevenColumns { sizes } }
  Batch { id_highs, id_lows, micros, bytes, is_error, is_mandatory }
}

pub fn Batch.size(self) -> Size { @bytes.size }

pub fn Batch.at(self, position: Size) -> Summary {
  require position < @size()

  Summary {
    id: TraceId { high: @id_highs[position], low: @id_lows[position] },
    micros: @micros[position],
    bytes: @bytes[position],
    is_error: @is_error[position],
    is_mandatory: @is_mandatory[position],
  }
}

pub fn Batch.add(edit self, summary: Summary) {
  claim @size() == (old self).size() + 1 and @at(@size() - 1) == summary
  claim every position in 0..(old self).size() { @at(position) == (old self).at(position) }

  @id_highs.push(summary.id.high)
  @id_lows.push(summary.id.low)
  @micros.push(summary.micros)
  @bytes.push(summary.bytes)
  @is_error.push(summary.is_error)
  @is_mandatory.push(summary.is_mandatory)
}

// Empties the batch, and keeps its memory for the next one.
pub fn Batch.clear(edit self) {
  claim @size() == 0

  @id_highs.clear()
  @id_lows.clear()
  @micros.clear()
  @bytes.clear()
  @is_error.clear()
  @is_mandatory.clear()
}
