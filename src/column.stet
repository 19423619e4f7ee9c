// A numeric column, in which any cell may be missing.

// How many floats the vector code works on at once.
pub const lanes = 8

// How many rows one word of a mask covers.
pub const word_rows = 64

// A missing cell is stored as a NaN, which no number in a table can be.
pub const missing = F64.nan()

pub type Column {
  pub readonly name: Text,
  // Padded with missing cells to a whole number of mask words, so that no loop needs a tail.
  pub readonly values: List<F64>,
  pub readonly mask: List<u64>,  // A bit for each row, which is set if the row has a value.
  pub readonly count: Size,      // How many rows have a value.
  pub readonly low: F64,         // The least value, or infinity if there are none.
  pub readonly high: F64,        // The greatest value, or minus infinity if there are none.
}

// Each of `values` is finite or `missing`.
pub simd fn Column.new(name: Str, take values: List<F64>) -> Column {
  values.grow_to(values.size.round_up(word_rows), missing)
  var mask = List<u64>(), count = 0, extent = Extent {}
  for at in 0..values.size by word_rows {
    cells = values[at..at + word_rows]
    var word: u64 = 0
    for k in 0..word_rows {
      word |= if cells[k].is_nan() { 0 } else { u64(1) << k }
    }

    for start in 0..word_rows by lanes { extent.include(vector_at(cells, start)) }
    mask.push(word)
    count += word.count_ones()
  }

  Column { name, values, mask, count, low: extent.low(), high: extent.high() }
}

pub fn Column.is_constant(self) -> Bool { @low == @high }

// Counts the rows in which both columns have a value.
pub simd fn shared_rows(x: Column, y: Column) -> Size {
  require x.mask.size == y.mask.size

  var count = 0
  for at, word in x.mask { count += (word & y.mask[at]).count_ones() }
  count
}

pub type Vector = [F64; lanes]

pub inline fn vector_at(values: [F64], at: Size) -> Vector {
  require at + lanes <= values.size

  var vector = [0.0; lanes]
  for k in 0..lanes { vector[k] = values[at + k] }
  vector
}

// The least and greatest values that each lane has seen. Missing cells don't count.
pub data Extent { lows: Vector = [F64.infinity(); lanes], highs: Vector = [-F64.infinity(); lanes] }

pub inline fn Extent.include(edit self, values: Vector) {
  for k in 0..lanes {
    @lows[k] = if values[k] < @lows[k] { values[k] } else { @lows[k] }
    @highs[k] = if values[k] > @highs[k] { values[k] } else { @highs[k] }
  }
}

pub inline fn Extent.low(self) -> F64 {
  var low = @lows[0]
  for value in @lows { low = min(low, value) }
  low
}

pub inline fn Extent.high(self) -> F64 {
  var high = @highs[0]
  for value in @highs { high = max(high, value) }
  high
}

// Returns a power of two that brings the larger end of a range close to 1, so that squares neither
// overflow nor vanish. Scaling doesn't change a correlation.
pub fn scale_for(low: F64, high: F64) -> F64 {
  (_, exponent) = max(low.abs(), high.abs()).frexp()

  // The tiniest floats would need a power that's larger than any float.
  1.0.ldexp(min(-exponent, 1023))
}
