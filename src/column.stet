// A numeric column, in which any cell may be missing.
import masks
import ./numbers { Numbers, max_digits, no_digits, to_float, word_rows }

// How many floats the vector code works on at once.
pub const lanes = 8

pub type Column {
  pub readonly name: Text,
  pub readonly rows: Size,
  pub readonly numbers: Numbers,  // Padded to a whole number of words.
  pub readonly mask: List<u64>,   // A bit for each row, which is set if the row has a value.
  pub readonly count: Size,       // How many rows have a value.
  pub readonly low: F64,          // The least value, or infinity if there are none.
  pub readonly high: F64,         // The greatest value, or minus infinity if there are none.
}

// Each of `values` is finite or `missing`.
pub fn Column.new(name: Str, values: [F64]) -> Column {
  var all = Numbers.new(values.size)
  all.add_floats(values)
  Column.of(name, all)
}

pub fn Column.of(name: Str, take all: Numbers) -> Column {
  rows = all.size
  all.finish()
  var mask = List.filled(all.size / word_rows, u64(0))
  (low, high) = if all.are_decimals() {
    survey_decimals(all, edit mask)
  } else {
    survey_floats(all, edit mask)
  }

  count = mask.sum(word => word.count_ones())
  Column { name, rows, numbers: all, mask, count, low, high }
}

// Fills in the mask, and returns the least and greatest values.
simd fn survey_floats(all: Numbers, edit mask: [u64]) -> (F64, F64) {
  var extent = Extent {}
  for at, edit word in mask {
    cells = all.floats_at(at * word_rows)
    word = masks.bitmask_x64(k => not cells[k].is_nan())
    for start in 0..word_rows by lanes { extent.include(vector_at(cells, start)) }
  }

  (extent.low(), extent.high())
}

simd fn survey_decimals(all: Numbers, edit mask: [u64]) -> (F64, F64) {
  var lows = [max_digits; word_rows], highs = [no_digits; word_rows]
  for at, edit word in mask {
    cells = all.digits_at(at * word_rows)
    word = masks.bitmask_x64(k => cells[k] != no_digits)
    for k in 0..word_rows {
      lows[k] = min(lows[k], if cells[k] == no_digits { max_digits } else { cells[k] })
      highs[k] = max(highs[k], cells[k])
    }
  }

  var low = max_digits, high = no_digits
  for k in 0..word_rows { (low, high) = (min(low, lows[k]), max(high, highs[k])) }
  if high == no_digits { return (F64.infinity(), -F64.infinity()) }
  (to_float(low, all.places), to_float(high, all.places))
}

pub fn Column.values(self) -> List<F64> { @numbers.to_floats() }

pub fn Column.is_constant(self) -> Bool { @low == @high }

// Counts the rows in which both columns have a value.
pub fn shared_rows(x: Column, y: Column) -> Size {
  require x.mask.size == y.mask.size

  if x.count == x.rows and y.rows <= x.rows { return y.count }
  if y.count == y.rows and x.rows <= y.rows { return x.count }
  count_common(x.mask, y.mask)
}

simd fn count_common(xs: [u64], ys: [u64]) -> Size {
  require xs.size == ys.size

  // The counts are at most 64 a word, so they can't wrap.
  var counts = [u64(0); lanes], at = 0, count = 0
  while at + lanes <= xs.size {
    for k in 0..lanes {
      counts[k] = counts[k] +% u64((xs[at + k] & ys[at + k]).count_ones())
    }

    at += lanes
  }

  for k in at..xs.size { count += (xs[k] & ys[k]).count_ones() }
  var total: u64 = 0
  for k in 0..lanes { total = total +% counts[k] }
  count + Int(total)
}

pub type Vector = [F64; lanes]

pub inline fn vector_at(values: [F64], at: Size) -> Vector {
  require at + lanes <= values.size

  var vector = [0.0; lanes]
  for k in 0..lanes { vector[k] = values[at + k] }
  vector
}

// The least and greatest values that each lane has seen. Missing cells don't count.
pub data Extent { lows: Vector = [F64.infinity(); lanes], highs: Vector = [-F64.infinity(); lanes] }

pub inline fn Extent.include(edit self, values: Vector) {
  for k in 0..lanes {
    @lows[k] = if values[k] < @lows[k] { values[k] } else { @lows[k] }
    @highs[k] = if values[k] > @highs[k] { values[k] } else { @highs[k] }
  }
}

pub inline fn Extent.low(self) -> F64 {
  var low = @lows[0]
  for value in @lows { low = min(low, value) }
  low
}

pub inline fn Extent.high(self) -> F64 {
  var high = @highs[0]
  for value in @highs { high = max(high, value) }
  high
}

// Returns a power of two that brings the larger end of a range close to 1, so that squares neither
// overflow nor vanish. Scaling doesn't change a correlation.
pub fn scale_for(low: F64, high: F64) -> F64 {
  (_, exponent) = max(low.abs(), high.abs()).frexp()

  // The tiniest floats would need a power that's larger than any float.
  1.0.ldexp(min(-exponent, 1023))
}
