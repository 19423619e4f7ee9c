// A numeric column, in which any cell may be missing.
part proofs/column

import masks
import ./numbers { Numbers, max_digits, no_digits, present_floats, to_float, word_rows }

// How many floats the vector code works on at once.
pub const lanes = 8

pub type Column {
  pub readonly name: Text,
  pub readonly rows: Size,
  pub readonly numbers: Numbers,  // Padded to a whole number of words.
  pub readonly mask: List<u64>,   // A bit for each row, which is set if the row has a value.
  pub readonly count: Size,       // How many rows have a value.
  pub readonly low: F64,          // The least value, or infinity if there are none.
  pub readonly high: F64,         // The greatest value, or minus infinity if there are none.
}
  claim @rows <= @numbers.size < @rows + word_rows
  claim every row in @rows..@numbers.size { not @numbers.present()[row] }
  claim is_mask_of(@mask, @numbers.present())
  claim @count == @numbers.present().count(is_there => is_there)

// Whether each row has a value.
pub spec fn Column.present(self) -> [Bool] { @numbers.present()[..@rows] }

// The plain count of the rows in which both columns have a value.
pub spec fn rows_in_both(x: Column, y: Column) -> Int { count_both(x.present(), y.present()) }

spec fn count_both(xs: [Bool], ys: [Bool]) -> Int {
  range_list(0, min(xs.size, ys.size)).count(row => xs[row] and ys[row])
}

spec fn shares_word(x: Column, y: Column, at: Int) -> Bool {
  any row in word_rows * at..word_rows * at + word_rows {
    x.present().get(row) == true and y.present().get(row) == true
  }
}

spec fn is_mask_of(mask: [u64], present: [Bool]) -> Bool {
  present.size == word_rows * mask.size and every at, word in mask {
    every k in 0..word_rows { has_bit(word, k) == present[word_rows * at + k] }
  }
}

// Each of `values` is finite or `missing`.
pub fn Column.new(name: Str, values: [F64]) -> Column {
  claim result.present() == present_floats(values)

  var all = Numbers.new(values.size)
  all.add_floats(values)
  Column.of(name, all)
}

pub fn Column.of(name: Str, take all: Numbers) -> Column {
  claim result.name == name, result.present() == (old all).present()

  rows = all.size
  all.finish()
  var mask = List.filled(all.size / word_rows, u64(0))
  (low, high) = if all.are_decimals() {
    survey_decimals(all, edit mask)
  } else {
    survey_floats(all, edit mask)
  }

  count = mask.sum(word => word.count_ones())
  proof ones_are_values(mask, all.present())
  Column { name, rows, numbers: all, mask, count, low, high }
}

// Fills in the mask, and returns the least and greatest values.
simd fn survey_floats(all: Numbers, edit mask: [u64]) -> (F64, F64) {
  proved require all.size == word_rows * mask.size
  claim is_mask_of(mask, all.present())

  var extent = Extent {}
  for at, edit word in mask {
    cells = all.floats_at(at * word_rows)
    word = masks.bitmask_x64(k => not cells[k].is_nan())
    for start in 0..word_rows by lanes { extent.include(vector_at(cells, start)) }
  }

  (extent.low(), extent.high())
}

simd fn survey_decimals(all: Numbers, edit mask: [u64]) -> (F64, F64) {
  proved require all.size == word_rows * mask.size
  claim is_mask_of(mask, all.present())

  var lows = [max_digits; word_rows], highs = [no_digits; word_rows]
  for at, edit word in mask {
    cells = all.digits_at(at * word_rows)
    word = masks.bitmask_x64(k => cells[k] != no_digits)
    for k in 0..word_rows {
      lows[k] = min(lows[k], if cells[k] == no_digits { max_digits } else { cells[k] })
      highs[k] = max(highs[k], cells[k])
    }
  }

  var low = max_digits, high = no_digits
  for k in 0..word_rows { (low, high) = (min(low, lows[k]), max(high, highs[k])) }
  if high == no_digits { return (F64.infinity(), -F64.infinity()) }
  (to_float(low, all.places), to_float(high, all.places))
}

pub fn Column.values(self) -> List<F64> { @numbers.to_floats() }

pub inline fn Column.has_value(self, row: Size) -> Bool {
  (@mask[row / word_rows] >> (row % word_rows)) & 1 == 1
}

pub fn Column.is_constant(self) -> Bool { @low == @high }

// Counts the rows in which both columns have a value.
pub fn shared_rows(x: Column, y: Column) -> Size {
  require x.mask.size == y.mask.size
  claim result == rows_in_both(x, y)

  proof padding_is_not_shared(x, y)
  proof full_column_shares_all(x, y)
  proof full_column_shares_all(y, x)
  proof common_ones_are_shared(x.mask, y.mask, x.numbers.present(), y.numbers.present())
  if x.count == x.rows and y.rows <= x.rows { return y.count }
  if y.count == y.rows and x.rows <= y.rows { return x.count }
  count_common(x.mask, y.mask)
}

// Returns the first row of each word in which the two columns share any.
pub simd fn shared_word_starts(x: Column, y: Column) -> List<Size> {
  require x.mask.size == y.mask.size
  claim result
    == range_list(0, x.mask.size).filter(at => shares_word(x, y, at)).map(at => word_rows * at)

  var found = List<Size>()
  for at, word in x.mask {
    if word & y.mask[at] != 0 { found.push(word_rows * at) }
  }

  found
}

simd fn count_common(xs: [u64], ys: [u64]) -> Size {
  require xs.size == ys.size
  claim result == common_ones(xs, ys, xs.size)

  var counts = [u64(0); lanes], at = 0, count = 0
  while at + lanes <= xs.size {
    invariant at <= xs.size, every k in 0..lanes { counts[k] <= word_rows * at }
    invariant lane_total(counts) == common_ones(xs, ys, at)

    for k in 0..lanes {
      counts[k] = counts[k] +% u64((xs[at + k] & ys[at + k]).count_ones())
    }

    prove every n in at..=at + lanes {
      n == at
        or common_ones(xs, ys, n)
          == common_ones(xs, ys, n - 1) + (xs[n - 1] & ys[n - 1]).count_ones()
    }

    at += lanes
  }

  for k in at..xs.size {
    invariant lane_total(counts) + count == common_ones(xs, ys, k)

    count += (xs[k] & ys[k]).count_ones()
  }

  var total: u64 = 0
  for k in 0..lanes { total = total +% counts[k] }
  count + Int(total)
}

pub type Vector = [F64; lanes]

pub inline fn vector_at(values: [F64], at: Size) -> Vector {
  require at + lanes <= values.size

  var vector = [0.0; lanes]
  for k in 0..lanes { vector[k] = values[at + k] }
  vector
}

// The least and greatest values that each lane has seen. Missing cells don't count.
pub data Extent { lows: Vector = [F64.infinity(); lanes], highs: Vector = [-F64.infinity(); lanes] }

pub inline fn Extent.include(edit self, values: Vector) {
  for k in 0..lanes {
    @lows[k] = if values[k] < @lows[k] { values[k] } else { @lows[k] }
    @highs[k] = if values[k] > @highs[k] { values[k] } else { @highs[k] }
  }
}

pub inline fn Extent.low(self) -> F64 {
  var low = @lows[0]
  for value in @lows { low = min(low, value) }
  low
}

pub inline fn Extent.high(self) -> F64 {
  var high = @highs[0]
  for value in @highs { high = max(high, value) }
  high
}

// Returns a power of two that brings the larger end of a range close to 1, so that squares neither
// overflow nor vanish. Scaling doesn't change a correlation.
pub fn scale_for(low: F64, high: F64) -> F64 {
  (_, exponent) = max(low.abs(), high.abs()).frexp()

  // The tiniest floats would need a power that's larger than any float.
  1.0.ldexp(min(-exponent, 1023))
}
