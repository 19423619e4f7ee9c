// Maps a column's values to whole numbers around zero, which doesn't change a correlation. The
// processor multiplies 16-bit integers four times as fast as floats, and without rounding.
//
// A *short* column's numbers each fit in one such integer. A *wide* column's are held as floats,
// and are split into several integers, called limbs, to be multiplied by a short column's.
import math
import ./column { Column, lanes, scale_for, vector_at }
import ./loudness { Loudness, sum_of_squares, word_is_covered }
import ./numbers { no_digits, powers_of_ten, word_rows }

// A limb is worth this many times the one below it, and its magnitude is at most half of this.
pub const limb_base = 8192

pub type LimbCount = Int where 1 <= it <= 4

const wide_loudness = Loudness { largest: limb_base / 2, norm: limb_base / 2 * word_rows.isqrt() }

// Any two norms have a product that fits in an i32.
const max_norm = Int(i32.max_value()).isqrt()

// Sums of whole numbers are exact up to here.
pub const max_exact = F64(1 << 53)

// A column whose blur would be more than this share of its typical number needs a finer scale.
const max_blur = 3e-11

// How values become whole numbers: by taking a mean from their digits, or by a zoom.
pub type Mapping = digits(i32) | floats(Zoom)

// A value is multiplied by `scale`, moved by `mean`, multiplied by `factor` and rounded.
pub data Zoom { scale: F64, mean: F64 = 0.0, factor: F64 = 1.0 }

pub type Centering {
  pub readonly mapping: Mapping,
  pub readonly limbs: LimbCount,
  pub readonly loudness: Loudness = wide_loudness,
  pub readonly most_nonzero: Size,  // A bound on how many of the numbers aren't 0.
  pub readonly blur: F64,  // How far a whole number may be from the value that it stands for.
}

// Every sum of a short column's numbers, or of their squares, is exact.
pub fn Centering.is_short(self) -> Bool { @limbs == 1 }

// A short column's numbers are no louder than is said, and a wide one's limbs have room to be as
// large as is said in every row.
pub spec fn Centering.suits(self, column: Column) -> Bool {
  if @is_short() {
    @mapping is :digits(mean)
      and @loudness.covers(centered(column, mean))
      and @loudness.norm <= max_norm
  } else {
    8 * @loudness.largest <= @loudness.norm
  }
}

// The column's digits less their mean, with 0 for a missing cell.
spec fn centered(column: Column, mean: i32) -> [Int] {
  column.numbers.digits().map(digits => if digits == no_digits { 0 } else { digits - mean })
}

pub fn Centering.of(column: Column) -> Centering {
  require column.low < column.high or (column.low == 0.0 and column.high == 0.0)
  claim result.suits(column)

  by_digits(column) else by_floats(column)
}

// The magnitude of the largest number that has this many limbs.
fn limit(limbs: LimbCount) -> F64 { F64(limb_base).powi(limbs) / 2.0 }

fn by_digits(column: Column) -> Centering? {
  claim if result is some(centering) { centering.suits(column) }

  if not column.numbers.are_decimals() { return none }
  unit = powers_of_ten[column.numbers.places]
  (low, high) = ((column.low * unit).round(), (column.high * unit).round())
  mean = (sum_of_digits(column) / F64(column.count)).round().clamp(low, high)
  center = i32(mean.to_int() else panic("digits fit in an i32"))
  mapping = Mapping.digits(center)
  squares = squares_of(column, mapping)

  // Scores are for the floats that are nearest to the decimals.
  blur = if unit == 1.0 { 0.0 } else { max(-low, high) * F64.epsilon() / 2.0 }
  if blur > max_blur * (squares / F64(column.count)).sqrt() { return none }

  most_nonzero = squares.to_int(0, column.count) else column.count
  largest = max(high - mean, mean - low)
  if largest <= F64(i16.max_value())
      and squares < max_exact
      and loudness_of(column, center) is some(loudness) {
    return Centering { mapping, limbs: 1, loudness, most_nonzero, blur }
  }

  Centering { mapping, limbs: if largest <= limit(2) { 2 } else { 3 }, most_nonzero, blur }
}

// Returns none if the column is too loud to be short.
simd fn loudness_of(column: Column, mean: i32) -> Loudness? {
  claim if result is some(loudness) {
    loudness.covers(centered(column, mean)) and loudness.norm <= max_norm
  }

  spec all = centered(column, mean)
  var largest = 1, peak = 1
  for word in 0..column.numbers.size / word_rows {
    invariant every row in 0..word_rows * word { -largest <= all[row] <= largest }
    invariant every done in 0..word {
      sum_of_squares(all[word_rows * done..word_rows * done + word_rows]) <= peak
    }

    (word_largest, word_squares) = measure(
      column.numbers.digits_at(word_rows * word),
      mean,
      proof_only(all[word_rows * word..word_rows * word + word_rows]),
    )
    if word_largest > i16.max_value() { return none }
    (largest, peak) = (max(largest, word_largest), max(peak, word_squares))
  }

  norm = (peak - 1).isqrt() + 1
  if norm <= max_norm { Loudness { largest, norm } } else { none }
}

// Returns how far the digits get from the mean and, if that fits in an i16, the sum of the squares.
inline fn measure(digits: [i32; word_rows], mean: i32, all: ProofOnly<List<Int>>) -> (Int, Int) {
  proved require all.size == word_rows,
    every k in 0..word_rows {
      all[k] == if digits[k] == no_digits { 0 } else { digits[k] - mean }
    }

  claim every number in all { -result.0 <= number <= result.0 }
  claim if result.0 <= i16.max_value() { result.1 == sum_of_squares(all) }

  var largest: u32 = 0, total = 0
  for k in 0..word_rows {
    filled = if digits[k] == no_digits { mean } else { digits[k] }
    distance = u32.wrap(max(filled, mean) -% min(filled, mean))
    largest = max(largest, distance)
    short = min(distance, 0xffff)
    total += Int(short * short)
  }

  (largest, total)
}

fn by_floats(column: Column) -> Centering {
  claim result.suits(column)

  var zoom = Zoom { scale: scale_for(column.low, column.high) }
  zoom.mean = moments_of(column, zoom).0 / F64(column.count)
  typical = (moments_of(column, zoom).1 / F64(column.count)).sqrt()
  largest = max(zoom.moved(column.high), -zoom.moved(column.low))
  limbs = if largest / limit(3) <= 2.0 * max_blur * typical { 3 } else { 4 }
  zoom.factor = (limit(limbs) - 2.0) / largest

  // Each value is rounded twice as a float, and then to a whole number.
  Centering {
    mapping: :floats(zoom),
    limbs,
    most_nonzero: column.count,
    blur: limit(limbs) * F64.epsilon() + 0.5,
  }
}

// A missing cell becomes 0, which adds nothing to a sum.
inline fn Zoom.moved(self, value: F64) -> F64 {
  if value.is_nan() { 0.0 } else { value * @scale - @mean }
}

// Returns the sum of the moved values, and of their squares.
simd fn moments_of(column: Column, zoom: Zoom) -> (F64, F64) {
  var sums = [0.0; word_rows], squares = [0.0; word_rows]
  for at in 0..column.numbers.size by word_rows {
    values = column.numbers.floats_at(at)
    for k in 0..word_rows {
      moved = zoom.moved(values[k])
      sums[k] += moved
      squares[k] = moved.mul_add(moved, squares[k])
    }
  }

  (math.sum(sums), math.sum(squares))
}

simd fn sum_of_digits(column: Column) -> F64 {
  var sums = [0.0; word_rows]
  for at in 0..column.numbers.size by word_rows {
    values = from_digits(column.numbers.digits_at(at), 0)
    for k in 0..word_rows { sums[k] += values[k] }
  }

  math.sum(sums)
}

// Returns the sum of the numbers' squares.
simd fn squares_of(column: Column, mapping: Mapping) -> F64 {
  var total = 0.0
  for at in 0..column.numbers.size by word_rows {
    values = mapping.floats_at(column, at)
    var squares = [0.0; lanes]
    for start in 0..word_rows by lanes {
      some_values = vector_at(values, start)
      for k in 0..lanes {
        squares[k] = some_values[k].mul_add(some_values[k], squares[k])
      }
    }

    total += sum_of_lanes(squares)
  }

  total
}

pub inline fn sum_of_lanes(v: [F64; lanes]) -> F64 {
  ((v[0] + v[4]) + (v[2] + v[6])) + ((v[1] + v[5]) + (v[3] + v[7]))
}

inline fn from_digits(digits: [i32; word_rows], mean: i32) -> [F64; word_rows] {
  var filled = digits, values = [0.0; word_rows]
  for k in 0..word_rows {
    filled[k] = if digits[k] == no_digits { mean } else { digits[k] }
  }

  for k in 0..word_rows { values[k] = F64(filled[k]) }
  for k in 0..word_rows { values[k] -= F64(mean) }
  values
}

inline fn Mapping.floats_at(self, column: Column, at: Size) -> [F64; word_rows] {
  match self {
    :digits(mean) => from_digits(column.numbers.digits_at(at), mean)
    :floats(zoom) => {
      var values = column.numbers.floats_at(at)
      for k in 0..word_rows {
        values[k] = zoom.moved(values[k]).mul_add(zoom.factor, 0.5).floor()
      }

      values
    }
  }
}

// Returns one word of the column's whole numbers, with 0 for a missing cell.
pub inline fn Centering.floats_at(self, column: Column, at: Size) -> [F64; word_rows] {
  @mapping.floats_at(column, at)
}

// The same, for a short column.
pub inline fn Centering.shorts_at(self, column: Column, at: Size) -> [i16; word_rows] {
  proved require @is_short(), @suits(column), at % word_rows == 0

  // Nothing wraps.
  claim @mapping is :digits(mean) and result == centered(column, mean)[at..at + word_rows]
  claim @loudness.covers(result)

  :digits(mean) = @mapping else panic("a short column is made of digits")
  var digits = column.numbers.digits_at(at), shorts = [i16(0); word_rows]
  for k in 0..word_rows {
    digits[k] = if digits[k] == no_digits { 0 } else { digits[k] -% mean }
  }

  for k in 0..word_rows { shorts[k] = i16.wrap(digits[k]) }
  proof word_is_covered(@loudness, centered(column, mean), at)
  shorts
}

// Splits whole numbers into `count` limbs, and passes each limb to `found`, lowest first.
pub inline fn split(numbers: [F64; word_rows], count: LimbCount, found: fn(Int, [i16; word_rows])) {
  var rest = numbers
  for limb in 0..count {
    var digits = [i32(0); word_rows], shorts = [i16(0); word_rows]
    for k in 0..word_rows {
      above = if limb == count - 1 {
        0.0
      } else {
        rest[k].mul_add(1.0 / F64(limb_base), 0.5).floor()
      }

      digits[k] = i32(
        above.mul_add(-F64(limb_base), rest[k]).to_int_clamped(i16.min_value(), i16.max_value())
      )
      rest[k] = above
    }

    for k in 0..word_rows { shorts[k] = i16.wrap(digits[k]) }
    found(limb, shorts)
  }
}
