// An outlier is a cell that's far from all the others in its column, as a total is. In the tiles it
// would set the column's center and scale, and swamp the sums of each pair that doesn't share its
// row. So it's taken out before the column is centered, and put back into the sums of each pair
// that does share its row.
import masks
import ./centering { Centering }
import ./column { Column, scale_for }
import ./members { Member }
import ./numbers { missing, powers_of_ten, word_rows }
import ./pair_sums { PairSums, Side }

// A cell is an outlier if all the others are within this share of the column's range.
const rest_share = 0.2

// Digits that are this close are summed well as they are, as in a flag that's set just once.
const harmless_range = 16.0

// The tiles read `rest` in place of the column, and so take the cell in `row` for 0. The square of
// its own number might overflow, so `number` is that times `shrink`, which is a power of two. The
// column's other numbers are in scale with it once they're multiplied by `shrink` too.
pub data Outlier { rest: Column, row: Size, number: F64, shrink: F64 }

// The column that the tiles read.
pub inline fn tiled_of(column: Column, outlier: Frozen<Outlier>?) -> read Column {
  if outlier is some(far) { far.rest } else { column }
}

// Takes out the column's outlier, if it has one, and centers the rest.
pub fn take_out_and_center(column: Column) -> (Centering, Frozen<Outlier>?) {
  claim result.0.suits(tiled_of(column, result.1))

  row = find(column) else return (Centering.of(column), none)
  (rest, value) = take_out(column, row)
  centering = Centering.of(rest)
  (number, shrink) = number_and_shrink(centering, rest, value)
  (centering, Frozen.of(Outlier { rest, row, number, shrink }))
}

// Returns the row of the column's outlier, if it has one that's worth taking out.
fn find(column: Column) -> Size? {
  digits_range = (column.high - column.low) * powers_of_ten[column.numbers.places]
  if column.numbers.are_decimals() and digits_range <= harmless_range { return none }

  reach = rest_share * column.high - rest_share * column.low
  only_row_outside(column, column.low, column.low + reach)
    else only_row_outside(column, column.high - reach, column.high)
}

// Returns none unless just one value is outside the range. For most columns it stops in the first
// word.
simd fn only_row_outside(column: Column, low: F64, high: F64) -> Size? {
  var found: Size? = none
  for at in 0..column.numbers.size by word_rows {
    values = column.numbers.floats_at(at)
    outside = masks.bitmask_x64(k => (values[k] < low) | (values[k] > high))
    if outside == 0 { continue }
    if found is not none or outside.count_ones() > 1 { return none }
    found = at + masks.first_set_bit(outside)
  }

  found
}

// Returns the rest of the column and a value. With that value in `row`, the rest has the same
// correlations as the column.
fn take_out(column: Column, row: Size) -> (Column, F64) {
  var values = column.values()
  value = replace(edit values[row], missing)
  rest = Column.new(column.name, values[..column.rows])
  if not rest.is_constant() { return (rest, value) }

  // Equal values give no scale to measure the outlier by, and only its side of them matters.
  zeros = Column.new(column.name, List.filled(column.rows, 0.0))
  (zeros, if value > rest.high { 1.0 } else { -1.0 })
}

// Maps the outlier's value as the centering maps the rest, but shrunk, and without rounding it to a
// whole number.
fn number_and_shrink(centering: Centering, rest: Column, value: F64) -> (F64, F64) {
  match centering.mapping {
    :digits(mean) => {
      shrink = min(1.0, scale_for(value, value))
      ((value * shrink).mul_add(powers_of_ten[rest.numbers.places], -F64(mean) * shrink), shrink)
    }
    :floats(zoom) => {
      scale = scale_for(min(rest.low, value), max(rest.high, value))
      shrink = scale / zoom.scale
      ((value * scale - zoom.mean * shrink) * zoom.factor, shrink)
    }
  }
}

// Adds each column's outlier to the tiles' sums, if the pair shares its row.
pub inline fn put_back(tiled: PairSums, x: Member, y: Member) -> PairSums {
  claim result.shared == tiled.shared

  var pair = tiled
  x_outlier = shared_outlier(x, y)
  if x_outlier is some(far) {
    far.add_to(edit pair.x, edit pair.products, tiled_number(y, far.row))
  }

  if shared_outlier(y, x) is some(far) {
    // This is x's number in that row, in the scale that x's sums have by now.
    beside = match x_outlier {
      // Both outliers are in this row. The step above took y's for 0, and added no product.
      some(own) if own.row == far.row => own.number

      // The outlier of x is in another row, and putting it back shrank x's other numbers.
      some(own) => own.shrink * tiled_number(x, far.row)

      // Nothing was put back for x, so its numbers are as the tiles have them.
      none => tiled_number(x, far.row)
    }

    far.add_to(edit pair.y, edit pair.products, beside)
  }

  pair
}

// A member's outlier, if the other member has a value in its row.
inline fn shared_outlier(member: Member, other: Member) -> read Outlier? {
  if member.outlier is some(far) and other.column.has_value(far.row) { far.value } else { none }
}

// The whole number that the tiles have for a row.
simd fn tiled_number(member: Member, row: Size) -> F64 {
  member.centering.floats_at(member.tiled(), row - row % word_rows)[row % word_rows]
}

// Shrinks the sums that its column is in, and adds its row to them. `beside` is the other column's
// number in that row.
inline fn Outlier.add_to(self, edit side: Side, edit products: F64, beside: F64) {
  side.moments.sum = side.moments.sum * @shrink + @number
  side.moments.squares = side.moments.squares * @shrink * @shrink + @number * @number
  side.source_squares = side.source_squares * @shrink * @shrink + @number * @number
  side.blur *= @shrink
  side.is_exact = false
  products = products * @shrink + @number * beside
}

// This just calls `work`, and is only here for speed. It has `work` compiled twice, so that pairs
// with no outlier get a copy that `put_back` has dropped out of.
pub inline fn specialize<T: Plain>(x: Member, y: Member, work: pure fn() -> T) -> T {
  claim identical(result, work())

  if x.outlier is none and y.outlier is none { work() } else { out_of_line(work) }
}

simd fn out_of_line<T: Plain>(work: pure fn() -> T) -> T {
  claim identical(result, work())

  work()
}
