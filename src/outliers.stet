// Finds a cell that's far from all the others in its column, as a total is. In the tiles it would
// set the column's center and scale, and swamp the sums of each pair that doesn't share its row.
import masks
import ./column { Column }
import ./numbers { missing, powers_of_ten, word_rows }

// A cell is an outlier if all the others are within this share of the column's range.
const rest_share = 0.2

// Digits that are this close are summed well as they are, as in a flag that's set just once.
const harmless_range = 16.0

// With `value` in `row`, `rest` has the same correlations as the column that it came from.
pub data Split { rest: Column, row: Size, value: F64 }

// Returns none unless the column has an outlier that's worth taking out.
pub fn split(column: Column) -> Split? {
  digits_range = (column.high - column.low) * powers_of_ten[column.numbers.places]
  if column.numbers.are_decimals() and digits_range <= harmless_range { return none }

  reach = rest_share * column.high - rest_share * column.low
  row = try (only_row_outside(column, column.low, column.low + reach)
    else only_row_outside(column, column.high - reach, column.high))
  var values = column.values()
  value = replace(edit values[row], missing)
  rest = Column.new(column.name, values[..column.rows])
  if not rest.is_constant() { return Split { rest, row, value } }

  // Equal values give no scale to measure the outlier by, and only its side of them matters.
  zeros = Column.new(column.name, List.filled(column.rows, 0.0))
  Split { rest: zeros, row, value: if value > rest.high { 1.0 } else { -1.0 } }
}

// Returns none unless just one value is outside the range. For most columns it stops in the first
// word.
simd fn only_row_outside(column: Column, low: F64, high: F64) -> Size? {
  var found: Size? = none
  for at in 0..column.numbers.size by word_rows {
    values = column.numbers.floats_at(at)
    outside = masks.bitmask_x64(k => (values[k] < low) | (values[k] > high))
    if outside == 0 { continue }
    if found is not none or outside.count_ones() > 1 { return none }
    found = at + masks.first_set_bit(outside)
  }

  found
}
