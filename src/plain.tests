// The plain version that scores are compared with: the textbook formula, in whole numbers of any
// size, so that nothing is rounded until the last division. It calls none of the program's code.
import big { Integer }

pub data Answer { shared: Int, correlation: F64? }

// Multiplies all the values by one power of two that makes them whole numbers.
fn whole_numbers(values: [F64]) -> List<Integer> {
  least = values.map(value => value.frexp().1).min() else return []
  values.map(value => {
    (fraction, exponent) = value.frexp()
    (Integer.from_float(fraction.ldexp(53)) else panic("values are finite")).shl(exponent - least)
  })
}

// n * sum(x * y) - sum(x) * sum(y)
fn comoment(xs: [Integer], ys: [Integer]) -> Integer {
  var x_sum = Integer.from_int(0), y_sum = Integer.from_int(0), products = Integer.from_int(0)
  for row, x in xs {
    x_sum = x_sum.add(x)
    y_sum = y_sum.add(ys[row])
    products = products.add(x.mul(ys[row]))
  }

  products.mul_int(xs.size).sub(x_sum.mul(y_sum))
}

// A NaN is a missing cell.
fn shared_rows(x_cells: [F64], y_cells: [F64]) -> List<Int> {
  List
    .filled_by(x_cells.size, row => row)
    .filter(row => not x_cells[row].is_nan() and not y_cells[row].is_nan())
}

pub fn correlate(x_cells: [F64], y_cells: [F64]) -> Answer {
  rows = shared_rows(x_cells, y_cells)
  xs = whole_numbers(rows.map(row => x_cells[row]))
  ys = whole_numbers(rows.map(row => y_cells[row]))
  top = comoment(xs, ys)
  bottom = comoment(xs, xs).mul(comoment(ys, ys))
  if bottom.is_zero() { return Answer { shared: rows.size, correlation: none } }
  squared = top.mul(top).divide_to_float(bottom) else panic("the square is from 0 to 1")
  Answer { shared: rows.size, correlation: F64(top.sign()) * squared.sqrt() }
}

expect correlate([1.0, 2.0, 3.0], [1.0, 3.0, 2.0]) == Answer { shared: 3, correlation: 0.5 }
expect correlate([1.0, F64.nan(), 3.0], [0.5, 9.0, 0.25]) == Answer { shared: 2, correlation: -1.0 }
expect correlate([1.0, 2.0], [0.1, 0.1]) == Answer { shared: 2, correlation: none }

// Each value's rank from 1, or the mean of their ranks for equal values.
fn ranks(values: [F64]) -> List<F64> {
  sorted = values.sorted()
  values.map(value => {
    first = sorted.partition_point(other => other < value) + 1
    last = sorted.partition_point(other => other <= value)
    F64(first + last) / 2.0
  })
}

pub fn correlate_ranks(x_cells: [F64], y_cells: [F64]) -> Answer {
  rows = shared_rows(x_cells, y_cells)
  correlate(ranks(rows.map(row => x_cells[row])), ranks(rows.map(row => y_cells[row])))
}

expect ranks([9.0, 0.0, 5.0, -0.0]) == [4.0, 1.5, 3.0, 1.5]

expect correlate_ranks([1.0, 2.0, 5.0, 90.0], [1.0, F64.nan(), 3.0, 2.0])
  == Answer { shared: 3, correlation: 0.5 }

pub fn correlate_both(x_cells: [F64], y_cells: [F64]) -> Answer {
  (by_value, by_rank) = (correlate(x_cells, y_cells), correlate_ranks(x_cells, y_cells))
  (some(r), some(rho)) = (by_value.correlation, by_rank.correlation) else return by_value
  if r * rho <= 0.0 { return Answer { ..by_value, correlation: 0.0 } }
  if r.abs() < rho.abs() { by_value } else { by_rank }
}
