fn outlier_row(values: [F64]) -> Size? { find(Column.new("x", values)) }

test "an outlier is one cell that's far above or below all the others" {
  expect outlier_row([1.0, 3.0, missing, 900.0, 2.0]) == 3
  expect outlier_row([-900.0, 1.0, 3.0]) == 0
  expect outlier_row([F64.max_value(), -F64.max_value(), F64.max_value()]) == 1
  expect outlier_row([100.0, 300.0, 500.0]) is none
  expect outlier_row([1.0, 3.0, 900.0, 901.0]) is none
}

expect outlier_row([0.0, 0.0, 1.0, 0.0]) is none

test "the rest are decimals again, even if the outlier made them floats" {
  column = Column.new("x", [0.5, 1e300, 1.25])
  (rest, value) = take_out(column, try find(column))
  expect value == 1e300 and rest.numbers.are_decimals()
  expect (rest.count, rest.low, rest.high) == (2, 0.5, 1.25)
}
