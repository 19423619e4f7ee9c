import random
import ./numbers { missing }

test "a column knows its count and its range" {
  column = Column.new("a", [3.0, missing, -2.0, 7.5])
  expect (column.count, column.low, column.high) == (3, -2.0, 7.5)
  expect not column.is_constant()
  expect Column.new("b", [0.0, missing, -0.0]).is_constant()
  expect not Column.new("c", [missing]).is_constant()
}

test "shared rows are counted exactly" (seed: u32, rows: u8) {
  var rng = random.new(seed)
  xs = List.filled_by(rows, _ => if rng.chance(0.3) { missing } else { 0.0 })
  ys = List.filled_by(rows, _ => if rng.chance(0.6) { missing } else { 1.0 })
  var expected = 0
  for row, x in xs { expected += Int(not x.is_nan() and not ys[row].is_nan()) }
  expect shared_rows(Column.new("x", xs), Column.new("y", ys)) == expected
}

expect scale_for(-6.0, 1.0) == 0.125
expect scale_for(0.0, 0.25) == 2.0
expect scale_for(0.0, 5e-324).is_finite()
