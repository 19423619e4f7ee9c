import random
import ./numbers { missing }

test "a column knows its count and its range" {
  column = Column.new("a", [3.0, missing, -2.0, 7.5])
  expect (column.count, column.low, column.high) == (3, -2.0, 7.5)
  expect not column.is_constant()
  expect Column.new("b", [0.0, missing, -0.0]).is_constant()
  expect not Column.new("c", [missing]).is_constant()
}

test "shared rows are counted exactly" (seed: u32, rows: u8) {
  var rng = random.new(seed)
  xs = List.filled_by(rows, _ => if rng.chance(0.3) { missing } else { 0.0 })
  ys = List.filled_by(rows, _ => if rng.chance(0.6) { missing } else { 1.0 })
  var expected = 0
  for row, x in xs { expected += Int(not x.is_nan() and not ys[row].is_nan()) }
  expect shared_rows(Column.new("x", xs), Column.new("y", ys)) == expected
}

// Only more than 512 rows reach the vectors, and a full column takes a shortcut.
test "long columns' shared rows are counted exactly, whether full, empty or in between" {
  var rng = random.new(1)
  rows = each(511, 512, 513, 1024, 1100, 5000)
  columns = [each(0.0, 0.3, 1.0), each(0.0, 0.6, 1.0)].map(gaps => {
    List.filled_by(rows, _ => if rng.chance(gaps) { missing } else { 1.0 })
  })

  var expected = 0
  for row, x in columns[0] {
    expected += Int(not x.is_nan() and not columns[1][row].is_nan())
  }

  expect shared_rows(Column.new("x", columns[0]), Column.new("y", columns[1])) == expected
}

expect scale_for(-6.0, 1.0) == 0.125
expect scale_for(0.0, 0.25) == 2.0
expect scale_for(0.0, 5e-324).is_finite()
