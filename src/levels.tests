import ./numbers { missing }

fn levels_of(values: [F64]) -> List<u32> {
  copy Levels.of(Column.new("x", values)).of_row[..values.size]
}

expect levels_of([7.5, missing, -2.0, 7.5, 9.0]) == [2, 0, 1, 2, 3]
expect levels_of([missing, missing]) == [0, 0]

test "only equal numbers share a level, and 0 equals -0" {
  expect levels_of([0.0, 5e-324, -0.0, -5e-324, 0.0, 1.0000000000000002, 1.0])
    == [2, 3, 2, 1, 2, 5, 4]
}
