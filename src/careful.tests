import ./column { Column, shared_word_starts }
import ./plain
import ./samples
import ./score

fn expect_plain_answer(x: Column, y: Column) {
  expected = plain.correlate(x.values(), y.values())
  actual = correlation(x.values(), y.values(), shared_word_starts(x, y), expected.shared)
  expect (actual is none) == (expected.correlation is none)
  if actual is some(found) and expected.correlation is some(exact) {
    expect (found - exact).abs() <= score.max_error
  }
}

test "a pair matches the plain version" (seed: u32, rows: u8) {
  columns = samples.awkward_columns(seed, 2, rows)
  expect_plain_answer(columns[0], columns[1])
}

test "a pair that's longer than one run matches the plain version" {
  columns = samples.awkward_columns(each(0..4), 2, run_words * word_rows + 100)
  expect_plain_answer(columns[0], columns[1])
}

test "a pair that shares rows in only some words matches the plain version" (seed: u32, words: u8) {
  columns = samples.awkward_columns(seed, 2, 8 * word_rows - 3)
  var values = columns[1].values()
  for row, edit value in values {
    if (words >> (row / word_rows)) & 1 == 0 { value = missing }
  }

  expect_plain_answer(columns[0], Column.new("y", values))
}

test "a huge value in a row that isn't shared changes nothing" {
  x = Column.new("x", [1e-200, 2e-200, 3e-200, 1e300])
  y = Column.new("y", [1.0, 3.0, 2.0, missing])
  expect correlation(x.values(), y.values(), [0], 3) is some(found) and (found - 0.5).abs() < 1e-15
}
