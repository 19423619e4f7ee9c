// Compares a method's scores with those of its plain version, which is in plain.tests.
import ./column { Column }
import ./eligibility { MinShared }
import ./matrix { Matrix }
import ./method { Method }
import ./plain

pub fn plain_answer(method: Method, x: [F64], y: [F64]) -> plain.Answer {
  match method {
    :pearson => plain.correlate(x, y)
    :spearman => plain.correlate_ranks(x, y)
    :both => plain.correlate_both(x, y)
  }
}

pub fn expect_plain_scores(method: Method, columns: [Column], min_shared: MinShared) {
  expect_plain_matrix(method.all_pairs(columns, min_shared), method, columns, min_shared)
}

// Just the same pairs have scores, either way around, and each is within the tolerance.
pub fn expect_plain_matrix(
  scores: Matrix,
  method: Method,
  columns: [Column],
  min_shared: MinShared,
) {
  values = columns.map(column => column.values())
  for a in 0..columns.size {
    expect scores.score(a, a) is none
    for b in 0..a {
      expected = plain_answer(method, values[a], values[b])
      actual = scores.score(a, b)
      expect scores.score(b, a) == actual
      expect (actual is none) == (expected.shared < min_shared or expected.correlation is none)
      if actual is some(found) and expected.correlation is some(exact) {
        expect (F64(found) / 1e9 - exact).abs() <= 1e-9
      }
    }
  }
}
