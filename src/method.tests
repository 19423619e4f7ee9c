import ./plain_scores { expect_plain_scores }
import ./samples

test weaker {
  7, 3   => 3
  -7, -3 => -3
  5, 5   => 5
  7, -3  => 0
  -3, 7  => 0
  0, -7  => 0
}

fn far_and_awkward(seed: u32, rows: u8) -> List<Column> {
  samples.with_far_row(seed, samples.awkward_columns(seed, 6, Int(rows) % 100), 0)
}

test "every method scores just the same pairs" (seed: u32, rows: u8) {
  columns = far_and_awkward(seed, rows)
  min_shared = 2 + Int(seed) % 9
  all = Method.all.map(method => method.all_pairs(columns, min_shared))
  for a in 0..columns.size {
    for b in 0..columns.size {
      expect all.count(scores => scores.score(a, b) is none) is 0 | 3
    }
  }
}

test "the score for both matches the plain version" (seed: u32, rows: u8) {
  expect_plain_scores(:both, far_and_awkward(seed, rows), 2)
}
