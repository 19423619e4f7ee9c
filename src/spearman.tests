import random
import ./numbers { missing }
import ./plain_scores { expect_plain_scores }
import ./samples { Cell, SmallMinShared }

test "rank scores match the plain version" (seed: u32, rows: u8, min_shared: SmallMinShared) {
  expect_plain_scores(:spearman, samples.awkward_columns(seed, 6, rows), min_shared)
}

test "the ranks of any floats match the plain version" (rows: List<(Cell?, Cell?)>) {
  expect_plain_scores(:spearman, samples.two_columns(rows), 2)
}

test "a wide table's rank scores match the plain version, and so do a tall one's" {
  (width, rows) = each((70, 12), (8, 3000))
  expect_plain_scores(:spearman, samples.awkward_columns(1, width, rows), 3)
}

test "a rank score depends only on the order in the shared rows" (rows: List<(i8?, i8?)>) {
  x = rows.map(row => row.0.map(cell => F64(cell)) else missing)
  y = rows.map(row => row.1.map(cell => F64(cell)) else missing)
  stretched = List.filled_by(rows.size, row => {
    if y[row].is_nan() { F64(row) } else { x[row] * 100.0.pow(x[row].abs()) }
  })

  scores = all_pairs([Column.new("y", y), Column.new("x", x), Column.new("z", stretched)], 2)
  expect scores.score(0, 1) == scores.score(0, 2)
}

test "columns in the same or the opposite order score exactly 1 or -1" (cells: List<i8>) {
  x = [0.0, 1.0] + cells.map(cell => F64(cell))
  same = Column.new("same", x.map(value => value.exp()) + [missing])
  opposite = Column.new("opposite", x.map(value => -value.powi(3)) + [4.0])
  scores = all_pairs([Column.new("x", x + [0.5]), same, opposite], 2)
  expect scores.score(0, 1) == score.perfect and scores.score(1, 2) == -score.perfect
}

test "columns with no gaps, or the same ones, match the plain version" {
  var rng = random.new(3)
  gap_in = each(1000, 7)
  columns = List.filled_by(2 * batch_size + 1, _ => {
    Column.new("c", List.filled_by(150, row => {
      if (row + 1) % gap_in == 0 { missing } else { F64(row / 2 + rng.below(100)) }
    }))
  })

  expect_plain_scores(:spearman, columns, 10)
}
