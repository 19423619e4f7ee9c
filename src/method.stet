// The ways to score a pair.
import ./column { Column }
import ./correlate { MinShared, may_score }
import ./matrix { Matrix }
import ./score { Score }
import ./spearman

pub type Method = pearson | spearman | both

pub fn Method.all_pairs(self, columns: [Column], min_shared: MinShared) -> Matrix {
  claim result.size == columns.size

  // A pair has the same score either way around.
  claim every a in 0..columns.size {
    every b in 0..columns.size { result.score(a, b) == result.score(b, a) }
  }

  // A pair that shares too few rows, or has a constant column, has no score.
  claim every a in 0..columns.size {
    every b in 0..columns.size {
      if not may_score(columns[a], columns[b], min_shared) { result.score(a, b) is none }
    }
  }

  match self {
    :pearson => correlate.all_pairs(columns, min_shared)
    :spearman => spearman.all_pairs(columns, min_shared)
    :both => {
      by_value = correlate.all_pairs(columns, min_shared)
      by_rank = spearman.all_pairs(columns, min_shared)
      Matrix.new(columns.size, (a, b) => weaker(try by_value.score(a, b), try by_rank.score(a, b)))
    }
  }
}

fn weaker(a: Score, b: Score) -> Score {
  claim result == if a * b <= 0 { 0 } else if a.abs() <= b.abs() { a } else { b }

  // A pair never looks closer than it does by either measure, or seems to move the other way.
  claim result.abs() <= a.abs(), result.abs() <= b.abs(), result * a >= 0, result * b >= 0

  if a > 0 and b > 0 { min(a, b) } else if a < 0 and b < 0 { max(a, b) } else { 0 }
}
