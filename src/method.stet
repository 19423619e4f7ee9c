// The ways to score a pair.
import ./column { Column }
import ./eligibility { MinShared, may_score }
import ./matrix { Matrix }
import ./pearson
import ./score { Score }
import ./spearman

pub type Method = pearson | spearman | both

pub fn Method.all_pairs(self, columns: [Column], min_shared: MinShared) -> Matrix {
  claim result.size == columns.size

  // A pair has the same score either way around.
  claim every a in 0..columns.size {
    every b in 0..columns.size { result.score(a, b) == result.score(b, a) }
  }

  // A pair that shares too few rows, or has a constant column, has no score.
  claim every a in 0..columns.size {
    every b in 0..columns.size {
      if not may_score(columns[a], columns[b], min_shared) { result.score(a, b) is none }
    }
  }

  claim if self is :pearson { identical(result, pearson.all_pairs(columns, min_shared)) }
  claim if self is :spearman { identical(result, spearman.all_pairs(columns, min_shared)) }
  claim if self is :both {
    are_weaker(
      result,
      pearson.all_pairs(columns, min_shared),
      spearman.all_pairs(columns, min_shared),
    )
  }

  match self {
    :pearson => pearson.all_pairs(columns, min_shared)
    :spearman => spearman.all_pairs(columns, min_shared)
    :both => {
      by_value = pearson.all_pairs(columns, min_shared)
      by_rank = spearman.all_pairs(columns, min_shared)
      Matrix.new(columns.size, (a, b) => weaker(try by_value.score(a, b), try by_rank.score(a, b)))
    }
  }
}

spec fn are_weaker(scores: Matrix, by_value: Matrix, by_rank: Matrix) -> Bool {
  by_value.size == scores.size and by_rank.size == scores.size and every a in 0..scores.size {
    every b in 0..a {
      if by_value.score(a, b) is some(x) and by_rank.score(a, b) is some(y) {
        scores.score(a, b) == plain_weaker(x, y)
      } else {
        scores.score(a, b) is none
      }
    }
  }
}

spec fn plain_weaker(a: Int, b: Int) -> Int {
  if a * b <= 0 { 0 } else if a.abs() <= b.abs() { a } else { b }
}

fn weaker(a: Score, b: Score) -> Score {
  claim result == plain_weaker(a, b)

  // A pair never looks closer than it does by either measure, or seems to move the other way.
  claim result.abs() <= a.abs(), result.abs() <= b.abs(), result * a >= 0, result * b >= 0

  if a > 0 and b > 0 { min(a, b) } else if a < 0 and b < 0 { max(a, b) } else { 0 }
}
