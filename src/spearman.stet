// Scores every pair of columns by rank. Every sum is exact, so only the last division is rounded.
import parallel
import ./column { Column, shared_rows, sharing_is_mutual }
import ./eligibility { MinShared, may_score }
import ./matrix { Matrix, unscored }
import ./plain_ranks { only_a_constant_has_no_squares, varies }
import ./rank_sums { Sums, batch_size, own_products, products_to }
import ./ranks { Ranked }
import ./score { Score }

pub fn all_pairs(columns: [Column], min_shared: MinShared) -> Matrix {
  claim result.size == columns.size

  // A pair has the same score either way around.
  claim every a in 0..columns.size {
    every b in 0..columns.size { result.score(a, b) == result.score(b, a) }
  }

  // A pair that shares too few rows, or has a constant column, has no score.
  claim every a in 0..columns.size {
    every b in 0..columns.size {
      if not may_score(columns[a], columns[b], min_shared) { result.score(a, b) is none }
    }
  }

  // Every score comes from exactly the plain sums of the ranks among the pair's shared rows.
  claim every a in 0..columns.size {
    every b in 0..a {
      is_rank_score(columns[a], columns[b], min_shared, result.score(a, b))
    }
  }

  all = parallel.map(columns, column => Ranked.of(column))
  var scores = List.filled(all.size, List<i32>())
  scores.parallel_chunks(batch_size, (first, edit rows) => {
    invariant every x in 0..min(first, all.size) { has_scores(scores[x], all, x, x, min_shared) }

    score_batch(all, first, min_shared, edit rows)
  })

  prove every x in columns {
    every y in columns { may_score(x, y, min_shared) == may_score(y, x, min_shared) }
  } by {
    sharing_is_mutual(x, y)
  }

  Matrix.new(columns.size, (x, y) => Score.of(scores[x][y]))
}

// Fills in the scores of the columns from `first` on with those before them.
fn score_batch(all: [Ranked], first: Size, min_shared: MinShared, edit rows: [List<i32>]) {
  proved require first + rows.size <= all.size
  claim every k, row in rows { has_scores(row, all, first + k, first + k, min_shared) }

  for edit row in rows { row.clear() }
  xs = all[first..first + rows.size]
  for at, y in all[..first + rows.size] {
    invariant every k, row in rows { has_scores(row, all, first + k, at, min_shared) }

    known = own_products(xs, y)
    for k, edit row in rows {
      invariant every done in 0..k {
        has_scores(rows[done], all, first + done, at + 1, min_shared)
      }

      invariant every left in k..rows.size {
        has_scores(rows[left], all, first + left, at, min_shared)
      }

      if at < first + k {
        row.push(
          i32(score_pair(xs[k], y, known.map(products => products[k]), min_shared) else unscored)
        )
      }
    }
  }
}

// Whether `row` has the scores of the column at `x` with those before it, up to `end`.
spec fn has_scores(row: [i32], all: [Ranked], x: Int, end: Int, min_shared: MinShared) -> Bool {
  0 <= x < all.size and row.size == min(x, end) and every y, cell in row {
    is_rank_score(all[x].column, all[y].column, min_shared, Score.of(cell))
  }
}

// Whether `found` is the score of the plain sums of these two columns' ranks. There is one just if
// both columns vary on the rows that they share.
pub spec fn is_rank_score(x: Column, y: Column, min_shared: MinShared, found: Score?) -> Bool {
  opaque
  if not may_score(x, y, min_shared) { return found is none }
  (xs, ys) = (x.numbers.floats(), y.numbers.floats())
  (found is not none) == (varies(xs, ys) and varies(ys, xs)) and any sums: Sums {
    sums.are_of(xs, ys) and sums.score() returns _ and sums.score() == found
  }
}

fn score_pair(x: Ranked, y: Ranked, known: Int?, min_shared: MinShared) -> Score? {
  proved require if known is some(products) {
    products == products_to(x.by_row, y.by_row, y.by_row.size)
  }

  claim is_rank_score(x.column, y.column, min_shared, result)

  shared = shared_rows(x.column, y.column)
  if shared < min_shared or x.column.is_constant() or y.column.is_constant() { return none }

  // So the sums give no score just if one of the two is constant on the shared rows.
  proof only_a_constant_has_no_squares(x.values(), y.values())
  proof only_a_constant_has_no_squares(y.values(), x.values())
  Sums.of(x, y, shared, known).score()
}
