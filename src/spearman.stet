// Scores every pair of columns by rank. Every sum is exact, so only the last division is rounded.
import parallel
import ./column { Column, lanes, rows_in_both, shared_rows, sharing_is_mutual }
import ./correlate { MinShared, may_score }
import ./counting { max_vector_rows }
import ./matrix { Matrix, unscored }
import ./plain_ranks { rows_in_both_are_shared }
import ./ranks { Ranked }
import ./score { Score }

// This many columns stay in the cache while each of the others is read once for them all.
const batch_size = 4

pub fn all_pairs(columns: [Column], min_shared: MinShared) -> Matrix {
  claim result.size == columns.size

  // A pair has the same score either way around.
  claim every a in 0..columns.size {
    every b in 0..columns.size { result.score(a, b) == result.score(b, a) }
  }

  // A pair that shares too few rows, or has a constant column, has no score.
  claim every a in 0..columns.size {
    every b in 0..columns.size {
      if not may_score(columns[a], columns[b], min_shared) { result.score(a, b) is none }
    }
  }

  all = parallel.map(columns, column => Ranked.of(column))
  var scores = List.filled(all.size, List<i32>())
  scores.parallel_chunks(batch_size, (first, edit rows) => {
    invariant every x in 0..min(first, all.size) { has_scores(scores[x], all, x, x, min_shared) }

    score_batch(all, first, min_shared, edit rows)
  })

  prove every x in columns {
    every y in columns { may_score(x, y, min_shared) == may_score(y, x, min_shared) }
  } by {
    sharing_is_mutual(x, y)
  }

  Matrix.new(columns.size, (x, y) => Score.of(scores[x][y]))
}

// Fills in the scores of the columns from `first` on with those before them.
fn score_batch(all: [Ranked], first: Size, min_shared: MinShared, edit rows: [List<i32>]) {
  proved require first + rows.size <= all.size
  claim every k, row in rows { has_scores(row, all, first + k, first + k, min_shared) }

  for edit row in rows { row.clear() }
  xs = all[first..first + rows.size]
  for at, y in all[..first + rows.size] {
    invariant every k, row in rows { has_scores(row, all, first + k, at, min_shared) }

    known = if are_batched(xs, y) { some(own_products(xs, y)) } else { none }
    for k, edit row in rows {
      invariant every done in 0..k {
        has_scores(rows[done], all, first + done, at + 1, min_shared)
      }

      invariant every left in k..rows.size {
        has_scores(rows[left], all, first + left, at, min_shared)
      }

      if at < first + k {
        row.push(
          i32(score_pair(xs[k], y, known.map(products => products[k]), min_shared) else unscored)
        )
      }
    }
  }
}

// Whether `row` has the scores of the column at `x` with those before it, up to `end`.
spec fn has_scores(row: [i32], all: [Ranked], x: Int, end: Int, min_shared: MinShared) -> Bool {
  0 <= x < all.size and row.size == min(x, end) and every y, cell in row {
    is_rank_score(all[x].column, all[y].column, min_shared, Score.of(cell))
  }
}

pub spec fn is_rank_score(x: Column, y: Column, min_shared: MinShared, found: Score?) -> Bool {
  may_score(x, y, min_shared) or found is none
}

// Pairs with no gaps only need their columns' own ranks, which are quickest to take together.
fn are_batched(xs: [Ranked], y: Ranked) -> Bool {
  xs.size == batch_size
    and y.by_row.size <= max_vector_rows
    and y.is_full()
    and xs.any(x => x.is_full())
}

// Returns the sum of products of y's own ranks with each x's.
simd fn own_products(xs: [Ranked], y: Ranked) -> [Int; batch_size] {
  (ys, size) = (y.by_row[..], y.by_row.size)
  (a, b, c, d) =
    (xs[0].by_row[..size], xs[1].by_row[..size], xs[2].by_row[..size], xs[3].by_row[..size])
  var sums = [[0; lanes]; batch_size], at: Size = 0
  while at + lanes <= size {
    ys.prefetch(at + 512)
    add_products(edit sums[0], a, ys, at)
    add_products(edit sums[1], b, ys, at)
    add_products(edit sums[2], c, ys, at)
    add_products(edit sums[3], d, ys, at)
    at += lanes
  }

  [sums[0].sum(), sums[1].sum(), sums[2].sum(), sums[3].sum()]
}

inline fn add_products(edit sums: [Int; lanes], xs: [i32], ys: [i32], at: Size) {
  for k in 0..lanes { sums[k] = sums[k] +% Int(xs[at + k]) * ys[at + k] }
}

// `known` is the sum of products of the two columns' own ranks, if it was taken.
fn score_pair(x: Ranked, y: Ranked, known: Int?, min_shared: MinShared) -> Score? {
  claim is_rank_score(x.column, y.column, min_shared, result)

  proof sharing_is_mutual(x.column, y.column)
  shared = shared_rows(x.column, y.column)
  if shared < min_shared or x.column.is_constant() or y.column.is_constant() { return none }
  sums = if known is some(products) and shared == x.column.count and shared == y.column.count {
    Sums { products, x_squares: x.own.squares, y_squares: y.own.squares }
  } else if x.column.count <= y.column.count {
    sums_of(x, y, shared)
  } else {
    sums_of(y, x, shared)
  }

  sums.score()
}

// Sums over the rows that a pair shares. They pass 64 bits at about three million rows.
data Sums { products: i128, x_squares: i128, y_squares: i128 }

fn Sums.score(self) -> Score? {
  if @x_squares == 0 or @y_squares == 0 { return none }
  score.from_correlation(F64(@products) / (F64(@x_squares) * F64(@y_squares)).sqrt())
}

// A column that shares all of its values keeps its own ranks. Any row that isn't shared adds
// nothing, since one of its ranks is 0.
simd fn sums_of(x: Ranked, y: Ranked, shared: Size) -> Sums {
  require x.column.count <= y.column.count
  proved require shared == rows_in_both(x.column, y.column)
  require x.levels.size == y.levels.size,
    x.by_row.size == y.levels.size,
    y.by_row.size == y.levels.size

  proof rows_in_both_are_shared(x.column, y.column)
  proof rows_in_both_are_shared(y.column, x.column)
  proof sharing_is_mutual(x.column, y.column)
  rows = y.levels.size
  if shared == y.column.count {
    products = sum_products(rows, shared, row => (x.by_row[row], y.by_row[row]))
    return Sums { products, x_squares: x.own.squares, y_squares: y.own.squares }
  }

  ys = y.among(x, shared)
  if shared == x.column.count and not x.is_sparse() {
    products = sum_products(rows, shared, row => (x.by_row[row], ys.by_level[y.levels[row]]))
    return Sums { products, x_squares: x.own.squares, y_squares: ys.squares }
  }

  xs = x.among(y, shared)
  products = if x.is_sparse() {
    sum_products(x.visits.size, shared, at => {
      (xs.by_level[x.levels[x.visits[at]]], ys.by_level[y.levels[x.visits[at]]])
    })
  } else {
    sum_products(rows, shared, row => (xs.by_level[x.levels[row]], ys.by_level[y.levels[row]]))
  }

  Sums { products, x_squares: xs.squares, y_squares: ys.squares }
}

// Adds up the products of `count` pairs of ranks, none of which is larger than `largest`. That's
// done in runs that are too short to overflow.
inline fn sum_products(count: Size, largest: Size, ranks_at: fn(Size) -> (i32, i32)) -> i128 {
  run = Int.max_value() / (largest * largest)
  var total: i128 = 0
  for start in 0..count by run {
    var sum = 0
    for at in start..start + min(run, count - start) {
      (x, y) = ranks_at(at)
      sum = sum +% Int(x) * y
    }

    total += sum
  }

  total
}
