// The exact sums that a pair's rank score comes from.
part proofs/rank_sums

import ./column { lanes, rows_in_both, sharing_is_mutual }
import ./counting { max_vector_rows }
import ./loudness { is_within }
import ./plain_ranks {
  count_is_shared_with_itself, is_shared, plain_products, plain_rank, plain_squares,
  rows_in_both_are_shared, shared_count,
}
import ./ranks { Ranked, Ranks, rows_where }
import ./score { Score }

// This many columns stay in the cache while each of the others is read once for them all.
pub const batch_size = 4

// Sums over the rows that a pair shares. They pass 64 bits at about three million rows.
pub data Sums { products: i128, x_squares: i128, y_squares: i128 }

pub spec fn Sums.are_of(self, xs: [F64], ys: [F64]) -> Bool {
  @products == plain_products(xs, ys)
    and @x_squares == plain_squares(xs, ys)
    and @y_squares == plain_squares(ys, xs)
}

pub fn Sums.score(self) -> Score? {
  claim (result is none) == (@x_squares == 0 or @y_squares == 0)

  if @x_squares == 0 or @y_squares == 0 { return none }
  score.from_correlation(F64(@products) / (F64(@x_squares) * F64(@y_squares)).sqrt())
}

// `known` is the sum of products of the two columns' own ranks, if that's been taken.
pub fn Sums.of(x: Ranked, y: Ranked, shared: Size, known: Int?) -> Sums {
  require x.levels.size == y.levels.size
  proved require shared == rows_in_both(x.column, y.column)
  proved require if known is some(products) {
    products == products_to(x.by_row, y.by_row, y.by_row.size)
  }

  claim result.are_of(x.values(), y.values())

  if shared == x.column.count and shared == y.column.count {
    proof own_ranks_will_do(x, y)
    proof own_ranks_will_do(y, x)
    proof rows_give_products(x.by_row, y.by_row, x.values(), y.values())
    products = if known is some(found) {
      i128(found)
    } else {
      products_of(x.by_row, y.by_row, shared)
    }

    return Sums { products, x_squares: x.own.squares, y_squares: y.own.squares }
  }

  if x.column.count <= y.column.count { return reranked_sums(x, y, shared) }
  proof products_are_mutual(x.values(), y.values())
  swapped = reranked_sums(y, x, shared)
  Sums { ..swapped, x_squares: swapped.y_squares, y_squares: swapped.x_squares }
}

simd fn products_of(xs: [i32], ys: [i32], largest: Size) -> i128 {
  require xs.size == ys.size
  proved require is_within(xs, largest), is_within(ys, largest)
  claim result == products_to(xs, ys, ys.size)

  sum_products(ys.size, largest, proof_only(xs), proof_only(ys), row => (xs[row], ys[row]))
}

// It's quickest if x is the one with fewer values, since those may all be shared. Any row that
// isn't shared adds nothing, because one of its ranks is 0.
fn reranked_sums(x: Ranked, y: Ranked, shared: Size) -> Sums {
  require x.levels.size == y.levels.size, x.by_row.size == y.levels.size
  proved require shared == rows_in_both(x.column, y.column)
  claim result.are_of(x.values(), y.values())

  proof rows_in_both_are_shared(x.column, y.column)
  proof rows_in_both_are_shared(y.column, x.column)
  rows = y.levels.size
  ys = y.among(x, shared)
  spec y_rows = by_row(ys, y.levels)
  if shared == x.column.count and not x.is_sparse() {
    proof own_ranks_will_do(x, y)
    proof rows_give_products(x.by_row, y_rows, x.values(), y.values())
    products = sum_products(
      rows,
      shared,
      proof_only(x.by_row),
      proof_only(y_rows),
      row => (x.by_row[row], ys.by_level[y.levels[row]]),
    )
    return Sums { products, x_squares: x.own.squares, y_squares: ys.squares }
  }

  xs = x.among(y, shared)
  spec x_rows = by_row(xs, x.levels)
  proof rows_give_products(x_rows, y_rows, x.values(), y.values())
  products = if x.is_sparse() {
    proof gaps_add_nothing(x_rows, y_rows, x.values(), rows)
    sum_products(
      x.visits.size,
      shared,
      proof_only(picked(x_rows, x.visits)),
      proof_only(picked(y_rows, x.visits)),
      at => {
        (xs.by_level[x.levels[x.visits[at]]], ys.by_level[y.levels[x.visits[at]]])
      },
    )
  } else {
    sum_products(
      rows,
      shared,
      proof_only(x_rows),
      proof_only(y_rows),
      row => (xs.by_level[x.levels[row]], ys.by_level[y.levels[row]]),
    )
  }

  Sums { products, x_squares: xs.squares, y_squares: ys.squares }
}

// Adds up the products of `count` pairs of ranks, none of which is larger than `largest`. That's
// done in runs that are too short to overflow.
inline fn sum_products(
  count: Size,
  largest: Size,
  xs: ProofOnly<List<i32>>,
  ys: ProofOnly<List<i32>>,
  ranks_at: pure fn(Size) -> (i32, i32),
) -> i128 {
  proved require xs.size == count, ys.size == count, is_within(xs, largest), is_within(ys, largest)
  proved require every at in 0..count { ranks_at(at) == (xs[at], ys[at]) }
  claim result == products_to(xs, ys, count)

  most = largest * largest
  run = Int.max_value() / most
  var total: i128 = 0, start: Size = 0
  while start < count {
    end = start + min(run, count - start)
    var sum = 0
    for at in start..end {
      invariant sum == products_to(xs, ys, at) - products_to(xs, ys, start)

      (x, y) = ranks_at(at)
      proof run_fits(xs, ys, largest, start, at + 1)
      sum = sum +% Int(x) * y
    }

    total += sum
    start = end
  }

  total
}

pub spec fn products_to(xs: [i32], ys: [i32], end: Int) -> Int {
  if end <= 0 or end > xs.size or end > ys.size { return 0 }
  products_to(xs, ys, end - 1) + xs[end - 1] * ys[end - 1]
}

// Returns the sum of products of y's own ranks with each x's. Pairs with no gaps need only that,
// and it's quickest to take for a whole batch at once. Returns none for any other batch.
pub fn own_products(xs: [Ranked], y: Ranked) -> [Int; batch_size]? {
  claim if result is some(sums) {
    xs.size == batch_size
      and every k, x in xs { sums[k] == products_to(x.by_row, y.by_row, y.by_row.size) }
  }

  [a, b, c, d] = xs else return none
  if y.by_row.size > max_vector_rows or not y.is_full() or not xs.any(x => x.is_full()) {
    return none
  }

  // No rank is larger than the number of rows.
  proof ranks_are_within_rows(a)
  proof ranks_are_within_rows(b)
  proof ranks_are_within_rows(c)
  proof ranks_are_within_rows(d)
  proof ranks_are_within_rows(y)
  products_of_four(a.by_row, b.by_row, c.by_row, d.by_row, y.by_row)
}

simd fn products_of_four(a: [i32], b: [i32], c: [i32], d: [i32], ys: [i32]) -> [Int; 4] {
  require a.size == ys.size, b.size == ys.size, c.size == ys.size, d.size == ys.size
  require ys.size % lanes == 0, ys.size <= max_vector_rows
  proved require is_within(a, a.size),
    is_within(b, b.size),
    is_within(c, c.size),
    is_within(d, d.size),
    is_within(ys, ys.size)
  claim result[0] == products_to(a, ys, ys.size), result[1] == products_to(b, ys, ys.size)
  claim result[2] == products_to(c, ys, ys.size), result[3] == products_to(d, ys, ys.size)

  var sums = [[0; lanes]; 4], at: Size = 0
  while at + lanes <= ys.size {
    invariant at % lanes == 0, at <= ys.size

    // Each column's lanes add up to its products so far.
    invariant are_sums_to(sums[0], a, ys, at), are_sums_to(sums[1], b, ys, at)
    invariant are_sums_to(sums[2], c, ys, at), are_sums_to(sums[3], d, ys, at)

    ys.prefetch(at + 512)
    add_products(edit sums[0], a, ys, at)
    add_products(edit sums[1], b, ys, at)
    add_products(edit sums[2], c, ys, at)
    add_products(edit sums[3], d, ys, at)
    at += lanes
  }

  [sums[0].sum(), sums[1].sum(), sums[2].sum(), sums[3].sum()]
}

inline fn add_products(edit sums: [Int; lanes], xs: [i32], ys: [i32], at: Size) {
  proved require xs.size == ys.size, at + lanes <= ys.size, ys.size <= max_vector_rows
  proved require is_within(xs, xs.size), is_within(ys, ys.size), are_sums_to(sums, xs, ys, at)
  claim are_sums_to(sums, xs, ys, at + lanes)

  prove every row in at..at + lanes {
    -most_product <= xs[row] * ys[row] <= most_product
      and products_to(xs, ys, row + 1) == products_to(xs, ys, row) + xs[row] * ys[row]
  }

  for k in 0..lanes { sums[k] = sums[k] +% Int(xs[at + k]) * ys[at + k] }
}
