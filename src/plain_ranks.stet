// What the claims about rank scores compare them with: a plain calculation that only ever asks
// which of two values is less, and only in the rows that two columns share.
part proofs/plain_ranks

import ./column { Column, rows_in_both }

pub spec fn is_shared(xs: [F64], ys: [F64], row: Int) -> Bool {
  0 <= row < xs.size and row < ys.size and not xs[row].is_nan() and not ys[row].is_nan()
}

pub spec fn shared_count(xs: [F64], ys: [F64]) -> Int {
  range_list(0, xs.size).count(row => is_shared(xs, ys, row))
}

// How many of the shared rows have a lesser x than this one, less how many have a greater. If the
// usual rank is r of n, with the mean for ties, this is 2r - (n + 1), which has the same
// correlations and a mean of 0. A row that isn't shared adds nothing to a sum.
pub spec fn plain_rank(xs: [F64], ys: [F64], row: Int) -> Int {
  if not is_shared(xs, ys, row) { return 0 }
  rows = range_list(0, xs.size)
  rows.count(other => is_shared(xs, ys, other) and xs[other] < xs[row])
    - rows.count(other => is_shared(xs, ys, other) and xs[row] < xs[other])
}

pub spec fn plain_squares(xs: [F64], ys: [F64]) -> Int {
  range_list(0, xs.size).sum(row => plain_rank(xs, ys, row) * plain_rank(xs, ys, row))
}

pub spec fn plain_products(xs: [F64], ys: [F64]) -> Int {
  range_list(0, xs.size).sum(row => plain_rank(xs, ys, row) * plain_rank(ys, xs, row))
}

pub spec fn varies(xs: [F64], ys: [F64]) -> Bool {
  any low in 0..xs.size {
    any high in 0..xs.size {
      is_shared(xs, ys, low) and is_shared(xs, ys, high) and xs[low] < xs[high]
    }
  }
}
