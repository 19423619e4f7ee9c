// Why each way of adding up the products gives the plain sum, without overflow.
part of rank_sums

const most_product = max_vector_rows * max_vector_rows

// Whether the lanes have the products of the rows before `end`.
spec fn are_sums_to(sums: [Int; lanes], xs: [i32], ys: [i32], end: Int) -> Bool {
  sums.sum() == products_to(xs, ys, end)
    and every sum in sums { -most_product * end <= sum <= most_product * end }
}

spec fn by_row(ranks: Ranks, levels: [u32]) -> [i32] {
  require every level in levels { level < ranks.by_level.size }

  levels.map(level => ranks.by_level[level])
}

spec fn picked(ranks: [i32], rows: [Int]) -> [i32] {
  require every row in rows { 0 <= row < ranks.size }

  rows.map(row => ranks[row])
}

// Whether these are the plain ranks in each shared row, and 0 where xs has no value.
spec fn are_by_row(ranks: [i32], xs: [F64], ys: [F64]) -> Bool {
  ranks.size == xs.size and every row, rank in ranks {
    (not xs[row].is_nan() or rank == 0)
      and (not is_shared(xs, ys, row) or rank == plain_rank(xs, ys, row))
  }
}

proof fn rows_give_products(x_ranks: [i32], y_ranks: [i32], xs: [F64], ys: [F64]) {
  require xs.size == ys.size, are_by_row(x_ranks, xs, ys), are_by_row(y_ranks, ys, xs)
  claim products_to(x_ranks, y_ranks, xs.size) == plain_products(xs, ys)

  prove every row in 0..xs.size {
    x_ranks[row] * y_ranks[row] == plain_rank(xs, ys, row) * plain_rank(ys, xs, row)
  }
}

proof fn products_are_mutual(xs: [F64], ys: [F64]) {
  require xs.size == ys.size
  claim plain_products(xs, ys) == plain_products(ys, xs)
}

// A column that shares all of its values keeps its own ranks.
proof fn own_ranks_will_do(x: Ranked, y: Ranked) {
  require x.levels.size == y.levels.size, rows_in_both(x.column, y.column) == x.column.count
  claim are_by_row(x.by_row, x.values(), y.values()), is_within(x.by_row, x.column.count)
  claim x.own.squares == plain_squares(x.values(), y.values())

  (xs, ys) = (x.values(), y.values())
  count_is_shared_with_itself(x.column)
  rows_in_both_are_shared(x.column, y.column)
  shares_all(xs, ys, xs.size)
  same_rows_give_same_ranks(xs, ys)
}

proof fn shares_all(xs: [F64], ys: [F64], end: Int) {
  require end >= 0
  claim range_list(0, end).count(row => is_shared(xs, ys, row))
    <= range_list(0, end).count(row => is_shared(xs, xs, row))
  claim if range_list(0, end).count(row => is_shared(xs, ys, row))
      == range_list(0, end).count(row => is_shared(xs, xs, row)) {
    every row in 0..end { is_shared(xs, ys, row) == is_shared(xs, xs, row) }
  }

  if end > 0 { shares_all(xs, ys, end - 1) }
}

proof fn same_rows_give_same_ranks(xs: [F64], ys: [F64]) {
  require every row in 0..xs.size { is_shared(xs, ys, row) == is_shared(xs, xs, row) }
  claim every row in 0..xs.size { plain_rank(xs, ys, row) == plain_rank(xs, xs, row) }
  claim plain_squares(xs, ys) == plain_squares(xs, xs)
}

proof fn ranks_are_within_rows(x: Ranked) { claim is_within(x.by_row, x.by_row.size) }

proof fn gaps_add_nothing(x_ranks: [i32], y_ranks: [i32], xs: [F64], end: Int) {
  require x_ranks.size == xs.size, y_ranks.size == xs.size, 0 <= end <= xs.size
  require every row, rank in x_ranks { not xs[row].is_nan() or rank == 0 }

  spec rows = rows_where(xs, true, end)
  claim products_to(picked(x_ranks, rows), picked(y_ranks, rows), rows.size)
    == products_to(x_ranks, y_ranks, end)

  if end > 0 {
    gaps_add_nothing(x_ranks, y_ranks, xs, end - 1)
    before = rows_where(xs, true, end - 1)
    prove every n in 0..before.size + 1 {
      products_to(picked(x_ranks, rows), picked(y_ranks, rows), n)
        == products_to(picked(x_ranks, before), picked(y_ranks, before), n)
    }
  }
}

proof fn run_fits(xs: [i32], ys: [i32], largest: Int, start: Int, end: Int) {
  require is_within(xs, largest),
    is_within(ys, largest),
    0 <= start <= end <= xs.size,
    end <= ys.size
  claim (products_to(xs, ys, end) - products_to(xs, ys, start)).abs()
    <= (end - start) * (largest * largest)

  if end > start { run_fits(xs, ys, largest, start, end - 1) }
}
