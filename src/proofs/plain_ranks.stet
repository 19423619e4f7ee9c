// Facts about the plain calculation.
part of plain_ranks

pub proof fn count_is_shared_with_itself(column: Column) {
  claim column.count == shared_count(column.numbers.floats(), column.numbers.floats())
}

pub proof fn rows_in_both_are_shared(x: Column, y: Column) {
  claim rows_in_both(x, y) == shared_count(x.numbers.floats(), y.numbers.floats())

  (xs, ys, rows) = (x.numbers.floats(), y.numbers.floats(), min(x.rows, y.rows))
  prove every row in 0..rows {
    is_shared(xs, ys, row) == (x.present()[row] and y.present()[row])
  }

  prove every end in rows..xs.size + 1 {
    range_list(0, end).count(row => is_shared(xs, ys, row))
      == range_list(0, rows).count(row => is_shared(xs, ys, row))
  }
}

// Values that differ never tie, however close they are.
proof fn greater_ranks_higher(xs: [F64], ys: [F64], low: Int, high: Int) {
  require is_shared(xs, ys, low), is_shared(xs, ys, high), xs[low] < xs[high]
  claim plain_rank(xs, ys, low) < plain_rank(xs, ys, high)

  prove every end in 0..xs.size + 1 {
    range_list(0, end).count(other => is_shared(xs, ys, other) and xs[other] < xs[low])
        + Int(low < end)
      <= range_list(0, end).count(other => is_shared(xs, ys, other) and xs[other] < xs[high])
  }

  prove every end in 0..xs.size + 1 {
    range_list(0, end).count(other => is_shared(xs, ys, other) and xs[high] < xs[other])
      <= range_list(0, end).count(other => is_shared(xs, ys, other) and xs[low] < xs[other])
  }
}

pub proof fn only_a_constant_has_no_squares(xs: [F64], ys: [F64]) {
  claim (plain_squares(xs, ys) != 0) == varies(xs, ys)

  prove every end in 0..xs.size + 1 {
    range_list(0, end).sum(row => plain_rank(xs, ys, row) * plain_rank(xs, ys, row)) >= 0
      and (range_list(0, end).sum(row => plain_rank(xs, ys, row) * plain_rank(xs, ys, row)) == 0)
        == every row in 0..end { plain_rank(xs, ys, row) == 0 }
  }

  // Two rows that differ can't both have a rank of 0.
  prove every low in 0..xs.size {
    every high in 0..xs.size {
      if is_shared(xs, ys, low) and is_shared(xs, ys, high) and xs[low] < xs[high] {
        plain_rank(xs, ys, low) < plain_rank(xs, ys, high)
      }
    }
  } by {
    greater_ranks_higher(xs, ys, low, high)
  }

  prove every row in 0..xs.size { varies(xs, ys) or plain_rank(xs, ys, row) == 0 }
}
