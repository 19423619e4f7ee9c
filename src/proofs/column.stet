// Why counting the bits of masks counts rows.
part of column

// How many bits are set in both masks, in their first `words` words.
spec fn common_ones(xs: [u64], ys: [u64], words: Int) -> Int {
  require 0 <= words <= xs.size, words <= ys.size

  if words == 0 { return 0 }
  common_ones(xs, ys, words - 1) + (xs[words - 1] & ys[words - 1]).count_ones()
}

spec fn lane_total(v: [u64; lanes]) -> Int { v[0] + v[1] + v[2] + v[3] + v[4] + v[5] + v[6] + v[7] }

spec fn both_before(xs: [Bool], ys: [Bool], end: Int) -> Int {
  require 0 <= end <= xs.size, end <= ys.size
  claim result == range_list(0, end).count(row => xs[row] and ys[row])

  if end == 0 {
    0
  } else {
    both_before(xs, ys, end - 1) + Int(xs[end - 1] and ys[end - 1])
  }
}

proof fn ones_in_word(word: u64, xs: [Bool], ys: [Bool], start: Int) {
  require 0 <= start, start + 64 <= xs.size, start + 64 <= ys.size
  require every k in 0..64 { has_bit(word, k) == (xs[start + k] and ys[start + k]) }
  claim both_before(xs, ys, start + 64) == both_before(xs, ys, start) + word.count_ones()

  prove word.count_ones() == range_list(0, 64).count(k => has_bit(word, k))
  prove every n in 0..65 {
    both_before(xs, ys, start + n)
      == both_before(xs, ys, start) + range_list(0, n).count(k => has_bit(word, k))
  }
}

proof fn common_ones_are_shared(x_mask: [u64], y_mask: [u64], xs: [Bool], ys: [Bool]) {
  require is_mask_of(x_mask, xs), is_mask_of(y_mask, ys), xs.size == ys.size
  claim common_ones(x_mask, y_mask, x_mask.size) == count_both(xs, ys)

  prove every n in 0..x_mask.size {
    both_before(xs, ys, 64 * n + 64)
      == both_before(xs, ys, 64 * n) + (x_mask[n] & y_mask[n]).count_ones()
  } by {
    ones_in_word(x_mask[n] & y_mask[n], xs, ys, 64 * n)
  }

  prove every n in 0..x_mask.size + 1 {
    common_ones(x_mask, y_mask, n) == both_before(xs, ys, 64 * n)
  }
}

proof fn ones_are_values(mask: [u64], present: [Bool]) {
  require is_mask_of(mask, present)
  claim mask.sum(word => word.count_ones()) == present.count(is_there => is_there)

  common_ones_are_shared(mask, mask, present, present)
  prove every n in 0..mask.size + 1 {
    common_ones(mask, mask, n) == mask[..n].sum(word => word.count_ones())
  }
}

proof fn padding_is_not_shared(x: Column, y: Column) {
  require x.mask.size == y.mask.size
  claim rows_in_both(x, y) == count_both(x.numbers.present(), y.numbers.present())

  (xs, ys, rows) = (x.numbers.present(), y.numbers.present(), min(x.rows, y.rows))
  prove every n in 0..rows + 1 {
    both_before(xs, ys, n) == both_before(x.present(), y.present(), n)
  }

  prove every n in rows..xs.size + 1 { both_before(xs, ys, n) == both_before(xs, ys, rows) }
}

proof fn full_column_shares_all(x: Column, y: Column) {
  claim if x.count == x.rows and y.rows <= x.rows { rows_in_both(x, y) == y.count }

  count_is_of_rows(x)
  count_is_of_rows(y)
}

pub proof fn count_is_of_rows(column: Column) {
  claim column.count == column.present().count(is_there => is_there)
}

pub proof fn sharing_is_mutual(x: Column, y: Column) {
  claim rows_in_both(x, y) == rows_in_both(y, x)
}

pub proof fn shares_at_most_its_values(x: Column, y: Column) {
  claim rows_in_both(x, y) <= x.count

  count_is_of_rows(x)
  prove every n in 0..min(x.rows, y.rows) + 1 {
    both_before(x.present(), y.present(), n) <= x.present()[..n].count(is_there => is_there)
  }
}
