// Why counting the shared rows at each level gives the plain ranks.
part of ranks

// A column's levels and values, and the values of the column that it's paired with.
spec data Among { levels: [u32], xs: [F64], ys: [F64] }

// How many of the rows before `end` are at this level, and have a value in ys.
spec fn rows_at(levels: [u32], ys: [F64], level: Int, end: Int) -> Int {
  require 0 <= end <= levels.size, end <= ys.size
  claim result >= 0

  if end == 0 { return 0 }
  rows_at(levels, ys, level, end - 1) + Int(levels[end - 1] == level and not ys[end - 1].is_nan())
}

spec fn are_counts(counts: [i32], levels: [u32], ys: [F64]) -> Bool {
  levels.size == ys.size
    and counts.size > 0
    and (every level in levels { level < counts.size })
    and every level in 1..counts.size { counts[level] == rows_at(levels, ys, level, ys.size) }
}

spec fn visits_at(levels: [u32], rows: [Int], level: Int) -> Int {
  rows.count(row => 0 <= row < levels.size and levels[row] == level)
}

proof fn visits_are_counted(levels: [u32], xs: [F64], ys: [F64], level: Int, end: Int) {
  require levels.size == xs.size, xs.size == ys.size, 0 <= end <= xs.size, level > 0
  require every row, own in levels { (own == 0) == xs[row].is_nan() }
  claim rows_at(levels, ys, level, end) == visits_at(levels, rows_where(ys, true, end), level)
  claim rows_at(levels, ys, level, end)
    == rows_at(levels, xs, level, end) - visits_at(levels, rows_where(ys, false, end), level)

  if end > 0 { visits_are_counted(levels, xs, ys, level, end - 1) }
}

// How many of the rows before `end` have a value in ys, and a level from 1 up to `top`.
spec fn rows_below(levels: [u32], ys: [F64], top: Int, end: Int) -> Int {
  require 0 <= end <= levels.size, end <= ys.size

  if end == 0 { return 0 }
  rows_below(levels, ys, top, end - 1) + Int(0 < levels[end - 1] < top and not ys[end - 1].is_nan())
}

// The sum of the same rows' squared ranks, by these counts.
spec fn squares_of_rows(counts: [i32], levels: [u32], ys: [F64], top: Int, end: Int) -> Int {
  require 0 <= end <= levels.size, end <= ys.size, top <= counts.size

  if end == 0 { return 0 }
  level = levels[end - 1]
  squares_of_rows(counts, levels, ys, top, end - 1)
    + if 0 < level < top and not ys[end - 1].is_nan() {
      rank_of(counts, level) * rank_of(counts, level)
    } else {
      0
    }
}

proof fn level_adds_its_rows(counts: [i32], levels: [u32], ys: [F64], level: Int, end: Int) {
  require 0 <= end <= levels.size, end <= ys.size, 0 < level < counts.size
  claim rows_below(levels, ys, level + 1, end)
    == rows_below(levels, ys, level, end) + rows_at(levels, ys, level, end)
  claim squares_of_rows(counts, levels, ys, level + 1, end)
    == squares_of_rows(counts, levels, ys, level, end)
      + rank_of(counts, level) * rank_of(counts, level) * rows_at(levels, ys, level, end)

  if end > 0 { level_adds_its_rows(counts, levels, ys, level, end - 1) }
}

proof fn levels_add_up(counts: [i32], levels: [u32], ys: [F64], top: Int) {
  require are_counts(counts, levels, ys), counts[0] == 0, 0 < top <= counts.size
  claim counts[..top].sum() == rows_below(levels, ys, top, ys.size)
  claim squares_below(counts, top) == squares_of_rows(counts, levels, ys, top, ys.size)

  if top > 1 {
    levels_add_up(counts, levels, ys, top - 1)
    level_adds_its_rows(counts, levels, ys, top - 1, ys.size)
  }
}

proof fn level_has_plain_rank(counts: [i32], levels: [u32], xs: [F64], ys: [F64], row: Int) {
  require have_order_of(levels, xs), are_counts(counts, levels, ys), counts[0] == 0
  require is_shared(xs, ys, row)
  claim rank_of(counts, levels[row]) == plain_rank(xs, ys, row)

  level = Int(levels[row])
  levels_add_up(counts, levels, ys, level)
  levels_add_up(counts, levels, ys, level + 1)
  levels_add_up(counts, levels, ys, counts.size)
  prove every end in 0..xs.size + 1 {
    rows_below(levels, ys, level, end)
      == range_list(0, end).count(other => is_shared(xs, ys, other) and xs[other] < xs[row])
  }

  prove every end in 0..xs.size + 1 {
    rows_below(levels, ys, counts.size, end) - rows_below(levels, ys, level + 1, end)
      == range_list(0, end).count(other => is_shared(xs, ys, other) and xs[row] < xs[other])
  }
}

proof fn counts_give_ranks(counts: [i32], levels: [u32], xs: [F64], ys: [F64]) {
  require have_order_of(levels, xs), are_counts(counts, levels, ys), counts[0] == 0
  claim add_up_to(counts, shared_count(xs, ys))
  claim squares_below(counts, counts.size) == plain_squares(xs, ys)
  claim every row, level in levels {
    if is_shared(xs, ys, row) { rank_of(counts, level) == plain_rank(xs, ys, row) }
  }

  levels_add_up(counts, levels, ys, counts.size)
  prove every row, level in levels {
    if is_shared(xs, ys, row) { rank_of(counts, level) == plain_rank(xs, ys, row) }
  } by {
    level_has_plain_rank(counts, levels, xs, ys, row)
  }

  prove every end in 0..xs.size + 1 {
    squares_of_rows(counts, levels, ys, counts.size, end)
      == range_list(0, end).sum(row => plain_rank(xs, ys, row) * plain_rank(xs, ys, row))
  }
}
