// Why the ranks and their squares fit in the vectors' lanes.
part of counting

spec fn lane_total(sums: [Int; lanes]) -> Int { sums.sum() }

spec fn weighed(ranks: Vector, counts: Vector, end: Int) -> Int {
  require 0 <= end <= lanes

  range_list(0, end).sum(k => ranks[k] * ranks[k] * counts[k])
}

proof fn rank_is_bounded(counts: [i32], rows: Int, level: Int) {
  require add_up_to(counts, rows), 0 <= level < counts.size
  claim counts[..level + 1].sum() == counts[..level].sum() + counts[level]
  claim rank_of(counts, level) == 2 * counts[..level].sum() + counts[level] - rows
  claim 0 <= counts[..level].sum(), counts[..level + 1].sum() <= rows
  claim -rows <= rank_of(counts, level) <= rows
}

proof fn squares_are_bounded(counts: [i32], rows: Int, end: Int) {
  require add_up_to(counts, rows), rows <= max_vector_rows, 0 <= end <= counts.size
  claim squares_below(counts, end) <= max_vector_rows * max_vector_rows * counts[..end].sum()

  if end > 0 {
    squares_are_bounded(counts, rows, end - 1)
    rank_is_bounded(counts, rows, end - 1)
    rank = rank_of(counts, end - 1)
    prove rank * rank <= max_vector_rows * max_vector_rows
  }
}

proof fn vector_squares_fit(counts: [i32], rows: Int, at: Int, ranks: Vector, own: Vector) {
  require add_up_to(counts, rows), rows <= max_vector_rows, 0 <= at, at + lanes <= counts.size
  require every k in 0..lanes {
    ranks[k] == rank_of(counts, at + k) and own[k] == counts[at + k]
  }

  claim squares_below(counts, at + lanes) == squares_below(counts, at) + weighed(ranks, own, lanes)
  claim squares_below(counts, at + lanes) <= Int.max_value()

  prove every end in 0..lanes + 1 {
    squares_below(counts, at + end) == squares_below(counts, at) + weighed(ranks, own, end)
  }

  squares_are_bounded(counts, rows, at + lanes)
}
