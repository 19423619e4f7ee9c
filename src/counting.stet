// Works out the rank of each level from how many rows are at each.
part proofs/counting

// Any sum of products of this many rows' ranks fits in 64 bits.
pub const max_vector_rows = (1 << 21) - 1

const lanes = 16

type Vector = [i32; lanes]

// The number of rows below a level, less the number above it.
pub spec fn rank_of(counts: [i32], level: Int) -> Int {
  require 0 <= level < counts.size

  counts[..level].sum() - counts[level + 1..].sum()
}

// The sum of the squared ranks of the rows below the level `end`.
pub spec fn squares_below(counts: [i32], end: Int) -> Int {
  require 0 <= end <= counts.size

  if end == 0 { return 0 }
  squares_below(counts, end - 1)
    + rank_of(counts, end - 1) * rank_of(counts, end - 1) * counts[end - 1]
}

pub spec fn add_up_to(counts: [i32], rows: Int) -> Bool {
  counts.sum() == rows and every count in counts { count >= 0 }
}

// Whether the cells before `end` have their ranks, and the others still have their counts.
spec fn is_ranked_to(cells: [i32], counts: [i32], end: Int) -> Bool {
  cells.size == counts.size and 0 <= end <= cells.size and every level, cell in cells {
    cell == if level < end { rank_of(counts, level) } else { counts[level] }
  }
}

// Replaces each count with its level's rank, and returns the sum of the rows' squared ranks.
pub fn into_ranks(edit counts: [i32], rows: Size) -> i128 {
  proved require add_up_to(counts, rows)
  claim every level, rank in counts { rank == rank_of(old counts, level) and -rows <= rank <= rows }
  claim result == squares_below(old counts, counts.size)

  spec before = counts
  (done, rows_done, squares_done) = if rows <= max_vector_rows {
    rank_vectors(edit counts, rows)
  } else {
    (0, 0, 0)
  }

  var below = rows_done, squares = i128(squares_done)
  for level in done..counts.size {
    invariant is_ranked_to(counts, before, level)
    invariant below == before[..level].sum(), squares == squares_below(before, level)

    count = Int(counts[level])
    rank = below - (rows - below - count)
    proof rank_is_bounded(before, rows, level)
    squares += i128(rank * rank) * count
    below += count
    counts[level] = i32(rank)
  }

  prove every level in 0..counts.size { -rows <= rank_of(before, level) <= rows }

  squares
}

// Ranks as many levels as fill whole vectors. Returns how many that is, the number of rows at
// those levels, and the sum of their squared ranks.
simd fn rank_vectors(edit counts: [i32], rows: Size) -> (Size, Int, Int) {
  require rows <= max_vector_rows
  proved require add_up_to(counts, rows)
  claim is_ranked_to(counts, old counts, result.0)
  claim result.1 == (old counts)[..result.0].sum(), result.2 == squares_below(old counts, result.0)

  spec before = counts
  var at: Size = 0, below: i32 = 0, squares = [0; lanes]
  while at + lanes <= counts.size {
    invariant is_ranked_to(counts, before, at), below == before[..at].sum()
    invariant lane_total(squares) == squares_below(before, at), every sum in squares { sum >= 0 }

    var own: Vector = [0; lanes]
    for k in 0..lanes { own[k] = counts[at + k] }
    (ranks, next) = rank_vector(own, below, i32(rows), proof_only((before, at)))
    for k in 0..lanes { counts[at + k] = ranks[k] }
    proof vector_squares_fit(before, rows, at, ranks, own)
    add_squares(edit squares, ranks, own)
    (at, below) = (at + lanes, next)
  }

  (at, below, squares.sum())
}

// Also returns the number of rows below the next vector.
inline fn rank_vector(
  own: Vector,
  below: i32,
  rows: i32,
  place: ProofOnly<(List<i32>, Size)>,
) -> (Vector, i32) {
  spec counts = place.0
  spec at = place.1
  proved require add_up_to(counts, rows), rows <= max_vector_rows, at + lanes <= counts.size
  proved require below == counts[..at].sum(), every k in 0..lanes { own[k] == counts[at + k] }
  claim every k in 0..lanes { result.0[k] == rank_of(counts, at + k) }
  claim result.1 == counts[..at + lanes].sum()

  prove every level in at..at + lanes {
    rank_of(counts, level) == 2 * counts[..level + 1].sum() - counts[level] - rows
      and counts[..level + 1].sum() == counts[..level].sum() + counts[level]
      and 0 <= counts[..level].sum()
      and counts[..level + 1].sum() <= rows
  }

  totals = running_totals(own)
  prove every k in 0..lanes { below + totals[k] == counts[..at + k + 1].sum() }
  var ranks: Vector = [0; lanes]
  for k in 0..lanes { ranks[k] = 2 *% (below +% totals[k]) -% own[k] -% rows }
  (ranks, below +% totals[lanes - 1])
}

inline fn running_totals(counts: Vector) -> Vector {
  proved require every count in counts { 0 <= count <= max_vector_rows }
  claim every k in 0..lanes {
    result[k] == counts[k] + if k == 0 { 0 } else { result[k - 1] }
  }

  add_earlier(add_earlier(add_earlier(add_earlier(counts, 1), 2), 4), 8)
}

inline fn add_earlier(totals: Vector, distance: Size) -> Vector {
  proved require every total in totals { 0 <= total <= distance * max_vector_rows }, distance <= 8
  claim every k in 0..lanes {
    result[k] == totals[k] + if k >= distance { totals[k - distance] } else { 0 }
  }

  var sums = totals
  for k in 0..lanes {
    sums[k] = totals[k] +% if k >= distance { totals[k - distance] } else { 0 }
  }

  sums
}

inline fn add_squares(edit sums: [Int; lanes], ranks: Vector, counts: Vector) {
  proved require every k in 0..lanes { sums[k] >= 0 and counts[k] >= 0 }
  proved require lane_total(sums) + weighed(ranks, counts, lanes) <= Int.max_value()
  claim lane_total(sums) == lane_total(old sums) + weighed(ranks, counts, lanes),
    every sum in sums { sum >= 0 }

  prove every k in 0..lanes { 0 <= ranks[k] * ranks[k] * counts[k] }
  prove every k in 0..lanes { sums[k] + ranks[k] * ranks[k] * counts[k] <= Int.max_value() }
  for k in 0..lanes {
    sums[k] = sums[k] +% (Int(ranks[k]) * ranks[k]) *% Int(counts[k])
  }
}
