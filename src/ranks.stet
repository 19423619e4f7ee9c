// Ranks a column among the rows that it shares with another, without sorting it again.
//
// Counting those rows at each of the column's levels is enough. A rank here is the number of rows
// that are below a value less the number above it. That's twice the usual rank's distance from the
// mean, so it has the same correlations, and it's a whole number even for ties.
import ./column { Column }
import ./levels { Levels }

const lanes = 16

// Any sum of products of this many rows' ranks fits in 64 bits.
pub const max_vector_rows = (1 << 21) - 1

// A missing cell's rank is 0. `squares` is summed over the rows, and is 0 if they all tie.
pub data Ranks { by_level: List<i32>, squares: i128 }

pub type Ranked {
  pub readonly column: read Column,
  pub readonly levels: List<u32>,  // Each row's level.
  pub readonly own: Ranks,         // The ranks among all of the column's values.
  pub readonly by_row: List<i32>,  // The same, for each row.
  pub readonly visits: List<u32>,  // The rows that have values if it's sparse, or else its gaps.
  counts: List<i32>,               // How many rows are at each level.
}

pub fn Ranked.is_full(self) -> Bool { @column.count == @column.rows }

pub fn Ranked.is_sparse(self) -> Bool { is_sparse(@column) }

fn is_sparse(column: Column) -> Bool { 2 * column.count < column.rows }

pub fn Ranked.of(column: Column) -> Ranked {
  claim identical(result.column, column)

  Levels { of_row, highest } = Levels.of(column)
  var visits = List<u32>(), counts = List.filled(Int(highest) + 1, i32(0))
  for row, level in of_row {
    counts[level] += 1
    if (level != 0) == is_sparse(column) { visits.push(u32(row)) }
  }

  own = Ranks.of(counts, column.count)
  by_row = of_row.map(level => own.by_level[level])
  Ranked { column, levels: of_row, own, by_row, visits, counts }
}

// Returns the ranks among the rows where `other` has values too, of which there are `shared`.
pub fn Ranked.among(self, other: Ranked, shared: Size) -> Ranks {
  var counts = if other.is_sparse() { List.filled(@counts.size, i32(0)) } else { copy @counts }
  tally(edit counts, @levels, other.visits, if other.is_sparse() { 1 } else { -1 })
  Ranks.of(counts, shared)
}

fn tally(edit counts: [i32], levels: [u32], rows: [u32], step: i32) {
  for row in rows { counts[levels[row]] += step }
}

// Turns the counts into ranks, in place. Those of the levels from 1 up add up to `shared`.
fn Ranks.of(take counts: List<i32>, shared: Size) -> Ranks {
  counts[0] = 0
  (done, rows_done, squares) = if shared <= max_vector_rows {
    rank_vectors(edit counts, shared)
  } else {
    (0, 0, 0)
  }

  var below = rows_done, all_squares = i128(squares)
  for edit cell in counts[done..] {
    count = Int(cell)
    rank = below - (shared - below - count)
    all_squares += i128(rank * rank) * count
    below += count
    cell = i32(rank)
  }

  counts[0] = 0
  Ranks { by_level: counts, squares: all_squares }
}

type Vector = [i32; lanes]

// Ranks as many levels as fill whole vectors. Returns how many that is, the number of rows at
// those levels, and the sum of their ranks' squares.
simd fn rank_vectors(edit counts: [i32], shared: Size) -> (Size, Int, Int) {
  require shared <= max_vector_rows

  var at: Size = 0, below: i32 = 0, squares = [0; lanes]
  while at + lanes <= counts.size {
    var own: Vector = [0; lanes], ranks: Vector = [0; lanes]
    for k in 0..lanes { own[k] = counts[at + k] }
    totals = running_totals(own)
    for k in 0..lanes {
      ranks[k] = 2 *% (below +% totals[k]) -% own[k] -% i32(shared)
    }

    for k in 0..lanes { counts[at + k] = ranks[k] }
    for k in 0..lanes {
      squares[k] = squares[k] +% (Int(ranks[k]) * ranks[k]) *% Int(own[k])
    }

    below = below +% totals[lanes - 1]
    at += lanes
  }

  var total = 0
  for k in 0..lanes { total = total +% squares[k] }
  (at, below, total)
}

inline fn running_totals(counts: Vector) -> Vector {
  add_earlier(add_earlier(add_earlier(add_earlier(counts, 1), 2), 4), 8)
}

inline fn add_earlier(totals: Vector, distance: Size) -> Vector {
  var sums = totals
  for k in 0..lanes {
    sums[k] = totals[k] +% if k >= distance { totals[k - distance] } else { 0 }
  }

  sums
}
