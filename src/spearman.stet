// Scores every pair of columns by rank.
//
// Each column is sorted just once, into levels. A pair then counts its shared rows at each level,
// which gives their ranks among those rows alone.
import masks
import parallel
import ./column { Column, shared_rows }
import ./correlate { MinShared }
import ./levels { Levels }
import ./matrix { Matrix }
import ./numbers { word_rows }
import ./score { Score }

pub fn all_pairs(columns: [Column], min_shared: MinShared) -> Matrix {
  levels = parallel.map(columns, column => Levels.of(column))
  scores = parallel.filled_by(columns.size, x => List.filled_by(x, y => {
    score_pair(columns[x], columns[y], levels[x], levels[y], min_shared)
  }))

  Matrix.new(columns.size, (x, y) => scores[x][y])
}

inline fn each_shared_row(x: Column, y: Column, visit: fn(Size)) {
  for at, word in x.mask {
    var rest = word & y.mask[at]
    while rest != 0 {
      visit(word_rows * at + masks.first_set_bit(rest))
      rest = masks.clear_first_set_bit(rest)
    }
  }
}

// Returns each level's rank among the rows that x shares with y, as the number of those rows that
// are below it less the number above it. That's twice the distance of the usual rank from the mean,
// so it has the same correlations, and it's a whole number even for ties.
fn ranks_among(x: Column, y: Column, levels: Levels, shared: Size) -> List<Int> {
  var counts = List.filled(Int(levels.highest) + 1, 0), below = 0
  each_shared_row(x, y, row => { counts[levels.of_row[row]] += 1 })
  counts.map(count => {
    below += count
    (below - count) - (shared - below)
  })
}

fn score_pair(
  x: Column,
  y: Column,
  x_levels: Levels,
  y_levels: Levels,
  min_shared: MinShared,
) -> Score? {
  shared = shared_rows(x, y)
  if shared < min_shared { return none }
  (x_ranks, y_ranks) = (ranks_among(x, y, x_levels, shared), ranks_among(y, x, y_levels, shared))

  // These pass 64 bits at about three million rows.
  var x_squares: i128 = 0, y_squares: i128 = 0, products: i128 = 0
  each_shared_row(x, y, row => {
    (x_rank, y_rank) = (x_ranks[x_levels.of_row[row]], y_ranks[y_levels.of_row[row]])
    x_squares += x_rank * x_rank
    y_squares += y_rank * y_rank
    products += x_rank * y_rank
  })

  if x_squares == 0 or y_squares == 0 { return none }
  score.from_correlation(F64(products) / (F64(x_squares) * F64(y_squares)).sqrt())
}
