// Scores every pair of columns. Nearly all scores come from the tiles' sums. A pair whose sums may
// have lost too much to rounding is worked out again by itself.
import parallel
import ./careful
import ./column { Column }
import ./matrix { Matrix, Span }
import ./score { Score }
import ./tiles { Band, BandSums, Centering, PairSums, Side }

// One row can't show a rise or a fall.
pub type MinShared = Int where it >= 2, "must be at least 2"

// Squares can underflow, which no relative error covers. That can't matter to a spread above this.
const least_spread = 1e-140

pub fn all_pairs(columns: [Column], min_shared: MinShared) -> Matrix {
  centerings = parallel.map(columns, column => Centering.of(column))
  Matrix.new(columns.size, (edit square) => {
    (xs, ys) = (square.xs, square.ys)
    sums = BandSums.of(band_of(columns, centerings, xs), band_of(columns, centerings, ys))
    square.fill((x, y) => {
      score_pair(columns[x], columns[y], sums.pair(x - xs.start, y - ys.start), min_shared)
    })
  })
}

fn band_of(columns: [Column], centerings: [Centering], span: Span) -> Band {
  Band { columns: columns[span.start..span.end], centerings: centerings[span.start..span.end] }
}

fn score_pair(x: Column, y: Column, sums: PairSums, min_shared: MinShared) -> Score? {
  claim if sums.shared < min_shared or x.is_constant() or y.is_constant() { result is none }

  if sums.shared < min_shared or x.is_constant() or y.is_constant() { return none }
  correlation = from_sums(sums, x.numbers.size) else x.numbers.with_floats(
    xs => y.numbers.with_floats(ys => careful.correlation(xs, ys, sums.shared))
  )
  score.from_correlation(try correlation)
}

// Returns none unless the answer is sure to be within `score.max_error`.
fn from_sums(sums: PairSums, rows: Size) -> F64? {
  x_spread = try trusted_spread(sums.x, sums.shared, rows)
  y_spread = try trusted_spread(sums.y, sums.shared, rows)
  joint_spread = sums.products - sums.x.moments.sum * sums.y.moments.sum / F64(sums.shared)
  joint_spread / (x_spread * y_spread).sqrt()
}

// A spread is the sum of squared distances from the mean of the shared rows. It's a difference, so
// it may be mostly rounding error, as it always is for a column that's constant on those rows.
//
// In units of `rounding`, the spread is off by at most 6, and the joint spread by at most 5 (of the
// two sides' geometric mean). So the correlation is off by at most 11 times `rounding / spread`,
// and 16 leaves room for the few roundings outside the sums.
fn trusted_spread(side: Side, shared: Size, rows: Size) -> F64? {
  spread = side.moments.squares - side.moments.sum * side.moments.sum / F64(shared)
  rounding = tiles.relative_error(rows) * side.source_squares * F64(side.source_count) / F64(shared)
  if spread > least_spread and 16.0 * rounding <= score.max_error * spread { spread } else { none }
}
