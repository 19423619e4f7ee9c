// Scores every pair of columns. Nearly all scores come from the tiles' sums. A pair whose sums may
// have lost too much to rounding is worked out again by itself.
import parallel
import ./bands { Span }
import ./careful
import ./column { Column }
import ./matrix { Matrix, unscored }
import ./score { Score }
import ./slabs { Member }
import ./sums { PairSums, Side, Sums, rank }

// One row can't show a rise or a fall.
pub type MinShared = Int where it >= 2, "must be at least 2"

// The sums take up to 40 bytes a pair, so a wider table is done in squares of this size.
const default_square_size = 2048

// Columns are scored this many at a time, so that their masks and sums stay in the cache.
const batch_size = 32

pub fn all_pairs(
  columns: [Column],
  min_shared: MinShared,
  square_size: Size = default_square_size,
) -> Matrix {
  var candidates = List<Size>()
  for at, column in columns {
    if column.count >= min_shared and not column.is_constant() { candidates.push(at) }
  }

  unsorted = parallel.map(candidates, at => Member.of(columns[at]))
  order = List.filled_by(unsorted.size, at => at).sorted_by(at => rank(unsorted[at]))
  scores = score_members(order.map(at => unsorted[at]), min_shared, square_size)

  Matrix.among(
    columns.size,
    order.map(at => candidates[at]),
    (i, j) => Score.of(scores[j][i - j - 1]),
  )
}

// Returns each member's scores with those after it.
fn score_members(members: [Member], min_shared: MinShared, square_size: Size) -> List<List<i32>> {
  count = members.size.ceil_div(square_size)
  spans = List.filled_by(count, at => {
    Span { start: at * members.size / count, end: (at + 1) * members.size / count }
  })

  var scores = List.filled(members.size, List<i32>())
  for at, xs in spans {
    for ys in spans[at..] {
      var square = copy members[xs.start..xs.end]
      first_y = if ys == xs { 0 } else { square.size }
      if ys != xs { square.extend(members[ys.start..ys.end]) }
      sums = Sums.of(square, xs.end - xs.start)
      scores[xs.start..xs.end].parallel_chunks(batch_size, (first_x, edit batch) => {
        for k, edit row in batch {
          row.reserve(members.size - (xs.start + first_x + k + 1) - row.size)
        }

        score_batch(square, sums, first_x, first_y, edit batch, min_shared)
      })
    }
  }

  scores
}

// Scores some of a square's members, from `first_x` on, with those from `first_y` on that come
// after them, and adds the scores to their rows.
simd fn score_batch(
  square: [Member],
  sums: Sums,
  first_x: Size,
  first_y: Size,
  edit rows: [List<i32>],
  min_shared: MinShared,
) {
  error = bands.relative_error(square[0].column.rows)
  var x_floats = List.filled(rows.size, List<F64>())
  for y in max(first_y, first_x + 1)..square.size {
    var y_floats = List<F64>()
    for x in first_x..min(first_x + rows.size, y) {
      pair = sums.pair(x, y)
      correlation = match judge(square[x], square[y], pair, min_shared, error) {
        :unscored => none
        :sure(found) => some(found)
        :doubtful =>
          redo(square[x], square[y], pair.shared, edit x_floats[x - first_x], edit y_floats)
      }

      cell = if correlation is some(found) { i32(score.from_correlation(found)) } else { unscored }
      rows[x - first_x].push(cell)
    }
  }
}

// A column's values are kept in its list of floats for the next time.
fn redo(
  x: Member,
  y: Member,
  shared: Size,
  edit x_floats: List<F64>,
  edit y_floats: List<F64>,
) -> F64? {
  x.column.numbers.with_floats(edit x_floats, xs => {
    y.column.numbers.with_floats(edit y_floats, ys => careful.correlation(xs, ys, shared))
  })
}

// A correlation is sure if it's within `score.max_error`.
type Judgment = unscored | sure(F64) | doubtful

// `error` bounds the relative error of each sum.
inline fn judge(
  x: Member,
  y: Member,
  sums: PairSums,
  min_shared: MinShared,
  error: F64,
) -> Judgment {
  claim if sums.shared < min_shared or x.column.is_constant() or y.column.is_constant() {
    result is :unscored
  }

  if sums.shared < min_shared or x.column.is_constant() or y.column.is_constant() {
    return :unscored
  }

  share = 1.0 / F64(sums.shared)
  (x_spread, y_spread) = (spread_of(sums.x, share), spread_of(sums.y, share))
  if is_trusted(x, sums.x, x_spread, share, error)
      and is_trusted(y, sums.y, y_spread, share, error) {
    joint_spread = sums.products - sums.x.moments.sum * sums.y.moments.sum * share
    return :sure(joint_spread / (x_spread * y_spread).sqrt())
  }

  if is_flat(x, sums.x, sums.shared) or is_flat(y, sums.y, sums.shared) {
    :unscored
  } else {
    :doubtful
  }
}

// A spread is the sum of squared distances from the mean of the shared rows. It's a difference, so
// it may be mostly rounding error, as it is for a column that's constant on those rows.
inline fn spread_of(side: Side, share: F64) -> F64 {
  side.moments.squares - side.moments.sum * side.moments.sum * share
}

// Whether this side adds at most half of `score.max_error` to the correlation's error.
//
// In units of `rounding`, the spread is off by at most 6, and the joint spread by at most 5 (of the
// two sides' geometric mean). So each side adds at most 5.5 times `rounding / spread`, and 6 leaves
// room for the few roundings outside the sums.
//
// A correlation is the cosine of the angle between two columns, and moving each number by `blur`
// turns a column by at most the ratio of `blur` to its standard deviation.
inline fn is_trusted(member: Member, side: Side, spread: F64, share: F64, error: F64) -> Bool {
  rounding = error * side.source_squares * F64(side.source_count) * share

  // What's left for the blur once the rounding has had its part, times the spread.
  left = score.max_error / 2.0 * spread - 6.0 * rounding
  blur = member.centering.blur
  left > 0.0 and blur * blur * spread <= left * left * share
}

// Whether exact sums show that the column is constant on the shared rows.
fn is_flat(member: Member, side: Side, shared: Size) -> Bool {
  member.centering.is_short()
    and side.moments.sum.to_int() is some(sum)
    and side.moments.squares.to_int() is some(squares)
    and i128(sum) * sum == i128(squares) * shared
}
