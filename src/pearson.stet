// Scores every pair of columns by Pearson's correlation. Nearly all scores come from the tiles'
// sums. A pair whose sums may have lost too much to rounding is worked out again by itself.
part proofs/pearson

import parallel
import ./bands { Span }
import ./careful
import ./column { Column, shared_word_starts, shares_at_most_its_values, sharing_is_mutual }
import ./eligibility { MinShared, may_score }
import ./matrix { Matrix, unscored }
import ./members { Member }
import ./outliers
import ./pair_sums { PairSums, Side }
import ./score { Score }
import ./sums { Sums, tile_order }

// The sums take up to 40 bytes a pair, so a wider table is done in squares of this size.
const default_square_size = 2048

// Columns are scored this many at a time, so that their masks and sums stay in the cache.
const batch_size = 32

pub fn all_pairs(
  columns: [Column],
  min_shared: MinShared,
  square_size: Size = default_square_size,
) -> Matrix {
  claim result.size == columns.size

  // A pair has the same score either way around.
  claim every a in 0..columns.size {
    every b in 0..columns.size { result.score(a, b) == result.score(b, a) }
  }

  // A pair that shares too few rows, or has a constant column, has no score.
  claim every a in 0..columns.size {
    every b in 0..columns.size {
      if not may_score(columns[a], columns[b], min_shared) { result.score(a, b) is none }
    }
  }

  // The score that's read for two columns is the one that was worked out for those two.
  claim every a in 0..columns.size {
    every b in 0..a {
      if may_score(columns[a], columns[b], min_shared) {
        was_worked_out(columns[a], columns[b], min_shared, result.score(a, b))
          or was_worked_out(columns[b], columns[a], min_shared, result.score(a, b))
      }
    }
  }

  positions = candidates(columns, min_shared)
  unsorted = parallel.map(positions, at => Member.of(columns[at]))
  permutation = List.filled_by(unsorted.size, at => at).sorted_by(at => tile_order(unsorted[at]))
  members = permutation.map(at => unsorted[at])
  scored = permutation.map(at => positions[at])
  scores = score_members(members, min_shared, square_size)
  matrix = Matrix.among(columns.size, scored, (i, j) => Score.of(scores[j][i - j - 1]))
  prove every at in positions { scored.has(at) }
  proof reads_back(columns, members, scored, scores, matrix, min_shared)
  matrix
}

// The columns that could have a score with some other.
fn candidates(columns: [Column], min_shared: MinShared) -> List<Size> {
  claim every at in result { at < columns.size }
  claim every i in 0..result.size {
    every j in 0..i { result[j] < result[i] }
  }

  claim every at, column in columns {
    result.has(at) == (column.count >= min_shared and not column.is_constant())
  }

  var found = List<Size>()
  for at, column in columns {
    if column.count >= min_shared and not column.is_constant() { found.push(at) }
  }

  found
}

// Whether `found` is what these two columns get in some square that has them both.
spec fn was_worked_out(x: Column, y: Column, min_shared: MinShared, found: Score?) -> Bool {
  opaque
  any sums: Sums {
    is_taken(sums) and any i in 0..sums.members.size {
      any j in i + 1..sums.members.size {
        identical(sums.members[i].column, x)
          and identical(sums.members[j].column, y)
          and is_outcome(sums, i, j, min_shared, found)
      }
    }
  }
}

// Whether these are the sums that `Sums.of` takes for some square.
spec fn is_taken(sums: Sums) -> Bool {
  opaque
  any square: List<Member> {
    any count in 1..square.size + 1 {
      Sums.of(square, count) returns _ and identical(Sums.of(square, count), sums)
    }
  }
}

spec fn is_outcome(sums: Sums, x: Size, y: Size, min_shared: MinShared, found: Score?) -> Bool {
  opaque
  x < y < sums.members.size
    and plain_score(sums, x, y, min_shared) returns _
    and plain_score(sums, x, y, min_shared) == found
}

// The plain version of `score_pair`, which keeps nothing from one pair to the next.
fn plain_score(sums: Sums, x: Size, y: Size, min_shared: MinShared) -> Score? {
  (first, second, pair) = (sums.members[x], sums.members[y], sums.pair(x, y))
  error = bands.relative_error(sums.members[0].column.rows)
  match judge(first, second, pair, min_shared, error) {
    :unscored => none
    :sure(found) => score.from_correlation(found)
    :doubtful => score.from_correlation(
      try careful.correlation(
        first.column.values(),
        second.column.values(),
        shared_word_starts(first.column, second.column),
        pair.shared,
      )
    )
  }
}

// Returns each member's scores with those after it.
fn score_members(members: [Member], min_shared: MinShared, square_size: Size) -> List<List<i32>> {
  claim result.size == members.size
  claim every x, row in result { has_cells(row, members, x, members.size, min_shared) }

  var scores = List.filled(members.size, List<i32>())
  spans = even_spans(members.size, square_size)
  for at, xs in spans {
    invariant is_scored_to(scores, members, start_of(spans, at), 0, 0, min_shared)

    for other in at..spans.size {
      invariant is_scored_to(scores, members, xs.start, xs.end, start_of(spans, other), min_shared)

      score_square(members, xs, spans[other], edit scores[xs.start..xs.end], min_shared)
    }
  }

  scores
}

// Cuts `size` members into as few spans of at most `most` as will do.
fn even_spans(size: Size, most: Size) -> List<Span> {
  claim start_of(result, result.size) == size
  claim every at, span in result {
    span.start == start_of(result, at) and span.start <= span.end <= size
  }

  claim every j in 0..result.size {
    every i in 0..j { result[i].end <= result[j].start }
  }

  count = size.ceil_div(most)
  List.filled_by(count, at => Span { start: at * size / count, end: (at + 1) * size / count })
}

// Adds the scores of the members in `xs` with those in `ys` to their rows.
fn score_square(
  members: [Member],
  xs: Span,
  ys: Span,
  edit rows: [List<i32>],
  min_shared: MinShared,
) {
  proved require xs.start + rows.size == xs.end,
    ys.start <= ys.end <= members.size,
    ys == xs or xs.end <= ys.start
  proved require every k, row in rows {
    has_cells(row, members, xs.start + k, ys.start, min_shared)
  }

  claim every k, row in rows { has_cells(row, members, xs.start + k, ys.end, min_shared) }

  var square = copy members[xs.start..xs.end]
  first_y = if ys == xs { 0 } else { square.size }
  if ys != xs { square.extend(members[ys.start..ys.end]) }
  sums = Sums.of(square, rows.size)
  prove is_taken(sums) by { are_taken(square, rows.size, sums) }
  rows.parallel_chunks(batch_size, (first_x, edit batch) => {
    invariant every k in 0..min(first_x, rows.size) {
      has_cells(rows[k], members, xs.start + k, ys.end, min_shared)
    }

    invariant every k in first_x..rows.size { rows[k] == (old rows)[k] }

    reserve_rows(edit batch, members.size - (xs.start + first_x + 1))
    score_batch(sums, first_x, first_y, edit batch, min_shared)
  })
}

// Makes room for `most` cells in the first row, and one fewer in each after it.
fn reserve_rows(edit rows: [List<i32>], most: Int) {
  claim rows == old rows

  for k, edit row in rows { row.reserve(most - k - row.size) }
}

// Scores some of a square's members, from `first_x` on, with those from `first_y` on that come
// after them, and adds the scores to their rows.
simd fn score_batch(
  sums: Sums,
  first_x: Size,
  first_y: Size,
  edit rows: [List<i32>],
  min_shared: MinShared,
) {
  proved require is_taken(sums)
  spec batch = Batch { before: old rows, square: sums.members, first_x, first_y, min_shared }
  claim batch.has_reached(rows, 0, sums.members.size)

  error = bands.relative_error(sums.members[0].column.rows)
  var x_floats = List.filled(rows.size, List<F64>())
  for y in max(first_y, first_x + 1)..sums.members.size {
    invariant batch.has_reached(rows, 0, y), batch.are_kept(x_floats)

    var y_floats = List<F64>()
    for x in first_x..min(first_x + rows.size, y) {
      invariant batch.has_reached(rows, x, y), batch.are_kept(x_floats)

      cell = score_pair(sums, x, y, min_shared, error, edit x_floats[x - first_x], edit y_floats)
      rows[x - first_x].push(cell)
    }
  }
}

inline fn score_pair(
  sums: Sums,
  x: Size,
  y: Size,
  min_shared: MinShared,
  error: F64,
  edit x_floats: List<F64>,
  edit y_floats: List<F64>,
) -> i32 {
  proved require is_taken(sums)
  proved require x < y < sums.members.size,
    identical(error, bands.relative_error(sums.members[0].column.rows))
  proved require is_kept(x_floats, sums.members[x]), is_kept(y_floats, sums.members[y])
  claim is_kept(x_floats, sums.members[x]), is_kept(y_floats, sums.members[y])
  claim is_outcome(sums, x, y, min_shared, Score.of(result))
  claim is_score_of(sums.members[x].column, sums.members[y].column, min_shared, Score.of(result))

  (first, second) = (sums.members[x], sums.members[y])
  judgment = outliers.specialize(first, second, () => {
    judge(first, second, sums.pair(x, y), min_shared, error)
  })

  correlation = match judgment {
    :unscored => none
    :sure(found) => some(found)
    :doubtful => redo(first, second, sums.pair(x, y).shared, edit x_floats, edit y_floats)
  }

  if correlation is some(found) { i32(score.from_correlation(found)) } else { unscored }
}

// A column's values are kept in its list of floats for the next time.
fn redo(
  x: Member,
  y: Member,
  shared: Size,
  edit x_floats: List<F64>,
  edit y_floats: List<F64>,
) -> F64? {
  starts = shared_word_starts(x.column, y.column)
  x.column.numbers.with_floats(edit x_floats, xs => {
    y.column.numbers.with_floats(edit y_floats, ys => careful.correlation(xs, ys, starts, shared))
  })
}

// A correlation is sure if it's within `score.max_error`.
type Judgment = unscored | sure(F64) | doubtful

// `error` bounds the relative error of each sum.
inline fn judge(
  x: Member,
  y: Member,
  sums: PairSums,
  min_shared: MinShared,
  error: F64,
) -> Judgment {
  claim if sums.shared < min_shared or x.column.is_constant() or y.column.is_constant() {
    result is :unscored
  }

  if sums.shared < min_shared or x.column.is_constant() or y.column.is_constant() {
    return :unscored
  }

  share = 1.0 / F64(sums.shared)
  (x_spread, y_spread) = (spread_of(sums.x, share), spread_of(sums.y, share))
  if is_trusted(sums.x, x_spread, share, error) and is_trusted(sums.y, y_spread, share, error) {
    joint_spread = sums.products - sums.x.moments.sum * sums.y.moments.sum * share
    return :sure(joint_spread / (x_spread * y_spread).sqrt())
  }

  if is_flat(sums.x, sums.shared) or is_flat(sums.y, sums.shared) { :unscored } else { :doubtful }
}

// A spread is the sum of squared distances from the mean of the shared rows. It's a difference, so
// it may be mostly rounding error, as it is for a column that's constant on those rows.
inline fn spread_of(side: Side, share: F64) -> F64 {
  side.moments.squares - side.moments.sum * side.moments.sum * share
}

// Whether this side adds at most half of `score.max_error` to the correlation's error.
//
// In units of `rounding`, the spread is off by at most 6, and the joint spread by at most 5 (of the
// two sides' geometric mean). So each side adds at most 5.5 times `rounding / spread`, and 6 leaves
// room for the few roundings outside the tiles, such as an outlier's.
//
// A correlation is the cosine of the angle between two columns, and moving each number by `blur`
// turns a column by at most the ratio of `blur` to its standard deviation.
inline fn is_trusted(side: Side, spread: F64, share: F64, error: F64) -> Bool {
  rounding = error * side.source_squares * F64(side.source_count) * share

  // What's left for the blur once the rounding has had its part, times the spread.
  left = score.max_error / 2.0 * spread - 6.0 * rounding
  left > 0.0 and side.blur * side.blur * spread <= left * left * share
}

// Whether exact sums show that the column is constant on the shared rows.
fn is_flat(side: Side, shared: Size) -> Bool {
  side.is_exact
    and side.moments.sum.to_int() is some(sum)
    and side.moments.squares.to_int() is some(squares)
    and i128(sum) * sum == i128(squares) * shared
}
