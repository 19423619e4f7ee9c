// The score of every pair of columns.
import ./score { Score }

// Stands for no score, so that a pair takes four bytes.
pub const unscored = i32.min_value()

// This many rows are filled side by side, so that they share what's read from memory.
const batch_size = 16

// Each score is kept both ways around, since going along a row is many times quicker than going
// down the other side of the diagonal.
pub type Matrix { pub readonly size: Size, rows: List<List<i32>> }
  claim @rows.size == @size, every row in @rows { row.size == @size }

// Makes a matrix in which only `scored` have scores. `score_of(i, j)` is that of `scored[i]` with
// `scored[j]`. It's called on all cores, with i after j.
pub inline fn Matrix.among(
  size: Size,
  scored: [Size],
  score_of: pure fn(Size, Size) -> Score?,
) -> Matrix {
  proved require every column in scored { column < size }
  proved require every i in 0..scored.size {
    every j in 0..i { scored[i] != scored[j] }
  }

  claim result.size == size

  // Each score is read back for its own two columns, either way around.
  claim every i in 0..scored.size {
    every j in 0..i {
      result.score(scored[i], scored[j]) == score_of(i, j)
        and result.score(scored[j], scored[i]) == score_of(i, j)
    }
  }

  // No other pair has one.
  claim every a in 0..size {
    every b in 0..size {
      if a == b or not scored.has(a) or not scored.has(b) { result.score(a, b) is none }
    }
  }

  var found = List.filled(scored.size, List<i32>())
  found.parallel_chunks(batch_size, (first, edit batch) => {
    invariant every i in 0..min(first, found.size) {
      is_row(found[i], size, scored, i, scored.size, score_of)
    }

    fill_rows(edit batch, first, size, scored, score_of)
  })

  var rows = List.filled(size, List<i32>())
  spec filled = found
  for i, column in scored {
    invariant every k in 0..i { rows[scored[k]] == filled[k] }
    invariant every k in i..scored.size { found[k] == filled[k] }
    invariant every a in 0..size { scored.has(a) or rows[a].is_empty() }

    swap(edit rows[column], edit found[i])
  }

  spec placed = rows
  for a, edit row in rows {
    invariant every k in a..size { rows[k] == placed[k] }
    invariant every k in 0..a {
      rows[k].size == size
        and if scored.has(k) {
          rows[k] == placed[k]
        } else {
          every cell in rows[k] { cell == unscored }
        }
    }

    row.grow_to(size, unscored)
  }

  Matrix { size, rows }
}

// Fills in the rows of `scored[first]` and those after it.
inline fn fill_rows(
  edit rows: [List<i32>],
  first: Size,
  size: Size,
  scored: [Size],
  score_of: pure fn(Size, Size) -> Score?,
) {
  proved require every column in scored { column < size }
  proved require every i in 0..scored.size {
    every j in 0..i { scored[i] != scored[j] }
  }

  proved require first + rows.size <= scored.size
  claim every at, row in rows { is_row(row, size, scored, first + at, scored.size, score_of) }

  for edit row in rows { row = List.filled(size, unscored) }
  for j, column in scored {
    invariant every k, row in rows { is_row(row, size, scored, first + k, j, score_of) }

    for at, edit row in rows {
      invariant every k in 0..at { is_row(rows[k], size, scored, first + k, j + 1, score_of) }
      invariant every k in at..rows.size { is_row(rows[k], size, scored, first + k, j, score_of) }

      i = first + at
      if i != j and score_of(max(i, j), min(i, j)) is some(score) { row[column] = i32(score) }
    }
  }
}

// Whether `row` has the scores of `scored[i]` with the first `done` of `scored`, and no others.
spec fn is_row(
  row: [i32],
  size: Size,
  scored: [Size],
  i: Int,
  done: Int,
  score_of: fn(Size, Size) -> Score?,
) -> Bool {
  row.size == size
    and 0 <= i < scored.size
    and (every j, column in scored {
      column < size
        and row[column]
          == if j < done and j != i {
            score_of(max(i, j), min(i, j)) else unscored
          } else {
            unscored
          }
    })
    and every column in 0..size { scored.has(column) or row[column] == unscored }
}

// Calls `score_of(x, y)` for each pair, with x after y.
pub inline fn Matrix.new(size: Size, score_of: pure fn(Size, Size) -> Score?) -> Matrix {
  claim result.size == size
  claim every x in 0..size {
    result.score(x, x) is none and every y in 0..x {
      result.score(x, y) == score_of(x, y) and result.score(y, x) == score_of(x, y)
    }
  }

  Matrix.among(size, List.filled_by(size, at => Size(at)), score_of)
}

// A column has no score with itself.
pub inline fn Matrix.score(self, a: Size, b: Size) -> Score? { Score.of(@rows[a][b]) }

// Returns the strength of a column's score with each column, or 0 where it has none.
pub simd fn Matrix.strengths(self, column: Size) -> List<F32> {
  @rows[column].map(cell => if cell == unscored { F32(0) } else { F32(cell).abs() })
}

// Passes on each score that a column has with one before it.
pub inline fn Matrix.each_before(self, column: Size, found: fn(Size, Score)) {
  for other, cell in @rows[column][..column] {
    if Score.of(cell) is some(score) { found(other, score) }
  }
}

pub fn Matrix.has_any_score(self, column: Size) -> Bool {
  for other in 0..@size {
    if @score(column, other) is not none { return true }
  }

  false
}
