// The score of every pair of columns.
import ./score { Score }

// Stands for no score, so that a pair takes four bytes.
pub const unscored = i32.min_value()

// This many rows are filled side by side, so that they share what's read from memory.
const batch_size = 16

// Each score is kept both ways around, since going along a row is many times quicker than going
// down the other side of the diagonal.
pub type Matrix { pub readonly size: Size, rows: List<List<i32>> }

// Makes a matrix in which only `scored` have scores. `score_of(i, j)` is that of `scored[i]` with
// `scored[j]`. It's called on all cores, with i after j.
pub inline fn Matrix.among(
  size: Size,
  scored: [Size],
  score_of: pure fn(Size, Size) -> Score?,
) -> Matrix {
  var found = List.filled(scored.size, List<i32>())
  found.parallel_chunks(batch_size, (first, edit batch) => {
    for edit row in batch { row.grow_to(size, unscored) }
    for j, column in scored {
      for at, edit row in batch {
        i = first + at
        if i != j and score_of(max(i, j), min(i, j)) is some(score) { row[column] = i32(score) }
      }
    }
  })

  var rows = List.filled(size, List<i32>())
  for i, column in scored { swap(edit rows[column], edit found[i]) }
  for edit row in rows { row.grow_to(size, unscored) }
  Matrix { size, rows }
}

// Calls `score_of(x, y)` for each pair, with x after y.
pub inline fn Matrix.new(size: Size, score_of: pure fn(Size, Size) -> Score?) -> Matrix {
  Matrix.among(size, List.filled_by(size, at => Size(at)), score_of)
}

// A column has no score with itself.
pub inline fn Matrix.score(self, a: Size, b: Size) -> Score? { Score.of(@rows[a][b]) }

// Returns the strength of a column's score with each column, or 0 where it has none.
pub simd fn Matrix.strengths(self, column: Size) -> List<F32> {
  @rows[column].map(cell => if cell == unscored { F32(0) } else { F32(cell).abs() })
}

// Passes on each score that a column has with one before it.
pub inline fn Matrix.each_before(self, column: Size, found: fn(Size, Score)) {
  for other, cell in @rows[column][..column] {
    if Score.of(cell) is some(score) { found(other, score) }
  }
}

pub fn Matrix.has_any_score(self, column: Size) -> Bool {
  for other in 0..@size {
    if @score(column, other) is not none { return true }
  }

  false
}
