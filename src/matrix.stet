// The score of every pair of columns.
import ./score { Score }

// The matrix is kept and filled in squares with this many columns on a side.
pub const band_size = 96

// Stands for no score, so that a pair takes four bytes.
pub const unscored = i32.min_value()

// Holds only the squares on and below the diagonal, row by row.
pub type Matrix { pub readonly size: Size, squares: List<Square> }

// The columns from `start` up to `end`.
pub data Span { start: Size, end: Size }

pub type Square { pub readonly xs: Span, pub readonly ys: Span, scores: List<i32> = [] }

// Calls `score_of(x, y)` once for each of the square's pairs, with x after y.
pub fn Square.fill(edit self, score_of: fn(Size, Size) -> Score?) {
  @scores = List.filled(band_size * band_size, unscored)
  for x in @xs.start..@xs.end {
    for y in @ys.start..min(@ys.end, x) {
      if score_of(x, y) is some(found) { @scores[place_in_square(x, y)] = i32(found) }
    }
  }
}

fn place_in_square(x: Size, y: Size) -> Size { x % band_size * band_size + y % band_size }

// Calls `fill` for each square, on all cores. It has to call `Square.fill`.
pub fn Matrix.new(size: Size, fill: pure fn(edit Square)) -> Matrix {
  bands = List.filled_by(size.ceil_div(band_size), at => {
    Span { start: at * band_size, end: min((at + 1) * band_size, size) }
  })

  var squares = List<Square>()
  for at, xs in bands {
    for ys in bands[..at + 1] { squares.push(Square { xs, ys }) }
  }

  squares.parallel_each((_, edit square) => fill(edit square))
  Matrix { size, squares }
}

// A column has no score with itself.
pub fn Matrix.score(self, a: Size, b: Size) -> Score? {
  (x, y) = (max(a, b), min(a, b))
  band = x / band_size
  Score.of(@squares[band * (band + 1) / 2 + y / band_size].scores[place_in_square(x, y)])
}

pub fn Matrix.has_any_score(self, column: Size) -> Bool {
  for other in 0..@size {
    if @score(column, other) is not none { return true }
  }

  false
}
