// Correlates one pair of columns in three passes. It scales and centers each column on just the
// rows that the two share, so it stays accurate whatever the other rows hold.
import math
import ./column { Extent, Vector, lanes, scale_for, vector_at }
import ./numbers { missing, word_rows }

// Long sums are added up in runs of this many words, so that rounding errors don't pile up.
const run_words = 64

// Maps a column's values to small numbers around zero. `low` and `mean` are subtracted one after
// the other because their sum may not be a float, if the values differ only in their last bits.
data Frame { scale: F64, low: F64, mean: F64 = 0.0 }

// Returns none unless the values vary.
fn Frame.of(extent: Extent) -> Frame? {
  if extent.low() >= extent.high() { return none }
  scale = scale_for(extent.low(), extent.high())
  Frame { scale, low: extent.low() * scale }
}

// A missing cell becomes 0, which adds nothing to a sum.
inline fn Frame.center(self, value: F64) -> F64 {
  if value.is_nan() { 0.0 } else { value * @scale - @low - @mean }
}

// Loads some rows of both columns. A cell is missing if the other column's cell is.
inline fn shared_at(x: [F64], y: [F64], at: Size) -> (Vector, Vector) {
  var xs = vector_at(x, at), ys = vector_at(y, at)
  for k in 0..lanes {
    xs[k] = if ys[k].is_nan() { missing } else { xs[k] }
    ys[k] = if xs[k].is_nan() { missing } else { ys[k] }
  }

  (xs, ys)
}

// Calls `use` with each vector of the words that start at these rows.
inline fn each_vector(x: [F64], y: [F64], word_starts: [Size], use: fn(Vector, Vector)) {
  for start in word_starts {
    (x_word, y_word) = (x[start..][..word_rows], y[start..][..word_rows])
    for at in 0..word_rows by lanes {
      (xs, ys) = shared_at(x_word, y_word, at)
      use(xs, ys)
    }
  }
}

// Returns none unless both columns vary on the rows that they share. There are `shared` of those,
// all in the words whose first rows are `word_starts`, and no other word is read.
pub simd fn correlation(x: [F64], y: [F64], word_starts: [Size], shared: Size) -> F64? {
  var x_extent = Extent {}, y_extent = Extent {}
  each_vector(x, y, word_starts, (xs, ys) => {
    x_extent.include(xs)
    y_extent.include(ys)
  })

  var x_frame = try Frame.of(x_extent), y_frame = try Frame.of(y_extent)
  var x_sum = 0.0, y_sum = 0.0
  for run in word_starts.chunks(run_words) {
    var x_sums = [0.0; lanes], y_sums = [0.0; lanes]
    each_vector(x, y, run, (xs, ys) => {
      for k in 0..lanes {
        x_sums[k] += x_frame.center(xs[k])
        y_sums[k] += y_frame.center(ys[k])
      }
    })

    x_sum += math.sum(x_sums)
    y_sum += math.sum(y_sums)
  }

  x_frame.mean = x_sum / F64(shared)
  y_frame.mean = y_sum / F64(shared)
  var x_squares = 0.0, y_squares = 0.0, products = 0.0
  for run in word_starts.chunks(run_words) {
    var xx = [0.0; lanes], yy = [0.0; lanes], xy = [0.0; lanes]
    each_vector(x, y, run, (xs, ys) => {
      for k in 0..lanes {
        (dx, dy) = (x_frame.center(xs[k]), y_frame.center(ys[k]))
        xx[k] = dx.mul_add(dx, xx[k])
        yy[k] = dy.mul_add(dy, yy[k])
        xy[k] = dx.mul_add(dy, xy[k])
      }
    })

    x_squares += math.sum(xx)
    y_squares += math.sum(yy)
    products += math.sum(xy)
  }

  products / (x_squares * y_squares).sqrt()
}
