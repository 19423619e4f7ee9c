// Correlates one pair of columns in three passes. It scales and centers each column on just the
// rows that the two share, so it stays accurate whatever the other rows hold.
import math
import ./column { Extent, Vector, lanes, scale_for, vector_at }
import ./numbers { missing }

// Long sums are added up in runs of this many rows, so that rounding errors don't pile up.
const run_rows = 4096

// Maps a column's values to small numbers around zero. `low` and `mean` are subtracted one after
// the other because their sum may not be a float, if the values differ only in their last bits.
data Frame { scale: F64, low: F64, mean: F64 = 0.0 }

// Returns none unless the values vary.
fn Frame.of(extent: Extent) -> Frame? {
  if extent.low() >= extent.high() { return none }
  scale = scale_for(extent.low(), extent.high())
  Frame { scale, low: extent.low() * scale }
}

// A missing cell becomes 0, which adds nothing to a sum.
inline fn Frame.center(self, value: F64) -> F64 {
  if value.is_nan() { 0.0 } else { value * @scale - @low - @mean }
}

// Loads some rows of both columns. A cell is missing if the other column's cell is.
inline fn shared_at(x: [F64], y: [F64], at: Size) -> (Vector, Vector) {
  var xs = vector_at(x, at), ys = vector_at(y, at)
  for k in 0..lanes {
    xs[k] = if ys[k].is_nan() { missing } else { xs[k] }
    ys[k] = if xs[k].is_nan() { missing } else { ys[k] }
  }

  (xs, ys)
}

// Returns none unless both columns vary on the rows that they share, of which there are `shared`.
pub simd fn correlation(x: [F64], y: [F64], shared: Size) -> F64? {
  require x.size == y.size

  rows = x.size
  var x_extent = Extent {}, y_extent = Extent {}
  for at in 0..rows by lanes {
    (xs, ys) = shared_at(x, y, at)
    x_extent.include(xs)
    y_extent.include(ys)
  }

  var x_frame = try Frame.of(x_extent), y_frame = try Frame.of(y_extent)
  var x_sums = [0.0; lanes], y_sums = [0.0; lanes]
  for at in 0..rows by lanes {
    (xs, ys) = shared_at(x, y, at)
    for k in 0..lanes {
      x_sums[k] += x_frame.center(xs[k])
      y_sums[k] += y_frame.center(ys[k])
    }
  }

  x_frame.mean = math.sum(x_sums) / F64(shared)
  y_frame.mean = math.sum(y_sums) / F64(shared)
  var x_squares = 0.0, y_squares = 0.0, products = 0.0
  for start in 0..rows by run_rows {
    var xx = [0.0; lanes], yy = [0.0; lanes], xy = [0.0; lanes]
    for at in start..min(start + run_rows, rows) by lanes {
      (xs, ys) = shared_at(x, y, at)
      for k in 0..lanes {
        (dx, dy) = (x_frame.center(xs[k]), y_frame.center(ys[k]))
        xx[k] = dx.mul_add(dx, xx[k])
        yy[k] = dy.mul_add(dy, yy[k])
        xy[k] = dx.mul_add(dy, xy[k])
      }
    }

    x_squares += math.sum(xx)
    y_squares += math.sum(yy)
    products += math.sum(xy)
  }

  products / (x_squares * y_squares).sqrt()
}
