// Takes sums for 32 wide columns at once, in floats.
import ./numbers { word_rows }
import ./slabs { Floats, Row, slab_rows }

pub const width = 32

// The products of the tile's columns with this many others fill 24 of AVX-512's 32 registers.
pub const strip_size = 6

// Long sums are added up in runs of this many terms, so that rounding errors don't pile up.
pub const run = 256

// A number or a sum for each of the tile's columns.
pub type Totals = [F64; width]

const zeros: Totals = [0.0; width]

pub type Tile { rows: List<Totals>, height: Size }

// There may be fewer columns than `width`.
pub simd fn Tile.new(columns: [read Floats], height: Size) -> Tile {
  require columns.size <= width, height <= slab_rows

  var rows = List.filled(slab_rows + 1, zeros)
  for start in 0..height by word_rows {
    edit some_rows = rows[start..start + word_rows]
    for place, floats in columns {
      word = floats[start..start + word_rows]
      for row in 0..word_rows { some_rows[row][place] = word[row] }
    }
  }

  Tile { rows, height }
}

inline fn add_times(edit sums: Totals, xs: Totals, y: F64) {
  for k in 0..width { sums[k] = xs[k].mul_add(y, sums[k]) }
}

inline fn add_all(edit totals: Totals, sums: Totals) {
  for k in 0..width { totals[k] += sums[k] }
}

// Adds the products of each of the other columns with the tile's.
pub simd fn Tile.add_products(self, edit products: [Totals; strip_size], others: [read Floats]) {
  require others.size == strip_size, @height <= slab_rows, @rows.size == slab_rows + 1

  (a, b, c, d, e, f) = (others[0], others[1], others[2], others[3], others[4], others[5])
  for start in 0..@height by run {
    var sums = [zeros; strip_size]
    for row in start..min(start + run, @height) {
      xs = @rows[row]
      add_times(edit sums[0], xs, a[row])
      add_times(edit sums[1], xs, b[row])
      add_times(edit sums[2], xs, c[row])
      add_times(edit sums[3], xs, d[row])
      add_times(edit sums[4], xs, e[row])
      add_times(edit sums[5], xs, f[row])
    }

    for at in 0..strip_size { add_all(edit products[at], sums[at]) }
  }
}

// Adds up the tile's columns over some rows, with their squares. If `n` is 1, it also adds their
// products with `factors`, which has a number for each of those rows.
pub simd fn Tile.visit<n>(
  self,
  edit sums: Totals,
  edit squares: Totals,
  edit products: [Totals; n],
  rows: [Row],
  factors: [F64],
) {
  require n == 0 or rows.size <= factors.size, @rows.size == slab_rows + 1

  for start in 0..rows.size by run {
    var run_sums = zeros, run_squares = zeros, run_products = [zeros; n]
    for at in start..min(start + run, rows.size) {
      xs = @rows[rows[at]]
      add_all(edit run_sums, xs)
      for k in 0..width { run_squares[k] = xs[k].mul_add(xs[k], run_squares[k]) }
      for only in 0..n { add_times(edit run_products[only], xs, factors[at]) }
    }

    add_all(edit sums, run_sums)
    add_all(edit squares, run_squares)
    for only in 0..n { add_all(edit products[only], run_products[only]) }
  }
}
