// Accumulates the masked sums for tiles of column pairs.
//
// A pair needs the sums of x, y, x², y² and xy over the rows that it shares. With missing cells set
// to 0, the sum of xy needs no mask, so it's a matrix product. The sums of x and x² are masked by
// y. Those visit only the rows where y has a value or, if it has fewer gaps than values, only its
// gaps, which are then subtracted from x's totals. So a table with few gaps costs little more than
// one multiply-add for each pair and row, where multiplying by masks would cost five.
import masks
import math
import ./column { Column, lanes, scale_for, shared_rows, vector_at }
import ./numbers { word_rows }

// A tile is this many columns by as many others.
const tile_size = 3 * lanes

// The products for 6 columns by `lanes` others fill 12 of AVX2's 16 registers.
const strip_size = 6

// Rows are taken in blocks that stay in the cache. A u8 numbers the rows of one.
const block_rows = 256

type Row = [F64; tile_size]
type Tile = [Row; tile_size]

const zero_row: Row = [0.0; tile_size]
const zero_tile: Tile = [zero_row; tile_size]

pub data Moments { sum: F64 = 0.0, squares: F64 = 0.0 }

// Maps a column's values to small numbers around zero. All the sums here are of such numbers.
pub type Centering { scale: F64, mean: F64 = 0.0, totals: Moments = Moments {} }

pub fn Centering.of(column: Column) -> Centering {
  if column.count == 0 { return Centering { scale: 1.0 } }
  var centering = Centering { scale: scale_for(column.low, column.high) }
  values = column.values()
  centering.mean = centering.moments_of(values).sum / F64(column.count)
  centering.totals = centering.moments_of(values)
  centering
}

inline fn Centering.center(self, value: F64) -> F64 {
  if value.is_nan() { 0.0 } else { value * @scale - @mean }
}

simd fn Centering.moments_of(self, values: [F64]) -> Moments {
  var totals = Moments {}
  for block in values.chunks(block_rows) {
    var sums = [0.0; lanes], squares = [0.0; lanes]
    for at in 0..block.size by lanes {
      cells = vector_at(block, at)
      for k in 0..lanes {
        centered = @center(cells[k])
        sums[k] += centered
        squares[k] = centered.mul_add(centered, squares[k])
      }
    }

    totals.sum += math.sum(sums)
    totals.squares += math.sum(squares)
  }

  totals
}

// Neighboring columns of a table.
pub data Band { columns: [Column], centerings: [Centering] }
  where 0 < columns.size, columns.size == centerings.size

fn Band.panel_count(self) -> Size { @columns.size.ceil_div(tile_size) }

// Whether the sums that this column masks visit its gaps, and not its values.
fn visits_gaps(column: Column) -> Bool { column.count > column.numbers.size / 2 }

// The rows of one block that a column's mask selects.
type Visits { rows: [u8; block_rows] = [0; block_rows], count: Size = 0 }

inline fn Visits.load(edit self, mask: [u64], of_gaps: Bool) {
  var count = 0
  for at, word in mask {
    var bits = if of_gaps { ~word } else { word }
    while bits != 0 {
      @rows[count] = u8(at * word_rows + masks.first_set_bit(bits))
      count += 1
      bits = masks.clear_first_set_bit(bits)
    }
  }

  @count = count
}

// One block of the columns along a tile's edge, centered and stored by rows. If a band runs out of
// columns, the rest stay zero and visit nothing.
type Panel {
  rows: [Row; block_rows] = [zero_row; block_rows],
  visits: [Visits; tile_size] = [Visits {}; tile_size],
}

simd fn load_panels(edit panels: [Panel], band: Band, start: Size, end: Size) {
  for index, column in band.columns {
    edit panel = panels[index / tile_size]
    place = index % tile_size
    centering = band.centerings[index]
    for at in 0..end - start by word_rows {
      var cells = column.numbers.floats_at(start + at)
      for k in 0..word_rows { cells[k] = centering.center(cells[k]) }
      edit rows = panel.rows[at..at + word_rows]
      for k in 0..word_rows { rows[k][place] = cells[k] }
    }

    panel.visits[place].load(column.mask[start / word_rows..end / word_rows], visits_gaps(column))
  }
}

// Adds the products of column i of `xs` and column j of `ys` to `products[i][j]`.
simd fn add_products(edit products: Tile, xs: [Row], ys: [Row]) {
  require xs.size == ys.size

  for down in 0..tile_size / strip_size {
    for across in 0..tile_size / lanes {
      var sums = [[0.0; lanes]; strip_size]
      for row in 0..xs.size {
        y = vector_at(ys[row], across * lanes)
        for i in 0..strip_size {
          x = xs[row][down * strip_size + i]
          for k in 0..lanes { sums[i][k] = x.mul_add(y[k], sums[i][k]) }
        }
      }

      for i in 0..strip_size {
        for k in 0..lanes {
          products[down * strip_size + i][across * lanes + k] += sums[i][k]
        }
      }
    }
  }
}

// `sums[i][j]` is the sum of column j of one panel, over the rows that column i of another visits.
type MaskedTile { sums: Tile = zero_tile, squares: Tile = zero_tile }

simd fn MaskedTile.add(edit self, summed: Panel, masking: Panel) {
  for i, visits in masking.visits {
    var sums = zero_row, squares = zero_row
    for row in visits.rows[..visits.count] {
      for k in 0..tile_size {
        value = summed.rows[row][k]
        sums[k] += value
        squares[k] = value.mul_add(value, squares[k])
      }
    }

    for k in 0..tile_size { @sums[i][k] += sums[k] }
    for k in 0..tile_size { @squares[i][k] += squares[k] }
  }
}

fn MaskedTile.at(self, masking: Size, summed: Size) -> Moments {
  Moments { sum: @sums[masking][summed], squares: @squares[masking][summed] }
}

type TileSums {
  products: Tile = zero_tile,
  xs: MaskedTile = MaskedTile {},
  ys: MaskedTile = MaskedTile {},
}

// The sums for each column of one band with each column of another.
pub type BandSums { xs: Band, ys: Band, tiles: List<TileSums> }

pub fn BandSums.of(xs: Band, ys: Band) -> BandSums {
  rows = xs.columns[0].numbers.size
  var x_panels = List.filled(xs.panel_count(), Panel {})
  var y_panels = List.filled(ys.panel_count(), Panel {})
  var tiles = List.filled(x_panels.size * y_panels.size, TileSums {})
  for start in 0..rows by block_rows {
    height = min(block_rows, rows - start)
    load_panels(edit x_panels, xs, start, start + height)
    load_panels(edit y_panels, ys, start, start + height)
    for down, x_panel in x_panels {
      for across, y_panel in y_panels {
        edit tile = tiles[down * y_panels.size + across]
        add_products(edit tile.products, x_panel.rows[..height], y_panel.rows[..height])
        tile.xs.add(x_panel, y_panel)
        tile.ys.add(y_panel, x_panel)
      }
    }
  }

  BandSums { xs, ys, tiles }
}

// One column's moments over the rows that it shares with another. They were worked out from
// `source_count` values whose squares add up to `source_squares`, which sets their rounding error.
pub data Side { moments: Moments, source_count: Size, source_squares: F64 }

fn Band.side(self, at: Size, visited: Moments, other: Column, shared: Size) -> Side {
  if not visits_gaps(other) {
    return Side { moments: visited, source_count: shared, source_squares: visited.squares }
  }

  totals = @centerings[at].totals
  Side {
    moments: Moments { sum: totals.sum - visited.sum, squares: totals.squares - visited.squares },
    source_count: @columns[at].count,
    source_squares: totals.squares,
  }
}

pub data PairSums { shared: Size, x: Side, y: Side, products: F64 }

// Returns the sums for column `x` of the first band and column `y` of the second.
pub fn BandSums.pair(self, x: Size, y: Size) -> PairSums {
  tile = @tiles[x / tile_size * @ys.panel_count() + y / tile_size]
  (i, j) = (x % tile_size, y % tile_size)
  shared = shared_rows(@xs.columns[x], @ys.columns[y])
  PairSums {
    shared,
    x: @xs.side(x, tile.xs.at(j, i), @ys.columns[y], shared),
    y: @ys.side(y, tile.ys.at(i, j), @xs.columns[x], shared),
    products: tile.products[i][j],
  }
}

// Bounds the rounding error of any one sum over `rows` rows, as a share of the sum of its terms'
// magnitudes. A term is rounded at most once for each row of its block and once for each block.
pub fn relative_error(rows: Size) -> F64 {
  F64(block_rows + rows.ceil_div(block_rows)) * F64.epsilon() / 2.0
}
