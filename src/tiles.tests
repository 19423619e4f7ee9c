import ./samples

fn expect_direct_sums(columns: [Column], split: Size) {
  centerings = columns.map(column => Centering.of(column))
  xs = Band { columns: columns[..split], centerings: centerings[..split] }
  ys = Band { columns: columns[split..], centerings: centerings[split..] }
  sums = BandSums.of(xs, ys)
  for i, x in xs.columns {
    for j, y in ys.columns {
      var expected = [0.0; 5]
      y_values = y.values()
      for row, x_value in x.values() {
        if x_value.is_nan() or y_values[row].is_nan() { continue }
        (dx, dy) = (xs.centerings[i].center(x_value), ys.centerings[j].center(y_values[row]))
        for at, term in [dx, dx * dx, dy, dy * dy, dx * dy] { expected[at] += term }
      }

      pair = sums.pair(i, j)
      (of_x, of_y) = (pair.x.moments, pair.y.moments)
      for at, found in [of_x.sum, of_x.squares, of_y.sum, of_y.squares, pair.products] {
        expect (found - expected[at]).abs() < 1e-10
      }
    }
  }
}

test "tiles give the sums over the shared rows" (seed: u32, rows: u8) {
  expect_direct_sums(samples.awkward_columns(seed, 7, rows), 3)
}

test "sums carry across the edges of tiles and blocks" {
  rows = each(block_rows, block_rows + 1, 2 * block_rows + 70)
  expect_direct_sums(samples.awkward_columns(1, 3 * tile_size + 3, rows), tile_size + 1)
}
