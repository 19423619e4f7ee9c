import random

// Small whole numbers, whose sums are exact in any order.
fn some_columns(count: Size, seed: Int) -> List<Floats> {
  var rng = random.new(seed), columns = List.filled(count, [0.0; slab_rows])
  for edit floats in columns {
    for edit number in floats { number = F64(rng.below(2000) - 1000) }
  }

  columns
}

fn borrowed(columns: [Floats]) -> List<read Floats> {
  var all = List<read Floats>()
  for floats in columns { all.push(floats) }
  all
}

test "products carry across runs" {
  (xs, ys, height) = (some_columns(width - 1, 1), some_columns(strip_size, 2), 2 * run + 64)
  var products = [zeros; strip_size]
  Tile.new(borrowed(xs), height).add_products(edit products, borrowed(ys))
  for j, y in ys {
    for i, x in xs {
      var expected = 0.0
      for row in 0..height { expected += x[row] * y[row] }
      expect products[j][i] == expected
    }
  }
}

test "visits carry across runs" {
  (xs, factors) = (some_columns(width, 1), some_columns(1, 2)[0])
  rows = List.filled_by(slab_rows / 3, at => Row(u16(3 * at + 1)))
  var sums = zeros, squares = zeros, products = [zeros; 1]
  Tile.new(borrowed(xs), slab_rows).visit<1>(edit sums, edit squares, edit products, rows, factors)
  for i, x in xs {
    var expected = [0.0; 3]
    for at, row in rows {
      for which, y in [1.0, x[row], factors[at]] { expected[which] += x[row] * y }
    }

    expect [sums[i], squares[i], products[0][i]] == expected
  }
}
