import random

// The numbers are as large as `largest` allows, so that a run that's too long would overflow.
fn loud_strands(count: Size, largest: Int, seed: Int) -> List<Strand> {
  var rng = random.new(seed)
  List.filled_by(count, at => {
    var strand = [i16(largest); slab_rows]
    if at % 3 != 0 {
      for edit number in strand { number = i16(rng.below(2 * largest + 1) - largest) }
    }

    strand
  })
}

fn tile_of(columns: [Strand], height: Size, largest: Int) -> Tile {
  var borrowed = List<read Strand>()
  for strand in columns { borrowed.push(strand) }
  Tile.new(borrowed, height, Loudness { largest, norm: 8 * largest })
}

test "products are exact, however loud the numbers" {
  (largest, height) = each((5792, 192), (3000, 448), (7, slab_rows))
  (xs, ys) = (loud_strands(width - 1, largest, 1), loud_strands(strip_size, largest, 2))
  var products = [[0.0; width]; strip_size], strip = List<read Strand>()
  for y in ys { strip.push(y) }
  tile_of(xs, height, largest)
    .add_products(edit products, strip, Loudness { largest, norm: 8 * largest }, strip)
  for j, y in ys {
    for i, x in xs {
      var expected = 0
      for row in 0..height { expected += Int(x[row]) * Int(y[row]) }
      expect products[j][i] == F64(expected)
    }
  }
}

test "visits are exact, however loud the numbers" {
  (largest, y_largest) = each((32_767, 32_767), (5000, 10), (100, 32_767))
  (xs, ys) = (loud_strands(width, largest, 1), loud_strands(2, y_largest, 2))
  var rows = List.filled_by(slab_rows / 3 - 1, at => Row(u16(3 * at + 1)))
  count = rows.size
  rows.push(slab_rows)
  var sums = [0.0; width], squares = [0.0; width], products = [[0.0; width]; 2]
  tile = tile_of(xs, slab_rows, largest)
  tile.visit<2>(edit sums, edit squares, edit products, rows, ys, y_largest)
  for i, x in xs {
    var expected = [0; 4]
    for at, row in rows[..count] {
      for which, y in [1, x[row], ys[0][at], ys[1][at]] { expected[which] += Int(x[row]) * Int(y) }
    }

    expect [sums[i], squares[i], products[0][i], products[1][i]] == expected.map(sum => F64(sum))
  }
}
