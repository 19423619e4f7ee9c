import random
import ./numbers { missing }
import ./pair_sums { Moments }
import ./plain
import ./plain_scores { expect_plain_matrix, expect_plain_scores }
import ./samples { Cell, SmallMinShared }
import ./slabs { slab_rows }

test "scores match the plain version" (seed: u32, rows: u8, min_shared: SmallMinShared) {
  expect_plain_scores(:pearson, samples.awkward_columns(seed, 6, rows), min_shared)
}

test "any floats match the plain version" (rows: List<(Cell?, Cell?)>) {
  expect_plain_scores(:pearson, samples.two_columns(rows), 2)
}

test "a table of several bands matches the plain version" {
  expect_plain_scores(:pearson, samples.awkward_columns(2, 193, 9), 3)
}

test "a table of several runs matches the plain version" {
  expect_plain_scores(:pearson, samples.awkward_columns(3, 20, 700), 10)
}

test "a table of several slabs matches the plain version" {
  expect_plain_scores(:pearson, samples.awkward_columns(each(4, 5), 8, slab_rows + 300), 10)
}

test "a table of several squares matches the plain version" {
  columns = samples.awkward_columns(6, 70, 12)
  expect_plain_matrix(all_pairs(columns, 3, square_size: each(1, 7, 40)), :pearson, columns, 3)
}

test "a pair is scored from exactly the minimum of shared rows" {
  columns = [Column.new("x", [1.0, 2.0, 3.0, 9.0]), Column.new("y", [6.0, 4.0, 2.0, missing])]
  expect all_pairs(columns, 3).score(0, 1) == -score.perfect
  expect all_pairs(columns, 4).score(0, 1) is none
}

test "a column that's constant on just the shared rows gets no score" {
  columns = [Column.new("x", [0.1, 0.1, 0.1, 9.0]), Column.new("y", [6.0, 4.0, 2.0, missing])]
  expect all_pairs(columns, 2).score(0, 1) is none
}

fn judgment_of(columns: [Column]) -> Judgment {
  members = samples.members_of(columns)
  error = bands.relative_error(columns[0].rows)
  judge(members[0], members[1], Sums.of(members, 2).pair(0, 1), 2, error)
}

// The careful path would hide sums that were never trusted, and the program would only be slow.
test "ordinary columns are scored from the tiles' sums" {
  gaps = each(0.0, 0.1, 0.5, 0.9)
  var rng = random.new(4)
  columns = [each(0, 1, 2), each(0, 1, 2)].map(kind => {
    Column.new("c", List.filled_by(2000, _ => {
      if rng.chance(gaps) { return missing }
      match kind {
        0 => 1e9 + rng.normal()
        1 => (1000.0 * rng.normal()).round() / 100.0
        else => (1.7e9 + 1e6 * rng.normal()).round()
      }
    }))
  })

  expect judgment_of(columns) is :sure(_)
}

test "a flag that isn't set in the shared rows needs no second look" {
  columns = [Column.new("x", [0.0, 0.0, 0.0, 1.0]), Column.new("y", [6.0, 4.0, 2.0, missing])]
  expect judgment_of(columns) is :unscored
}

test "a total in a row that isn't shared needs no second look" {
  sales = List.filled_by(5000, row => F64(1000 + row % 7))
  prices = List.filled_by(5000, row => F64(row % 11))
  columns = [Column.new("sales", sales + [5_014_995.0]), Column.new("price", prices + [missing])]
  expect judgment_of(columns) is :sure(_)
}

fn Side.repeated(self, times: Size) -> Side {
  Side {
    ..self,
    moments: Moments { sum: @moments.sum * F64(times), squares: @moments.squares * F64(times) },
    source_count: @source_count * times,
    source_squares: @source_squares * F64(times),
  }
}

fn PairSums.repeated(self, times: Size) -> PairSums {
  PairSums {
    shared: @shared * times,
    x: @x.repeated(times),
    y: @y.repeated(times),
    products: @products * F64(times),
  }
}

// Counts those of a table that has the columns' rows `times` times over.
fn doubtful_pairs(columns: [Column], times: Size = 1) -> Size {
  members = samples.members_of(columns)
  if members.is_empty() { return 0 }
  (sums, error) = (Sums.of(members, members.size), bands.relative_error(columns[0].rows * times))
  var count = 0
  for y in 0..members.size {
    for x in 0..y {
      pair = sums.pair(x, y).repeated(times)
      count += Int(judge(members[x], members[y], pair, 10, error) is :doubtful)
    }
  }

  count
}

test "no ordinary pair is redone, however tall the table is" (seed: u32) {
  var rng = random.new(seed), columns = samples.ordinary_columns(seed, 6, 1000)
  for choices in [2, 5] {
    columns.push(Column.new("c", List.filled_by(1000, _ => F64(rng.below(choices)))))
  }

  for times in [1, 1000, 24_000, 100_000, 2_000_000] { expect doubtful_pairs(columns, times) == 0 }
}

// A run is slow if its pairs are redone, or if its columns don't fit in 16 bits.
test "any one far-out row leaves the scores right, and as quick to work out" (seed: u32, at: u8) {
  ordinary = samples.ordinary_columns(seed, 6, 255)
  columns = samples.with_far_row(seed, ordinary, at)
  expect doubtful_pairs(columns) == 0
  for k in candidates(ordinary, 10) {
    expect Member.of(columns[k]).centering.limbs <= Member.of(ordinary[k]).centering.limbs
  }

  expect_plain_scores(:pearson, columns, 10)
}

test "a far-out row may be in any slab" {
  at = each(0, slab_rows - 1, slab_rows, slab_rows + 64)
  columns = samples.with_far_row(at, samples.ordinary_columns(at, 5, slab_rows + 64), at)
  expect doubtful_pairs(columns) == 0
  expect_plain_scores(:pearson, columns, 10)
}

test "awkward columns with far-out rows match the plain version" (seed: u32, rows: u8, at: u8) {
  size = Int(rows) % 80
  once = samples.with_far_row(seed, samples.awkward_columns(seed, 5, size), Int(at) % (size + 1))
  expect_plain_scores(:pearson, once, 2)
  expect_plain_scores(:pearson, samples.with_far_row(Int(seed) + 1, once, 0), 2)
}

// Ways to hide a column's spread on the shared rows, each of which strains one term of the bound.
type Strain =
  | outlier       // A far-out row isn't shared. It's kept out of the tiles, so it does no harm.
  | two_outliers  // Two such rows set the scale, so the others are blurred.
  | far_gaps      // The rows that aren't shared are far off, and their sums are subtracted.
  | far_counts    // The same in whole numbers, which have no blur.
  | far_decimals  // Decimals that are so long that their floats are blurred.

// The larger `far` is, the more is lost to rounding.
fn strained(strain: Strain, far: F64, signal: F64, row: Int, is_shared: Bool) -> F64 {
  match strain {
    :outlier => if row == 0 { far * far } else { signal }
    :two_outliers => if row is 0 | 10 { far * far } else { signal }
    :far_gaps => if is_shared { signal } else { far + signal }
    :far_counts => (signal * 30.0 + if is_shared { 0.0 } else { 100.0 * far }).round()
    :far_decimals => (2e9 + signal * if is_shared { 2e6 / far } else { 3e4 }).round() / 1000.0
  }
}

test "a sure correlation is within the bound, right up to where the sums stop being trusted" {
  set_time_limit(120s)
  (strain, rows, one_in) = (each(Strain.all), each(24, slab_rows + 100), each(2, 10))
  var rng = random.new(7), far = 1.0, kinds = Set<Bool>()
  signals = List.filled_by(rows, _ => rng.normal())
  y = Column.new("y", List.filled_by(rows, row => {
    if row % one_in == 0 { missing } else { signals[row] + rng.normal() }
  }))

  while far < 1e7 {
    x = Column.new(
      "x",
      List.filled_by(rows, row => strained(strain, far, signals[row], row, row % one_in != 0)),
    )
    judgment = judgment_of([x, y])
    if judgment is :sure(found) {
      exact = plain.correlate(x.values(), y.values()).correlation
        else panic("a constant column was scored")
      expect (found - exact).abs() <= score.max_error
    }

    _ = kinds.add(judgment is :sure(_))
    far *= 1.7
  }

  // The edge was crossed, except by one outlier, which never reaches it.
  expect kinds.has(true) and kinds.has(false) == (strain is not :outlier)
}

test "a column that's constant on the shared rows gets no score, however near the others are" {
  (level, step, rows) = (each(0.1, 7.0, 1e9 / 3.0), each(1e-15, 1e-6, 1.0, 1e9), each(20, 700))
  is_sparse = each(false, true)
  x = List.filled_by(rows, row => if (row % 5 == 0) == is_sparse {
    level
  } else {
    level * (1.0 + step * F64(row + 1))
  })

  y = List.filled_by(rows, row => if (row % 5 == 0) == is_sparse {
    F64(row).sqrt()
  } else {
    missing
  })

  expect all_pairs([Column.new("x", x), Column.new("y", y)], 2).score(0, 1) is none
}
