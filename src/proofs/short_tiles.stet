// Why a run's sums fit in 32 bits.
part of short_tiles

spec fn is_part_of(steps: [[Shorts; 4]], part: Int, columns: [read Strand], start: Int) -> Bool {
  0 <= part < 4
    and 0 < columns.size
    and 0 <= start
    and start + 2 * steps.size <= slab_rows
    and every at, step in steps {
      every k in 0..32 {
        step[part][k] == columns[min(16 * part + k / 2, columns.size - 1)][start + 2 * at + k % 2]
      }
    }
}

// Whether the steps have the columns' rows from `start` on.
spec fn are_steps_of(steps: [[Shorts; 4]], columns: [read Strand], start: Int) -> Bool {
  every part in 0..4 { is_part_of(steps, part, columns, start) }
}

proof fn column_is_covered(
  steps: [[Shorts; 4]],
  columns: [read Strand],
  column: Int,
  loudness: Loudness,
) {
  require 0 <= column < width, are_steps_of(steps, columns, 0)
  require every strand in columns { loudness.covers(strand) }
  claim loudness.covers(column_of(steps, column))

  (all, strand) = (column_of(steps, column), columns[min(column, columns.size - 1)])
  prove every row in 0..all.size { all[row] == strand[row] }
}

// A run of `add_products`, of at most `words` words from `start` on.
spec data Run { tile: Tile, loudness: Loudness, start: Int, words: Int }

spec fn Run.has_room(self, step: Int, strand: Strand) -> Bool {
  0 <= steps_per_word * @start <= step < steps_per_word * (@start + @words)
    and step < @tile.steps.size <= slab_rows / 2
    and @words == max_sum / (@tile.loudness.norm * @loudness.norm)
    and @loudness.covers(strand)
}

// The exact sum of a column's products with a strand, from the run's start up to a step.
spec fn Run.product(self, column: Int, strand: Strand, step: Int) -> Int {
  if not (0 <= column < width) { return 0 }
  dot(column_of(@tile.steps, column), strand, word_rows * @start, 2 * step)
}

spec fn Run.has_products(self, sums: Sums, strand: Strand, step: Int) -> Bool {
  every part in 0..4 {
    every k in 0..16 { sums[part][k] == @product(16 * part + k, strand, step) }
  }
}

spec fn dot(xs: [Int], ys: [Int], from: Int, to: Int) -> Int {
  decreases to

  if to <= from or to <= 0 or to > xs.size or to > ys.size { return 0 }
  dot(xs, ys, from, to - 1) + xs[to - 1] * ys[to - 1]
}

proof fn step_fits(run: Run, part: Int, k: Int, strand: Strand, step: Int, y: Shorts) {
  require run.has_room(step, strand), 0 <= part < 4, 0 <= k < 16
  require every j in 0..32 { y[j] == strand[2 * step + j % 2] }

  spec added = step_of(run.tile.steps[step][part], y, k)
  claim run.product(16 * part + k, strand, step + 1)
    == run.product(16 * part + k, strand, step) + added
  claim run.product(16 * part + k, strand, step + 1).abs() <= max_sum
  claim added.abs() <= max_sum

  (xs, x) = (column_of(run.tile.steps, 16 * part + k), run.tile.steps[step][part])
  prove xs[2 * step] == x[2 * k] and xs[2 * step + 1] == x[2 * k + 1]
  word = step / steps_per_word
  words_are_bounded(xs, strand, run.tile.loudness, run.loudness, run.start, word, 2 * step + 2)
}

// Each word, or part of one, adds at most the product of the norms.
proof fn words_are_bounded(
  xs: [Int],
  ys: [Int],
  x: Loudness,
  y: Loudness,
  first: Int,
  last: Int,
  to: Int,
) {
  require x.covers(xs), y.covers(ys), 0 <= first <= last
  require word_rows * last <= to <= word_rows * last + word_rows <= min(xs.size, ys.size)
  decreases last
  claim dot(xs, ys, word_rows * first, to).abs()
    <= (last - first) * (x.norm * y.norm) + x.norm * y.norm

  from = word_rows * last
  prove sum_of_squares(xs[from..from + word_rows]) <= x.norm * x.norm
  prove sum_of_squares(ys[from..from + word_rows]) <= y.norm * y.norm
  part_has_fewer_squares(xs, from, to, from + word_rows)
  part_has_fewer_squares(ys, from, to, from + word_rows)
  cauchy_schwarz(xs, ys, from, to, x.norm, y.norm)
  dot_splits(xs, ys, word_rows * first, from, to)
  if first < last { words_are_bounded(xs, ys, x, y, first, last - 1, from) }
}

proof fn dot_splits(xs: [Int], ys: [Int], from: Int, middle: Int, to: Int) {
  require 0 <= from <= middle <= to <= min(xs.size, ys.size)
  claim dot(xs, ys, from, to) == dot(xs, ys, from, middle) + dot(xs, ys, middle, to)
}

proof fn part_has_fewer_squares(xs: [Int], from: Int, to: Int, end: Int) {
  require 0 <= from <= to <= end <= xs.size
  claim dot(xs, xs, from, to) <= sum_of_squares(xs[from..end])
}

proof fn cauchy_schwarz(xs: [Int], ys: [Int], from: Int, to: Int, a: Int, b: Int) {
  require 0 <= from <= to <= min(xs.size, ys.size), a > 0, b > 0
  require dot(xs, xs, from, to) <= a * a, dot(ys, ys, from, to) <= b * b
  claim dot(xs, ys, from, to).abs() <= a * b

  squares_outweigh_products(xs, ys, from, to, a, b)
  squares_outweigh_products(xs, ys, from, to, a, -b)
  scaled_down(dot(xs, ys, from, to), dot(xs, xs, from, to), dot(ys, ys, from, to), a, b)
  scaled_down(-dot(xs, ys, from, to), dot(xs, xs, from, to), dot(ys, ys, from, to), a, b)
}

// The squares of `b * x - a * y` add up to at least 0.
proof fn squares_outweigh_products(xs: [Int], ys: [Int], from: Int, to: Int, a: Int, b: Int) {
  require 0 <= from <= to <= min(xs.size, ys.size)
  decreases to
  claim 2 * a * b * dot(xs, ys, from, to)
    <= b * b * dot(xs, xs, from, to) + a * a * dot(ys, ys, from, to)

  if from < to {
    squares_outweigh_products(xs, ys, from, to - 1, a, b)
    one_more_square(
      dot(xs, ys, from, to - 1),
      dot(xs, xs, from, to - 1),
      dot(ys, ys, from, to - 1),
      xs[to - 1],
      ys[to - 1],
      a,
      b,
    )
  }
}

proof fn one_more_square(xy: Int, xx: Int, yy: Int, x: Int, y: Int, a: Int, b: Int) {
  require 2 * a * b * xy <= b * b * xx + a * a * yy
  claim 2 * a * b * (xy + x * y) <= b * b * (xx + x * x) + a * a * (yy + y * y)

  // This is what the right side gains over the left.
  prove (b * x - a * y) * (b * x - a * y) >= 0
}

proof fn scaled_down(xy: Int, xx: Int, yy: Int, a: Int, b: Int) {
  require a > 0, b > 0, xx <= a * a, yy <= b * b, 2 * a * b * xy <= b * b * xx + a * a * yy
  claim xy <= a * b
}

// No sum is larger than `bound`, or than `more` above that in the first `parts` parts.
spec fn are_within(sums: Sums, bound: Int, parts: Int, more: Int) -> Bool {
  every part in 0..4 {
    is_within(sums[part], if part < parts { bound + more } else { bound })
  }
}
