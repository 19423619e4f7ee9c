// Takes sums for 64 short columns at once, in 16-bit arithmetic.
//
// One instruction multiplies two rows of 16 columns and adds both products to 32-bit sums, which is
// a *step*. It wraps, and no other does the job, so the sums are moved into floats after each *run*
// of steps, and a run is proved to be short enough that they can't overflow.
part proofs/short_tiles

import ./loudness { Loudness, add_unchecked, is_within, sum_of_squares }
import ./numbers { word_rows }
import ./slabs { Row, Strand, slab_rows }

pub const width = 64

// The products of the tile's columns with this many strands fill 24 of AVX-512's 32 registers.
pub const strip_size = 6

const steps_per_word = word_rows / 2
const most_per_step = 2 * 32_768  // What a step can add to a plain sum.
const max_sum = Int(i32.max_value())

// A sum for each of the tile's columns.
pub type Totals = [F64; width]

// Two rows of 16 columns, with each column's two numbers together, or one row of 32.
type Shorts = [i16; 32]
type Sums = [[i32; 16]; 4]

const no_sums: Sums = [[0; 16]; 4]

// The same numbers twice: by steps for the products, and by rows for the visits.
pub type Tile { steps: List<[Shorts; 4]>, rows: List<[Shorts; 2]>, loudness: Loudness }
  claim @steps.size % steps_per_word == 0
  claim every column in 0..width { @loudness.covers(column_of(@steps, column)) }
  claim every row in @rows { is_row_within(row, @loudness.largest) }

// The numbers of one of the tile's columns.
spec fn column_of(steps: [[Shorts; 4]], column: Int) -> [Int] {
  require 0 <= column < width

  range_list(0, 2 * steps.size)
    .map(row => Int(steps[row / 2][column / 16][2 * (column % 16) + row % 2]))
}

spec fn is_row_within(row: [Shorts], largest: Int) -> Bool {
  every shorts in row { is_within(shorts, largest) }
}

// `loudness` is that of the loudest of the columns. If there are fewer than `width`, the last is
// repeated.
pub fn Tile.new(columns: [read Strand], height: Size, loudness: Loudness) -> Tile {
  require 0 < columns.size <= width, height <= slab_rows, height % word_rows == 0
  proved require every strand in columns { loudness.covers(strand) }

  var steps = List<[Shorts; 4]>(), rows = List<[Shorts; 2]>()
  steps.reserve(height / 2)
  rows.reserve(slab_rows + 1)
  var some_steps = [[[i16(0); 32]; 4]; 16], some_rows = [[[i16(0); 32]; 2]; 32]
  for start in 0..height by 32 {
    invariant start % 32 == 0, 2 * steps.size == start, are_steps_of(steps, columns, 0)

    transpose(columns, start, edit some_steps)
    unweave_all(some_steps, edit some_rows, proof_only(loudness.largest))
    steps.extend(some_steps)
    rows.extend(some_rows)
  }

  rows.grow_to(slab_rows + 1, [[0; 32]; 2])
  prove every column in 0..width { loudness.covers(column_of(steps, column)) } by {
    column_is_covered(steps, columns, column, loudness)
  }

  Tile { steps, rows, loudness }
}

// Makes 16 steps from the rows at `start`.
simd fn transpose(columns: [read Strand], start: Size, edit steps: [[Shorts; 4]; 16]) {
  require 0 < columns.size, start + 32 <= slab_rows
  claim are_steps_of(steps, columns, start)

  for part in 0..4 {
    var square = [[i16(0); 32]; 16]
    for at in 0..16 {
      strand = columns[min(16 * part + at, columns.size - 1)]
      strand.prefetch(start + 96)
      for k in 0..32 { square[at][k] = strand[start + k] }
    }

    prove every at in 0..16 {
      every k in 0..32 {
        square[at][k] == columns[min(16 * part + at, columns.size - 1)][start + k]
      }
    }

    shuffled = transposed(square)
    for at in 0..16 { steps[at][part] = shuffled[at] }
  }
}

// Four perfect shuffles transpose a square of 16 pairs.
inline fn transposed(square: [Shorts; 16]) -> [Shorts; 16] {
  claim every at in 0..16 {
    every k in 0..32 { result[at][k] == square[k / 2][2 * at + k % 2] }
  }

  shuffle(shuffle(shuffle(shuffle(square))))
}

inline fn shuffle(square: [Shorts; 16]) -> [Shorts; 16] {
  claim every at in 0..16 {
    every k in 0..32 {
      result[at][k] == square[at / 2 + k / 2 % 2 * 8][16 * (at % 2) + k / 4 * 2 + k % 2]
    }
  }

  var shuffled = [[i16(0); 32]; 16]
  for at in 0..16 {
    shuffled[at] = interleave(square[at / 2], square[at / 2 + 8], at % 2)
  }

  shuffled
}

inline fn interleave(first: Shorts, second: Shorts, half: Int) -> Shorts {
  var both = [i16(0); 32]
  for k in 0..32 {
    from = 16 * half + k / 4 * 2 + k % 2
    both[k] = if k % 4 < 2 { first[from] } else { second[from] }
  }

  both
}

simd fn unweave_all(
  steps: [[Shorts; 4]; 16],
  edit rows: [[Shorts; 2]; 32],
  largest: ProofOnly<Int>,
) {
  proved require every step in steps { is_row_within(step, largest) }
  claim every row in rows { is_row_within(row, largest) }

  for at, step in steps {
    invariant every row in 0..2 * at { is_row_within(rows[row], largest) }

    for half in 0..2 {
      for row in 0..2 {
        rows[2 * at + row][half] = unweave(step[2 * half], step[2 * half + 1], row)
      }
    }
  }
}

// Where a row keeps column k of the first or second 16. It's the order that the processor can weave
// fastest.
inline fn place_of(k: Int, part: Int) -> Int { k / 4 * 8 + part * 4 + k % 4 }

// Makes a step for 16 of the columns from two rows.
inline fn weave(first: Shorts, second: Shorts, part: Int) -> Shorts {
  claim every largest: Int {
    if is_within(first, largest) and is_within(second, largest) { is_within(result, largest) }
  }

  var step = [i16(0); 32]
  for k in 0..16 {
    step[2 * k] = first[place_of(k, part)]
    step[2 * k + 1] = second[place_of(k, part)]
  }

  step
}

inline fn unweave(first: Shorts, second: Shorts, row: Int) -> Shorts {
  claim every largest: Int {
    if is_within(first, largest) and is_within(second, largest) { is_within(result, largest) }
  }

  var shorts = [i16(0); 32]
  for k in 0..16 {
    shorts[place_of(k, 0)] = first[2 * k + row]
    shorts[place_of(k, 1)] = second[2 * k + row]
  }

  shorts
}

// Repeats one step of a strand for 16 columns.
inline fn spread(strand: Strand, step: Size) -> Shorts {
  claim step < slab_rows / 2, every k in 0..32 { result[k] == strand[2 * step + k % 2] }

  var shorts = [i16(0); 32]
  for k in 0..32 { shorts[k] = strand[2 * step + k % 2] }
  shorts
}

// What a step adds to the sum in lane k.
spec fn step_of(x: Shorts, y: Shorts, k: Int) -> Int {
  require 0 <= k < 16

  Int(x[2 * k]) * y[2 * k] + Int(x[2 * k + 1]) * y[2 * k + 1]
}

inline fn add_step(edit sums: [i32; 16], x: Shorts, y: Shorts) {
  proved require every k in 0..16 {
    step_of(x, y, k).abs() <= max_sum and (sums[k] + step_of(x, y, k)).abs() <= max_sum
  }

  claim every k in 0..16 { sums[k] == (old sums)[k] + step_of(x, y, k) }

  for k in 0..16 {
    (first, second) = (i32(x[2 * k]) * i32(y[2 * k]), i32(x[2 * k + 1]) * i32(y[2 * k + 1]))
    sums[k] = add_unchecked(sums[k], add_unchecked(first, second))
  }
}

inline fn add_sums(edit totals: Totals, sums: Sums) {
  for part in 0..4 {
    var floats = [0.0; 16]
    for k in 0..16 { floats[k] = F64(sums[part][k]) }
    for k in 0..16 { totals[16 * part + k] += floats[k] }
  }
}

// Adds the products of each of the strands with the tile's columns. `loudness` covers them all.
// The `upcoming` strands are fetched into the cache meanwhile.
pub simd fn Tile.add_products(
  self,
  edit products: [Totals; strip_size],
  strands: [read Strand],
  loudness: Loudness,
  upcoming: [read Strand],
) {
  require strands.size == strip_size, upcoming.size == strip_size
  require @steps.size <= slab_rows / 2
  proved require every strand in strands { loudness.covers(strand) }

  // By Cauchy and Schwarz, the products of one word add up to at most the product of the norms.
  run = max_sum / (@loudness.norm * loudness.norm)
  words = @steps.size / steps_per_word
  (a, b, c, d, e, f) = (strands[0], strands[1], strands[2], strands[3], strands[4], strands[5])
  for start in 0..words by run {
    var sums = [no_sums; strip_size]
    spec now = Run { tile: self, loudness, start, words: run }
    for line in 2 * start..2 * min(start + run, words) {
      invariant every at in 0..strip_size { now.has_products(sums[at], strands[at], 16 * line) }

      for at in 0..strip_size { upcoming[at].prefetch(32 * line) }
      for step in 16 * line..16 * line + 16 {
        xs = @steps[step]
        add_steps(edit sums[0], xs, a, step, proof_only(now))
        add_steps(edit sums[1], xs, b, step, proof_only(now))
        add_steps(edit sums[2], xs, c, step, proof_only(now))
        add_steps(edit sums[3], xs, d, step, proof_only(now))
        add_steps(edit sums[4], xs, e, step, proof_only(now))
        add_steps(edit sums[5], xs, f, step, proof_only(now))
      }
    }

    for at in 0..strip_size { add_sums(edit products[at], sums[at]) }
  }
}

inline fn add_steps(
  edit sums: Sums,
  xs: [Shorts; 4],
  strand: Strand,
  step: Size,
  run: ProofOnly<Run>,
) {
  proved require run.has_room(step, strand),
    xs == run.tile.steps[step],
    run.has_products(sums, strand, step)
  claim run.has_products(sums, strand, step + 1)

  y = spread(strand, step)
  prove every part in 0..4 {
    every k in 0..16 {
      run.product(16 * part + k, strand, step + 1)
          == run.product(16 * part + k, strand, step) + step_of(xs[part], y, k)
        and run.product(16 * part + k, strand, step + 1).abs() <= max_sum
        and step_of(xs[part], y, k).abs() <= max_sum
    }
  } by {
    step_fits(run, part, k, strand, step, y)
  }

  for part in 0..4 { add_step(edit sums[part], xs[part], y) }
}

// Adds up the tile's columns over some rows, with their squares, and their products with each of
// `n` strands that has a number for each of those rows. No strand's number passes `largest`.
pub simd fn Tile.visit<n>(
  self,
  edit sums: Totals,
  edit squares: Totals,
  edit products: [Totals; n],
  rows: [Row],
  strands: [Strand],
  largest: Int,
) {
  require strands.size == n, rows.size <= slab_rows, @rows.size == slab_rows + 1
  proved require every strand in strands { is_within(strand, largest) }

  run = max_sum / (2 * @loudness.largest * max(@loudness.largest, largest))
  steps = rows.size / 2
  spec loudest = max(@loudness.largest, largest)
  spec most = 2 * @loudness.largest * loudest  // What a step can add to the other sums.
  var all_sums = no_sums
  for start in 0..steps by run {
    var run_squares = no_sums, run_products = [no_sums; n]
    spec var used = 0
    for step in start..min(start + run, steps) {
      invariant used == (step - start) * most

      (first, second) = (@rows[rows[2 * step]], @rows[rows[2 * step + 1]])
      for part in 0..4 {
        x = weave(first[part / 2], second[part / 2], part % 2)
        add_to_part(edit all_sums, part, x, [1; 32], proof_only((most_per_step * step, 32_768, 1)))
        add_to_part(edit run_squares, part, x, x, proof_only((used, @loudness.largest, loudest)))
        for at in 0..n {
          invariant every other in 0..n {
            are_within(run_products[other], used, if other < at { part + 1 } else { part }, most)
          }

          add_to_part(
            edit run_products[at],
            part,
            x,
            spread(strands[at], step),
            proof_only((used, @loudness.largest, loudest)),
          )
        }
      }

      spec used += most
    }

    add_sums(edit squares, run_squares)
    for at in 0..n { add_sums(edit products[at], run_products[at]) }
  }

  add_sums(edit sums, all_sums)
}

// `bounds` has one for the sums so far, one for x's numbers and one for y's.
inline fn add_to_part(
  edit sums: Sums,
  part: Size,
  x: Shorts,
  y: Shorts,
  bounds: ProofOnly<(Int, Int, Int)>,
) {
  spec most = 2 * bounds.1 * bounds.2
  proved require part < 4, are_within(sums, bounds.0, part, most), bounds.0 + most <= max_sum
  proved require is_within(x, bounds.1), is_within(y, bounds.2)
  claim are_within(sums, bounds.0, part + 1, most)

  add_step(edit sums[part], x, y)
}
