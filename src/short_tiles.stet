// Takes sums for 64 short columns at once, in 16-bit arithmetic.
//
// One instruction multiplies two rows of 16 columns and adds both products to 32-bit sums, which is
// a *step*. It wraps, and no other does the job, so the sums are moved into floats after each *run*
// of steps, and a run is kept short enough that they can't overflow. So they're exact.
import ./loudness { Loudness }
import ./numbers { word_rows }
import ./slabs { Row, Strand, slab_rows }

pub const width = 64

// The products of the tile's columns with this many strands fill 24 of AVX-512's 32 registers.
pub const strip_size = 6

const steps_per_word = word_rows / 2
const max_sum = Int(i32.max_value())

// A sum for each of the tile's columns.
pub type Totals = [F64; width]

// Two rows of 16 columns, with each column's two numbers together, or one row of 32.
type Shorts = [i16; 32]
type Sums = [[i32; 16]; 4]

const no_sums: Sums = [[0; 16]; 4]

// The same numbers twice: by steps for the products, and by rows for the visits.
pub type Tile { steps: List<[Shorts; 4]>, rows: List<[Shorts; 2]>, loudness: Loudness }

// `loudness` is that of the loudest of the columns. If there are fewer than `width`, the last is
// repeated.
pub fn Tile.new(columns: [read Strand], height: Size, loudness: Loudness) -> Tile {
  require 0 < columns.size <= width, height <= slab_rows

  var steps = List<[Shorts; 4]>(), rows = List<[Shorts; 2]>()
  steps.reserve(height / 2)
  rows.reserve(slab_rows + 1)
  var some_steps = [[[i16(0); 32]; 4]; 16], some_rows = [[[i16(0); 32]; 2]; 32]
  for start in 0..height by 32 {
    transpose(columns, start, edit some_steps)
    unweave_all(some_steps, edit some_rows)
    steps.extend(some_steps)
    rows.extend(some_rows)
  }

  rows.grow_to(slab_rows + 1, [[0; 32]; 2])
  Tile { steps, rows, loudness }
}

// Makes 16 steps from the rows at `start`. Four perfect shuffles transpose a square of 16.
simd fn transpose(columns: [read Strand], start: Size, edit steps: [[Shorts; 4]; 16]) {
  require 0 < columns.size, start + 32 <= slab_rows

  for part in 0..4 {
    var square = [[i16(0); 32]; 16]
    for at in 0..16 {
      strand = columns[min(16 * part + at, columns.size - 1)]
      strand.prefetch(start + 96)
      for k in 0..32 { square[at][k] = strand[start + k] }
    }

    shuffled = shuffle(shuffle(shuffle(shuffle(square))))
    for at in 0..16 { steps[at][part] = shuffled[at] }
  }
}

inline fn shuffle(square: [Shorts; 16]) -> [Shorts; 16] {
  var shuffled = [[i16(0); 32]; 16]
  for at in 0..16 {
    shuffled[at] = interleave(square[at / 2], square[at / 2 + 8], at % 2)
  }

  shuffled
}

inline fn interleave(first: Shorts, second: Shorts, half: Int) -> Shorts {
  var both = [i16(0); 32]
  for k in 0..32 {
    from = 16 * half + k / 4 * 2 + k % 2
    both[k] = if k % 4 < 2 { first[from] } else { second[from] }
  }

  both
}

simd fn unweave_all(steps: [[Shorts; 4]; 16], edit rows: [[Shorts; 2]; 32]) {
  for at, step in steps {
    for half in 0..2 {
      for row in 0..2 {
        rows[2 * at + row][half] = unweave(step[2 * half], step[2 * half + 1], row)
      }
    }
  }
}

// Where a row keeps column k of the first or second 16. It's the order that the processor can weave
// fastest.
inline fn place_of(k: Int, part: Int) -> Int { k / 4 * 8 + part * 4 + k % 4 }

// Makes a step for 16 of the columns from two rows.
inline fn weave(first: Shorts, second: Shorts, part: Int) -> Shorts {
  var step = [i16(0); 32]
  for k in 0..16 {
    step[2 * k] = first[place_of(k, part)]
    step[2 * k + 1] = second[place_of(k, part)]
  }

  step
}

inline fn unweave(first: Shorts, second: Shorts, row: Int) -> Shorts {
  var shorts = [i16(0); 32]
  for k in 0..16 {
    shorts[place_of(k, 0)] = first[2 * k + row]
    shorts[place_of(k, 1)] = second[2 * k + row]
  }

  shorts
}

// Repeats one step of a strand for 16 columns.
inline fn spread(strand: Strand, step: Size) -> Shorts {
  var shorts = [i16(0); 32]
  for k in 0..32 { shorts[k] = strand[2 * step + k % 2] }
  shorts
}

inline fn add_step(edit sums: [i32; 16], x: Shorts, y: Shorts) {
  for k in 0..16 {
    sums[k] = sums[k] +% (i32(x[2 * k]) * i32(y[2 * k]) +% i32(x[2 * k + 1]) * i32(y[2 * k + 1]))
  }
}

inline fn add_sums(edit totals: Totals, sums: Sums) {
  for part in 0..4 {
    var floats = [0.0; 16]
    for k in 0..16 { floats[k] = F64(sums[part][k]) }
    for k in 0..16 { totals[16 * part + k] += floats[k] }
  }
}

// Adds the products of each of the strands with the tile's columns. `norm` is that of the loudest.
// The `upcoming` strands are fetched into the cache meanwhile.
pub simd fn Tile.add_products(
  self,
  edit products: [Totals; strip_size],
  strands: [read Strand],
  norm: Int,
  upcoming: [read Strand],
) {
  require strands.size == strip_size, upcoming.size == strip_size
  require 0 < norm, @steps.size <= slab_rows / 2

  // By Cauchy and Schwarz, the products of one word add up to at most the product of the norms.
  run = max_sum / (@loudness.norm * norm)
  words = @steps.size / steps_per_word
  (a, b, c, d, e, f) = (strands[0], strands[1], strands[2], strands[3], strands[4], strands[5])
  for start in 0..words by run {
    var sums = [no_sums; strip_size]
    for line in 2 * start..2 * min(start + run, words) {
      for at in 0..strip_size { upcoming[at].prefetch(32 * line) }
      for step in 16 * line..16 * line + 16 {
        xs = @steps[step]
        add_steps(edit sums[0], xs, spread(a, step))
        add_steps(edit sums[1], xs, spread(b, step))
        add_steps(edit sums[2], xs, spread(c, step))
        add_steps(edit sums[3], xs, spread(d, step))
        add_steps(edit sums[4], xs, spread(e, step))
        add_steps(edit sums[5], xs, spread(f, step))
      }
    }

    for at in 0..strip_size { add_sums(edit products[at], sums[at]) }
  }
}

inline fn add_steps(edit sums: Sums, xs: [Shorts; 4], y: Shorts) {
  for part in 0..4 { add_step(edit sums[part], xs[part], y) }
}

// Adds up the tile's columns over some rows, with their squares, and their products with each of
// `n` strands that has a number for each of those rows. No strand's number passes `largest`.
pub simd fn Tile.visit<n>(
  self,
  edit sums: Totals,
  edit squares: Totals,
  edit products: [Totals; n],
  rows: [Row],
  strands: [Strand],
  largest: Int,
) {
  require strands.size == n, rows.size <= slab_rows, @rows.size == slab_rows + 1

  run = max_sum / (2 * @loudness.largest * max(@loudness.largest, largest))
  steps = rows.size / 2
  var all_sums = no_sums  // A whole slab's can't overflow.
  for start in 0..steps by run {
    var run_squares = no_sums, run_products = [no_sums; n]
    for step in start..min(start + run, steps) {
      (first, second) = (@rows[rows[2 * step]], @rows[rows[2 * step + 1]])
      for part in 0..4 {
        x = weave(first[part / 2], second[part / 2], part % 2)
        add_step(edit all_sums[part], x, [1; 32])
        add_step(edit run_squares[part], x, x)
        for at in 0..n {
          add_step(edit run_products[at][part], x, spread(strands[at], step))
        }
      }
    }

    add_sums(edit squares, run_squares)
    for at in 0..n { add_sums(edit products[at], run_products[at]) }
  }

  add_sums(edit sums, all_sums)
}
