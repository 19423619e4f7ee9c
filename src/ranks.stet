// Ranks a column among the rows that it shares with another, without sorting it again.
//
// Counting those rows at each of the column's levels is enough. A rank here is the number of rows
// that are below a value less the number above it. That's twice the usual rank's distance from the
// mean, so it has the same correlations, and it's a whole number even for ties.
part proofs/ranks

import ./column { Column }
import ./counting { add_up_to, rank_of, squares_below }
import ./levels { Levels, have_order_of }
import ./plain_ranks {
  count_is_shared_with_itself, is_shared, plain_rank, plain_squares, shared_count,
}

// A missing cell's rank is 0. `squares` is summed over the rows, and is 0 if they all tie.
pub data Ranks { by_level: List<i32>, squares: i128 }

// Whether these are the plain ranks of xs, which has these levels, among the rows shared with ys.
pub spec fn Ranks.are_of(self, levels: [u32], xs: [F64], ys: [F64]) -> Bool {
  @squares == plain_squares(xs, ys)
    and (every rank in @by_level { -shared_count(xs, ys) <= rank <= shared_count(xs, ys) })
    and every row, level in levels {
      level < @by_level.size
        and (level != 0 or @by_level[level] == 0)
        and (not is_shared(xs, ys, row) or @by_level[level] == plain_rank(xs, ys, row))
    }
}

pub type Ranked {
  pub readonly column: read Column,
  pub readonly levels: List<u32>,  // Each row's level.
  pub readonly own: Ranks,         // The ranks among all of the column's values.
  pub readonly by_row: List<i32>,  // The same, for each row.
  pub readonly visits: List<u32>,  // The rows that have values if it's sparse, or else its gaps.
  counts: List<i32>,               // How many rows are at each level.
}
  claim have_order_of(@levels, @column.numbers.floats())
  claim are_counts(@counts, @levels, @column.numbers.floats())
  claim @own.are_of(@levels, @column.numbers.floats(), @column.numbers.floats())
  claim @by_row.size == @levels.size,
    every row, rank in @by_row { rank == @own.by_level[@levels[row]] }
  claim @visits == rows_where(@column.numbers.floats(), is_sparse(@column), @levels.size)

// The rows before `end` that have values, or those that don't.
pub spec fn rows_where(values: [F64], has_value: Bool, end: Int) -> [Int] {
  require 0 <= end <= values.size
  claim every row in result { 0 <= row < end }

  if end == 0 { return [] }
  before = rows_where(values, has_value, end - 1)
  if values[end - 1].is_nan() == has_value { before } else { before + [end - 1] }
}

pub spec fn Ranked.values(self) -> [F64] { @column.numbers.floats() }

pub fn Ranked.is_full(self) -> Bool { @column.count == @column.rows }

pub fn Ranked.is_sparse(self) -> Bool { is_sparse(@column) }

fn is_sparse(column: Column) -> Bool { 2 * column.count < column.rows }

pub fn Ranked.of(column: Column) -> Ranked {
  claim identical(result.column, column)

  spec values = column.numbers.floats()
  Levels { of_row, highest } = Levels.of(column)
  var visits = List<u32>(), counts = List.filled(Int(highest) + 1, i32(0))
  for row, level in of_row {
    invariant counts.size == highest + 1,
      every at in 1..counts.size { counts[at] == rows_at(of_row, values, at, row) }

    counts[level] += 1
    if (level != 0) == is_sparse(column) { visits.push(u32(row)) }
  }

  own = Ranks.of(counts, column.count, proof_only(Among { levels: of_row, xs: values, ys: values }))
  by_row = of_row.map(level => own.by_level[level])
  Ranked { column, levels: of_row, own, by_row, visits, counts }
}

// Returns the ranks among the rows where `other` has values too, of which there are `shared`.
pub fn Ranked.among(self, other: Ranked, shared: Size) -> Ranks {
  spec xs = @values()
  spec ys = other.values()
  proved require xs.size == ys.size, shared == shared_count(xs, ys)
  claim result.are_of(@levels, xs, ys)

  var counts = if other.is_sparse() { List.filled(@counts.size, i32(0)) } else { copy @counts }
  tally(edit counts, @levels, other.visits, if other.is_sparse() { 1 } else { -1 })
  prove every level in 1..counts.size { counts[level] == rows_at(@levels, ys, level, xs.size) } by {
    visits_are_counted(@levels, xs, ys, level, xs.size)
  }

  Ranks.of(counts, shared, proof_only(Among { levels: @levels, xs, ys }))
}

fn tally(edit counts: [i32], levels: [u32], rows: [u32], step: i32) {
  proved require every row in rows { row < levels.size }, step == 1 or step == -1
  claim every level, count in counts {
    count == (old counts)[level] + step * visits_at(levels, rows, level)
  }

  for row in rows { counts[levels[row]] += step }
}

fn Ranks.of(take counts: List<i32>, shared: Size, among: ProofOnly<Among>) -> Ranks {
  proved require have_order_of(among.levels, among.xs), among.xs.size == among.ys.size
  proved require are_counts(counts, among.levels, among.ys),
    shared == shared_count(among.xs, among.ys)
  claim result.are_of(among.levels, among.xs, among.ys)

  counts[0] = 0
  proof counts_give_ranks(counts, among.levels, among.xs, among.ys)
  squares = counting.into_ranks(edit counts, shared)
  counts[0] = 0
  Ranks { by_level: counts, squares }
}
