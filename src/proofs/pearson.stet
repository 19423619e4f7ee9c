// How each score is followed from its square, through its row, into the matrix.
part of pearson

spec fn is_score_of(x: Column, y: Column, min_shared: MinShared, found: Score?) -> Bool {
  opaque
  (may_score(x, y, min_shared) or found is none) and was_worked_out(x, y, min_shared, found)
}

// `row` has the cells of `members[x]` with the members after it, in order, up to `end`.
spec fn has_cells(row: [i32], members: [Member], x: Int, end: Int, min_shared: MinShared) -> Bool {
  0 <= x < members.size
    and end <= members.size
    and row.size == max(end - x - 1, 0)
    and every y in x + 1..end {
      is_score_of(members[x].column, members[y].column, min_shared, Score.of(row[y - x - 1]))
    }
}

// The rows before `start` are whole, those from there up to `end` have their cells with the members
// before `y`, and the rest are empty.
spec fn is_scored_to(
  rows: [List<i32>],
  members: [Member],
  start: Int,
  end: Int,
  y: Int,
  min_shared: MinShared,
) -> Bool {
  rows.size == members.size and every x, row in rows {
    has_cells(
      row,
      members,
      x,
      if x < start { members.size } else if x < end { y } else { 0 },
      min_shared,
    )
  }
}

// What `score_batch` was given.
spec data Batch {
  before: [List<i32>],
  square: [Member],
  first_x: Int,
  first_y: Int,
  min_shared: MinShared,
}

// Whether the rows have gained the cells of all the pairs that are scored before `x` with `y`.
spec fn Batch.has_reached(self, rows: [List<i32>], x: Int, y: Int) -> Bool {
  rows.size == @before.size and every k, row in rows {
    own = @first_x + k
    end = if own < x { y + 1 } else { y }
    has_added(row, @before[k], @square, own, max(@first_y, own + 1), end, @min_shared)
  }
}

spec fn Batch.are_kept(self, floats: [List<F64>]) -> Bool {
  floats.size == @before.size and every k, kept in floats {
    if @square.get(@first_x + k) is some(member) { is_kept(kept, member) }
  }
}

// Whether `row` is `before` and then the cells of `square[x]` with the members from `start` up to
// `end`.
spec fn has_added(
  row: [i32],
  before: [i32],
  square: [Member],
  x: Int,
  start: Int,
  end: Int,
  min_shared: MinShared,
) -> Bool {
  row.size == before.size + max(end - start, 0)
    and (every at in 0..before.size { row[at] == before[at] })
    and every y in start..end {
      0 <= x < y < square.size
        and is_score_of(
          square[x].column,
          square[y].column,
          min_shared,
          Score.of(row[before.size + y - start]),
        )
    }
}

// Where the span at `at` starts, or would if there were one more.
spec fn start_of(spans: [Span], at: Int) -> Int {
  if 0 < at <= spans.size { spans[at - 1].end } else { 0 }
}

spec fn is_kept(floats: [F64], member: Member) -> Bool {
  floats.is_empty()
    or (member.column.numbers.to_floats() returns _
      and identical(floats, member.column.numbers.to_floats()))
}

proof fn reads_back(
  columns: [Column],
  members: [Member],
  scored: [Size],
  scores: [List<i32>],
  matrix: Matrix,
  min_shared: MinShared,
) {
  require matrix.size == columns.size, every at in scored { at < columns.size }
  require every at, column in columns {
    scored.has(at) or column.count < min_shared or column.is_constant()
  }

  require every a in 0..columns.size {
    every b in 0..columns.size {
      if a == b or not scored.has(a) or not scored.has(b) { matrix.score(a, b) is none }
    }
  }

  require members.size == scored.size,
    every i, member in members { identical(member.column, columns[scored[i]]) }
  require scores.size == members.size,
    every x, row in scores { has_cells(row, members, x, members.size, min_shared) }
  require every i in 0..scored.size {
    every j in 0..i {
      matrix.score(scored[i], scored[j]) == Score.of(scores[j][i - j - 1])
        and matrix.score(scored[j], scored[i]) == Score.of(scores[j][i - j - 1])
    }
  }

  claim every a in 0..columns.size {
    every b in 0..columns.size {
      if not may_score(columns[a], columns[b], min_shared) { matrix.score(a, b) is none }
    }
  } by {
    unfold is_score_of(columns[a], columns[b], min_shared, matrix.score(a, b))
  }

  claim every a in 0..columns.size {
    every b in 0..a {
      if may_score(columns[a], columns[b], min_shared) {
        was_worked_out(columns[a], columns[b], min_shared, matrix.score(a, b))
          or was_worked_out(columns[b], columns[a], min_shared, matrix.score(a, b))
      }
    }
  } by {
    sharing_is_mutual(columns[a], columns[b])
    shares_at_most_its_values(columns[b], columns[a])
    unfold is_score_of(columns[a], columns[b], min_shared, matrix.score(a, b))
    unfold is_score_of(columns[b], columns[a], min_shared, matrix.score(a, b))
  }
}

proof fn are_taken(square: List<Member>, count: Size, sums: Sums) {
  require 0 < count <= square.size,
    Sums.of(square, count) returns _,
    identical(Sums.of(square, count), sums)
  claim is_taken(sums)

  unfold is_taken(sums)
}
