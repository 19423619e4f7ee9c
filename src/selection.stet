// Chooses which columns to keep.
part proofs/selection

import ./column { Column, rows_in_both, shared_rows }
import ./matrix { Matrix }
import ./score { Score }

pub type Percent = Int where 0 <= it <= 100

// One column closely follows another if their score is at least `threshold` in strength, and the
// other has values in at least `coverage` of the rows where it does.
pub data Closeness { threshold: Score, coverage: Percent }

// The column that another one follows.
pub data Leader { column: Size, score: Score, shared: Size }

pub type Verdict = keep | drop(Leader)

// Takes the fullest columns first, and keeps each one unless it follows one that's already kept. So
// a chain of likenesses never carries a column's leader away.
//
// The columns at the positions in `named` come after all of the others, and stand for none. One
// that follows no kept column is left as `keep`, for the caller to refuse.
pub fn select(
  columns: [Column],
  scores: Matrix,
  closeness: Closeness,
  named: Set<Size>,
) -> List<Verdict> {
  claim result.size == columns.size

  // Every dropped column names a kept one that it closely follows.
  claim every at, verdict in result {
    if verdict is :drop(leader) {
      follows(columns, scores, closeness, at, leader) and result[leader.column] is :keep
    }
  }

  // No kept column closely follows a kept one that's preferred to it.
  claim every at in 0..result.size {
    every other in 0..result.size {
      if result[at] is :keep
          and result[other] is :keep
          and is_preferred(columns, named, other, at) {
        not is_close(columns, scores, closeness, at, other)
      }
    }
  }

  // A dropped column's leader is preferred to it, and is its strongest match among such kept
  // columns.
  claim every at, verdict in result {
    if verdict is :drop(leader) {
      is_strongest(columns, scores, closeness, named, result, at, leader)
    }
  }

  // Of equally strong matches, it's the one that was considered first.
  claim every at, verdict in result {
    if verdict is :drop(leader) {
      every other in 0..result.size {
        if result[other] is :keep and is_preferred(columns, named, other, leader.column) {
          not is_tied(columns, scores, closeness, at, other, leader)
        }
      }
    }
  }

  order = in_preferred_order(columns, named)
  var verdicts = List.filled(columns.size, Verdict.keep), kept = List<Size>()
  for turn, at in order {
    invariant every other in kept { other < columns.size and verdicts[other] is :keep }
    invariant every later in turn..order.size {
      verdicts[order[later]] is :keep and not kept.has(order[later])
    }

    invariant every other, verdict in verdicts {
      if verdict is :drop(leader) {
        follows(columns, scores, closeness, other, leader) and kept.has(leader.column)
      }
    }

    invariant every done in 0..turn {
      if verdicts[order[done]] is :keep and not named.has(order[done]) { kept.has(order[done]) }
    }

    invariant every j in 0..turn {
      every i in 0..j {
        if verdicts[order[i]] is :keep and not named.has(order[i]) and verdicts[order[j]] is :keep {
          not is_close(columns, scores, closeness, order[j], order[i])
        }
      }
    }

    invariant every other in kept {
      every later in turn..order.size { is_preferred(columns, named, other, order[later]) }
    }

    invariant every j in 0..turn {
      if verdicts[order[j]] is :drop(leader) {
        is_preferred(columns, named, leader.column, order[j]) and every i in 0..j {
          if verdicts[order[i]] is :keep and not named.has(order[i]) {
            not is_stronger(columns, scores, closeness, order[j], order[i], leader)
          }
        }
      }
    }

    invariant every j in 0..kept.size {
      every i in 0..j { is_preferred(columns, named, kept[i], kept[j]) }
    }

    invariant every j in 0..turn {
      if verdicts[order[j]] is :drop(leader) {
        every i in 0..j {
          if verdicts[order[i]] is :keep and is_preferred(columns, named, order[i], leader.column) {
            not is_tied(columns, scores, closeness, order[j], order[i], leader)
          }
        }
      }
    }

    if best_leader(columns, scores, closeness, at, kept) is some(leader) {
      verdicts[at] = :drop(leader)
    } else if not named.has(at) {
      kept.push(at)
    }
  }

  verdicts
}

// Whether the column at `a` is considered before the one at `b`, and so may stand for it.
spec fn is_preferred(columns: [Column], named: Set<Size>, a: Size, b: Size) -> Bool {
  not named.has(a) and is_earlier(columns, named, a, b)
}

spec fn is_earlier(columns: [Column], named: Set<Size>, a: Size, b: Size) -> Bool {
  a < columns.size
    and b < columns.size
    and if named.has(a) != named.has(b) {
      named.has(b)
    } else {
      columns[a].count > columns[b].count or (columns[a].count == columns[b].count and a < b)
    }
}

fn in_preferred_order(columns: [Column], named: Set<Size>) -> List<Size> {
  claim every at in result { at < columns.size }
  claim every at in 0..columns.size { result.has(at) }
  claim every j in 0..result.size {
    every i in 0..j { is_earlier(columns, named, result[i], result[j]) }
  }

  var order = List.filled_by(columns.size, at => Size(at))
  order.sort_by(at => (named.has(at), -columns[at].count, at))
  order
}

spec fn is_close(
  columns: [Column],
  scores: Matrix,
  closeness: Closeness,
  at: Size,
  other: Size,
) -> Bool {
  at < columns.size
    and other < columns.size
    and scores.score(at, other) is some(score)
    and (score >= closeness.threshold or score <= -closeness.threshold)
    and 100 * rows_in_both(columns[at], columns[other]) >= closeness.coverage * columns[at].count
}

pub spec fn follows(
  columns: [Column],
  scores: Matrix,
  closeness: Closeness,
  at: Size,
  leader: Leader,
) -> Bool {
  is_close(columns, scores, closeness, at, leader.column)
    and scores.score(at, leader.column) == leader.score
    and rows_in_both(columns[at], columns[leader.column]) == leader.shared
}

// Whether `other` is a better match for the column at `at` than its leader is.
spec fn is_stronger(
  columns: [Column],
  scores: Matrix,
  closeness: Closeness,
  at: Size,
  other: Size,
  leader: Leader,
) -> Bool {
  is_close(columns, scores, closeness, at, other)
    and scores.score(at, other) is some(score)
    and score.abs() > leader.score.abs()
}

// Whether `other` is just as good a match for the column at `at` as its leader is.
spec fn is_tied(
  columns: [Column],
  scores: Matrix,
  closeness: Closeness,
  at: Size,
  other: Size,
  leader: Leader,
) -> Bool {
  is_close(columns, scores, closeness, at, other)
    and scores.score(at, other) is some(score)
    and score.abs() == leader.score.abs()
}

// Whether the leader was considered before the column at `at`, and no kept column that also was is
// a better match.
pub spec fn is_strongest(
  columns: [Column],
  scores: Matrix,
  closeness: Closeness,
  named: Set<Size>,
  verdicts: [Verdict],
  at: Size,
  leader: Leader,
) -> Bool {
  is_preferred(columns, named, leader.column, at) and every other in 0..verdicts.size {
    if verdicts[other] is :keep and is_preferred(columns, named, other, at) {
      not is_stronger(columns, scores, closeness, at, other, leader)
    }
  }
}

// Of the kept columns that this one closely follows, returns the first with the strongest score.
fn best_leader(
  columns: [Column],
  scores: Matrix,
  closeness: Closeness,
  at: Size,
  kept: [Size],
) -> Leader? {
  claim if result is some(leader) {
    kept.has(leader.column) and follows(columns, scores, closeness, at, leader)
  }

  claim if result is some(leader) {
    every other in kept {
      not is_stronger(columns, scores, closeness, at, other, leader)
    }
  }

  claim if result is some(leader) {
    any j, chosen in kept {
      chosen == leader.column
        and every i in 0..j { not is_tied(columns, scores, closeness, at, kept[i], leader) }
    }
  }

  claim if result is none {
    every other in kept { not is_close(columns, scores, closeness, at, other) }
  }

  var best: Leader? = none
  for other in kept {
    score = scores.score(at, other) else continue
    if score.abs() < closeness.threshold { continue }
    if best is some(rival) and rival.score.abs() >= score.abs() { continue }
    shared = shared_rows(columns[at], columns[other])
    if 100 * shared >= closeness.coverage * columns[at].count {
      best = Leader { column: other, score, shared }
    }
  }

  best
}
