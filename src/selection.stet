// Chooses which columns to keep.
import ./column { Column, shared_rows }
import ./matrix { Matrix }
import ./score { Score }

pub type Percent = Int where 0 <= it <= 100

// One column closely follows another if their score is at least `threshold` in strength, and the
// other has values in at least `coverage` of the rows where it does.
pub data Closeness { threshold: Score, coverage: Percent }

// The column that another one follows.
pub data Leader { column: Size, score: Score, shared: Size }

pub type Verdict = keep | drop(Leader)

// Takes the fullest columns first, and keeps each one unless it follows one that's already kept. So
// a chain of likenesses never carries a column's leader away.
pub fn select(columns: [Column], scores: Matrix, closeness: Closeness) -> List<Verdict> {
  claim result.size == columns.size

  // Every dropped column names a kept one that it closely follows.
  claim every at, verdict in result {
    if verdict is :drop(leader) {
      follows(columns, scores, closeness, at, leader) and result[leader.column] is :keep
    }
  }

  order = fullest_first(columns)
  var verdicts = List.filled(columns.size, Verdict.keep), kept = List<Size>()
  for turn, at in order {
    invariant verdicts.size == columns.size
    invariant every other in kept { other < columns.size and verdicts[other] is :keep }
    invariant every later in turn..order.size {
      verdicts[order[later]] is :keep and not kept.has(order[later])
    }

    invariant every other, verdict in verdicts {
      if verdict is :drop(leader) {
        follows(columns, scores, closeness, other, leader) and kept.has(leader.column)
      }
    }

    if best_leader(columns, scores, closeness, at, kept) is some(leader) {
      verdicts[at] = :drop(leader)
    } else {
      kept.push(at)
    }
  }

  verdicts
}

fn fullest_first(columns: [Column]) -> List<Size> {
  claim every at in result { at < columns.size }
  claim every j in 0..result.size {
    every i in 0..j { result[i] != result[j] }
  }

  var order = List.filled_by(columns.size, at => Size(at))
  order.sort_by(at => -columns[at].count)
  order
}

spec fn follows(
  columns: [Column],
  scores: Matrix,
  closeness: Closeness,
  at: Size,
  leader: Leader,
) -> Bool {
  at < columns.size
    and leader.column < columns.size
    and scores.score(at, leader.column) == leader.score
    and (leader.score >= closeness.threshold or leader.score <= -closeness.threshold)
    and leader.shared == shared_rows(columns[at], columns[leader.column])
    and 100 * leader.shared >= closeness.coverage * columns[at].count
}

// Of the kept columns that this one closely follows, returns the first with the strongest score.
fn best_leader(
  columns: [Column],
  scores: Matrix,
  closeness: Closeness,
  at: Size,
  kept: [Size],
) -> Leader? {
  claim if result is some(leader) {
    kept.has(leader.column) and follows(columns, scores, closeness, at, leader)
  }

  var best: Leader? = none
  for other in kept {
    invariant if best is some(leader) {
      kept.has(leader.column) and follows(columns, scores, closeness, at, leader)
    }

    score = scores.score(at, other) else continue
    if score.abs() < closeness.threshold { continue }
    if best is some(rival) and rival.score.abs() >= score.abs() { continue }
    shared = shared_rows(columns[at], columns[other])
    if 100 * shared >= closeness.coverage * columns[at].count {
      best = Leader { column: other, score, shared }
    }
  }

  best
}
