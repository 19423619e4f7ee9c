// Finds the strongest pairs.
import ./column { Column, rows_in_both, shared_rows }
import ./matrix { Matrix }
import ./score { Score }

pub data Pair { first: Size, second: Size, score: Score, shared: Size }

fn Pair.sort_key(self) -> (Int, Int, Int, Int) { (-@score.abs(), -@shared, @first, @second) }

fn is_weaker(a: Pair, b: Pair) -> Bool { a.sort_key() > b.sort_key() }

// `scored` counts all the pairs that have a score, including those that weren't strong enough.
pub data Strongest { pairs: List<Pair>, scored: Size }

pub fn strongest(columns: [Column], scores: Matrix, limit: Size) -> Strongest {
  // Each pair is listed with its own score, and the exact number of rows that it shares.
  claim every pair in result.pairs { is_true_of(columns, scores, pair) }

  var best = Heap<Pair>(), scored = 0

  // Most pairs lose on their score alone, which saves counting their rows.
  var least_strength = if limit == 0 { score.perfect + 1 } else { 0 }
  for second in 0..scores.size {
    invariant every pair in best.items() { is_true_of(columns, scores, pair) }

    scores.each_before(second, (first, found) => {
      scored += 1
      if found.abs() < least_strength { return }
      shared = shared_rows(columns[first], columns[second])
      best.push(Pair { first, second, score: found, shared }, is_weaker)
      if best.size > limit { best.pop(is_weaker) }
      if best.size == limit and best.peek() is some(weakest) {
        least_strength = weakest.score.abs()
      }
    })
  }

  Strongest { pairs: best.unordered().sorted_by(pair => pair.sort_key()), scored }
}

spec fn is_true_of(columns: [Column], scores: Matrix, pair: Pair) -> Bool {
  pair.first < pair.second < columns.size
    and scores.score(pair.second, pair.first) == pair.score
    and pair.shared == rows_in_both(columns[pair.first], columns[pair.second])
}
