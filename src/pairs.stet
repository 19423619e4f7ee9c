// Finds the strongest pairs.
import ./column { Column, shared_rows }
import ./matrix { Matrix }
import ./score { Score }

pub data Pair { first: Size, second: Size, score: Score, shared: Size }

fn Pair.rank(self) -> (Int, Int, Int, Int) { (-@score.abs(), -@shared, @first, @second) }

fn is_weaker(a: Pair, b: Pair) -> Bool { a.rank() > b.rank() }

// `scored` counts all the pairs that have a score, including those that weren't strong enough.
pub data Ranking { strongest: List<Pair>, scored: Size }

pub fn rank(columns: [Column], scores: Matrix, limit: Size) -> Ranking {
  var best = Heap<Pair>(), scored = 0

  // Most pairs lose on their score alone, which saves counting their rows.
  var least_strength = if limit == 0 { score.perfect + 1 } else { 0 }
  for second in 0..scores.size {
    scores.each_before(second, (first, found) => {
      scored += 1
      if found.abs() < least_strength { return }
      shared = shared_rows(columns[first], columns[second])
      best.push(Pair { first, second, score: found, shared }, is_weaker)
      if best.size > limit { best.pop(is_weaker) }
      if best.size == limit and best.peek() is some(weakest) {
        least_strength = weakest.score.abs()
      }
    })
  }

  Ranking { strongest: best.unordered().sorted_by(pair => pair.rank()), scored }
}
