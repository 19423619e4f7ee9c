import ./pearson
import ./samples

test "the strongest pairs are the start of a full sort" (seed: u32, limit: u8) {
  columns = samples.awkward_columns(seed, 12, 20)
  scores = pearson.all_pairs(columns, 2)
  var all = List<Pair>()
  for first in 0..columns.size {
    for second in first + 1..columns.size {
      score = scores.score(first, second) else continue
      all.push(Pair { first, second, score, shared: shared_rows(columns[first], columns[second]) })
    }
  }

  all.sort_by(pair => -pair.shared)
  all.sort_by(pair => -pair.score.abs())
  expect strongest(columns, scores, limit)
    == Strongest { pairs: all.first_items(limit), scored: all.size }
}
