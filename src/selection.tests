import ./numbers { missing }
import ./method { Method }
import ./plain
import ./samples

fn verdicts_for(
  columns: [Column],
  threshold: F64,
  coverage: Percent,
  method: Method = :pearson,
) -> List<Verdict> {
  closeness = Closeness { threshold: score.from_correlation(threshold), coverage }
  select(columns, method.all_pairs(columns, 3), closeness)
}

fn leaders(verdicts: [Verdict]) -> List<Int?> {
  verdicts.map(verdict => if verdict is :drop(leader) { some(Int(leader.column)) } else { none })
}

fn plain_answer(method: Method, x: Column, y: Column) -> plain.Answer {
  match method {
    :pearson => plain.correlate(x.values(), y.values())
    :spearman => plain.correlate_ranks(x.values(), y.values())
    :both => plain.correlate_both(x.values(), y.values())
  }
}

test "the plain version agrees with each verdict" (
  seed: u32,
  strength: Percent,
  coverage: Percent,
) {
  method = each(Method.all)
  columns = samples.awkward_columns(seed, 10, 24)
  threshold = F64(strength) / 100.0
  verdicts = verdicts_for(columns, threshold, coverage, method)
  for at, column in columns {
    // The strongest match among the kept columns that could stand in for this one.
    var best = -1.0
    for other, rival in columns {
      if verdicts[other] is not :keep or (-rival.count, other) >= (-column.count, at) { continue }
      answer = plain_answer(method, column, rival)
      if answer.correlation is some(r)
          and answer.shared >= 3
          and 100 * answer.shared >= coverage * column.count {
        best = max(best, r.abs())
      }
    }

    match verdicts[at] {
      :keep => expect best < threshold + 1e-9
      :drop(leader) => {
        answer = plain_answer(method, column, columns[leader.column])
        expect verdicts[leader.column] is :keep
        expect answer.shared == leader.shared
        expect answer.correlation is some(r) and r.abs() >= max(threshold, best - 1e-9) - 1e-9
      }
    }
  }
}

test "the end of a chain is kept if it doesn't follow the start" {
  start = Column.new("start", [1.0, 1.0, -1.0, -1.0])
  middle = Column.new("middle", [2.0, 0.0, 0.0, -2.0])
  end = Column.new("end", [1.0, -1.0, 1.0, -1.0])
  expect leaders(verdicts_for([start, middle, end], 0.7, 50)) == [none, 0, none]
}

test "a threshold of 1 drops copies, and keeps the first of the fullest" {
  gappy = Column.new("gappy", [0.1, 0.7, 0.3, missing])
  full = Column.new("full", [0.1, 0.7, 0.3, 0.9])
  mirror = Column.new("mirror", [-0.3, -2.1, -0.9, -2.7])
  expect leaders(verdicts_for([gappy, full, mirror], 1.0, 50)) == [1, none, 1]
}

test "a match on a sliver of a column doesn't drop it" {
  early = Column.new("early", List.filled_by(17, row => if row < 10 { F64(row) } else { missing }))
  late = Column.new("late", List.filled_by(17, row => if row >= 7 { F64(row) } else { missing }))
  expect leaders(verdicts_for([early, late], 0.9, 31)) == [none, none]
  expect leaders(verdicts_for([early, late], 0.9, 30)) == [none, 0]
}

test "a column with no scores is never dropped" {
  constant = Column.new("constant", [5.0, 5.0, 5.0])
  expect leaders(verdicts_for([constant, constant], 0.0, 0)) == [none, none]
}

expect verdicts_for([], 0.9, 50).is_empty()
