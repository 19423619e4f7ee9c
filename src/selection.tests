import ./numbers { missing }
import ./method { Method }
import ./plain_scores { plain_answer }
import ./samples

fn verdicts_for(
  columns: [Column],
  threshold: F64,
  coverage: Percent,
  method: Method = :pearson,
  named: Set<Size> = Set(),
) -> List<Verdict> {
  closeness = Closeness { threshold: score.from_correlation(threshold), coverage }
  select(columns, method.all_pairs(columns, 3), closeness, named)
}

fn leaders(verdicts: [Verdict]) -> List<Int?> {
  verdicts.map(verdict => if verdict is :drop(leader) { some(Int(leader.column)) } else { none })
}

fn chosen(choices: [Bool]) -> Set<Size> {
  Set.of(List.filled_by(choices.size, at => Size(at)).filter(at => choices[at]))
}

test "the plain version agrees with each verdict" (
  seed: u32,
  strength: Percent,
  coverage: Percent,
  choices: [Bool; 10],
) {
  method = each(Method.all)
  named = if each(false, true) { chosen(choices) } else { Set() }
  columns = samples.awkward_columns(seed, 10, 24)
  threshold = F64(strength) / 100.0
  verdicts = verdicts_for(columns, threshold, coverage, method, named)
  for at, column in columns {
    // The strongest match among the kept columns that could stand in for this one.
    var best = -1.0
    for other, rival in columns {
      if verdicts[other] is not :keep or named.has(other) { continue }
      if not named.has(at) and (-rival.count, other) >= (-column.count, at) { continue }
      answer = plain_answer(method, column.values(), rival.values())
      if answer.correlation is some(r)
          and answer.shared >= 3
          and 100 * answer.shared >= coverage * column.count {
        best = max(best, r.abs())
      }
    }

    match verdicts[at] {
      :keep => expect best < threshold + 1e-9
      :drop(leader) => {
        answer = plain_answer(method, column.values(), columns[leader.column].values())
        expect verdicts[leader.column] is :keep and not named.has(leader.column)
        expect answer.shared == leader.shared
        expect answer.correlation is some(r) and r.abs() >= max(threshold, best - 1e-9) - 1e-9
      }
    }
  }
}

test "the others are judged as if the named columns weren't there" (
  seed: u32,
  strength: Percent,
  coverage: Percent,
  choices: [Bool; 10],
) {
  method = each(Method.all)
  columns = samples.awkward_columns(seed, 10, 24)
  threshold = F64(strength) / 100.0
  verdicts = verdicts_for(columns, threshold, coverage, method, chosen(choices))
  others = chosen(choices.map(is_named => not is_named)).keys()
  for at, verdict in verdicts_for(others.map(at => columns[at]), threshold, coverage, method) {
    expect verdicts[others[at]] == match verdict {
      :keep => Verdict.keep
      :drop(leader) => Verdict.drop(Leader { ..leader, column: others[leader.column] })
    }
  }
}

test "a named column follows one that's less full, if that covers enough of it" {
  full = Column.new("full", [0.1, 0.7, 0.3, 0.9])
  gappy = Column.new("gappy", [0.1, 0.7, 0.3, missing])
  expect leaders(verdicts_for([full, gappy], 0.9, 75, named: Set.of([0]))) == [1, none]
  expect leaders(verdicts_for([full, gappy], 0.9, 76, named: Set.of([0]))) == [none, none]
}

test "named columns don't stand for each other" {
  twin = Column.new("twin", [0.1, 0.7, 0.3])
  expect leaders(verdicts_for([twin, twin], 0.9, 50, named: Set.of([0, 1]))) == [none, none]
  expect leaders(verdicts_for([twin, twin, twin], 0.9, 50, named: Set.of([0, 1]))) == [2, 2, none]
}

test "the end of a chain is kept if it doesn't follow the start" {
  start = Column.new("start", [1.0, 1.0, -1.0, -1.0])
  middle = Column.new("middle", [2.0, 0.0, 0.0, -2.0])
  end = Column.new("end", [1.0, -1.0, 1.0, -1.0])
  expect leaders(verdicts_for([start, middle, end], 0.7, 50)) == [none, 0, none]

  // Both ends match the middle equally, so it follows the first.
  expect leaders(verdicts_for([middle, start, end], 0.7, 50, named: Set.of([0]))) == [1, none, none]
}

test "a threshold of 1 drops copies, and keeps the first of the fullest" {
  gappy = Column.new("gappy", [0.1, 0.7, 0.3, missing])
  full = Column.new("full", [0.1, 0.7, 0.3, 0.9])
  mirror = Column.new("mirror", [-0.3, -2.1, -0.9, -2.7])
  expect leaders(verdicts_for([gappy, full, mirror], 1.0, 50)) == [1, none, 1]
}

test "a match on a sliver of a column doesn't drop it" {
  early = Column.new("early", List.filled_by(17, row => if row < 10 { F64(row) } else { missing }))
  late = Column.new("late", List.filled_by(17, row => if row >= 7 { F64(row) } else { missing }))
  expect leaders(verdicts_for([early, late], 0.9, 31)) == [none, none]
  expect leaders(verdicts_for([early, late], 0.9, 30)) == [none, 0]
}

test "a column with no scores is never dropped" {
  constant = Column.new("constant", [5.0, 5.0, 5.0])
  expect leaders(verdicts_for([constant, constant], 0.0, 0)) == [none, none]
}

expect verdicts_for([], 0.9, 50).is_empty()
