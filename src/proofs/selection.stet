// Why naming columns leaves the others with the verdicts that taking them out of the table would.
part of selection

// What `select` is given, apart from the closeness.
pub spec data Table { columns: [Column], scores: Matrix, named: Set<Size> }

// Whether `rest` has just the columns of `whole` that aren't named, which are at `places`, in the
// same order and with the same scores.
pub spec fn leaves_out_named(whole: Table, rest: Table, places: [Size]) -> Bool {
  rest.named.is_empty()
    and places.size == rest.columns.size
    and (every i, at in places {
      at < whole.columns.size and identical(rest.columns[i], whole.columns[at])
    })
    and (every at in 0..whole.columns.size { places.has(at) == not whole.named.has(at) })
    and (every j in 0..places.size {
      every i in 0..j { places[i] < places[j] }
    })
    and whole.scores.size == whole.columns.size
    and rest.scores.size == rest.columns.size
    and every i, a in places {
      every j, b in places { rest.scores.score(i, j) == whole.scores.score(a, b) }
    }
}

pub spec fn are_same(in_whole: [Verdict], in_rest: [Verdict], places: [Size]) -> Bool {
  in_rest.size == places.size and every i, at in places {
    at < in_whole.size and is_same(in_whole[at], in_rest[i], places)
  }
}

// Whether a verdict in the whole table says the same as one among the rest.
spec fn is_same(in_whole: Verdict, in_rest: Verdict, places: [Size]) -> Bool {
  if in_whole is :drop(a) and in_rest is :drop(b) {
    places.get(b.column) == a.column and a.score == b.score and a.shared == b.shared
  } else {
    in_whole is :keep and in_rest is :keep
  }
}

// The columns that aren't named get just the verdicts that they'd get if the named ones weren't in
// the table.
pub proof fn others_are_judged_alone(
  columns: [Column],
  scores: Matrix,
  named: Set<Size>,
  others: [Column],
  their_scores: Matrix,
  nobody: Set<Size>,
  places: [Size],
  closeness: Closeness,
) {
  require leaves_out_named(
    Table { columns, scores, named },
    Table { columns: others, scores: their_scores, named: nobody },
    places,
  )
  claim if select(columns, scores, closeness, named) returns _
      and select(others, their_scores, closeness, nobody) returns _ {
    are_same(
      select(columns, scores, closeness, named),
      select(others, their_scores, closeness, nobody),
      places,
    )
  }

  whole = Table { columns, scores, named }
  rest = Table { columns: others, scores: their_scores, named: nobody }
  if select(columns, scores, closeness, named) returns _
      and select(others, their_scores, closeness, nobody) returns _ {
    xs = select(columns, scores, closeness, named)
    ys = select(others, their_scores, closeness, nobody)
    prove every i, at in places { is_same(xs[at], ys[i], places) } by {
      agree_at(whole, rest, places, closeness, xs, ys, i)
    }
  }
}

// What `select` claims of one column's verdict.
spec fn Table.allows(self, closeness: Closeness, verdicts: [Verdict], at: Size) -> Bool {
  verdicts.size == @columns.size
    and @scores.size == @columns.size
    and at < verdicts.size
    and match verdicts[at] {
      :keep => every other in 0..verdicts.size {
        if verdicts[other] is :keep and is_preferred(@columns, @named, other, at) {
          not is_close(@columns, @scores, closeness, at, other)
        }
      }
      :drop(leader) => follows(@columns, @scores, closeness, at, leader)
        and verdicts[leader.column] is :keep
        and is_strongest(@columns, @scores, closeness, @named, verdicts, at, leader)
        and every other in 0..verdicts.size {
          if verdicts[other] is :keep and is_preferred(@columns, @named, other, leader.column) {
            not is_tied(@columns, @scores, closeness, at, other, leader)
          }
        }
    }
}

// A verdict is settled by those of the columns that were considered before, so this goes by
// induction on that order.
proof fn agree_at(
  whole: Table,
  rest: Table,
  places: [Size],
  closeness: Closeness,
  xs: [Verdict],
  ys: [Verdict],
  i: Size,
) {
  require leaves_out_named(whole, rest, places), i < places.size
  require xs.size == whole.columns.size, ys.size == rest.columns.size
  require every at in 0..xs.size { whole.allows(closeness, xs, at) }
  require every at in 0..ys.size { rest.allows(closeness, ys, at) }
  decreases ((1 << 56) - rest.columns[i].count, i)
  claim is_same(xs[places[i]], ys[i], places)

  prove every j, other in places {
    if is_preferred(rest.columns, rest.named, j, i) { is_same(xs[other], ys[j], places) }
  } by {
    if is_preferred(rest.columns, rest.named, j, i) {
      agree_at(whole, rest, places, closeness, xs, ys, j)
    }
  }

  at = places[i]
  prove whole.allows(closeness, xs, at)
  prove rest.allows(closeness, ys, i)
  prove every j, a in places {
    not whole.named.has(a)
      and not rest.named.has(j)
      and rest.columns[j].count == whole.columns[a].count
  }

  prove every j, a in places {
    every k, b in places { (j < k) == (a < b) }
  }

  prove every j, a in places {
    every k, b in places {
      is_preferred(rest.columns, rest.named, j, k) == is_preferred(whole.columns, whole.named, a, b)
    }
  }

  prove every j, other in places {
    is_close(rest.columns, rest.scores, closeness, i, j)
      == is_close(whole.columns, whole.scores, closeness, at, other)
  }

  if xs[at] is :drop(leader) {
    prove places.has(leader.column)
    j = places.find(leader.column) else 0
    prove places[j] == leader.column
    prove ys[j] is :keep
    prove ys[i] is :drop(_)
  }

  if ys[i] is :drop(leader) {
    prove xs[places[leader.column]] is :keep
    prove xs[at] is :drop(_)
  }
}
