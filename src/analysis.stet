// All that's worked out about a table, before any of it is printed.
import ./dataset { Dataset }
import ./eligibility { MinShared, may_score }
import ./matrix { Matrix }
import ./method { Method }
import ./naming { CannotDrop, Refusal }
import ./selection { Closeness, Verdict, follows, is_strongest }

pub type Analysis {
  pub readonly dataset: Dataset,
  pub readonly method: Method,
  pub readonly min_shared: MinShared,
  pub readonly closeness: Closeness,
  pub readonly named: Set<Size>,  // The positions of the columns that have to be dropped.
  pub readonly scores: Matrix,
  pub readonly verdicts: List<Verdict>,
}
  // Every numeric column is kept or dropped.
  claim @verdicts.size == @dataset.columns.size

  // No column is dropped unless one that's kept varies, and shares enough rows with it.
  claim every at, verdict in @verdicts {
    if verdict is :drop(leader) {
      @verdicts.get(leader.column) is some(:keep)
        and may_score(@dataset.columns[at], @dataset.columns[leader.column], @min_shared)
    }
  }

  // Each dropped column meets the threshold and the coverage that were asked for, by these scores.
  claim every at, verdict in @verdicts {
    if verdict is :drop(leader) { follows(@dataset.columns, @scores, @closeness, at, leader) }
  }

  // It names its strongest such match among the kept columns that were considered before it.
  claim every at, verdict in @verdicts {
    if verdict is :drop(leader) {
      is_strongest(@dataset.columns, @scores, @closeness, @named, @verdicts, at, leader)
    }
  }

  // A named column is always dropped, and no column is dropped in its favor.
  claim every at, verdict in @verdicts {
    if verdict is :drop(leader) { not @named.has(leader.column) } else { not @named.has(at) }
  }

  // A pair that shares too few rows, or has a constant column, has no score.
  claim @scores.size == @dataset.columns.size
  claim every a, x in @dataset.columns {
    every b, y in @dataset.columns {
      if not may_score(x, y, @min_shared) { @scores.score(a, b) is none }
    }
  }

// Fails if a named column has no kept one to take its place.
pub fn Analysis.new(
  take dataset: Dataset,
  method: Method,
  min_shared: MinShared,
  closeness: Closeness,
  take named: Set<Size>,
) -> Analysis {
  claim if succeeds {
    identical(result.dataset, old dataset)
      and result.method == method
      and result.min_shared == min_shared
      and result.closeness == closeness
      and identical(result.named, old named)
      and identical(result.scores, method.all_pairs(result.dataset.columns, min_shared))
      and result.verdicts
        == selection.select(result.dataset.columns, result.scores, closeness, result.named)
  }

  // It fails just if a named column follows none of those that are kept.
  claim fails
    == any at, verdict in selection.select(
      (old dataset).columns,
      method.all_pairs((old dataset).columns, min_shared),
      closeness,
      old named,
    ) {
      (old named).has(at) and verdict is :keep
    }

  scores = method.all_pairs(dataset.columns, min_shared)
  verdicts = selection.select(dataset.columns, scores, closeness, named)
  var refusals = List<Refusal>()
  for at, column in dataset.columns {
    if named.has(at) and verdicts[at] is :keep {
      refusals.push(Refusal { name: naming.as_shown(column.name), problem: :no_leader })
    }
  }

  if not refusals.is_empty() { fail CannotDrop { refusals } }
  Analysis { dataset, method, min_shared, closeness, named, scores, verdicts }
}
