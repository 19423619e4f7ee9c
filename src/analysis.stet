// All that's worked out about a table, before any of it is printed.
import ./correlate { MinShared }
import ./dataset { Dataset }
import ./matrix { Matrix }
import ./selection { Closeness, Verdict }

pub data Analysis {
  dataset: Dataset,
  min_shared: MinShared,
  closeness: Closeness,
  scores: Matrix,
  verdicts: List<Verdict>,
}

pub fn Analysis.new(
  take dataset: Dataset,
  min_shared: MinShared,
  closeness: Closeness,
) -> Analysis {
  scores = correlate.all_pairs(dataset.columns, min_shared)
  verdicts = selection.select(dataset.columns, scores, closeness)
  Analysis { dataset, min_shared, closeness, scores, verdicts }
}
