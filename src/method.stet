// The ways to score a pair.
import ./column { Column }
import ./correlate { MinShared }
import ./matrix { Matrix }
import ./spearman

pub type Method = pearson | spearman

pub fn Method.all_pairs(self, columns: [Column], min_shared: MinShared) -> Matrix {
  match self {
    :pearson => correlate.all_pairs(columns, min_shared)
    :spearman => spearman.all_pairs(columns, min_shared)
  }
}
